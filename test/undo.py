#!/usr/bin/env python3
"""Undo and Redo reach back through a long meeting, which would take a page test minutes."""
from chromium import open_tab

# The steps run inside the page, and each waits only until the page has caught up.
STEPS = """
  const find = selector => document.querySelector(selector)
  const fire = (selector, event) => new Promise(done => {
    find(selector).dispatchEvent(event)
    const channel = new MessageChannel()
    channel.port1.onmessage = done
    channel.port2.postMessage(null)
  })
  const click = selector => fire(selector, new MouseEvent("click", { bubbles: true, detail: 1 }))
"""


def run(tab, script):
    return tab.run(f"(async () => {{ {STEPS}; {script} }})()")


def press_until_disabled(tab, label):
    """Returns the number of presses."""
    return run(tab, f"""
      let presses = 0
      for (; !find("[aria-label={label}]").disabled; presses++) await click("[aria-label={label}]")
      return presses""")


def check_verdicts(tab):
    tab.open()
    run(tab, """
      await click(".pin[data-number='112']")
      await click("#verdict-2028")
      for (let made = 0; made < 300; made++) {
        await click(".pin[data-number='30']")
        await click(made % 2 ? "#verdict-2030" : "#verdict-2029")
      }""")

    presses = press_until_disabled(tab, "Undo")
    assert presses == 301, f"Undo stopped after {presses} of 301 verdicts"
    assert tab.texts("[aria-label='Start over']:disabled"), "it isn't the opening plan"

    assert press_until_disabled(tab, "Redo") == 301
    assert tab.texts(".pin[data-number='112']") == ["28"] and tab.texts(".pin[data-number='30']") == ["30"]


def check_every_step(tab, count):
    """Lowers a budget by a pound at a time, so that each step has a plan of its own to come back to."""
    tab.open()
    tab.click(label="Program")
    undone, redone = run(tab, f"""
      const field = "[aria-label='Budget for 2027']"
      for (let made = 1; made <= {count}; made++) {{
        find(field).value = 300000 - made
        await fire(field, new Event("change", {{ bubbles: true }}))
      }}

      const balancesAfter = async button => {{
        const balances = []
        while (!find(button).disabled) {{
          await click(button)
          balances.push(find("#sheet-2027 .balance").textContent)
        }}
        return balances
      }}
      return [await balancesAfter("[aria-label=Undo]"), await balancesAfter("[aria-label=Redo]")]""")

    balances = [f"£{300_000 - made:,} left" for made in range(count + 1)]
    assert len(undone) == count, f"Undo stopped after {len(undone)} of {count} changes"
    assert undone == balances[-2::-1], "Undo didn't give back each plan in turn"
    assert redone == balances[1:], "Redo didn't give back each plan in turn"


with open_tab() as tab:
    check_every_step(tab, 5001)
    check_verdicts(tab)
