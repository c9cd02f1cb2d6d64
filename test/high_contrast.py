#!/usr/bin/env python3
"""In forced colors, both light and dark, every word can be read, and bars and choices show."""
import json
import pathlib
import sys

from chromium import open_tab

PIXELS = pathlib.Path(__file__).with_name("pixels.js").read_text()

# These are WCAG's least contrasts, for small text and for a graphic.
READABLE, VISIBLE = 4.5, 3


def picture(tab):
    """JavaScript for a picture of the window as it is now."""
    return f"await readPicture('{tab.call('Page.captureScreenshot')['data']}')"


def measure(tab, function, *arguments):
    return tab.run(f"(async () => {{ {PIXELS}; return {function}({', '.join(arguments)}) }})()")


def pick(tab, number):
    tab.click(f".pin[data-number='{number}']")


def faults_in_reading(tab, selector, *wanted):
    contrasts = dict(measure(tab, "textContrasts", picture(tab), json.dumps(selector)))
    return [f"{selector} doesn't read {text!r}" for text in wanted if contrasts.get(text, 0) < READABLE]


def faults_in_what_is_chosen(tab):
    tab.open()
    yield from faults_in_reading(tab, "#year-2027", "2027", "£300,000 left")
    yield from faults_in_reading(tab, ".agenda [aria-current=true]", "Gable cross rocking in the wind")

    pick(tab, 112)
    tab.click("#verdict-2028")
    pick(tab, 112)
    yield from faults_in_reading(tab, ".verdict[aria-current=true]", "2028", "£45,400")
    yield from faults_in_reading(tab, ".year[aria-pressed=true]", "2028", "£124,600 left")


def scenes(tab):
    """Goes through each screen and dialog, and each state of a tile, a verdict and a row."""
    tab.open()
    yield "the opening screen"
    tab.click("#verdict-defer")
    yield "the warning about a danger"
    tab.click(label="Defer it anyway")
    pick(tab, 110)
    yield "a deferred repair"
    tab.click("#verdict-2027")
    pick(tab, 110)
    yield "a verdict that's both chosen and suggested"
    pick(tab, 111)
    yield "a repair that has come back"
    pick(tab, 112)
    tab.click("#verdict-2031")
    pick(tab, 130)
    tab.click("#verdict-2031")
    pick(tab, 130)
    yield "a late verdict that overspends"
    tab.click(label="Amend")
    yield "the form"
    tab.click(label="Cancel")
    tab.click(label="How it works")
    yield "the help"
    tab.click(label="Close")
    tab.click(label="Follow all suggestions")
    yield "the end of the queue"
    tab.click(label="Register")
    yield "the register"
    tab.run("document.querySelector('.screen').scrollTop = 1e6")
    yield "the register's pages"
    tab.click(label="Program")
    yield "the program"
    tab.run("document.querySelector('#sheet-2031').scrollIntoView()")
    yield "an overspent year"


def faults_in_every_scene(tab):
    bars_seen = 0
    for scene in scenes(tab):
        now = picture(tab)
        texts, bars = measure(tab, "textContrasts", now, "'body'"), measure(tab, "barContrasts", now)
        assert texts, f"{scene} has no text"
        bars_seen += len(bars)
        yield from (f"in {scene}, {text!r} can't be read" for text, it in texts if it < READABLE)
        yield from (f"in {scene}, the bar {name} doesn't show" for name, it in bars if it < VISIBLE)

    assert bars_seen, "no scene has a bar"


def faults_in_marking(tab):
    tab.open()
    yield from faults_in_mark(tab, "#year-2027", "aria-pressed")
    yield from faults_in_mark(tab, ".agenda li button", "aria-current")
    tab.click("#verdict-2027")
    pick(tab, 110)
    yield from faults_in_mark(tab, "#verdict-2027", "aria-current")


def faults_in_mark(tab, selector, attribute):
    chosen = picture(tab)
    tab.run(f"document.querySelector('{selector}').setAttribute('{attribute}', false)")
    tab.settle()
    if measure(tab, "markThickness", chosen, picture(tab), json.dumps(selector)) < 2:
        yield f"it isn't plain that {selector} is chosen"


faults = []
with open_tab() as tab:
    # At twice the scale, even a thin stroke has pixels of its full color.
    tab.resize(1400, 900, scale=2)
    for scheme in ["light", "dark"]:
        tab.call("Emulation.setEmulatedMedia", features=[
            {"name": "forced-colors", "value": "active"}, {"name": "prefers-color-scheme", "value": scheme}])
        for check in [faults_in_what_is_chosen, faults_in_every_scene, faults_in_marking]:
            faults += [f"{scheme}: {fault}" for fault in check(tab)]

sys.exit("\n".join(faults) or None)
