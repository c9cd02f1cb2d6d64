#!/usr/bin/env python3
"""In forced colors, both light and dark, the page can be read."""
import json
import pathlib
import sys

from chromium import open_tab

PIXELS = pathlib.Path(__file__).with_name("pixels.js").read_text()

# This is WCAG's least contrast for small text.
READABLE = 4.5


def picture(tab):
    """JavaScript for a picture of the window as it is now."""
    return f"await readPicture('{tab.call('Page.captureScreenshot')['data']}')"


def measure(tab, function, *arguments):
    return tab.run(f"(async () => {{ {PIXELS}; return {function}({', '.join(arguments)}) }})()")


def pick(tab, number):
    tab.click(f".pin[data-number='{number}']")


def faults_in_reading(tab, selector, *wanted):
    contrasts = dict(measure(tab, "textContrasts", picture(tab), json.dumps(selector)))
    return [f"{selector} doesn't read {text!r}" for text in wanted if contrasts.get(text, 0) < READABLE]


def faults_in_what_is_chosen(tab):
    tab.open()
    yield from faults_in_reading(tab, "#year-2027", "2027", "£300,000 left")
    yield from faults_in_reading(tab, ".agenda [aria-current=true]", "Gable cross rocking in the wind")

    pick(tab, 112)
    tab.click("#verdict-2028")
    pick(tab, 112)
    yield from faults_in_reading(tab, ".verdict[aria-current=true]", "2028", "£45,400")
    yield from faults_in_reading(tab, ".year[aria-pressed=true]", "2028", "£124,600 left")


faults = []
with open_tab() as tab:
    # At twice the scale, even a thin stroke has pixels of its full color.
    tab.resize(1400, 900, scale=2)
    for scheme in ["light", "dark"]:
        tab.call("Emulation.setEmulatedMedia", features=[
            {"name": "forced-colors", "value": "active"}, {"name": "prefers-color-scheme", "value": scheme}])
        faults += [f"{scheme}: {fault}" for fault in faults_in_what_is_chosen(tab)]

sys.exit("\n".join(faults) or None)
