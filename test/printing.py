#!/usr/bin/env python3
"""On paper, each year's sum names its year, and is on the same page as its last job."""
import base64
import sys

from chromium import open_tab
from pdf import page_texts

# In inches.
A4 = (8.27, 11.69)


def squeezed(text):
    return "".join(text.split()).upper()


def faults_on(tab, paper):
    pdf = tab.call("Page.printToPDF", paperWidth=paper[0], paperHeight=paper[1])["data"]
    pages = [page.upper() for page in page_texts(base64.b64decode(pdf))]
    for year in range(2027, 2032):
        last_job = "".join(tab.texts(f"#sheet-{year} .jobs tbody tr:last-child td"))
        if not last_job:
            continue
        figures = tab.run(f"document.querySelector('#sheet-{year} .sum').innerText")
        sum_pages = [page for page in pages if squeezed(figures) in page]
        assert len(sum_pages) == 1, f"{figures} is on {len(sum_pages)} pages"
        if squeezed(f"Total for {year}: {figures}") not in sum_pages[0]:
            yield f"{year}'s sum doesn't name its year"
        if squeezed(last_job) not in sum_pages[0]:
            yield f"{year}'s sum isn't with its last job"


def faults_in_full_program(tab):
    tab.open()
    tab.click(label="Follow all suggestions")
    tab.click(label="Program")
    assert tab.texts("#sheet-2028 :is(tbody tr:last-child td:first-child, .sum strong)") == ["200", "£169,669"]
    yield from faults_on(tab, A4)


with open_tab() as tab:
    faults = list(faults_in_full_program(tab))

sys.exit("\n".join(faults) or None)
