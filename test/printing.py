#!/usr/bin/env python3
"""On paper, each year's sum names its year, and is on the same page as its last job."""
import base64
import sys

from chromium import open_tab
from pdf import page_texts

# In inches.
A4 = (8.27, 11.69)
PAPERS = {"A4": A4, "A4 on its side": A4[::-1]}


def squeezed(text):
    return "".join(text.split()).upper()


def faults_on(tab, paper):
    pdf = tab.call("Page.printToPDF", paperWidth=paper[0], paperHeight=paper[1])["data"]
    pages = [page.upper() for page in page_texts(base64.b64decode(pdf))]
    for year in range(2027, 2032):
        last_job = "".join(tab.texts(f"#sheet-{year} .jobs tbody tr:last-child td"))
        if not last_job:
            continue
        figures = tab.run(f"document.querySelector('#sheet-{year} .sum').innerText")
        sum_pages = [page for page in pages if squeezed(figures) in page]
        assert len(sum_pages) == 1, f"{figures} is on {len(sum_pages)} pages"
        if squeezed(f"Total for {year}: {figures}") not in sum_pages[0]:
            yield f"{year}'s sum doesn't name its year"
        if squeezed(last_job) not in sum_pages[0]:
            yield f"{year}'s sum isn't with its last job"


def faults_in_full_program(tab):
    tab.open()
    tab.click(label="Follow all suggestions")
    tab.click(label="Program")
    assert tab.texts("#sheet-2028 :is(tbody tr:last-child td:first-child, .sum strong)") == ["200", "£169,669"]
    yield from faults_on(tab, A4)


def faults_at_every_length(tab):
    """Gives years from 1 to 40 jobs, so that their lists end all the way down a page."""
    for fewest in range(1, 9):
        years = [year for at, year in enumerate(range(2027, 2032)) for _ in range(fewest + 8 * at)]
        verdicts = [[number, {"scheduled": year}] for number, year in enumerate(years, start=1)]
        tab.open({"verdicts": verdicts, "budgets": [100_000] * 5})
        tab.click(label="Program")
        assert len(tab.texts(".jobs tbody tr")) == len(years)
        for name, paper in PAPERS.items():
            yield from (f"on {name}, with {fewest} in 2027, {fault}" for fault in faults_on(tab, paper))


with open_tab() as tab:
    faults = [*faults_in_full_program(tab), *faults_at_every_length(tab)]

sys.exit("\n".join(faults) or None)
