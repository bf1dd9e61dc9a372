#!/usr/bin/env python3
"""Checks what lands on each sheet of paper, which a page test can't see."""
import base64, itertools, re, sys

sys.dont_write_bytecode = True
from support.browser import SACKS, open_tab
from support.pdf import pages_of

LETTER, A4 = (8.5, 11), (8.27, 11.69)
GRADES = ["first", "second", "third", "fourth", "fifth"]
PUPILS = {
    "one_a": [], "one_b": ["amara"], "two_a": ["felix"], "two_b": [], "three_a": ["maya"],
    "three_b": ["jonah", "priya"], "four_a": [], "four_b": ["oscar"], "five_a": ["wren"], "five_b": [],
}


def print_sheet(tab, paper, forms, head_counts=()):
    tab.save_day(forms, head_counts)
    tab.visit("/?step=sheet", until="document.querySelector('.roll td') != null")
    pdf = tab.call("Page.printToPDF", paperWidth=paper[0], paperHeight=paper[1])
    return pages_of(base64.b64decode(pdf["data"]))


def staying_with_kb(room, pupils):
    count = {"room": room, "absent": 0, "from_home": 0, "pupils": []}
    return [room, {**count, "given_staying": 9, "named_to_stay": pupils, "host": "kb"}]


def a_draft_says_so_on_the_page_with_the_pans(tab):
    # KA's trip has no return yet, so Theo's meal is down as a tray, though he may be away.
    forms = [[{"grade": "third"}, {**SACKS, "leaves": 525}], [{"room": "ka"}, {"reason": "trip"}]]
    [page] = [page for page in print_sheet(tab, LETTER, forms) if "trayfortheo" in page]
    assert "draft" in page, page


def each_page_stands_alone(tab, trips, is_draft, paper, head_counts=()):
    forms = [[{"grade": grade}, {**SACKS, "leaves": 525}] for grade in GRADES[:trips]]
    if is_draft:
        forms.append([{"room": "ka"}, SACKS])
    pages = print_sheet(tab, paper, forms, head_counts)
    assert "".join(pages).count("mealsstayatschool") == 2 * len(head_counts)
    assert len(pages) > 1 and "".join(pages).count("fig.1.") == 2 * trips + is_draft
    assert ("1.1coolerka,bustimemissing" in pages[0]) == is_draft

    for number, page in enumerate(pages, 1):
        where = f"page {number} with {trips=}, {is_draft=}, {paper=}"
        # No job is parted from its figure, and the count by class is in one piece.
        jobs = re.findall(r"(1\.\d+)cooler\w\w,(?:for|bustime)|(2\.\d)[a-z]+sitting,", page)
        assert ["".join(job) for job in jobs] == re.findall(r"fig\.(\d\.\d+)", page), where
        assert page.count("addicepacks") == page.count("fig.1."), where
        assert ("3checkthecount" in page) == ("wholeschool" in page), where

        assert "march2,2027" in page, f"no date on {where}"
        assert ("draft" in page) == is_draft, where


with open_tab() as tab:
    a_draft_says_so_on_the_page_with_the_pans(tab)
    for trips, is_draft, paper in itertools.product(range(6), [False, True], [LETTER, A4]):
        each_page_stands_alone(tab, trips, is_draft, paper)
    staying = [staying_with_kb(room, pupils) for room, pupils in PUPILS.items()]
    for is_draft, paper in itertools.product([False, True], [LETTER, A4]):
        each_page_stands_alone(tab, 5, is_draft, paper, staying)
