#!/usr/bin/env python3
"""Checks what lands on each sheet of paper, which a page test can't see."""
import itertools, os, pathlib, re, shutil, signal, sys

sys.dont_write_bytecode = True
from support.printer import open_printer

LETTER, A4 = (8.5, 11), (8.27, 11.69)
GRADES = ["first", "second", "third", "fourth", "fifth"]
PUPILS = {
    "one_a": [], "one_b": ["amara"], "two_a": ["felix"], "two_b": [], "three_a": ["maya"],
    "three_b": ["jonah", "priya"], "four_a": [], "four_b": ["oscar"], "five_a": ["wren"], "five_b": [],
}
SACKS = {"reason": "trip", "back": 840, "late_lunch": "sacks"}


def saved(forms, head_counts=()):
    day = {"forms": forms, "head_counts": head_counts}
    return {"date": "2027-03-02", "menu": "ziti", "day": day}


def staying_with_kb(room, pupils):
    count = {"room": room, "absent": 0, "from_home": 0, "pupils": []}
    return [room, {**count, "given_staying": 9, "named_to_stay": pupils, "host": "kb"}]


def a_draft_says_so_on_the_page_with_the_pans(printer):
    # KA's trip has no return yet, so Theo's meal is down as a tray, though he may be away.
    forms = [[{"grade": "third"}, {**SACKS, "leaves": 525}], [{"room": "ka"}, {"reason": "trip"}]]
    [page] = [page for page in printer.print_sheet(saved(forms), LETTER) if "trayfortheo" in page]
    assert "draft" in page, page


def each_page_stands_alone(printer, trips, is_draft, paper, head_counts=()):
    forms = [[{"grade": grade}, {**SACKS, "leaves": 525}] for grade in GRADES[:trips]]
    if is_draft:
        forms.append([{"room": "ka"}, SACKS])
    pages = printer.print_sheet(saved(forms, head_counts), paper)
    assert "".join(pages).count("mealsstayatschool") == 2 * len(head_counts)
    assert len(pages) > 1 and "".join(pages).count("fig.1.") == 2 * trips + is_draft
    assert ("1.1coolerka,bustimemissing" in pages[0]) == is_draft

    for number, page in enumerate(pages, 1):
        where = f"page {number} with {trips=}, {is_draft=}, {paper=}"
        # No job is parted from its figure, and the count by class is in one piece.
        jobs = re.findall(r"(1\.\d+)cooler\w\w,(?:for|bustime)|(2\.\d)[a-z]+sitting,", page)
        assert ["".join(job) for job in jobs] == re.findall(r"fig\.(\d\.\d+)", page), where
        assert page.count("addicepacks") == page.count("fig.1."), where
        assert ("3checkthecount" in page) == ("wholeschool" in page), where

        assert "march2,2027" in page, f"no date on {where}"
        assert ("draft" in page) == is_draft, where


chromium = shutil.which("chromium")
if not chromium:
    pathlib.Path(os.environ["SKIP_FILE"]).write_text("chromium isn't on the PATH")
    sys.exit()

signal.signal(signal.SIGALRM, lambda *_: sys.exit("Chromium took over five minutes"))
signal.alarm(300)
with open_printer(chromium, os.environ["SITE"]) as printer:
    a_draft_says_so_on_the_page_with_the_pans(printer)
    for trips, is_draft, paper in itertools.product(range(6), [False, True], [LETTER, A4]):
        each_page_stands_alone(printer, trips, is_draft, paper)
    staying = [staying_with_kb(room, pupils) for room, pupils in PUPILS.items()]
    for is_draft, paper in itertools.product([False, True], [LETTER, A4]):
        each_page_stands_alone(printer, 5, is_draft, paper, staying)
