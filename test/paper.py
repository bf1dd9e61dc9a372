#!/usr/bin/env python3
"""Checks what lands on each sheet of paper, which a page test can't see."""
import os, pathlib, shutil, signal, sys

sys.dont_write_bytecode = True
from support.printer import open_printer

LETTER = (8.5, 11)
SACKS = {"reason": "trip", "back": 840, "late_lunch": "sacks"}


def saved(forms):
    return {"date": "2027-03-02", "menu": "ziti", "day": {"forms": forms, "head_counts": []}}


def a_draft_says_so_on_the_page_with_the_pans(printer):
    # KA's bus has no time yet, so Theo's meal is down as a tray, though he'll be on the trip.
    forms = [[{"grade": "third"}, {**SACKS, "leaves": 525}], [{"room": "ka"}, SACKS]]
    [page] = [page for page in printer.print_sheet(saved(forms), LETTER) if "trayfortheo" in page]
    assert "draft" in page, page


chromium = shutil.which("chromium")
if not chromium:
    pathlib.Path(os.environ["SKIP_FILE"]).write_text("chromium isn't on the PATH")
    sys.exit()

signal.signal(signal.SIGALRM, lambda *_: sys.exit("Chromium took over five minutes"))
signal.alarm(300)
with open_printer(chromium, os.environ["SITE"]) as printer:
    a_draft_says_so_on_the_page_with_the_pans(printer)
