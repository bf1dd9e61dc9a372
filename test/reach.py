#!/usr/bin/env python3
"""Checks that nothing covers or cuts off a control, in more windows than a page test has time for."""
import itertools, sys

sys.dont_write_bytecode = True
from support.browser import SACKS, open_tab

WIDTHS = [320, 390, 640, 1366]
HEIGHTS = [160, 180, 320, 512, 568, 800]
GRADES = ["kindergarten", "first", "second", "third", "fourth", "fifth"]
ROOMS = ["ka", "kb"] + [f"{n}_{ab}" for n in ["one", "two", "three", "four", "five"] for ab in "ab"]

# Between them these have every question, and none is finished, so the bar lists every class.
BRANCHES = [SACKS, {"reason": "new_schedule"}, {"reason": "trip", "back": 480}]
STAYING = {"room": "three_a", "absent": 0, "from_home": 0, "pupils": [], "named_to_stay": ["maya"]}
DAYS = {
    "no class": ([], []),
    "no lunch": ([[{"grade": "third"}, {"reason": "no_lunch"}]], []),
    "six grades": ([[{"grade": grade}, {}] for grade in GRADES], []),
    "twelve classes": (
        [[{"room": room}, form] for room, form in zip(ROOMS, itertools.cycle(BRANCHES))],
        [["three_a", STAYING]],
    ),
}

# Gives each control the focus, down the page and back up, and lists those that can't then be clicked
# in their middle. It also lists the bar's words if she can't scroll to all of them.
FIND_HIDDEN = """(() => {
  const hidden = [], {clientWidth} = document.documentElement;
  const fits = box => box.left >= 0 && box.right <= clientWidth;
  for (const details of document.querySelectorAll('details')) details.open = true;
  for (const animation of document.getAnimations()) animation.finish();
  const controls = [...document.querySelectorAll(':is(button, input, select):enabled, summary')]
    .filter(control => control.checkVisibility());

  scrollTo(0, 0);
  for (const control of [...controls, ...controls.toReversed()]) {
    control.focus();
    const box = control.getBoundingClientRect();
    const hit = document.elementFromPoint(box.x + box.width / 2, box.y + box.height / 2);
    if (!fits(box) || !control.contains(hit)) hidden.push(control.ariaLabel ?? control.innerText);
  }

  const words = document.querySelector('.step-footer p'), box = words.getBoundingClientRect();
  const bar = words.parentElement.getBoundingClientRect();
  const isClipped = words.scrollHeight > words.clientHeight || words.scrollWidth > words.clientWidth;
  if (!fits(box) || box.top < bar.top || box.bottom > bar.bottom || isClipped) hidden.push(words.innerText);
  return {tried: controls.length, hidden};
})()"""

failures = []
with open_tab() as tab:
    for (day, (forms, head_counts)), step in itertools.product(DAYS.items(), ["classes", "questions"]):
        tab.save_day(forms, head_counts)
        tab.visit(f"/?step={step}", until="document.querySelector('.step-footer') != null")
        assert not tab.evaluate("document.body.innerText.includes('be read')"), day
        for width, height in itertools.product(WIDTHS, HEIGHTS):
            tab.call(
                "Emulation.setDeviceMetricsOverride", width=width, height=height, deviceScaleFactor=1, mobile=False
            )
            found = tab.evaluate(FIND_HIDDEN)
            assert found["tried"] >= 8, found
            if found["hidden"]:
                failures.append(f"{step} with {day} at {width} x {height} hides {found['hidden'][:3]}")

assert not failures, f"{len(failures)} layouts hide something:\n" + "\n".join(failures)
