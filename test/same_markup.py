#!/usr/bin/env python3
"""Checks that until the answer, the built page's markup depends only on the readings.

It takes one tour of the page with each of many trailers, in Chromium. Whenever two trailers have
shown the same switches, lamps, fuse and meter readings so far, their whole documents have to be the
same, apart from the trailer's number. A page test can only ask for the attributes that it knows of,
so it would miss a new class, style or tooltip that gave the fault away.
"""
import difflib
import functools
import json
import re
import sys

from runner import in_browsers

# All 111 of Advanced take too long for the gate, so slow/every_markup.sh asks for those.
TRAILER_COUNTS = {"basic": 50, "advanced": int(sys.argv[1]) if sys.argv[1:] else 36}
BROWSER_COUNT = 3

# These are the controls to click, in order. One that isn't on the page is passed over.
HINTS = ["Hint", "Suggest a check"]
NAMING = [
    "Name the fault",
    "Break", "Choose Broken rear yellow wire",
    "Short", "Choose Shorted brown harness wire",
    "Corroded ground", "Choose Corroded hinge strap",
    "Corroded feed", "Choose Corroded yellow plug pin",
    "Wires touching", "Choose Left pigtails touching",
    "Keep testing",
]
ONLY_ADVANCED = set(NAMING[-5:-1])
TOUR = [
    "(the start)", "Field guide", "Close", *HINTS, *NAMING, "Hide the hint",
    "Tail switch", "Replace the blown fuse", "Switch feed",
    "Left lamp connector", "Trailer connector", "Ohms", "Read",
    *HINTS, "Do it for me", *HINTS, *NAMING,
]

# After any other click, the meter mustn't show anything new.
TAKES_A_READING = {"Switch feed", "Read", "Do it for me"}

# Otherwise a toast would go at a different step on each tour, and the widgets would get other ids.
NO_TIMERS_OR_CHANCE = """{
  const start = setTimeout;
  window.setTimeout = (run, delay, ...rest) => delay > 0 ? 0 : start(run, 0, ...rest);
  let draws = 0;
  crypto.getRandomValues = numbers => numbers.fill(++draws);
}"""

TAKE_TOUR = """async labels => {
  const { all, nameOf } = tester;
  const stops = [];

  // Painting is much of the work, and nobody's watching.
  document.adoptedStyleSheets.push(await new CSSStyleSheet().replace("body { opacity: 0 }"));
  for (const label of labels) {
    const control = tester.control(label);
    if (control) await tester.click(control);
    stops.push({
      was_clicked: control != undefined,
      switches: all("[aria-label$=switch][role=button]").map(one => one.ariaPressed).join(),
      lamps: all(".bulb").map(nameOf).join(),
      is_fuse_blown: all(".fuse.blown").length > 0,
      display: document.querySelector(".digits")?.textContent,
      markup: document.documentElement.outerHTML.replace(/<style id="css">.*?<.style>/s, "")
        + `<focus ${all("*").indexOf(document.activeElement)}>`
        + `<fields ${all("select, input").map(field => field.value)}>`,
    });
  }
  return stops;
}"""


def differences(one, other):
    tags = [markup.replace("<", "\n<").splitlines() for markup in (one, other)]
    return "\n".join(list(difflib.unified_diff(*tags, n=1, lineterm=""))[2:30])


def take_tours(course, browser, trailers):
    tours = []
    browser.call("Page.addScriptToEvaluateOnNewDocument", source=NO_TIMERS_OR_CHANCE)
    for trailer in trailers:
        browser.open_trailer(trailer, course)
        tours.append((trailer, browser.evaluate(f"({TAKE_TOUR})({json.dumps(TOUR)})")))
    return tours


def compare(course, tours):
    first_with = {}
    compared = set()
    for trailer, stops in tours:
        known = ()
        for label, stop in zip(TOUR, stops):
            display = stop["display"] if label in TAKES_A_READING else None
            known += ((stop["switches"], stop["lamps"], stop["is_fuse_blown"], display),)
            markup, count = re.subn(f"Trailer {trailer} ·", "Trailer ·", stop["markup"])
            if label == TOUR[0] and count != 1:
                sys.exit(f"The page isn't on trailer {trailer}.")

            twin, twins_markup = first_with.setdefault(known, (trailer, markup))
            if markup != twins_markup:
                sys.exit(
                    f"Trailers {twin} and {trailer} have given the same readings, "
                    f"but differ after {label}:\n{differences(twins_markup, markup)}"
                )
            if twin != trailer and stop["was_clicked"]:
                compared.add(len(known) - 1)

    # Without this, the test would go on passing once a control had been renamed.
    missed = [TOUR[step] for step in range(1, len(TOUR)) if step not in compared]
    if set(missed) != (ONLY_ADVANCED if course == "basic" else set()):
        sys.exit(f"In {course}, the steps after which no two trailers were compared are {missed}.")


def main():
    for course, size in TRAILER_COUNTS.items():
        shares = [range(first + 1, size + 1, BROWSER_COUNT) for first in range(BROWSER_COUNT)]
        compare(course, sum(in_browsers(functools.partial(take_tours, course), shares), []))


main()
