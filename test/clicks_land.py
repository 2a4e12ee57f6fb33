#!/usr/bin/env python3
"""Checks that a click on the diagram goes to the control that's seen at that spot.

A control may have an invisible margin, but not over another one. This tries the whole diagram, and
then all round the red probe on each test point, with the connectors plugged in and unplugged. A page
test can't ask what's under the pointer.
"""
from controls import CONTROL_COUNT, counted
from hands import Hand
from runner import check, note_mistake

SURVEY = """(async () => {
  const { all, click } = tester;
  const controlOf = shape => {
    const control = shape?.closest("[role=button], .probe");
    return control?.getAttribute("aria-label") ?? control?.getAttribute("class");
  };
  const isPainted = shape => {
    const { fill, stroke } = getComputedStyle(shape);
    return [fill, stroke].some(paint => paint != "none" && paint != "rgba(0, 0, 0, 0)");
  };

  const seen = new Set(), mistakes = new Set();
  const survey = area => {
    const box = area.getBoundingClientRect();
    for (let x = box.left; x < box.right; x += 3) {
      for (let y = box.top; y < box.bottom; y += 3) {
        const shapes = document.elementsFromPoint(x, y);
        const meant = controlOf(shapes.find(isPainted)), hit = controlOf(shapes[0]);
        if (meant) seen.add(meant);
        if (meant && hit != meant) mistakes.add(`A click on "${meant}" can go to "${hit}".`);
      }
    }
  };

  for (const _ of ["plugged in", "unplugged"]) {
    survey(document.querySelector("#diagram"));
    for (const point of all(".pad")) {
      await click(point);
      survey(document.querySelector(".red .grip"));
    }
    for (const connector of all("[aria-label$=connector]")) await click(connector);
  }
  return { seen: [...seen], mistakes: [...mistakes] };
})()"""


def survey(browser, window):
    hand = Hand(browser, window=window)
    hand.open_trailer(1)
    found = hand.ask(SURVEY)
    for mistake in found["mistakes"]:
        note_mistake(mistake)
    counted(found["seen"], CONTROL_COUNT)


check(survey, [(1600, 900)])
