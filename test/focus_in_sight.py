#!/usr/bin/env python3
"""Checks that whatever Tab reaches is in sight and uncovered, and that the diagram keeps its scale.

It goes forward and then back through every screen, in several windows and at several zooms. A page
test can't ask what's on top at a spot.
"""
import controls
from controls import labeled
from hands import Hand
from runner import check, note_mistake

WINDOWS = [(1400, 700), (1050, 500), (700, 900), (390, 844)]

# Gives the focused element's name, and what hides any part of it. Something that's too large to fit
# has to show in the middle of its overlap with the window. Parts of the diagram may lie on each
# other, as a probe does on its point.
LOOK = """(() => {
  const focused = document.activeElement, diagram = focused.closest("#diagram");
  const nameOf = one => tester.nameOf(one).slice(0, 40);
  if (focused == document.body) return [];
  const box = focused.getBoundingClientRect();
  const room = (diagram?.closest(".floor") ?? document.body).getBoundingClientRect();
  const across = (from, to, space, edge) => to - from > Math.min(space, edge) - 50
    ? [(Math.max(from, 0) + Math.min(to, edge)) / 2] : [from + 5, (from + to) / 2, to - 5];
  for (const x of across(box.left, box.right, room.width, innerWidth)) {
    for (const y of across(box.top, box.bottom, room.height, innerHeight)) {
      const top = document.elementFromPoint(x, y);
      if (!top) return [nameOf(focused), "the window's edge"];
      if (!(diagram ?? focused).contains(top)) return [nameOf(focused), `<${top.localName}>`];
    }
  }
  return [nameOf(focused), null];
})()"""


def tab_through(hand, screen, least):
    width = hand.box("#diagram")["width"]
    for is_backward in (False, True):
        hand.ask("document.querySelector('.courses button').focus()")
        reached = 0
        for _ in range(100):
            hand.press_tab(is_backward)
            if not (seen := hand.ask(LOOK)):
                continue
            name, cover = seen
            if name == "Basic":
                break
            reached += 1
            if cover:
                note_mistake(f'{screen}: "{name}" is hidden by {cover}.')
        if reached < least:
            note_mistake(f"{screen}: Tab reached only {reached} controls.")
    if abs(hand.box("#diagram")["width"] - width) > 0.01:
        note_mistake(f"{screen}: the diagram changed its scale.")


def try_window(browser, window):
    hand, size = Hand(browser, window=window), "%d × %d" % window
    hand.open_trailer(1)
    for point in controls.points(hand)[:10]:
        hand.click(point)
    for words in ("Hint", "Suggest a check"):
        hand.click_button(words)
    for zoom in (1, 2, 4):
        tab_through(hand, f"The hunt, {size}, at {zoom}×", 50)
        hand.click(labeled("Zoom in"))
    hand.click(labeled("Zoom out"))
    hand.click_button("Name the fault")
    tab_through(hand, f"Naming the fault, {size}, at 2×", 40)
    hand.click_button("Give up, and show me")
    tab_through(hand, f"The replay, {size}", 15)


check(try_window, WINDOWS)
