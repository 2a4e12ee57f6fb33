#!/usr/bin/env python3
"""Checks that a pinch zooms and a drag pans wherever they land, and that they change nothing else.

Each control has a turn under the first finger of a pinch, under the second, and under a drag. The
other finger's place, the zoom and the way that the fingers come and go are drawn at random.
"""
import functools
import math
import random

import controls
from controls import labeled
from hands import Hand, moved
from runner import check, note_mistake

HANDLES = [".red .body", ".black .body"]
OTHER_PLACES = [".bulb", ".zoomable-frame", labeled("Zoom out"), ".meter .screen"]


def start(hand):
    """Returns the controls. The fuse is blown and the display blank, so any press would show."""
    hand.open_trailer(3)
    hand.click(labeled("Frame"))
    hand.click(labeled("Ohms"))
    return controls.pressables(hand)


def judge(hand, deed, work, has_moved):
    if not has_moved:
        note_mistake(f"{deed} didn't move the view.")
    if hand.work() != work:
        note_mistake(f"{deed} changed the bench, the notebook or the meter.")
        start(hand)
    hand.click(labeled("Show all"))


def is_in_view(hand, spot):
    frame = hand.box(".floor")
    return frame["left"] < spot[0] < frame["right"] and frame["top"] < spot[1] < frame["bottom"]


def pinch(hand, dice, place, is_first, places):
    if place not in OTHER_PLACES and dice.random() < 0.5:
        hand.zoom_in_on(place)
    while True:
        other = dice.choice(places)
        spots = [hand.middle(place), hand.middle(other)]
        if math.dist(*spots) > 60 and is_in_view(hand, spots[1]):
            break
    first, second = (place, other) if is_first else (other, place)
    spots = spots if is_first else spots[::-1]
    work, width = hand.work(), hand.box("#diagram")["width"]

    # The first finger may start to drag a probe, or rest so long that a phone reports a right click.
    hand.put(spots[0], 0)
    if dice.random() < 0.5:
        hand.slide(moved(spots[0], 0, -18 if first in HANDLES else -2), 0)
    else:
        hand.right_click(first)
    hand.put(spots[1], 1)
    apart = [(spots[0][axis] - spots[1][axis]) / math.dist(*spots) * 30 for axis in (0, 1)]
    hand.slide(moved(hand.down[0], *apart), 0)
    hand.slide(moved(hand.down[1], -apart[0], -apart[1]), 1)

    # The last finger goes back to where it landed.
    last = dice.choice([0, 1])
    hand.lift(1 - last)
    hand.slide(spots[last], last)
    hand.lift(last)
    has_zoomed = hand.box("#diagram")["width"] > width * 1.1
    judge(hand, f"A pinch on {first} and then {second}", work, has_zoomed)


def pan(hand, dice, place):
    hand.zoom_in_on(place)
    work, spot = hand.work(), hand.middle(place)

    # A browser still takes a finger's 12 px for a tap.
    right = dice.choice([12, 20]) * (1 if spot[0] > hand.middle(".floor")[0] else -1)
    hand.put(spot)
    hand.slide(moved(spot, -right, 0))
    hand.lift()
    has_followed = math.dist(hand.middle(place), moved(spot, -right, 0)) < 1
    judge(hand, f"A drag from {place} with {hand.name}", work, has_followed)


def pinch_everywhere(browser, is_first):
    hand, dice = Hand(browser, finger_width=24), random.Random(is_first)
    places = start(hand) + HANDLES + OTHER_PLACES
    for place in places + HANDLES * 3:
        pinch(hand, dice, place, is_first, places)


def pan_everywhere(browser):
    for finger_width in (24, None):
        hand, dice = Hand(browser, finger_width), random.Random(2)
        for place in start(hand) + [".bulb"]:
            pan(hand, dice, place)

        # Zoomable hears a press on a disabled control, as these are while he names the fault.
        hand.click_button("Name the fault")
        for name in ("Tail switch", "Trailer connector"):
            pan(hand, dice, labeled(name))


PINCHES = [functools.partial(pinch_everywhere, is_first=is_first) for is_first in (True, False)]
check(lambda browser, tour: tour(browser), [*PINCHES, pan_everywhere])
