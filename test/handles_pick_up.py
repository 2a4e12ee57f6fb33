#!/usr/bin/env python3
"""Checks that a press on a probe's handle does just what its button on the meter does.

It tries each probe on every point, with a mouse and with thin and wide fingers, and with a hand
that slips. A handle lies beside the next point down, so that point has to keep its own presses.
"""
import math
import random

import controls
from controls import labeled
from hands import Hand, moved
from runner import check, note_mistake


def press(hand, spot, slip=(0, 0)):
    hand.put(spot)
    hand.slide(moved(spot, *slip))
    hand.lift()


def place(hand, probe, point):
    """Leaves the display blank, so that a stray reading would show."""
    for target in (labeled("Volts"), f".lead-{probe}", point, labeled("Ohms")):
        hand.click(target)


def try_handle(hand, dice, probe, point):
    hand.click(f".lead-{probe}")
    picked_up = hand.work()
    hand.click(".lead-black" if probe == "red" else ".lead-red")
    press(hand, hand.middle(f".{probe} .body"), (dice.randint(-2, 2), dice.randint(-2, 2)))
    if hand.work() != picked_up:
        note_mistake(f"With {hand.name}, the {probe} handle at {point} isn't like its button.")


def try_point(hand, probe, point):
    press(hand, hand.middle(f".lead-{probe}"))
    press(hand, hand.middle(f"{point} .pad"))
    if labeled(hand.ask(f"document.querySelector('.lead-{probe} .place').textContent")) != point:
        note_mistake(f"With {hand.name}, a press on {point} didn't put the {probe} probe there.")


def try_everywhere(browser, finger_width):
    hand, dice = Hand(browser, finger_width), random.Random(1)
    for probe in ("red", "black"):
        hand.open_trailer(6)
        points = controls.points(hand)
        spots = {point: hand.middle(f"{point} .pad") for point in points}
        for point in points:
            place(hand, probe, point)
            try_handle(hand, dice, probe, point)
            handle = hand.middle(f".{probe} .body")
            others = [other for other in points if other != point]
            try_point(hand, probe, min(others, key=lambda one: math.dist(spots[one], handle)))


check(try_everywhere, (None, 2, 24))
