#!/usr/bin/env python3
"""Checks that a press on a probe's handle does just what its button on the meter does.

It tries each probe on every point, with a mouse and with thin and wide fingers, and with a hand
that slips. A handle lies beside the next point down, so that point has to keep its own presses.
"""
import math
import random
import sys
from concurrent.futures import ThreadPoolExecutor

from chromium import open_browser, serve_site
from hands import Hand, labeled, moved

address = serve_site()
mistakes = []


def press(hand, spot, slip=(0, 0)):
    hand.put(spot)
    hand.slide(moved(spot, *slip))
    hand.lift()


def place(hand, probe, point):
    """Leaves the display blank, so that a stray reading would show."""
    for target in (labeled("Volts"), f".lead-{probe}", point, labeled("Ohms")):
        hand.click(target)


def try_handle(hand, dice, probe, point):
    hand.click(f".lead-{probe}")
    picked_up = hand.work()
    hand.click(".lead-black" if probe == "red" else ".lead-red")
    press(hand, hand.middle(f".{probe} .body"), (dice.randint(-2, 2), dice.randint(-2, 2)))
    if hand.work() != picked_up:
        mistakes.append(f"With {hand.name}, the {probe} handle at {point} isn't like its button.")


def try_point(hand, probe, point):
    press(hand, hand.middle(f".lead-{probe}"))
    press(hand, hand.middle(f"{point} .pad"))
    if labeled(hand.ask(f"document.querySelector('.lead-{probe} .place').textContent")) != point:
        mistakes.append(f"With {hand.name}, a press on {point} didn't put the {probe} probe there.")


def try_everywhere(finger_width):
    with open_browser() as browser:
        hand, dice = Hand(browser, finger_width), random.Random(1)
        for probe in ("red", "black"):
            hand.open_trailer(address, 6)
            points = [labeled(name) for name in hand.labels(".pressable:has(.pad)")]
            if len(points) != 34:
                sys.exit(f"There should be 34 points: {points}")
            spots = {point: hand.middle(f"{point} .pad") for point in points}
            for point in points:
                place(hand, probe, point)
                try_handle(hand, dice, probe, point)
                handle = hand.middle(f".{probe} .body")
                others = [other for other in points if other != point]
                try_point(hand, probe, min(others, key=lambda one: math.dist(spots[one], handle)))


with ThreadPoolExecutor() as pool:
    list(pool.map(try_everywhere, (None, 2, 24)))

if mistakes:
    sys.exit("\n".join([*mistakes, f"That's {len(mistakes)} mistakes."]))
