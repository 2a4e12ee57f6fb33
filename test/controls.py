"""Finds the diagram's controls. Their counts keep a script from passing by trying too few."""
import sys

POINT_COUNT = 34
SWITCH_COUNT, CONNECTOR_COUNT, FUSE_COUNT, PROBE_COUNT = 3, 3, 1, 2
PRESSABLE_COUNT = POINT_COUNT + SWITCH_COUNT + CONNECTOR_COUNT + FUSE_COUNT
CONTROL_COUNT = PRESSABLE_COUNT + PROBE_COUNT


def labeled(name):
    return f'[aria-label="{name}"]'


def counted(found, count):
    if len(found) != count:
        sys.exit(f"There should be {count} of these, and not {len(found)}: {found}")
    return found


def points(hand):
    return counted(list(map(labeled, hand.labels(".pressable:has(.pad)"))), POINT_COUNT)


def pressables(hand):
    return counted(list(map(labeled, hand.labels("#diagram .pressable"))), PRESSABLE_COUNT)
