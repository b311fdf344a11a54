#!/usr/bin/env python3
"""Runs the built program on two boxes that take turns, where one set of positions makes both."""
from checked_run import Machine, check_run

# The last figure is the travel to those positions, in millimeters.
for name, spacing, patterns, first, second, once in [
    ("example", [150, 110, 110], ["K" * 7, "W" * 6, "W" * 6], (4, 370, 190), (2, 440, 480), 20_150),
    ("three-rails", 110, ["KWW" * 4 + "K"] * 3, (3, 180, 120), (3, 240, 490), 12_775),
]:
    for count in (200, 1000):
        turns = [[first], [second]] * (count // 2)
        travel = check_run(Machine("0.1", spacing, patterns), turns, f"{name}-{count}")
        assert travel <= once, (name, count, float(travel))
