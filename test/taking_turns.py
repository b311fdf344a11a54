#!/usr/bin/env python3
"""Runs the built program on two boxes that take turns, where one set of positions makes both."""
from checked_run import CheckedMachine, check_run
from inputs import MIXED_RAIL

EXAMPLE_RAILS = [("K" * 7, 150), ("W" * 6, 110), ("W" * 6, 110)]

# The last figure is the travel to those positions, in millimeters.
for name, rails, first, second, once in [
    ("example", EXAMPLE_RAILS, (4, 370, 190), (2, 440, 480), 20_150),
    ("three-rails", [MIXED_RAIL] * 3, (3, 180, 120), (3, 240, 490), 12_775),
]:
    for count in (200, 1000):
        turns = [[first], [second]] * (count // 2)
        travel = check_run(CheckedMachine("0.1", rails), turns, f"{name}-{count}")
        assert travel <= once, (name, count, float(travel))
