#!/usr/bin/env python3
"""Runs the built program on long runs, jammed tools, a crowded machine and the largest machine."""
import random
from pathlib import Path

from checked_run import CheckedMachine, check_run
from inputs import MIXED_RAIL

BOARDS = {"B": ("1.5", "6"), "C": ("2.13", "8.000001"), "c": ("0", "0.3")}


def random_orders(count):
    def size():
        return f"{random.uniform(150, 300):.2f}"

    return [
        [(random.randint(1, 2), size(), size()) for _ in range(random.randint(1, 2))]
        for _ in range(count)
    ]


def mixed_orders(count):
    """Returns orders of cartons, plain sheets and strips of up to three creases."""
    def sizes(count):
        return [f"{random.uniform(120, 200):.3f}" for _ in range(count)]

    def row():
        strip = sizes(2) if random.random() < 0.3 else [sizes(random.randint(1, 4))]
        return random.randint(1, 2), *strip

    return [[row() for _ in range(random.randint(1, 2))] for _ in range(count)]


random.seed(1)

# Its step is 1/32 in, so almost no metric size is a whole number of steps.
inch_machine = CheckedMachine("0.79375", [("K" * 7, 110)] + [("W" * 6, 110)] * 2)
travel = check_run(inch_machine, random_orders(10_000), "first")
assert travel <= 3_710_991, float(travel)  # This is what it needs today, so lower it if that falls.
check_run(inch_machine, random_orders(100), "second", "--from", "first/positions.csv")

plant = CheckedMachine("0.79375", [("K" * 7, 55)] + [("W" * 6, 55)] * 2, BOARDS)
boards = random.choices(["", *BOARDS], k=500)
check_run(plant, mixed_orders(500), "mixed", boards=boards)
check_run(plant, mixed_orders(50), "rush", "--from", "mixed/positions.csv", boards=boards)

# Two tools jam in the middle of the ribbon, and a spare at its rail's end. Once they're repaired,
# the two go back to work.
spare = CheckedMachine("0.79375", [("K" * 5, 55)] * 2 + [("W" * 6, 55)] * 3)
check_run(spare, random_orders(20), "morning")
jammed = ["K0-2", "W2-3", "W3-0"]
check_run(spare, random_orders(500), "noon", "--from", "morning/positions.csv", jammed=jammed)
check_run(spare, random_orders(50), "repaired", "--from", "noon/positions.csv")
repaired = Path("repaired/positions.csv").read_text()
assert ",K0-2,cut," in repaired and ",W2-3,crease," in repaired

# This order once took gigabytes to plan.
check_run(CheckedMachine("0.1", [MIXED_RAIL] * 6), [[(18, "63", "63")]], "crowded")

# A setup file can't hold more tools than this.
longest_rail = [("KWW" * 21_845, "0.01")]
check_run(CheckedMachine("0.01", longest_rail), [[(1, "200", "200")]], "largest")
largest = CheckedMachine("0.01", longest_rail)
check_run(largest, [[(1, "200", "200")]], "largest-jammed", jammed=largest.names[:30_000])
