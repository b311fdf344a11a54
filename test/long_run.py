#!/usr/bin/env python3
"""Runs the built program on long runs, jammed tools, a crowded machine and the largest machine."""
import random
from pathlib import Path

from checked_run import BOARDS, Machine, check_run


def random_orders(count):
    def size():
        return f"{random.uniform(150, 300):.2f}"

    return [
        [(random.randint(1, 2), size(), size()) for _ in range(random.randint(1, 2))]
        for _ in range(count)
    ]


def mixed_orders(count):
    """Returns orders of cartons, plain sheets and strips of up to three creases."""
    def sizes(count):
        return [f"{random.uniform(120, 200):.3f}" for _ in range(count)]

    def row():
        strip = sizes(2) if random.random() < 0.3 else [sizes(random.randint(1, 4))]
        return random.randint(1, 2), *strip

    return [[row() for _ in range(random.randint(1, 2))] for _ in range(count)]


random.seed(1)

# Its step is 1/32 in, so almost no metric size is a whole number of steps.
inch_machine = Machine("0.79375", 110, ["K" * 7, "W" * 6, "W" * 6])
travel = check_run(inch_machine, random_orders(10_000), "first")
assert travel <= 3_710_991, float(travel)  # This is what it needs today, so lower it if that falls.
check_run(inch_machine, random_orders(100), "second", "--from", "first/positions.csv")

plant = Machine("0.79375", 55, ["K" * 7, "W" * 6, "W" * 6], BOARDS)
boards = random.choices(["", *BOARDS], k=500)
check_run(plant, mixed_orders(500), "mixed", boards=boards)
check_run(plant, mixed_orders(50), "rush", "--from", "mixed/positions.csv", boards=boards)

# Two tools jam in the middle of the ribbon, and a spare at its rail's end. Once they're repaired,
# the two go back to work.
spare = Machine("0.79375", 55, ["K" * 5, "K" * 5, "W" * 6, "W" * 6, "W" * 6])
check_run(spare, random_orders(20), "morning")
jammed = ["K0-2", "W2-3", "W3-0"]
check_run(spare, random_orders(500), "noon", "--from", "morning/positions.csv", jammed=jammed)
check_run(spare, random_orders(50), "repaired", "--from", "noon/positions.csv")
repaired = Path("repaired/positions.csv").read_text()
assert ",K0-2,cut," in repaired and ",W2-3,crease," in repaired

# This order once took gigabytes to plan.
check_run(Machine("0.1", 110, ["KWW" * 4 + "K"] * 6), [[(18, "63", "63")]], "crowded")

# A setup file can't hold more tools than this.
check_run(Machine("0.01", "0.01", ["KWW" * 21_845]), [[(1, "200", "200")]], "largest")
largest = Machine("0.01", "0.01", ["KWW" * 21_845])
check_run(largest, [[(1, "200", "200")]], "largest-jammed", jammed=largest.names[:30_000])
