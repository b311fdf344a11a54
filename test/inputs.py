"""Writes the built program's input files, for the scripts beside this one.

A rail is a pattern of tools, with K for a knife and W for a wheel, and their spacing. An order is a
list of rows. A row is its strips across, and then a carton's width and height or a list of panels.
"""
import json
import os
from fractions import Fraction
from pathlib import Path

CENTER = 1400
RAIL_END = 2800

# The owner's rail of 13 mixed tools.
MIXED_RAIL = ("KWWKWWKWWKWWK", 110)


class Machine:
    """`boards` gives each board's two allowances by its name."""

    def __init__(self, step, rails, boards=None):
        self.step, self.rails, self.boards = Fraction(step), rails, boards or {}

    def description(self):
        rails = [
            {
                "name": f"rail{rail}", "from_mm": 0, "to_mm": RAIL_END,
                "spacing_mm": float(spacing),
                "tools": [
                    {"name": tool_name(kind, rail, at), "kind": "knife" if kind == "K" else "wheel"}
                    for at, kind in enumerate(pattern)
                ],
            }
            for rail, (pattern, spacing) in enumerate(self.rails)
        ]
        ribbon = {"from_mm": CENTER - 1250, "to_mm": CENTER + 1250}
        description = {"step_mm": float(self.step), "ribbon": ribbon, "rails": rails}
        if self.boards:
            description["boards"] = [
                {"name": name, "flap_mm": float(flap), "height_mm": float(height)}
                for name, (flap, height) in self.boards.items()
            ]
        return description


def tool_name(kind, rail, at):
    return f"{kind}{rail}-{at}"


def cells(sizes):
    return f",,,{'+'.join(sizes[0])}" if len(sizes) == 1 else f"900,{sizes[0]},{sizes[1]},"


def write_inputs(machine, orders, folder, boards=None, jammed=()):
    """Writes machine.json and orders.csv, and returns the command that runs them into `folder`.

    The orders are named order0, order1 and so on, and `boards` has each one's board.
    """
    Path("machine.json").write_text(json.dumps(machine.description()))
    rows = [
        f"order{number},{across},{cells(sizes)},{boards[number] if boards else ''}\n"
        for number, order in enumerate(orders) for across, *sizes in order
    ]
    header = "order,across,length_mm,width_mm,height_mm,panels_mm,board\n"
    Path("orders.csv").write_text(header + "".join(rows))
    command = [os.environ["PROGRAM"], "machine.json", "orders.csv", "--out", folder]
    return command + [f"--jammed={name}" for name in jammed]
