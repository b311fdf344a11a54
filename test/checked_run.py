"""Runs the built program for the scripts beside this one, and checks all that it writes.

The files are checked here from legacy/slit.h's description alone, in exact fractions, and one move
at a time.
"""
import csv
import struct
import subprocess
import zlib
from fractions import Fraction
from pathlib import Path

from inputs import CENTER, RAIL_END, Machine, tool_name, write_inputs


class CheckedMachine(Machine):
    """A machine that starts at home, and follows the files that it's given from run to run."""

    def __init__(self, step, rails, boards=None):
        super().__init__(step, rails, boards)
        self.spacings = [Fraction(spacing) for _, spacing in rails]
        self.tools, self.names, self.positions = [], [], []
        for rail, (pattern, _) in enumerate(rails):
            gap = -(-self.spacings[rail] // self.step)
            for at, kind in enumerate(pattern):
                self.tools.append((rail, kind))
                self.names.append(tool_name(kind, rail, at))
                self.positions.append(at * gap)
        self.lowered = 0
        self.jammed = set()

    def move(self, tool, distance):
        assert self.names[tool] not in self.jammed
        self.positions[tool] += distance
        assert 0 <= self.positions[tool] * self.step <= RAIL_END
        for right in (tool, tool + 1):
            if 0 < right < len(self.tools) and self.tools[right - 1][0] == self.tools[right][0]:
                gap = self.positions[right] - self.positions[right - 1]
                assert gap * self.step >= self.spacings[self.tools[right][0]]

    def load(self, file):
        """Makes a file's moves. Returns their lengths, and the lowered tools' places and kinds."""
        count = len(self.tools)
        start = zlib.crc32(struct.pack(f"<{count}I", *self.positions))
        assert file[:10] == b"SLT1" + struct.pack("<HI", count, start)
        assert file[-4:] == struct.pack("<I", zlib.crc32(file[:-4]))
        moves_at = 10 + (count + 7) // 8
        self.lowered = int.from_bytes(file[10:moves_at], "little")
        for at, name in enumerate(self.names):
            assert not (name in self.jammed and self.lowered >> at & 1)
        moves = list(struct.iter_unpack("<Hi", file[moves_at + 2:-4]))
        assert file[moves_at:moves_at + 2] == struct.pack("<H", len(moves))
        for tool, distance in moves:
            self.move(tool, distance)

        working = [
            (self.positions[at] * self.step, kind)
            for at, (_, kind) in enumerate(self.tools) if self.lowered >> at & 1
        ]
        return [abs(distance) * self.step for _, distance in moves], sorted(working)

    def check_listed(self, rows, setup, order):
        """Checks that the next rows of positions.csv say where the tools now are."""
        for at, (rail, kind) in enumerate(self.tools):
            row = next(rows)
            state = {"K": "cut", "W": "crease"}[kind] if setup and self.lowered >> at & 1 else "parked"
            if self.names[at] in self.jammed:
                state = "jammed"
            assert (row["setup"], row["order"], row["state"]) == (str(setup), order, state)
            assert (row["rail"], row["tool"]) == (f"rail{rail}", self.names[at])
            assert int(row["step"]) == self.positions[at]
            assert Fraction(row["position_mm"]) == self.positions[at] * self.step


def wanted_panels(sizes, allowances):
    if len(sizes) == 1:
        return [Fraction(panel) for panel in sizes[0]]

    width, height = map(Fraction, sizes)
    on_flap, on_height = map(Fraction, allowances)
    return [width / 2 + on_flap, height + on_height, width / 2 + on_flap]


def wanted_marks(order, allowances):
    strips = [wanted_panels(sizes, allowances) for across, *sizes in order for _ in range(across)]
    place = CENTER - sum(map(sum, strips)) / 2
    marks = [(place, "K")]
    for panels in strips:
        for distance, kind in zip(panels, "W" * (len(panels) - 1) + "K"):
            place += distance
            marks.append((place, kind))
    return marks


def check_strips(rows, working, setup, order, board):
    """Checks that the next rows of strips.csv say what the lowered tools make."""
    cuts = [at for at, (_, kind) in enumerate(working) if kind == "K"]
    for strip, (left, right) in enumerate(zip(cuts, cuts[1:]), 1):
        row, places = next(rows), [place for place, _ in working[left:right + 1]]
        assert list(row.values())[:4] == [str(setup), order, str(strip), board]
        assert (Fraction(row["from_mm"]), Fraction(row["to_mm"])) == (places[0], places[-1])
        panels = [Fraction(panel) for panel in row["panels_mm"].split("+")]
        assert panels == [after - before for before, after in zip(places, places[1:])]


def check_run(machine, orders, folder, *options, boards=None, jammed=()):
    """Returns the run's total travel, in millimeters. `boards` has each order's board."""
    boards = boards or [""] * len(orders)
    command = write_inputs(machine, orders, folder, boards, jammed) + list(options)
    machine.jammed = set(jammed)
    printed = subprocess.check_output(command, text=True, timeout=120).splitlines()

    files = sorted(Path(folder).glob("*.slt"))
    report = list(csv.DictReader(Path(folder, "travel.csv").read_text().splitlines()))
    assert len(files) == len(report) == len(orders)
    assert [line.split() for line in printed[1:-1]] == [list(row.values()) for row in report]

    listed = csv.DictReader(Path(folder, "positions.csv").read_text().splitlines())
    machine.check_listed(listed, 0, "")
    strips = csv.DictReader(Path(folder, "strips.csv").read_text().splitlines())
    total = 0
    for number, (order, file, row) in enumerate(zip(orders, files, report)):
        distances, working = machine.load(file.read_bytes())
        machine.check_listed(listed, number + 1, f"order{number}")
        check_strips(strips, working, number + 1, f"order{number}", boards[number])
        wanted = wanted_marks(order, machine.boards[boards[number]] if boards[number] else (0, 0))
        assert [kind for _, kind in working] == [kind for _, kind in wanted]
        for (place, _), (exact, _) in zip(working, wanted):
            assert abs(place - exact) <= machine.step / 2

        assert row["file"] == file.name and int(row["tools_moved"]) == len(distances)
        assert Fraction(row["travel_mm"]) == sum(distances)
        assert Fraction(row["longest_move_mm"]) == max(distances, default=0)
        assert row["order"] == f"order{number}"
        total += sum(distances)

    assert next(listed, None) is None and next(strips, None) is None
    label, printed_total = printed[-1].split()
    assert label == "total" and Fraction(printed_total) == total
    return total
