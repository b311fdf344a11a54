#!/usr/bin/env python3
"""Runs the built program on orders that are hard to decide, within the time and memory it may use.

The time is the processor's, so a busy machine matters little.
"""
import json
import os
import resource
import shutil
import subprocess
from pathlib import Path

MAX_SECONDS = 10
MAX_BYTES = 2_000_000_000
UNDECIDED = (
    "slitter: orders.csv: line 2: order hard is undecided: the search reached its limit before it"
    " could tell whether the order fits, so try fewer or wider strips\n"
)


def answer(rails, rows):
    """Returns the exit code for one order, and its travel if it's made.

    A rail is its pattern and its spacing, and a row is its strips, their width and their height.
    """
    Path("machine.json").write_text(json.dumps({
        "step_mm": 0.1,
        "ribbon": {"from_mm": 150, "to_mm": 2650},
        "rails": [
            {
                "name": f"rail{rail}", "from_mm": 0, "to_mm": 2800, "spacing_mm": spacing,
                "tools": [
                    {"name": f"{kind}{rail}-{at}", "kind": "knife" if kind == "K" else "wheel"}
                    for at, kind in enumerate(pattern)
                ],
            }
            for rail, (pattern, spacing) in enumerate(rails)
        ],
    }))
    Path("orders.csv").write_text(
        "order,across,length_mm,width_mm,height_mm\n"
        + "".join(f"hard,{across},900,{width},{height}\n" for across, width, height in rows)
    )

    done = subprocess.run(
        [os.environ["PROGRAM"], "machine.json", "orders.csv", "--out", "run"],
        capture_output=True, text=True,
        preexec_fn=lambda: resource.setrlimit(resource.RLIMIT_CPU, (MAX_SECONDS, MAX_SECONDS)),
    )
    peak_bytes = 1024 * resource.getrusage(resource.RUSAGE_CHILDREN).ru_maxrss
    assert done.returncode in (0, 1, 5) and peak_bytes <= MAX_BYTES, (rows, done, peak_bytes)

    if done.returncode == 0:
        shutil.rmtree("run")
        return 0, done.stdout.split()[-1]

    assert done.stdout == "" and not Path("run").exists()
    if done.returncode == 5:
        assert done.stderr == UNDECIDED, done.stderr
    else:
        assert "line 2: order hard" in done.stderr and "undecided" not in done.stderr
    return done.returncode, None


OWNERS_RAIL = ("KWW" * 4 + "K", 110)

# Neither has more lines than rails within the spacing. A better search might settle them.
assert answer([OWNERS_RAIL] * 6, [(2, 30, 25)]) == (5, None)
assert answer([OWNERS_RAIL] * 8, [(30, 40, 40)]) == (5, None)
