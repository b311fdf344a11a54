#!/usr/bin/env python3
"""Runs the built program on orders that are hard to decide, within the time and memory it may use.

The time is the processor's, so a busy machine matters little.
"""
import random
import resource
import shutil
import subprocess
from pathlib import Path

from inputs import MIXED_RAIL, Machine, write_inputs

MAX_SECONDS = 10
MAX_BYTES = 2_000_000_000
UNDECIDED = (
    "slitter: orders.csv: {} is undecided: the search reached its limit before it could tell"
    " whether the order fits, so try fewer or wider strips\n"
)


def answer(rails, rows, seconds=MAX_SECONDS, earlier=(), jammed=()):
    """Returns the exit code for one order after any `earlier` ones, and the travel if it's made."""
    done = subprocess.run(
        write_inputs(Machine("0.1", rails), [*earlier, rows], "run", jammed=jammed),
        capture_output=True, text=True,
        preexec_fn=lambda: resource.setrlimit(resource.RLIMIT_CPU, (seconds, seconds)),
    )
    peak_bytes = 1024 * resource.getrusage(resource.RUSAGE_CHILDREN).ru_maxrss
    assert done.returncode in (0, 1, 5) and peak_bytes <= MAX_BYTES, (rows, done, peak_bytes)

    if done.returncode == 0:
        shutil.rmtree("run")
        return 0, done.stdout.split()[-1]

    assert done.stdout == "" and not Path("run").exists()
    named = f"line {2 + sum(map(len, earlier))}: order order{len(earlier)}"
    if done.returncode == 5:
        assert done.stderr == UNDECIDED.format(named), done.stderr
    else:
        assert named in done.stderr and "undecided" not in done.stderr
    return done.returncode, None


def crowded_case():
    """Returns five to eight rails of 16 tools, and strips that leave them little room to spare."""
    count = random.randint(5, 8)
    patterns = random.choice([
        ["KWW" * 5 + "K"] * count,
        ["".join(random.choices("KWW", k=16)) for _ in range(count)],
        [("W" if rail % 3 else "K") * 16 for rail in range(count)],
    ])
    rails = [(pattern, random.randint(50, 150)) for pattern in patterns]
    gap = sum(spacing for _, spacing in rails) / count**2
    width, height = round(gap * random.uniform(2, 3)), round(gap * random.uniform(1, 2))
    return rails, [(min(random.randint(count, 4 * count), 2500 // (width + height)), width, height)]


# Neither has more marks than rails within the spacing. A better search might settle them.
assert answer([MIXED_RAIL] * 6, [(2, 30, 25)], earlier=[[(3, 250, 340)]]) == (5, None)
assert answer([MIXED_RAIL] * 8, [(30, 40, 40)]) == (5, None)

# The same limit holds for plain sheets, and for one strip with many creases.
spacings = (70, 85, 100, 115, 130, 145)
assert answer([("K" * 16, spacing) for spacing in spacings], [(94, ["18.2"])]) == (5, None)
wrap = ["18.2"] * 84
assert answer([("K" + "W" * 14 + "K", spacing) for spacing in spacings], [(1, wrap)]) == (5, None)

random.seed(1)
codes = [answer(*crowded_case())[0] for _ in range(6)]
assert codes == [5, 5, 0, 0, 5, 1], codes

# Jammed tools get the same limit, and a shortage of working ones is found without a search.
assert answer([MIXED_RAIL] * 8, [(30, 40, 40)], jammed=["K0-0", "W1-1"]) == (5, None)
knives = [f"K{rail}-{at}" for rail in range(5) for at in (0, 3)]
assert answer([MIXED_RAIL] * 8, [(30, 40, 40)], jammed=knives, seconds=1) == (1, None)

# The limit holds on larger machines too, where each state of the search is larger or slower.
assert answer([MIXED_RAIL] * 40, [(40, 5.6, 3.3)], seconds=60) == (5, None)
assert answer([("KWW" * 100 + "K", 8)] * 6, [(2, 2, 2)], seconds=60) == (5, None)

# A way to make this one is found, and then the budget runs out in looking for cheaper ones.
assert answer([MIXED_RAIL] * 300, [(100, 0.8, 0.35)], seconds=60)[0] == 0

# Whether one set of positions makes both of these is undecided, which mustn't stop the run. That
# search is cut short if there are just the two orders.
pads, cups = [(5, 110, 110)], [(3, 230, 60)]
wide = [("KWW" * 5 + "K", 110)] * 8
assert answer(wide, pads, earlier=[pads, cups])[0] == 0
assert answer(wide, cups, earlier=[pads], seconds=1) == (0, "6345.0")

# These took up to two seconds before there was a limit, so it has to leave them alone.
apart = [("K" * 16, 75), ("W" * 16, 75), ("W" * 16, 75)] * 2
assert answer(apart, [(8, 42.8, 24.9), (23, 32.3, 29.8)]) == (0, "79223.0")
mixed = [("KWW" * 5 + "K", spacing) for spacing in (121, 66, 133, 104, 99)]
assert answer(mixed, [(2, 71.4, 34.4), (3, 41.5, 25.8), (18, 44.3, 38.7)]) == (1, None)
