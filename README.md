# Cardboard Slitter Setup Writer

Writes the setup files for a slitter, whose knives and creasing wheels slide along shared rails.
Given the boxes that run side by side in each order, it chooses the tools, parks the rest with the
upcoming orders in mind, and says how much travel each changeover needs. It replaces the C writer
in legacy/, and every file goes through that module's decoder before anything is saved.

## Running it

You need a C compiler. Keep out/slitter.foreign beside the program.

    stet release -o out/slitter
    out/slitter examples/machine.json examples/orders.csv --out monday

It prints:

    file      order   tools_moved  travel_mm  longest_move_mm
    0001.slt  wine             17    11280.0           1610.0
    0002.slt  fruit            15     3225.0            900.0
    0003.slt  books            16     2125.0            445.0
    0004.slt  pizza            16     1995.0            255.0
    0005.slt  moving            6     1055.0            420.0
    total                            19680.0

The folder has to be new or empty. It gets the setup files, that table as travel.csv, and
positions.csv, which says where each tool stands in each setup and what it does there.

The files hold movements, so load them in order. A run starts from home, where each tool is as far
left as it can go. To start where an earlier run ended, or after one of its setups:

    out/slitter examples/machine.json examples/orders.csv --out tuesday --from monday/positions.csv
    out/slitter examples/machine.json examples/orders.csv --out rush --from monday/positions.csv --after 2

| Exit code | Meaning |
|-|-|
| 1 | The machine can't make one of the orders. Nothing is saved. |
| 2 | An option or an input file is wrong. Nothing is saved. |
| 3 | The folder couldn't be saved, or the table couldn't be printed. |
| 4 | A file failed its check, which is a bug. Nothing is saved. |

## The inputs

**The machine** ([example](examples/machine.json)) has the length of a step, the ribbon's two edges,
and its rails. A rail has its two ends, its minimum spacing from one tool's center to the next, and
its tools from left to right. Each is a `knife` or a `wheel`, and a rail may carry both. A tool that
can't travel the whole rail has its own `from_mm` or `to_mm`. All places are measured from step 0.

**The orders** ([example](examples/orders.csv)) run from top to bottom. Rows with the same `order`
run side by side, from left to right, and `across` is how many strips of that box there are. Across
the ribbon, a strip is a flap, the box's height and another flap, with a crease between each two.
A flap is half of the box's shorter side. The strips are centered on the ribbon.

## How sure it is

**Proved**
- The planned positions keep each rail's tools in order, at their spacing and within their reach,
  and put each chosen tool on its mark.
- That order and spacing also hold during a changeover, whether the tools move one at a time in the
  writer's order, or all at once at the same speed.
- If an order's strips are laid out, each edge has one cut, shared by the strips beside it, and
  each strip has two creases. Each is on the step nearest to its exact place.
- The travel that's worked out for a changeover is that between its decoded positions.

**Checked on every run,** by a check that's proved to pass nothing else: the old decoder, starting
from where it left the previous file, finds every tool safely placed, one lowered tool of the right
kind on each cut and crease, and no other tool lowered.

**Only tested**
- Reading the inputs, writing the reports, and the C code.
- The new writer's bytes are the same as the old one's.
- No possible order is refused, compared with trying every arrangement on small machines.
- Travel is the least possible on small machines. On larger ones the search keeps only its best
  few plans, so it may miss the very best.
- Parking ahead adds no travel, and makes no changeover's longest move longer.
- The folder is saved whole or not at all, even if the power fails, and is never overwritten.

10,000 orders on the example's 19 tools take about 3 seconds. Deciding whether a crowded order fits
is a full search, whose worst case grows quickly with the number of rails. The hardest order that
was tried, of 18 strips on six rails that all carry both kinds of tool, took under a second.
