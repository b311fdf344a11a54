# Reviews

## 2027-01-09, at f3bc5f4

I found one bug, which wastes travel. I found no wrong cut or crease, unsafe move, wrong refusal,
lost file or crash.

"The six-rail machine" below is the owner's from test/hard_orders.py. It has steps of 0.1 mm, a
ribbon from 150 to 2650 mm, and six rails from 0 to 2800 mm at a spacing of 110 mm. Each rail has 13
tools, `KWWKWWKWWKWWK`, where K is a knife and W is a wheel.

### Bug: meters of travel between two orders that are exactly alike

**Input.** The six-rail machine, and these orders:

    order,across,length_mm,width_mm,height_mm
    a,17,300,110,25
    b,17,300,110,25

**The right answer** is that nothing moves for b, since the tools already stand on all of its lines.
NOTES.md puts little travel first, "even if planning is slower for it". README.md allows more travel
once the search's allowance is used up. But using it up takes about 3 s here, and each of these
orders takes less than 1 s.

**The program** exits with 0, and moves 25 tools for b:

    file      order  tools_moved  travel_mm  longest_move_mm
    0001.slt  a               63    33452.5           1282.5
    0002.slt  b               25     3890.0            700.0

It does the same across runs. Run the one order `a,15,300,70,55` from home, and then run it again
`--from` the first run's positions.csv. The second run takes 0.3 s, and moves 23 tools by 5062.5 mm
to make the same strips.

One or the other happened in 12 of 327 drawn orders of narrow cartons on that machine. I also saw it
on other machines of five to eight rails, with up to 9.6 m of travel, and never on three or four.

### For the owner to decide

These follow from rules or gaps that README.md or NOTES.md names, and could hurt a user.

1. **Should a heading such as `Board` be ignored without a word?** On the example machine, the row
   `w,2,400,200,150,C` under `order,across,length_mm,width_mm,height_mm,Board` exits with 0. It
   makes 100+150+100 and not 102+158+102, so the cartons are too small. The only sign is strips.csv's
   empty `board`. A no-break space after `board` does the same.
2. **May an order be undecided when the tools already stand on its lines?** On the six-rail machine,
   `a,18,300,110,25` exits with 5, which stops the whole run. It can be made: a few lines of random
   search found safe positions. It still exits with 5 when `--from` gives those very positions.
3. **Should `--from` notice a file that disagrees with itself or the machine?** Each of these exits
   with 0, with files for a start that may not be the real one:
   - `position_mm` is corrected by hand for a tool that stuck partway, but `step` isn't.
   - The machine's `step_mm` has changed since the file was written.
   - The file has lost whole setups from its end.

   In the first and last, the machine's decoder should refuse the first file, if it checks the start
   as legacy/slit.c does. That module is still only a stand-in for the real one.
4. **Should the orders have to end with a line break?** examples/rest.csv, less its last two bytes,
   makes a carton 20 mm high and not 200, and exits with 0.

### What I tried

- 12,000 drawn runs on up to four rails, with mixed tools, limited reach, boards, odd tool names,
  `--from` and jams. A separate decoder checked each move, line and report in exact fractions, and
  trying every choice of tools confirmed each refusal. In the 7,700 where I could work out the least
  travel, 53 needed more, and the worst 9% more.
- 10,000 drawn runs with one to four jams on four to eight rails, and 1,600 crowded orders. None
  crashed, and no crowded order took over 7 s. Runs of 20 orders of 120 lines took 1 s an order.
- 1,400 long runs on the example, with each box repeated 2 to 10 times in a row. They needed under
  1% more travel than without the repeats on average, and 26% more at worst.
- README.md's examples. Byte-order marks, line endings, blank rows, formulas and control characters
  in names, odd numbers, and files that were cut short, joined, piped in or reached through a link.
- `--out` as a link, a file, a full folder and a folder inside a run. Six runs into one folder at
  once, and a full standard output.
