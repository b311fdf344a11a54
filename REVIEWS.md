# Reviews

## 2027-01-09, at f3bc5f4

I found one bug, which wastes travel. I found no wrong cut or crease, unsafe move, wrong refusal,
lost file or crash.

"The six-rail machine" below is the owner's from test/hard_orders.py. It has steps of 0.1 mm, a
ribbon from 150 to 2650 mm, and six rails from 0 to 2800 mm at a spacing of 110 mm. Each rail has 13
tools, `KWWKWWKWWKWWK`, where K is a knife and W is a wheel.

### Bug: meters of travel between two orders that are exactly alike

**Input.** The six-rail machine, and these orders:

    order,across,length_mm,width_mm,height_mm
    a,17,300,110,25
    b,17,300,110,25

**The right answer** is that nothing moves for b, since the tools already stand on all of its lines.
NOTES.md puts little travel first, "even if planning is slower for it". README.md allows more travel
once the search's allowance is used up. But using it up takes about 3 s here, and each of these
orders takes less than 1 s.

**The program** exits with 0, and moves 25 tools for b:

    file      order  tools_moved  travel_mm  longest_move_mm
    0001.slt  a               63    33452.5           1282.5
    0002.slt  b               25     3890.0            700.0

It does the same across runs. Run the one order `a,15,300,70,55` from home, and then run it again
`--from` the first run's positions.csv. The second run takes 0.3 s, and moves 23 tools by 5062.5 mm
to make the same strips.

One or the other happened in 12 of 327 drawn orders of narrow cartons on that machine. I also saw it
on other machines of five to eight rails, with up to 9.6 m of travel, and never on three or four.

### For the owner to decide

These follow from rules or gaps that README.md or NOTES.md names, and could hurt a user.

1. **Should a heading such as `Board` be ignored without a word?** On the example machine, the row
   `w,2,400,200,150,C` under `order,across,length_mm,width_mm,height_mm,Board` exits with 0. It
   makes 100+150+100 and not 102+158+102, so the cartons are too small. The only sign is strips.csv's
   empty `board`. A no-break space after `board` does the same.
2. **May an order be undecided when the tools already stand on its lines?** On the six-rail machine,
   `a,18,300,110,25` exits with 5, which stops the whole run. It can be made: a few lines of random
   search found safe positions. It still exits with 5 when `--from` gives those very positions.
3. **Should `--from` notice a file that disagrees with itself or the machine?** Each of these exits
   with 0, with files for a start that may not be the real one:
   - `position_mm` is corrected by hand for a tool that stuck partway, but `step` isn't.
   - The machine's `step_mm` has changed since the file was written.
   - The file has lost whole setups from its end.

   In the first and last, the machine's decoder should refuse the first file, if it checks the start
   as legacy/slit.c does. That module is still only a stand-in for the real one.
4. **Should the orders have to end with a line break?** examples/rest.csv, less its last two bytes,
   makes a carton 20 mm high and not 200, and exits with 0.

### What I tried

- 12,000 drawn runs on up to four rails, with mixed tools, limited reach, boards, odd tool names,
  `--from` and jams. A separate decoder checked each move, line and report in exact fractions, and
  trying every choice of tools confirmed each refusal. In the 7,700 where I could work out the least
  travel, 53 needed more, and the worst 9% more.
- 10,000 drawn runs with one to four jams on four to eight rails, and 1,600 crowded orders. None
  crashed, and no crowded order took over 7 s. Runs of 20 orders of 120 lines took 1 s an order.
- 1,400 long runs on the example, with each box repeated 2 to 10 times in a row. They needed under
  1% more travel than without the repeats on average, and 26% more at worst.
- README.md's examples. Byte-order marks, line endings, blank rows, formulas and control characters
  in names, odd numbers, and files that were cut short, joined, piped in or reached through a link.
- `--out` as a link, a file, a full folder and a folder inside a run. Six runs into one folder at
  once, and a full standard output.

## 2027-01-09, a second review, at 78060c2

I looked where the review above didn't, and mostly at ordinary cartons on machines with tools to
spare. I found one more bug, which also wastes travel. I saw no wrong cut or crease, lost file or
crash. The code hasn't changed, so the bug above is still open.

"Three rails" and "four rails" below are the six-rail machine with fewer rails.

### Bug: two boxes that take turns can get many times the travel they need

**Input.** Three rails, and 200 orders in which these two boxes take turns:

    order,across,length_mm,width_mm,height_mm
    o1,3,300,180,120
    o2,3,300,240,490
    o3,3,300,180,120
    ...

**The right answer** is about 13 m in all, since each box can keep tools of its own. The program
finds that itself if the run is split: the first 20 orders take 12,770 mm, and the other 180,
`--from` there, take 375 mm. NOTES.md allows more than the least only "so long as README.md says how
far off it can be". README.md calls its figures samples, but its worst for two boxes taking turns is
39% more, and nothing in it suggests six times as much.

**The program** exits with 0, and takes 75,075 mm. It's still moving 10 tools by 330 mm in the last
changeover, so the waste grows with the run: 1,000 orders take 339,075 mm, or 26 times as much.

**It happens on examples/machine.json too.** With `4,500,370,190` and `2,500,440,480` taking turns,
200 orders take 38,245 mm, and 1,000 take 130,245 mm. Either run can be done in 20,150 mm. To see
that, put one more order in front, with a row of one strip for each of these `panels_mm`. It takes
20,150 mm, and nothing moves after it.

    185+15   175+45+140   185+155+35+185   185+35+155+185   140+45+175   15+185

I drew pairs of ordinary cartons that one set of positions can serve, and ran 200 orders of each
pair from home. This compares their travel with going to such positions once:

| Machine | Pairs | Over 39% more | Worst |
|-|-|-|-|
| The example | 700 | 19 | 2.0 times |
| Three rails | 400 | 119 | 5.9 times |
| The six-rail machine | 141 | 12 | 3.4 times |
| Two rails of 7 knives, and two of 10 wheels | 300 | 56 | 2.3 times |

### For the owner to decide

1. **May one ordinary order take a third more travel than it needs?** On four rails,
   `a,5,300,160,220` takes 11,680 mm from home. With the first rail's 11th tool named as `--jammed`,
   it takes only 8,860 mm. About a quarter of 200 drawn single orders were over 10% above a known
   plan, both on four rails and on the six-rail machine, where the worst was 22%. None was on the
   example. README.md's worst for a short run is 10%, but it has no figure for machines like these.
2. **Should a cell with a line break in it be refused, or get a warning?** Ditto marks typed into a
   column that's ignored can swallow an order. This exits with 0, and has no file for c:

       order,across,length_mm,width_mm,height_mm,note
       a,1,400,300,200,rush
       b,1,400,300,250,"
       c,1,400,300,260,"

   It's valid CSV, and a spreadsheet would have quoted the marks, so it takes a file edited by hand.

### What I tried

- 480 runs of two to four boxes taking turns on six machines, besides those in the table. Started on
  positions that serve all of their boxes, none moved a tool.
- 529 ordinary single orders on nine machines, each run twice in a row, again `--from` its own end,
  and with tools jammed. None moved a tool for a repeat, so I didn't see the first review's bug there.
- 794 single orders against a copy of the program, not committed, that keeps 20,000 drafts.
- 700 drawn orders, mostly crowded, on two to eight rails of up to 60 tools. None was undecided in
  under 2 s, and none took over 6 s. On eight rails of 16, an order of up to 128 lines with 64 more
  orders to look ahead at took under 5 s.
- 100,000 orders on the example, which took 5 minutes and 0.4 GB. Time grows in step with the orders,
  and `--from` read the 78 MB positions.csv in under 1 s.
- Some 80 odd inputs: stray quotes, lone CRs, repeated columns and JSON fields, other encodings and
  separators, mistyped `panels_mm`, and steps from 0.000002 to 100 mm.
- The release build through a link and the PATH, and without slitter.foreign. Repeated and
  mistyped options, odd folder names, closed standard streams, and three kinds of signal in the
  middle of a save. Each signal left no folder, and the next run cleared the hidden partial one.
