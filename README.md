# Cardboard Slitter Setup Writer

At a box plant, a wide ribbon of cardboard runs through a slitter, whose knives and creasing wheels
slide along shared rails. Each order is a few strips that run side by side, and between two orders
the tools have to move without passing one another. That move is a *changeover*.

This program reads a machine and a list of orders, and writes a setup file for each order. It
chooses the tools, parks the rest with the upcoming orders in mind, and says how much travel each
changeover needs. It replaces the C writer in legacy/, and every file goes through that module's
decoder before anything is saved.

That decoder is a stand-in, so **don't send these files to a real machine** until the machine's own
decoder has taken the place of legacy/slit.c.

On this page, a *mark* is a cut or a crease. The message for a crowded order calls them lines.

## Running it

You need Stet and a C compiler. In the project's folder, these commands build the program, and plan
five orders on the example machine. If you move the program, keep out/slitter.foreign beside it.

    stet release -o out/slitter
    out/slitter examples/machine.json examples/orders.csv --out monday

The second prints a row for each changeover:

    file      order   tools_moved  travel_mm  longest_move_mm
    0001.slt  wine             17    11280.0           1610.0
    0002.slt  fruit            15     3225.0            900.0
    0003.slt  books            16     2125.0            445.0
    0004.slt  pizza            16     1995.0            255.0
    0005.slt  moving            6     1055.0            420.0
    total                            19680.0

The folder monday then has the setup files and three reports. travel.csv is that table, strips.csv
gives the operator each strip's sizes, and positions.csv says where each tool stands in each setup
and what it does there.

The folder has to be new or empty. An empty one is replaced by a new one, so it loses its group and
any access list, and it can't be `.` or a link. To share the files, name a new folder inside a shared
one.

The files hold movements, so load them in order. A run starts from home, where each tool is as far
left as it can go. These start where Monday's run ended, and after its second setup:

    out/slitter examples/machine.json examples/orders.csv --out tuesday --from monday/positions.csv
    out/slitter examples/machine.json examples/orders.csv --out rush --from monday/positions.csv --after 2

If you correct that setup by hand, change both `step` and `position_mm`, or empty `position_mm`. A
start is refused if the two disagree, as they do if the machine's `step_mm` has changed since.

The exit code is 0 if all went well, and otherwise one of these:

| Exit code | Meaning |
|-|-|
| 1 | The machine can't make one of the orders. Nothing is saved. |
| 2 | An option or an input file is wrong. Nothing is saved. |
| 3 | The folder couldn't be saved, or the table couldn't be printed. |
| 4 | A file failed its check, which is a bug. Nothing is saved. |
| 5 | One of the orders is undecided: it may or may not fit. Try fewer or wider strips. Nothing is saved. |

## The inputs

**The machine** ([example](examples/machine.json)) has the length of a step, the ribbon's two edges,
and its rails. A rail has its two ends, its minimum spacing from one tool's center to the next, and
its tools from left to right. Each is a `knife` or a `wheel`, and a rail may carry both. A tool that
can't travel the whole rail has its own `from_mm` or `to_mm`. All places are measured from step 0.
Spacing is rounded up to whole steps, and reach is rounded inward. The machine may also list
`boards`, each with a `name` and two allowances for its thickness, `flap_mm` and `height_mm`.

**The orders** ([example](examples/orders.csv)) run from top to bottom. Rows with the same `order`
run side by side, from left to right, and `across` is how many strips of that row there are. The
strips are centered on the ribbon. Each is a row of panels, with a crease between each two, and a
row gives them in one of two ways:

- `panels_mm` lists them from left to right, as in `150+400`. A single panel is a plain sheet.
- `length_mm`, `width_mm` and `height_mm` give a slotted carton, which is a flap, the height and
  another flap. A flap is half of the shorter side. If the row names a `board`, these are inside
  sizes: each flap gets the board's `flap_mm`, and the height gets its `height_mm`.

An order's rows all name the same board, or all name none. If the machine lists no boards, that
column is ignored. A column that's left out counts as empty, and blank rows are skipped. No cell may
have a line break in it, since two ditto marks (") would then swallow the rows between them.

Capitals in a heading, and spaces around it, don't matter. **A misspelled optional heading can go
unnoticed,** since other columns are ignored: under `bord`, cartons get no allowances. So can **a file
that's cut short,** since the last row needn't end with a line break. Check strips.csv for both.

## A jammed tool

Say that K1 jams after Monday's second setup. Put the remaining orders in a file, such as
[examples/rest.csv](examples/rest.csv), and name the tool exactly as the machine spells it:

    out/slitter examples/machine.json examples/rest.csv --out rest --from monday/positions.csv --after 2 --jammed K1

It prints:

    file      order   tools_moved  travel_mm  longest_move_mm
    0001.slt  books            15     1975.0            445.0
    0002.slt  pizza            16     1995.0            255.0
    0003.slt  moving            7     1395.0            420.0
    total                             5365.0

The tool stays raised where the run starts it, and rest/positions.csv gives its state as `jammed` in
every setup. If it stuck partway through a move, write its real `step` and `position_mm` in the
`--from` file. Give `--jammed` once for each tool. It lasts for one run, so name the tool again until
it's repaired.

The other tools on its rail can't pass it, and keep their spacing from it. So an order may be refused
even though enough tools still work. If you name K7 in place of K1 above, the order named `books` is
refused. K7 stands at 2400 mm, so no other knife can get to that order's cut at 2325 mm.

## Sheets, wraps and cartons in board

[examples/shift.csv](examples/shift.csv) has cartons in C board and plain sheets, and then a carton
with no allowance beside two half-slotted boxes and a wrap:

    order,across,length_mm,width_mm,height_mm,panels_mm,board
    wine,2,400,200,150,,C
    pads,3,,,,600,B
    mix,1,400,300,250,,
    mix,2,,,,150+400,
    mix,1,,,,120+200+120+200,

Run it with:

    out/slitter examples/machine.json examples/shift.csv --out shift

shift/strips.csv then has each strip's two cuts and the distances between its marks, to check the
first blanks against. They're what the decoded files make, so they're in whole steps.

    setup,order,strip,board,from_mm,to_mm,panels_mm
    1,wine,1,C,1038.0,1400.0,102.0+158.0+102.0
    1,wine,2,C,1400.0,1762.0,102.0+158.0+102.0
    2,pads,1,B,500.0,1100.0,600.0
    2,pads,2,B,1100.0,1700.0,600.0
    2,pads,3,B,1700.0,2300.0,600.0
    3,mix,1,,255.0,805.0,150.0+250.0+150.0
    3,mix,2,,805.0,1355.0,150.0+400.0
    3,mix,3,,1355.0,1905.0,150.0+400.0
    3,mix,4,,1905.0,2545.0,120.0+200.0+120.0+200.0

## Crowded orders

An order with more marks than the machine has rails, over a stretch shorter than the smallest
spacing, is refused at once, and the message gives the stretch.

It takes a search to tell whether any other order fits, and that search has a *budget* for each
order. The budget counts work and not time, so the same input always gets the same answer. It's
enough to try some five million partial setups on six rails of 13 tools. If it runs out before a way
is found or ruled out, the order is undecided. Once a way is found, the order is made, though it may
need more travel if there's no budget left to look for cheaper ways. An undecided order stays so even
if the tools already stand on its marks.

On up to eight rails of 16 tools, one order takes at most 10 seconds and 2 GB. Of some 500 crowded ones
that were drawn, the worst took about 6 seconds and 0.7 GB. Larger machines have the same budget,
but may take longer.

## Two orders that take turns

If a whole run is two orders taking turns, there's one more search, for positions that make both. If
it finds some, the run takes no more travel than going there once, however long it is. If it doesn't,
the run is made without them. That search has a budget like any order's, so it can add a few seconds
on a crowded machine. It has less if neither order comes back. A third order anywhere in the run
turns it off, so run that one separately, and continue `--from` it.

The positions that it finds needn't be the nearest ones. The measured travel below has an example.

## How sure it is

The proofs start once the input files have been read and their rows gathered into orders. They end
where the run is handed over to be saved. None of them says that the program doesn't crash, or how
much time or memory it takes.

They take two things on trust: that the tools really stand where the run starts them, and that a
file does what the C decoder says, although that decoder is only a stand-in.

Positions are *safe* if each rail's tools are in order, at least their spacing apart, and within
their reach.

### Checked on every run
- The tools that were chosen for an order have room on their rails. If they didn't, the program
  would crash before saving anything.
- Each file goes through the old decoder, from where the previous file left the tools. Every tool
  has to end up safe, with one lowered tool of the right kind on each of the order's marks, and no
  other lowered. A jammed tool has to be raised, and where it started.

### Proved
- A run is only saved if every order that was read has its file, in sequence, and each file has
  passed the decoder's check.
- The tools and boards are those in the machine's file, in its order. Spacing and reach are rounded
  to the safe side, by less than a step.
- A run starts from home, where each tool is as far left as it can go. With `--from`, it starts at
  exactly the steps that the file lists for the setup you asked for. A start that's unsafe or leaves
  out a tool isn't accepted. Nor is one with a row whose `position_mm` was found to contradict its
  `step`. Comparing the two numbers is only tested.
- Just the tools that `--jammed` names are jammed, and no saved file moves or lowers one. With none
  named, the machine is unchanged.
- An order's marks are those of its own rows and board, centered on the ribbon. Neighboring strips
  share one cut, and a strip has a crease between each two panels. A board's allowances go on
  cartons, and never on `panels_mm`. Each mark is on the step nearest to its exact place.
- In a saved setup, each strip gets its own creases, and no other tool is lowered between its two
  cuts. No wheel touches a plain sheet, even at its edges.
- Parking the idle tools keeps every position safe, and leaves each working tool on its mark.
- An order with the same marks as the one before is given the same tools, and parking then leaves
  every tool where it was. That its file carries out this plan is only tested.
- The tools are also safe during a changeover, if they move one at a time in the order that the file
  lists them, or all start together and move at the same speed.
- An order is only refused (exit code 1) if it's wider than the ribbon, two of its marks fall on one
  step, or no safe setup puts working tools on all of its marks. That's with the order centered, and
  any jammed tools where they stand.
- A run is always refused if one of its orders has more marks than there are rails, over a stretch
  shorter than the smallest spacing.
- The search for tools always ends. If it gives up on an order (exit code 5), that's never reported
  as a refusal. A run that's refused or undecided saves nothing.
- The strips that are worked out for strips.csv are those of the decoded setup, from its first cut
  to its last. Each has just the creases that the lowered wheels make in it, and no mark is listed
  twice. Its panels, in steps, are the distances between those marks.
- The travel that's worked out for a changeover, in steps, is the distance that its tools move
  between the decoded positions.

### Only tested
- An order that's neither refused nor undecided does get its file, with no crash and no failed check.
  This is tried on drawn machines of up to 24 tools, with and without jams, and with orders that
  are known to be possible.
- An order is only undecided if its own budget ran out before a way to make it was found.
- One order stays within 10 seconds and 2 GB. All that's proved is that the search is charged for each
  partial setup that it remembers, and can't remember more than its budget pays for.
- The messages and the exit codes' numbers are right. That includes the reason for a refusal and its
  count of working tools, the order that's named as undecided, and an unknown `--jammed` name.
- The JSON, the CSV and `panels_mm` are read correctly. Blank rows are skipped, the other rows are
  gathered into orders, and each order's board is found.
- The C code works, and the new writer's bytes are the same as the old one's.
- The travel table and the three CSV files are written correctly. That includes which setup a row is
  about, its names, every figure in millimeters, the total, and each tool's state, such as `jammed`.
  positions.csv reads back as it was written.
- Repeating an order changes no other setup of the run, and nothing moves for a first order if working
  tools start on all of its marks.
- Two orders that take turns need no more travel than going once to positions that make both, if the
  search finds any.
- Parking ahead adds no travel, and makes no changeover's longest move longer.
- The folder gets the checked files under the right numbers. It's saved whole or not at all, even if
  the power fails, and is never overwritten.

## Measured travel and time

**Travel is low, but not always the least.** The search keeps only its best few plans, and can miss
the very best one even with four tools. The tests fail if any of these results gets worse:

| Machines | Orders in a run | Travel |
|-|-|-|
| 300 drawn, with up to 5 tools on rails of 10 places | 4 or 6 | Always the least possible. |
| 210 drawn, with 4 to 10 tools on rails of 1,000 steps | 6 | The least in 203 runs, and at most 7% more in the rest. In all, 0.1% more. |
| 18 drawn, with 6 or 7 knives | 100, with a few that keep coming back | At most 1% above the least. |
| 150 drawn, with up to 5 tools, one or two of them jammed | 4 | Always the least possible. |
| 140 drawn, with 4 to 10 tools, one or two of them jammed | 6 | The least in 139 runs, and at most 4% more in the other. |
| 18 drawn, with 6 or 7 tools, one of them jammed | 100, with a few that keep coming back | Always the least possible. |
| The example, and three rails of 13 mixed tools | 200 or 1,000, of two boxes taking turns | 20.2 m and 12.8 m, which is that of going once to positions that make both. |
| The example, with 19 tools | 200 | 95.7 m. The knives' share is 0.11% above their least. The wheels' least isn't known. |
| One like it, with steps of 1/32 in | 10,000 | 3,711 m. The least isn't known. |

Those are samples and not limits. In 1,400 short runs on 4 to 10 tools, the worst was 10% above the
least.

**Several mixed rails can take far more, above all when three or four boxes take turns.** A mixed
rail here has 13 knives (K) and wheels (W), as `KWWKWWKWWKWWK`, at a spacing of 110 mm. This table
compares drawn cartons' travel from home with the best plan that a much longer search found. The
least may be lower still. It was measured once, and no test checks it.

| Machine | Run | Extra travel on average | Extra travel at worst |
|-|-|-|-|
| The example | One order | 0% | 0% |
| The example | Two boxes in turn | 0.1% | 2% |
| The example | Three boxes in turn | 2% | 16% |
| The example | Four boxes in turn | 2% | 27% |
| Three mixed rails | One order | 0.3% | 16% |
| Three mixed rails | Two boxes in turn | 11% | 309% |
| Three mixed rails | Three boxes in turn | 70% | 253% |
| Three mixed rails | Four boxes in turn | 58% | 225% |
| Four mixed rails | One order | 4% | 16% |
| Four mixed rails | Two boxes in turn | 1% | 9% |
| Four mixed rails | Three boxes in turn | 79% | 354% |
| Four mixed rails | Four boxes in turn | 81% | 238% |
| Six mixed rails | One order | 9% | 20% |
| Six mixed rails | Two boxes in turn | 8% | 28% |
| Six mixed rails | Three boxes in turn | 34% | 301% |
| Six mixed rails | Four boxes in turn | 36% | 171% |

Each machine had 100 single orders, and 40 runs of 240 orders for each number of boxes. The cartons
were 120 to 500 mm wide and 100 to 500 mm high, with up to six across. The waste in such a run can
grow with its length. The pair that took 309% more has no positions that make both.

Two more cases are known. Each order here is given as `across,length_mm,width_mm,height_mm`.
- The worst single order that's known wasn't among those drawn. `5,300,160,220` takes 32% more on
  four mixed rails.
- The positions that are found for two orders needn't be the nearest. On three mixed rails,
  `2,600,300,270` and `2,600,440,220` in turn take 5,380 mm over 200 orders, where 5,020 would do.

**A long run's time depends on its orders.** On the example's 19 tools, 10,000 drawn orders of one to
four strips, with cartons 150 to 300 mm wide and high, take about 15 seconds. Fuller orders are
slower: 5,000 drawn ones that fill the ribbon took 26 seconds.
