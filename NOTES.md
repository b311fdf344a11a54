# Notes

## Open questions about the spec
- **May a short run of two boxes take a few seconds, to be sure of its travel?** Ordinary runs should
  take at most twice as long as before two boxes got a search for positions that make both. But with
  small cartons on six or eight rails, that search can take 3 seconds where the rest takes 0.1. I
  assume that travel comes first, so it has a whole order's allowance whenever a box comes back. If
  each box runs just once, it only gets about as much work as the two took.

## Rules that must always hold
1. Tools on one rail keep their order and their minimum spacing, during a changeover as well as
   after it, and no tool is sent where it can't reach.
2. Neighboring strips share exactly one knife cut.
3. The old decoder finds a lowered knife on every requested cut and a lowered wheel on every
   requested crease, at the nearest whole step, however many orders have gone before.
4. No other tool touches the cardboard.
5. Exit code 1 means that no safe setup makes the order. Giving up is never passed off as that.
6. The travel that's reported is the travel that the files cause.
7. I get all of a run's setup files or none, and an earlier run's are never overwritten.
8. Every run ends with an answer, and no order makes the search use memory without limit.
9. A run that's refused or undecided saves nothing.
10. Every strip gets exactly the creases that its row and board ask for. No wheel touches a plain
    sheet.
11. strips.csv says what the setup files really make.
12. A jammed tool never moves and is never lowered, even if it stands exactly on a wanted line.
13. Without `--jammed`, the rules about jams change no answer, and make no run slower.
14. Capitals in a heading, or spaces around it, never change what's made.
15. No row of the orders swallows another.
16. No run starts from a position that its own file contradicts.
17. No tool moves for the sake of an order that repeats the one before.

## Other rules
- The file format is the one that legacy/slit.h defines. **Don't send these files to a real machine**
  until its own decoder has taken the place of legacy/slit.c.
- A row gives either its panels, or a regular slotted carton's length, width and height. Anything
  else, or an empty or zero panel, is refused with exit code 2 and the row's line.
- A carton that names a board is given by its inside sizes, and gets that board's allowances. Any
  other size is from line to line, and is never adjusted.
- A board needs both allowances, which may be zero but not negative. Its name is unique and not blank.
- An order's rows all name the same board, or all name none. The first row that differs, or names an
  unknown board, is refused with exit code 2 and its line. If the machine lists no boards, the column
  is ignored.
- A row of the orders whose cells are all empty or spaces is skipped, however many cells it has, and
  even above the header. Line numbers still count it.
- Any other row with a line break (LF or CR) in a cell is refused with exit code 2 and the line where
  it starts, even if that's a heading or a column that's ignored.
- An order goes in the middle of the ribbon, with a knife on both outer edges, even if that leaves no
  trim. It's never shifted or rearranged to make it fit.
- Little total travel comes first, even if planning is slower for it. It needn't be the very least,
  so long as README.md says how far off it can be. Parking then shortens the longest move of later
  changeovers, where that costs no travel.
- If an order has the same lines as the one before, or comes first and working tools start on all of
  its lines, then those tools make it, however crowded it is, and no tool moves. But an undecided
  order stays so, wherever the working tools stand.
- If a run is two orders taking turns, and the search finds positions that make both within its limit,
  the run takes no more travel than going there once. Either order may be repeated in its turn. If
  that search gives up, the run is still made. Other runs may take more than the least travel.
- A parked tool is raised, so it may stand over the ribbon.
- An empty `--out` folder is replaced, which is what keeps rule 7.
- One order that's impossible or undecided stops the whole run. Only one such order is named, with
  its own exit code, and it needn't be the first.
- The search's limit counts work and not time, and each order has its own allowance. Whether an order
  is undecided depends only on it, the machine and where any jammed tools stand. Once a way to make
  it is found, it's made.
- On up to eight rails of 16 tools, one order takes at most 10 seconds and 2 GB, whatever its answer.
  The allowance must still settle any order that an unlimited search settles in two seconds.
- An order's name can't come back after another order's rows, since that suggests a missorted sheet.
- Order names that differ only in spacing, in invisible characters or in how an accent is stored are
  the same name, and so are board names, so a machine can't list both `C` and `C `. Upper and lower
  case are different. strips.csv spells a board as the machine does.
- The orders' headings are compared as order names are, but the case of A to Z is ignored too. Two
  that name the same known column are refused with exit code 2 and the header's line.
- Other columns in the orders are ignored, unless two have exactly the same heading, which is
  refused. An unknown field in the machine is an error.
- A place exactly halfway between two steps goes to the right one. Two strips of the same box can
  therefore differ by a step, as they can whenever a size isn't a whole number of steps.
- An order with several faults may be refused for any of them.
- An order is refused if two of its lines fall on the same step. If that's the reason given, and any
  of its rows gives panels, the message says "panel".
- An order needs a wheel for each crease, so a machine without wheels can run plain sheets.
- An order with more lines than the machine has rails, over a stretch shorter than the smallest
  spacing, is always refused. The stretch is measured between the steps that its lines fall on, since
  rule 5 would otherwise be broken where rounding makes room. The leftmost such stretch is named.
- Spacing is rounded up to whole steps, and reach is rounded inward.
- Tools on different rails never get in each other's way.
- Lengths have at most six decimal places, and go up to a kilometer. The file format allows 65,535
  tools and 2,147,483,647 steps.
- Tool names are unique on the whole machine, and so are rail names.
- Each run numbers its setups from 1. Setup 0 in positions.csv is where it started.
- `--from` needs only the columns `setup`, `tool` and `step`, so its file can be written by hand.
- In the setup that a run starts from, each `position_mm` must be empty, or a number whose nearest
  step is its row's `step`, with halfway going right. It may have any number of decimal places.
  Otherwise the exit code is 2, and the message has "position_mm" and one such tool's name. Other
  setups aren't compared. That one heading is matched as the orders' are, so it's never passed over.
- `--from` can't tell that its file has lost whole setups from the end, and takes the last one that's
  there. The decoder then refuses the first file, unless the tools really are in those positions.
- `--jammed` takes a tool's name exactly as the machine spells it, spaces and case included. Naming a
  tool twice is the same as once. An unknown name gives exit code 2, and the message has that name.
- A jammed tool stands where the run starts it, which has to be a safe place like any other. Its
  rail's other tools keep their spacing from it, and can't pass it.
- An order that the working tools can't make is refused with exit code 1, unless the search reaches
  its limit first. If it needs more than still work, the message counts only those. Once any
  tool is jammed, of either kind, it ends as in "the machine has 4 that aren't jammed".
- The files are for the whole machine, and positions.csv calls a jammed tool `jammed` in every setup,
  including setup 0. A jam lasts for one run, and `--from` doesn't carry it over.
- The folder above `--out` has to exist.
