# Notes

## Rules that must always hold
1. Tools on one rail keep their order and their minimum spacing, during a changeover as well as
   after it, and no tool is sent where it can't reach.
2. Neighboring strips share exactly one knife cut.
3. The old decoder finds a lowered knife on every cut and a lowered wheel on every crease that an
   order's rows and board ask for, at the nearest whole step, however many orders have gone before.
   No other tool touches the cardboard, so no wheel touches a plain sheet.
4. Exit code 1 means that no safe setup makes the order. Giving up is never passed off as that.
5. The reports say what the setup files really do: the travel that they cause, and the strips that
   they make.
6. A run saves all of its files or none, and none if it's refused or undecided. An earlier run's
   files are never overwritten.
7. Every run ends with an answer, and no order makes the search use memory without limit.
8. A jammed tool never moves and is never lowered, even if it stands exactly on a cut or a crease.
9. Capitals in a heading, or spaces around it, never change what's made. The orders' headings, and
   `position_mm` in a `--from` file, are compared as order names are, but the case of A to Z is
   ignored too. Two that name the same known column are refused with exit code 2 and the header's
   line.
10. No row of the orders swallows another. Unless it's blank, a row with a line break (LF or CR) in a
    cell is refused with exit code 2 and the line where it starts, even if that cell is a heading or
    in a column that's ignored.
11. No run starts from a position that its own file contradicts. In the setup that it starts from,
    each `position_mm` must be empty, or a number whose nearest step is its row's `step`, with
    halfway going right. It may have any number of decimal places. Otherwise the exit code is 2, and
    the message has "position_mm" and one such tool's name. Other setups aren't compared.
12. No tool moves for the sake of an order that has the same cuts and creases as the one before, or
    that comes first with working tools on all of them. Those tools make it, however crowded it is,
    unless it's undecided.

## Other rules

### The machine
- Lengths have at most six decimal places, and go up to a kilometer. The file format, which
  legacy/slit.h defines, allows 65,535 tools and 2,147,483,647 steps.
- Tools on different rails never get in each other's way.
- Tool names are unique on the whole machine, and so are rail names.
- A board needs both allowances, which may be zero but not negative. Its name is unique and not blank.
- An unknown field in the machine is an error.

### The orders
- A row is refused with exit code 2 and its line if it gives neither just its panels nor just a
  carton's three sizes, or has an empty or zero panel. So is the first row that names an unknown
  board, or whose board differs from its order's.
- A size that gets no allowance is measured from one cut or crease to the next.
- A row is blank if its cells are all empty or spaces, however many it has. It's skipped even above
  the header, and line numbers still count it.
- Two columns with exactly the same heading are refused, even if they would be ignored.
- An order's name can't come back after another order's rows, since that suggests a missorted sheet.
- Order names that differ only in spacing, in invisible characters or in how an accent is stored are
  the same name, and so are board names, so a machine can't list both `C` and `C `. Upper and lower
  case are different. strips.csv spells a board as the machine does.

### Setups and travel
- An order has a knife on both outer edges, even if that leaves no trim. It's never shifted from the
  middle of the ribbon, or rearranged, to make it fit.
- A place exactly halfway between two steps goes to the right one. Two strips of the same box can
  therefore differ by a step, as they can whenever a size isn't a whole number of steps.
- An order needs a wheel for each crease, so a machine without wheels can run plain sheets.
- A parked tool is raised, so it may stand over the ribbon.
- Little total travel comes first, even if planning is slower for it, so a short run of two boxes may
  take a few seconds. It needn't be the very least, so long as README.md says how far off it can be.
  Parking then shortens the longest move of later changeovers, where that costs no travel.
- Two orders still count as taking turns if either is repeated in its turn.
- Each run numbers its setups from 1. Setup 0 in positions.csv is where it started.
- The folder above `--out` has to exist.

### Refused and undecided orders
- One order that's impossible or undecided stops the whole run. Only one such order is named, with
  its own exit code, and it needn't be the first. An order with several faults may be refused for
  any of them.
- If an order is refused because two of its cuts and creases fall on the same step, and any of its
  rows gives panels, the message says "panel".
- A crowded stretch is measured between the steps that its cuts and creases fall on, since rule 4
  would otherwise be broken where rounding makes room. The leftmost such stretch is named.
- Whether an order is undecided depends only on it, the machine and where any jammed tools stand.
- On up to eight rails of 16 tools, the search's limit must settle any order that an unlimited
  search settles in two seconds.

### `--from` and `--jammed`
- `--from` needs only the columns `setup`, `tool` and `step`, so its file can be written by hand.
- Unlike the orders, that file may have a line break in a cell, and a row of it is only skipped if
  it's an empty line, or has all of the header's cells with nothing in them.
- `--from` can't tell that its file has lost whole setups from the end, and takes the last one that's
  there. The decoder then refuses the first file, unless the tools really are in those positions.
- `--jammed` takes a tool's name with its spaces and case. Naming a tool twice is the same as once.
  An unknown name gives exit code 2, and the message has that name.
- A jammed tool has to start in a safe place, like any other. The files are still for the whole
  machine, and positions.csv calls it `jammed` in setup 0 too.
- If an order needs more tools than still work, the message counts only those. Once any tool is
  jammed, of either kind, it ends as in "the machine has 4 that aren't jammed".
