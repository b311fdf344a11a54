// Writes and reads positions.csv, which lists where every tool stands in every setup of a run.
// Setup 0 is where the run starts. A later run can start from any of them.
import csv
import decimal { Unbounded }
import system
import unicode
import ./changeover { Changeover }
import ./legacy { Step }
import ./machine { Length, Machine, Millimeters }
import ./orders { Order }
import ./rails { Tool, is_safe }
import ./spreadsheet

pub fn write(machine: Machine, start: [Step], orders: [Order], run: [Changeover]) -> Text {
  var writer = csv.Writer.for_people(',', line_ending: :lf)
  writer.write_row(["setup", "order", "rail", "tool", "state", "step", "position_mm"])
  for number in 0..=run.size {
    for at, tool in machine.tools {
      (order, step, is_lowered) = if number == 0 {
        (Text(), start[at], false)
      } else {
        setup = run[number - 1].after
        (orders[number - 1].name, setup.positions[at], setup.lowered[at])
      }

      state = if tool.is_jammed { "jammed" } else if is_lowered { tool.kind.mark } else { "parked" }
      rail = machine.rail_names[tool.rail]
      writer.write_row(["{number}", order, rail, tool.name, state, "{step}", machine.in_mm(step)])
    }
  }

  writer.take_text()
}

// Only these columns are read, so a short file can be written by hand from the machine's counters.
data Row { setup: Size, tool: Text, step: Step, position_mm: Text? }

Row is csv.Csv { is_saved = true }

// The exact place, in millimeters, that's halfway between this step and the next.
fn halfway_after(step: Int, step_mm: Length) -> Unbounded {
  tenths = 5 * i128(2 * step + 1) * step_mm.units
  Unbounded.read(decimal.text(tenths, Millimeters.places + 1)) else panic("that's a number")
}

// Whether position_mm is empty, or a number whose nearest step is the row's. Halfway goes right.
fn Row.agrees_with_itself(self, step_mm: Length) -> Bool {
  cell = unicode.trim(@position_mm else return true)
  place = Unbounded.read(cell) else return cell.is_empty()
  place.compare(halfway_after(@step - 1, step_mm)) >= 0
    and place.compare(halfway_after(@step, step_mm)) < 0
}

pub type Problem =
  | no_such_setup
  | contradiction(tool: Text)
  | unknown_tool(Text)
  | repeated_tool(Text)
  | missing_tool(Text)
  | misplaced(tool: Text)

Problem is Shown {
  fn text(self) -> LogLine {
    match self {
      :no_such_setup => "the setup to start from isn't there"
      :contradiction(tool) => {
        name = system.unquoted_line(tool)  // Quoting would respell a name such as 12" knife.
        "{name}'s position_mm must be empty, or a number whose nearest step is the one in its row"
      }
      :unknown_tool(tool) => "the machine has no tool {tool}"
      :repeated_tool(tool) => "{tool} has two positions"
      :missing_tool(tool) => "{tool} has no position"
      :misplaced(tool) => "{tool} is out of its reach, or too close to its left neighbor"
    }
  }
}

// The setup to start from is the one with this number, or else the last one.
spec fn is_wanted(rows: [Row], number: Size?, row: Row) -> Bool {
  if number is some(setup) {
    row.setup == setup
  } else {
    every other in rows { other.setup <= row.setup }
  }
}

// The wanted setup has a row for each of the tools and for no other, and its rows give these steps.
spec fn lists_positions(rows: [Row], number: Size?, tools: [Tool], positions: [Step]) -> Bool {
  positions.size == tools.size
    and every i in 0..tools.size {
      any row in rows {
        is_wanted(rows, number, row) and row.tool == tools[i].name and row.step == positions[i]
      }
    }
    and every j in 0..rows.size {
      if is_wanted(rows, number, rows[j]) {
        (any tool in tools { tool.name == rows[j].tool }) and every i in 0..j {
          rows[i].setup != rows[j].setup or rows[i].tool != rows[j].tool
        }
      }
    }
}

// No row of the wanted setup contradicts itself.
spec fn is_consistent(rows: [Row], number: Size?, step_mm: Length) -> Bool {
  every row in rows {
    if is_wanted(rows, number, row) { row.agrees_with_itself(step_mm) }
  }
}

fn pick_setup(tools: [Tool], step_mm: Length, rows: [Row], number: Size?) -> List<Step> {
  claim if succeeds {
    lists_positions(rows, number, tools, result) and is_safe(tools, result)
  }

  claim (fails Problem.contradiction(_)) == not is_consistent(rows, number, step_mm)

  // A setup that's listed in full, consistent and safe is never refused.
  claim every positions: List<Step> {
    if tools.size > 0
        and is_consistent(rows, number, step_mm)
        and lists_positions(rows, number, tools, positions)
        and is_safe(tools, positions) {
      succeeds
    }
  }

  wanted = number else rows.map(row => row.setup).max() else fail Problem.no_such_setup
  prove every row in rows { is_wanted(rows, number, row) == (row.setup == wanted) }

  // This comes first, since steps of the wrong length may well look unsafe too.
  for row in rows {
    if row.setup == wanted and not row.agrees_with_itself(step_mm) {
      fail Problem.contradiction(row.tool)
    }
  }

  var steps = Map<Text, Step>()
  for at, row in rows {
    invariant every name, step in steps {
      any i in 0..at {
        rows[i].setup == wanted and rows[i].tool == name and rows[i].step == step
      }
    }

    invariant every j in 0..at {
      if rows[j].setup == wanted {
        steps.get(rows[j].tool) == rows[j].step
          and (any tool in tools { tool.name == rows[j].tool })
          and every i in 0..j {
            rows[i].setup != rows[j].setup or rows[i].tool != rows[j].tool
          }
      }
    }

    if row.setup != wanted { continue }
    if not tools.any(tool => tool.name == row.tool) { fail Problem.unknown_tool(row.tool) }
    if steps.has(row.tool) { fail Problem.repeated_tool(row.tool) }
    steps[row.tool] = row.step
  }

  if steps.is_empty() { fail Problem.no_such_setup }
  positions = tools.map(tool => steps.get(tool.name) else fail Problem.missing_tool(tool.name))
  if rails.find_misplaced(tools, positions) is some(at) { fail Problem.misplaced(tools[at].name) }
  positions
}

// Unlike the orders, this file may have a line break in a cell, since a name in the machine may. A
// row is only skipped if it has all of the header's cells, and they're quite empty.
fn parse_rows(text: Str) -> List<Row> {
  // The other columns are required, so only this one could be passed over for its spelling.
  var reader = spreadsheet.named_reader(text, ["position_mm"]), rows = List<Row>()
  while reader.next() {
    if reader.row.all(cell => cell.is_empty()) { continue }
    rows.push(reader.decode<Row>(csv.RecordOptions { unescape_formulas: true }))
  }

  rows
}

// Returns the positions in the setup with this number, or else in the last one.
pub fn read(machine: Machine, text: Str, number: Size?) -> List<Step> {
  claim if succeeds { is_safe(machine.tools, result) }
  claim if succeeds {
    lists_positions(parse_rows(text), number, machine.tools, result)
      and is_consistent(parse_rows(text), number, machine.step_mm)
  }

  pick_setup(machine.tools, machine.step_mm, parse_rows(text), number)
}
