// Writes and reads positions.csv, which lists where every tool stands in every setup of a run.
// Setup 0 is where the run starts. A later run can start from any of them.
import csv
import ./changeover { Changeover }
import ./legacy { Step }
import ./machine { Machine }
import ./orders { Order }
import ./rails { Tool, is_safe }

pub fn write(machine: Machine, start: [Step], orders: [Order], run: [Changeover]) -> Text {
  var writer = csv.Writer.for_people(',', line_ending: :lf)
  writer.write_row(["setup", "order", "rail", "tool", "state", "step", "position_mm"])
  for number in 0..=run.size {
    for at, tool in machine.tools {
      (order, step, is_lowered) = if number == 0 {
        (Text(), start[at], false)
      } else {
        setup = run[number - 1].after
        (orders[number - 1].name, setup.positions[at], setup.lowered[at])
      }

      state = if tool.is_jammed { "jammed" } else if is_lowered { tool.kind.line } else { "parked" }
      rail = machine.rail_names[tool.rail]
      writer.write_row(["{number}", order, rail, tool.name, state, "{step}", machine.in_mm(step)])
    }
  }

  writer.take_text()
}

// Only these columns are read, so a short file can be written by hand from the machine's counters.
data Row { setup: Size, tool: Text, step: Step }

Row is csv.Csv { is_saved = true }

pub type Problem =
  | no_such_setup
  | unknown_tool(Text)
  | repeated_tool(Text)
  | missing_tool(Text)
  | misplaced(tool: Text)

Problem is Shown {
  fn text(self) -> LogLine {
    match self {
      :no_such_setup => "the setup to start from isn't there"
      :unknown_tool(tool) => "the machine has no tool {tool}"
      :repeated_tool(tool) => "{tool} has two positions"
      :missing_tool(tool) => "{tool} has no position"
      :misplaced(tool) => "{tool} is out of its reach, or too close to its left neighbor"
    }
  }
}

// The setup to start from is the one with this number, or else the last one.
spec fn is_wanted(rows: [Row], number: Size?, row: Row) -> Bool {
  if number is some(setup) {
    row.setup == setup
  } else {
    every other in rows { other.setup <= row.setup }
  }
}

// The wanted setup has a row for each of the tools and for no other, and its rows give these steps.
spec fn lists_positions(rows: [Row], number: Size?, tools: [Tool], positions: [Step]) -> Bool {
  positions.size == tools.size
    and every i in 0..tools.size {
      any row in rows {
        is_wanted(rows, number, row) and row.tool == tools[i].name and row.step == positions[i]
      }
    }
    and every j in 0..rows.size {
      if is_wanted(rows, number, rows[j]) {
        (any tool in tools { tool.name == rows[j].tool }) and every i in 0..j {
          rows[i].setup != rows[j].setup or rows[i].tool != rows[j].tool
        }
      }
    }
}

fn pick_setup(tools: [Tool], rows: [Row], number: Size?) -> List<Step> {
  claim if succeeds {
    lists_positions(rows, number, tools, result) and is_safe(tools, result)
  }

  // A setup that's listed in full, and is safe, is never refused.
  claim every positions: List<Step> {
    if tools.size > 0
        and lists_positions(rows, number, tools, positions)
        and is_safe(tools, positions) {
      succeeds
    }
  }

  wanted = number else rows.map(row => row.setup).max() else fail Problem.no_such_setup
  prove every row in rows { is_wanted(rows, number, row) == (row.setup == wanted) }
  var steps = Map<Text, Step>()
  for at, row in rows {
    invariant every name, step in steps {
      any i in 0..at {
        rows[i].setup == wanted and rows[i].tool == name and rows[i].step == step
      }
    }

    invariant every j in 0..at {
      if rows[j].setup == wanted {
        steps.get(rows[j].tool) == rows[j].step
          and (any tool in tools { tool.name == rows[j].tool })
          and every i in 0..j {
            rows[i].setup != rows[j].setup or rows[i].tool != rows[j].tool
          }
      }
    }

    if row.setup != wanted { continue }
    if not tools.any(tool => tool.name == row.tool) { fail Problem.unknown_tool(row.tool) }
    if steps.has(row.tool) { fail Problem.repeated_tool(row.tool) }
    steps[row.tool] = row.step
  }

  if steps.is_empty() { fail Problem.no_such_setup }
  positions = tools.map(tool => steps.get(tool.name) else fail Problem.missing_tool(tool.name))
  if rails.find_misplaced(tools, positions) is some(at) { fail Problem.misplaced(tools[at].name) }
  positions
}

fn parse_rows(text: Str) -> List<Row> {
  csv.decode<Row>(text, ',', csv.RecordOptions { unescape_formulas: true })
}

// Returns the positions in the setup with this number, or else in the last one.
pub fn read(machine: Machine, text: Str, number: Size?) -> List<Step> {
  claim if succeeds { is_safe(machine.tools, result) }
  claim if succeeds {
    lists_positions(parse_rows(text), number, machine.tools, result)
  }

  pick_setup(machine.tools, parse_rows(text), number)
}
