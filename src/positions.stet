// Writes and reads positions.csv, which lists where every tool stands in every setup of a run.
// Setup 0 is where the run starts. A later run can start from any of them.
import csv
import ./changeover { Changeover }
import ./legacy { Step }
import ./machine { Machine }
import ./orders { Order }
import ./rails

pub fn write(machine: Machine, start: [Step], orders: [Order], run: [Changeover]) -> Text {
  var writer = csv.Writer.for_people(',', line_ending: :lf)
  writer.write_row(["setup", "order", "rail", "tool", "state", "step", "position_mm"])
  for number in 0..=run.size {
    for at, tool in machine.tools {
      (order, step, is_lowered) = if number == 0 {
        (Text(), start[at], false)
      } else {
        setup = run[number - 1].after
        (orders[number - 1].name, setup.positions[at], setup.lowered[at])
      }

      state = if is_lowered { tool.kind.line } else { "parked" }
      rail = machine.rail_names[tool.rail]
      writer.write_row(["{number}", order, rail, tool.name, state, "{step}", machine.in_mm(step)])
    }
  }

  writer.take_text()
}

// Only these columns are read, so a short file can be written by hand from the machine's counters.
data Row { setup: Size, tool: Text, step: Step }

Row is csv.Csv { is_saved = true }

pub type Problem =
  | no_such_setup
  | unknown_tool(Text)
  | repeated_tool(Text)
  | missing_tool(Text)
  | misplaced(tool: Text)

Problem is Shown {
  fn text(self) -> LogLine {
    match self {
      :no_such_setup => "the setup to start from isn't there"
      :unknown_tool(tool) => "the machine has no tool {tool}"
      :repeated_tool(tool) => "{tool} has two positions"
      :missing_tool(tool) => "{tool} has no position"
      :misplaced(tool) => "{tool} is out of its reach, or too close to its left neighbor"
    }
  }
}

// Returns the positions in the setup with this number, or else in the last one.
pub fn read(machine: Machine, text: Str, number: Size?) -> List<Step> {
  claim if succeeds { rails.is_safe(machine.tools, result) }

  rows = csv.decode<Row>(text, ',', csv.RecordOptions { unescape_formulas: true })
  wanted = number else rows.map(row => row.setup).max() else fail Problem.no_such_setup
  var steps = Map<Text, Step>()
  for row in rows {
    if row.setup != wanted { continue }
    if not machine.tools.any(tool => tool.name == row.tool) { fail Problem.unknown_tool(row.tool) }
    if steps.has(row.tool) { fail Problem.repeated_tool(row.tool) }
    steps[row.tool] = row.step
  }

  if steps.is_empty() { fail Problem.no_such_setup }
  positions =
    machine.tools.map(tool => steps.get(tool.name) else fail Problem.missing_tool(tool.name))
  if rails.find_misplaced(machine.tools, positions) is some(at) {
    fail Problem.misplaced(machine.tools[at].name)
  }

  positions
}
