// Writes strips.csv, which the operator checks the first blanks against. Its measurements come from
// what the decoder found in each file, and not from the orders.
import csv
import ./changeover { Changeover, has_mark }
import ./legacy { Setup, Step }
import ./machine { Machine }
import ./orders { Order }
import ./rails { Kind, Tool }

// What comes off the machine between two neighboring cuts.
data Blank { from: Step, creases: List<Step>, to: Step }

// It has a cut on each edge and none inside, and just the creases that the wheels make inside it.
spec fn Blank.is_made_by(self, tools: [Tool], setup: Setup) -> Bool {
  has_mark(tools, setup, :knife, @from)
    and has_mark(tools, setup, :knife, @to)
    and @from <= @to
    and @creases.is_sorted()
    and every step: Step {
      is_inside = @from < step < @to
      @creases.has(step) == (is_inside and has_mark(tools, setup, :wheel, step))
        and not (is_inside and has_mark(tools, setup, :knife, step))
    }
}

// No two lowered tools are on one step, as in any setup that has passed its check.
spec fn has_no_doubles(setup: Setup) -> Bool {
  every i in 0..setup.positions.size {
    every j in 0..i {
      not (setup.lowered[i] and setup.lowered[j]) or setup.positions[i] != setup.positions[j]
    }
  }
}

spec fn is_rising(steps: [Step]) -> Bool {
  every i in 1..steps.size { steps[i - 1] < steps[i] }
}

// Returns the steps where tools of one kind are lowered, from left to right.
fn lowered_steps(tools: [Tool], setup: Setup, kind: Kind) -> List<Step> {
  require setup.positions.size == tools.size
  claim result.is_sorted() and if has_no_doubles(setup) { is_rising(result) }
  claim every step: Step { result.has(step) == has_mark(tools, setup, kind, step) }

  var steps = List<Step>()
  for at, tool in tools {
    invariant every step in steps {
      any i in 0..at {
        setup.lowered[i] and tools[i].kind == kind and setup.positions[i] == step
      }
    }

    invariant if has_no_doubles(setup) {
      every step: Step { steps.count(other => other == step) <= 1 }
    }

    if setup.lowered[at] and tool.kind == kind { steps.push(setup.positions[at]) }
  }

  steps.sorted()
}

// Returns a setup's blanks from left to right.
fn blanks(tools: [Tool], setup: Setup) -> List<Blank> {
  require setup.positions.size == tools.size
  claim every blank in result { blank.is_made_by(tools, setup) }

  // No mark is listed twice.
  claim if has_no_doubles(setup) {
    every blank in result { blank.from < blank.to and is_rising(blank.creases) }
  }

  // They follow on from each other, from the first cut to the last.
  claim every i in 1..result.size { result[i].from == result[i - 1].to }
  claim every left: Step {
    every right: Step {
      if left < right
          and has_mark(tools, setup, :knife, left)
          and has_mark(tools, setup, :knife, right) {
        result.size > 0 and result[0].from <= left and right <= result[result.size - 1].to
      }
    }
  }

  (cuts, creases) = (lowered_steps(tools, setup, :knife), lowered_steps(tools, setup, :wheel))
  var found = List<Blank>()
  for at in 1..cuts.size {
    invariant found.size == at - 1
      and every i in 0..found.size { found[i].from == cuts[i] and found[i].to == cuts[i + 1] }

    (from, to) = (cuts[at - 1], cuts[at])
    later = creases[creases.partition_point(step => step <= from)..]
    found.push(Blank { from, creases: later[..later.partition_point(step => step < to)], to })
  }

  found
}

// Returns the distances between its marks, in steps.
fn Blank.panels(self) -> List<Int> {
  claim result.size == @creases.size + 1 and @from + result.sum() == @to
  claim every i in 0..@creases.size { @from + result[..i + 1].sum() == @creases[i] }

  var widths = List<Int>(), left = @from
  for crease in @creases {
    widths.push(crease - left)
    left = crease
  }

  widths.push(@to - left)
  widths
}

pub fn write(machine: Machine, orders: [Order], run: [Changeover]) -> Text {
  var writer = csv.Writer.for_people(',', line_ending: :lf)
  writer.write_row(["setup", "order", "strip", "board", "from_mm", "to_mm", "panels_mm"])
  for setup, changeover in run {
    order = orders[setup]
    for strip, blank in blanks(machine.tools, changeover.after) {
      writer.write_row([
        "{setup + 1}",
        order.name,
        "{strip + 1}",
        order.board?.name else "",
        machine.in_mm(blank.from),
        machine.in_mm(blank.to),
        blank.panels().map(width => machine.in_mm(width)).join("+"),
      ])
    }
  }

  writer.take_text()
}
