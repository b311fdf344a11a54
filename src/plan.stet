// Takes a run of orders all the way to its checked setup files.
part proofs/plan

import ./bank { covers_safely }
import ./changeover { Changeover, has_mark, makes_exactly }
import ./choice
import ./crowding
import ./layout { Mark }
import ./legacy { Legacy, Setup, Step }
import ./machine { Machine }
import ./orders { Order, side_by_side }
import ./parking
import ./rails { Kind, Tool, is_safe }
import ./writer

pub data Refusal { order: Text, line: Size, reason: Reason }

pub type Reason =
  | too_few(kind: Kind, needed: Int, working: Int, has_jam: Bool)
  | too_wide
  | too_fine(has_panels: Bool)
  | too_crowded(rail_count: Size, from_mm: Text, to_mm: Text)
  | no_tool(kind: Kind, at_mm: Text)

Refusal is Shown {
  fn text(self) -> LogLine {
    reason: LogLine = match @reason {
      :too_few(kind, needed, working, has_jam) => {
        tools = if needed == 1 { kind.singular } else { kind.plural }
        count: LogLine = match (working, has_jam) {
          (_, false) => "{working}"
          (1, true) => "1 that isn't jammed"
          (_, true) => "{working} that aren't jammed"
        }

        "needs {needed} {tools}, and the machine has {count}"
      }
      :too_wide => "is wider than the ribbon"
      :too_fine(false) => "has a flap or a height of less than one machine step"
      :too_fine(true) => "has a panel of less than one machine step"
      :too_crowded(rail_count, from_mm, to_mm) => {
        "is too crowded: it has {rail_count + 1} lines from {from_mm} mm to {to_mm} mm, and the machine has {rail_count} {if rail_count == 1 { "rail" } else { "rails" }}"
      }
      :no_tool(kind, at_mm) => {
        "can't be set up: no {kind.name} can reach the {kind.mark} at {at_mm} mm and stay clear of the other tools"
      }
    }

    "line {@line}: order {@order} {reason}"
  }
}

// Unlike a Refusal, this says nothing about whether the order can be made.
pub data Undecided { order: Text, line: Size }

Undecided is Shown {
  fn text(self) -> LogLine {
    "line {@line}: order {@order} is undecided: the search reached its limit before it could tell whether the order fits, so try fewer or wider strips"
  }
}

fn refusal(order: Order, reason: Reason) -> Refusal {
  Refusal { order: order.name, line: order.line, reason }
}

fn tools_needed(kind: Kind, order: Order) -> Int {
  match kind {
    :knife => order.strip_count() + 1
    :wheel => order.crease_count()
  }
}

// These are the cuts and creases that an order's rows and board ask for, and they fit on the
// ribbon.
spec fn asks_for(machine: Machine, order: Order, marks: [Mark]) -> Bool {
  panels = layout.all_panels(side_by_side(order.rows), order.board)
  layout.fits_on(machine.ribbon, panels)
    and layout.are_marks_of(marks, machine.ribbon, machine.step_mm, panels)
    and layout.is_left_to_right(marks)
}

// With this setup, the machine safely makes the order's strips, and nothing else touches the
// ribbon.
pub spec fn makes(machine: Machine, setup: Setup, order: Order) -> Bool {
  is_safe(machine.tools, setup.positions) and any marks: List<Mark> {
    asks_for(machine, order, marks) and makes_exactly(machine.tools, setup, marks)
  }
}

spec fn cannot_make(machine: Machine, order: Order) -> Bool {
  every setup: Setup { not makes(machine, setup, order) }
}

spec fn is_crowded(machine: Machine, order: Order) -> Bool {
  any marks: List<Mark> {
    asks_for(machine, order, marks)
      and any first in 0..marks.size { crowding.is_crowded_at(machine, marks, first) }
  }
}

spec fn Refusal.is_about(self, order: Order) -> Bool {
  @order == order.name and @line == order.line
}

// The files follow on from each other, and each makes its own order.
pub spec fn carries_out(
  run: [Changeover],
  machine: Machine,
  start: [Step],
  orders: [Order],
) -> Bool {
  run.size == orders.size and every i in 0..run.size {
    run[i].before == (if i == 0 { start } else { run[i - 1].after.positions })
      and makes(machine, run[i].after, orders[i])
  }
}

// The old decoder was given this file and its start, and found this setup.
pub spec fn was_decoded(checked: Changeover) -> Bool {
  any Legacy.decode(before, file) returned after {
    before == checked.before and file == checked.file and after == checked.after
  }
}

// The file's moves lead from one safe set of positions to another, in the safe order.
pub spec fn moves_safely(tools: [Tool], checked: Changeover) -> Bool {
  is_safe(tools, checked.before) and any planned: List<Step> {
    is_safe(tools, planned) and writer.lists_moves(checked.file, checked.before, planned)
  }
}

// In every setup the tool is raised and where it started, and no file has a move for it, not even
// one that a later move undoes.
pub spec fn leaves_alone(run: [Changeover], start: [Step], tool: Int) -> Bool {
  0 <= tool < start.size and every checked in run {
    checked.after.positions.size == start.size
      and checked.after.positions[tool] == start[tool]
      and not checked.after.lowered[tool]
      and writer.has_no_move_for(checked.file, start.size, tool)
  }
}

fn marks_for(machine: Machine, order: Order) -> List<Mark> {
  claim if succeeds {
    asks_for(machine, order, result) and not is_crowded(machine, order)
  }

  claim if fails Refusal(e) { e.is_about(order) and cannot_make(machine, order) }

  // This comes first, so that a huge count of strips is never laid out.
  for kind in Kind.all {
    needed = tools_needed(kind, order)
    working = machine.tools.count(tool => tool.works_as(kind))
    prove every setup: Setup {
      every marks: List<Mark> {
        if asks_for(machine, order, marks) and makes_exactly(machine.tools, setup, marks) {
          needed <= working
        }
      }
    } by {
      each_mark_needs_a_tool(machine, order, setup, marks, kind)
    }

    if needed > working {
      has_jam = machine.tools.any(tool => tool.is_jammed)
      fail refusal(order, :too_few(kind, needed, working, has_jam))
    }
  }

  marks = layout.marks(machine.ribbon, machine.step_mm, order.strips(), order.board) catch e {
    fail refusal(order, match e {
      :too_wide => :too_wide
      :too_fine => :too_fine(order.rows.any(((strip, _)) => strip is :panels(_)))
    })
  }

  if crowding.find(machine, marks) is some(stretch) {
    (from_mm, to_mm) = (machine.in_mm(stretch.from), machine.in_mm(stretch.to))
    fail refusal(order, :too_crowded(machine.rail_names.size, from_mm, to_mm))
  }

  marks
}

// The files follow on from each other, and each makes its own order's marks.
spec fn is_right(run: [Changeover], tools: [Tool], start: [Step], marks: [List<Mark>]) -> Bool {
  run.size <= marks.size and every i in 0..run.size {
    run[i].before == (if i == 0 { start } else { run[i - 1].after.positions })
      and is_safe(tools, run[i].after.positions)
      and makes_exactly(tools, run[i].after, marks[i])
  }
}

fn write_and_check(tools: [Tool], start: [Step], marks: [List<Mark>]) -> List<Changeover> {
  proved require is_safe(tools, start), rails.has_one_spacing_per_rail(tools)
  claim if succeeds {
    result.size == marks.size and is_right(result, tools, start, marks)
  }

  claim if succeeds {
    every changeover in result { was_decoded(changeover) and moves_safely(tools, changeover) }
  }

  claim if fails choice.Impossible(e) { choice.is_impossible(tools, marks, e.order) }

  jobs = choice.jobs_for_run(tools, start, marks)
  setups = parking.park(tools, start, jobs)
  var run = List<Changeover>(), positions = copy start
  for order, wanted in marks {
    file = writer.encode(positions, setups[order])
    checked = Changeover.checked(tools, positions, file, wanted)

    // Each file starts from where the decoder says that the last one left the tools.
    positions = checked.after.positions
    run.push(checked)
  }

  run
}

// Returns the changeover into each order. Fails with a Refusal for an order that can't be made, or
// with Undecided for one that the search gave up on.
pub fn plan(machine: Machine, start: [Step], orders: [Order]) -> List<Changeover> {
  proved require is_safe(machine.tools, start)
  claim if succeeds { carries_out(result, machine, start, orders) }
  claim if succeeds {
    every changeover in result {
      was_decoded(changeover) and moves_safely(machine.tools, changeover)
    }
  }

  claim if succeeds {
    every i, tool in machine.tools {
      if tool.is_jammed { leaves_alone(result, start, i) }
    }
  } by {
    jammed_tools_are_left_alone(result, machine, start, orders)
  }

  // An order is only refused if no setup at all would make it.
  claim if fails Refusal(e) {
    any order in orders { e.is_about(order) and cannot_make(machine, order) }
  }

  // A run with a crowded order is always refused.
  claim if orders.any(order => is_crowded(machine, order)) { fails Refusal(_) }

  marks = orders.map(order => marks_for(machine, order))
  write_and_check(machine.tools, start, marks) catch failure {
    match failure {
      choice.Impossible(e) => {
        proof no_setup_makes(machine, orders[e.order], marks[e.order])
        fail refusal(orders[e.order], :no_tool(e.mark.kind, machine.in_mm(e.mark.step)))
      }
      choice.Undecided(e) => {
        fail Undecided { order: orders[e.order].name, line: orders[e.order].line }
      }
      changeover.Fault(fault) => fail fault
    }
  }
}
