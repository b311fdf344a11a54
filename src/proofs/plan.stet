// What a setup that makes an order does to each strip, why a run leaves its jammed tools alone, and
// why an order can be refused by counting tools, before it's laid out.
part of plan

spec fn step_of_mark(machine: Machine, order: Order, strip: Int, nth: Int) -> Int {
  strips = side_by_side(order.rows)
  layout.step_of_mark(machine.ribbon, machine.step_mm, strips, order.board, strip, nth)
}

// From one edge of a strip to the other, knives are lowered on just those edges, and wheels on just
// the creases that its row and board ask for.
pub proof fn each_strip_gets_its_own_marks(
  machine: Machine,
  setup: Setup,
  order: Order,
  strip: Int,
  step: Int,
) {
  require makes(machine, setup, order), 0 <= strip < side_by_side(order.rows).size

  spec creases = side_by_side(order.rows)[strip].crease_count()
  spec left = step_of_mark(machine, order, strip, 0)
  spec right = step_of_mark(machine, order, strip, creases + 1)

  require left <= step <= right

  claim has_mark(machine.tools, setup, :knife, step) == (step == left or step == right)
  claim has_mark(machine.tools, setup, :wheel, step)
    == any nth in 1..=creases { step == step_of_mark(machine, order, strip, nth) }

  strips = side_by_side(order.rows)
  prove every marks: List<Mark> {
    if asks_for(machine, order, marks) and makes_exactly(machine.tools, setup, marks) {
      has_mark(machine.tools, setup, :knife, step) == (step == left or step == right)
        and has_mark(machine.tools, setup, :wheel, step)
          == any nth in 1..=creases { step == step_of_mark(machine, order, strip, nth) }
    }
  } by {
    layout.marks_of_strip(marks, machine.ribbon, machine.step_mm, strips, order.board, strip)
    first = layout.all_panels(strips[..strip], order.board).size
    prove marks[first].step == left and marks[first + creases + 1].step == right
    prove every nth in 1..=creases {
      marks[first + nth].kind == :wheel
        and marks[first + nth].step == step_of_mark(machine, order, strip, nth)
    }
  }
}

// A strip's marks go from left to right, so all of its creases are between its edges.
pub proof fn marks_of_a_strip_are_apart(
  machine: Machine,
  setup: Setup,
  order: Order,
  strip: Int,
  nth: Int,
) {
  require makes(machine, setup, order), 0 <= strip < side_by_side(order.rows).size
  require 0 <= nth <= side_by_side(order.rows)[strip].crease_count()

  spec is_apart =
    step_of_mark(machine, order, strip, nth) < step_of_mark(machine, order, strip, nth + 1)
  claim is_apart

  strips = side_by_side(order.rows)
  prove every marks: List<Mark> {
    if asks_for(machine, order, marks) { is_apart }
  } by {
    layout.marks_of_strip(marks, machine.ribbon, machine.step_mm, strips, order.board, strip)
  }
}

pub proof fn no_wheel_touches_a_plain_sheet(
  machine: Machine,
  setup: Setup,
  order: Order,
  strip: Int,
  step: Int,
) {
  require makes(machine, setup, order), 0 <= strip < side_by_side(order.rows).size
  require side_by_side(order.rows)[strip] is :panels(lengths) and lengths.size == 1
  require step_of_mark(machine, order, strip, 0) <= step <= step_of_mark(machine, order, strip, 1)
  claim not has_mark(machine.tools, setup, :wheel, step)

  each_strip_gets_its_own_marks(machine, setup, order, strip, step)
}

proof fn jammed_tools_are_left_alone(
  run: [Changeover],
  machine: Machine,
  start: [Step],
  orders: [Order],
) {
  require is_safe(machine.tools, start), carries_out(run, machine, start, orders)
  require every checked in run { moves_safely(machine.tools, checked) }
  claim every i, tool in machine.tools {
    if tool.is_jammed { leaves_alone(run, start, i) }
  }

  prove every i, tool in machine.tools {
    every at in 0..run.size {
      if tool.is_jammed {
        not run[at].after.lowered[i] and writer.has_no_move_for(run[at].file, start.size, i)
      }
    }
  } by {
    if tool.is_jammed { is_left_alone(run[at], machine, orders[at], i) }
  }
}

proof fn is_left_alone(checked: Changeover, machine: Machine, order: Order, tool: Int) {
  require makes(machine, checked.after, order), moves_safely(machine.tools, checked)
  require 0 <= tool < machine.tools.size, machine.tools[tool].is_jammed
  claim not checked.after.lowered[tool]
  claim writer.has_no_move_for(checked.file, machine.tools.size, tool)
}

// An order asks for just one list of marks, so it can't be made if those can't be covered.
proof fn no_setup_makes(machine: Machine, order: Order, marks: [Mark]) {
  require asks_for(machine, order, marks)
  require every positions: List<Step> { not covers_safely(machine.tools, positions, marks) }
  claim cannot_make(machine, order)
}

proof fn each_mark_needs_a_tool(
  machine: Machine,
  order: Order,
  setup: Setup,
  marks: [Mark],
  kind: Kind,
) {
  require asks_for(machine, order, marks), makes_exactly(machine.tools, setup, marks)

  spec strips = side_by_side(order.rows)
  spec needed = if kind is :knife {
    strips.size + 1
  } else {
    strips.sum(strip => strip.crease_count())
  }

  claim needed <= machine.tools.count(tool => tool.works_as(kind))

  layout.counts_of_kinds(marks, machine.ribbon, machine.step_mm, strips, order.board)
  places = places_of(machine.tools, setup.positions, kind)
  pigeonhole(marks.filter(mark => mark.kind == kind), mark => Int(mark.step), places)
}

// Where the working tools of one kind stand.
spec fn places_of(tools: [Tool], positions: [Step], kind: Kind) -> [Int] {
  claim result.size == tools.count(tool => tool.works_as(kind))
  claim every i in 0..tools.size {
    if tools[i].works_as(kind) { result.has(positions.get(i) else 0) }
  }

  last = tools.last() else return []
  earlier = places_of(tools[..tools.size - 1], positions, kind)
  if last.works_as(kind) { earlier + [Int(positions.get(tools.size - 1) else 0)] } else { earlier }
}
