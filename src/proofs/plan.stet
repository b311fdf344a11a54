// Why an order can be refused by counting tools, before it's laid out.
part of plan

proof fn each_mark_needs_a_tool(
  machine: Machine,
  order: Order,
  setup: Setup,
  marks: [Mark],
  kind: Kind,
) {
  require asks_for(machine, order, marks), makes_exactly(machine.tools, setup, marks)

  spec strips = side_by_side(order.rows)
  spec needed = if kind is :knife {
    strips.size + 1
  } else {
    strips.sum(strip => strip.crease_count())
  }

  claim needed <= machine.tools.count(tool => tool.kind == kind)

  layout.counts_of_kinds(marks, machine.ribbon, machine.step_mm, strips, order.board)
  places = places_of(machine.tools, setup.positions, kind)
  pigeonhole(marks.filter(mark => mark.kind == kind), mark => Int(mark.step), places)
}

// Where the tools of one kind stand.
spec fn places_of(tools: [Tool], positions: [Step], kind: Kind) -> [Int] {
  claim result.size == tools.count(tool => tool.kind == kind)
  claim every i in 0..tools.size {
    if tools[i].kind == kind { result.has(positions.get(i) else 0) }
  }

  last = tools.last() else return []
  earlier = places_of(tools[..tools.size - 1], positions, kind)
  if last.kind == kind { earlier + [Int(positions.get(tools.size - 1) else 0)] } else { earlier }
}
