// Why an order can be refused by counting tools, before it's laid out.
part of plan

// Where an order's nth cut or nth crease comes among its marks.
spec fn mark_index(kind: Kind, nth: Int) -> Int {
  match kind {
    :knife => 3 * nth
    :wheel => 3 * (nth / 2) + 1 + nth % 2
  }
}

spec fn step_of(marks: [Mark], kind: Kind, nth: Int) -> Int {
  marks.get(mark_index(kind, nth))?.step else 0
}

proof fn each_mark_needs_a_tool(
  machine: Machine,
  order: Order,
  setup: Setup,
  marks: [Mark],
  kind: Kind,
) {
  require asks_for(machine, order, marks), makes_exactly(machine.tools, setup, marks)

  spec strips = side_by_side(order.cartons).size
  spec needed = if kind is :knife { strips + 1 } else { 2 * strips }
  claim needed <= machine.tools.count(tool => tool.kind == kind)

  places = places_of(machine.tools, setup.positions, kind)
  prove every nth in 0..needed { marks[mark_index(kind, nth)].kind == kind } by {
    layout.kinds_alternate(
      marks,
      machine.ribbon,
      machine.step_mm,
      side_by_side(order.cartons),
      mark_index(kind, nth),
    )
  }

  pigeonhole(range_list(0, needed), nth => step_of(marks, kind, nth), places)
}

// Where the tools of one kind stand.
spec fn places_of(tools: [Tool], positions: [Step], kind: Kind) -> [Int] {
  claim result.size == tools.count(tool => tool.kind == kind)
  claim every i in 0..tools.size {
    if tools[i].kind == kind { result.has(positions.get(i) else 0) }
  }

  last = tools.last() else return []
  earlier = places_of(tools[..tools.size - 1], positions, kind)
  if last.kind == kind { earlier + [Int(positions.get(tools.size - 1) else 0)] } else { earlier }
}
