// Why no safe positions put tools on all the marks of a crowded stretch.
part of crowding

proof fn stand_apart(machine: Machine, positions: [Step], left: Int, right: Int) {
  require is_safe(machine.tools, positions), 0 <= left < right < machine.tools.size
  require machine.tools[left].rail == machine.tools[right].rail
  decreases right - left
  claim positions[left] + machine.tools[right].spacing <= positions[right]

  if left < right - 1 { stand_apart(machine, positions, left, right - 1) }
}

spec fn tool_on(positions: [Step], marks: [Mark], at: Int) -> Int {
  mark = marks.get(at) else return 0
  positions.find(mark.step) else 0
}

spec fn rail_of(machine: Machine, tool: Int) -> Int { machine.tools.get(tool)?.rail else 0 }

// Otherwise each of the stretch's marks would need a rail of its own.
proof fn is_not_crowded(machine: Machine, positions: [Step], marks: [Mark], first: Int) {
  require is_left_to_right(marks), covers_safely(machine.tools, positions, marks)
  claim not is_crowded_at(machine, marks, first)

  if not is_crowded_at(machine, marks, first) { return }
  end = first + machine.rail_names.size + 1

  prove every j in first..end {
    every i in first..j {
      rail_of(machine, tool_on(positions, marks, i))
        != rail_of(machine, tool_on(positions, marks, j))
    }
  } by {
    (one, other) = (tool_on(positions, marks, i), tool_on(positions, marks, j))
    if rail_of(machine, one) == rail_of(machine, other) {
      stand_apart(machine, positions, min(one, other), max(one, other))
    }
  }

  pigeonhole_in_range(
    range_list(first, end),
    at => rail_of(machine, tool_on(positions, marks, at)),
    0,
    machine.rail_names.size,
  )
}
