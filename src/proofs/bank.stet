// Why the search misses no way to make an order's marks.
part of bank

// No way to finish has a tool from `first` up to `end` on the mark at `at`.
spec fn Bank.rules_out(self, rests: [Rest], marks: [Mark], at: Int, first: Int, end: Int) -> Bool {
  every positions: List<Step> {
    if @finishes(positions, rests, marks, at) and at < marks.size {
      every tool in 0..@tools.size {
        if first <= tool < end {
          not @tools[tool].works_as(marks[at].kind) or positions[tool] != marks[at].step
        }
      }
    }
  }
}

spec fn rest_after(tools: [Tool], rest: Rest, tool: Int, mark: Mark) -> Rest {
  if not (rest.next <= tool < rest.end and tool < tools.size) { return rest }
  Rest {
    next: u16(tool + 1),
    end: rest.end,
    limit: if tool + 1 == rest.end { 0 } else { u32(mark.step + tools[tool].spacing) },
  }
}

spec fn left_after(tools: [Tool], rests: [Rest], tool: Int, mark: Mark) -> [Rest] {
  rests.map(rest => rest_after(tools, rest, tool, mark))
}

proof fn keeps_its_spacing(tools: [Tool], positions: [Step], rest: Rest, left: Int, right: Int) {
  require has_one_spacing_per_rail(tools), is_safe(tools, positions), is_on_one_rail(tools, rest)
  require rest.next <= left <= right < rest.end
  decreases right - left
  claim positions[left] + (right - left) * tools[right].spacing <= positions[right]

  if left < right { keeps_its_spacing(tools, positions, rest, left, right - 1) }
}

// The later marks are to the right of this one, so none of their tools is passed over.
proof fn still_finishes(
  bank: Bank,
  positions: [Step],
  rests: [Rest],
  marks: [Mark],
  at: Int,
  tool: Int,
) {
  require bank.finishes(positions, rests, marks, at), at < marks.size
  require 0 <= tool < bank.tools.size, positions[tool] == marks[at].step
  claim bank.finishes(positions, left_after(bank.tools, rests, tool, marks[at]), marks, at + 1)

  prove every rest in rests {
    if rest.next <= tool < rest.end {
      every earlier in rest.next..tool { positions[earlier] <= positions[tool] }
    }
  }
}

spec fn tools_left(tools: [Tool], rest: Rest, kind: Kind) -> Int {
  if rest.next <= rest.end <= tools.size {
    tools[rest.next..rest.end].count(tool => tool.works_as(kind))
  } else {
    0
  }
}

// Each mark uses up a tool of its kind.
proof fn enough_tools(
  bank: Bank,
  positions: [Step],
  rests: [Rest],
  marks: [Mark],
  at: Int,
  kind: Kind,
) {
  require bank.finishes(positions, rests, marks, at)
  decreases marks.size - at
  claim rests.sum(rest => tools_left(bank.tools, rest, kind))
    >= marks[at..].count(mark => mark.kind == kind)

  if at == marks.size { return }
  mark = marks[at]
  prove every i in 0..rests.size {
    every tool in rests[i].next..rests[i].end {
      if bank.tools[tool].works_as(mark.kind) and positions[tool] == mark.step {
        rests.sum(rest => tools_left(bank.tools, rest, kind))
          >= marks[at..].count(each => each.kind == kind)
      }
    }
  } by {
    if bank.tools[tool].works_as(mark.kind) and positions[tool] == mark.step {
      // The same positions finish the later marks without this tool, so the induction applies.
      still_finishes(bank, positions, rests, marks, at, tool)
      enough_tools(bank, positions, left_after(bank.tools, rests, tool, mark), marks, at + 1, kind)
      uses_up(bank.tools, rests, i, tool, mark, kind)
    }
  }
}

proof fn uses_up(tools: [Tool], rests: [Rest], rail: Int, tool: Int, mark: Mark, kind: Kind) {
  require every rest in rests { rest.next <= rest.end <= tools.size }
  require 0 <= rail < rests.size, rests[rail].next <= tool < rests[rail].end
  claim left_after(tools, rests, tool, mark).sum(rest => tools_left(tools, rest, kind))
      + (if tools[tool].works_as(kind) { 1 } else { 0 })
    <= rests.sum(rest => tools_left(tools, rest, kind))
}
