// Decides which tools can take which marks.
//
// Marks are handed out from left to right. All that matters to the later ones is the last tool that
// was used on each rail, and where it stands, so a search can remember its dead ends by that.
part proofs/bank

import ./layout { Mark, is_left_to_right }
import ./legacy { Step }
import ./rails { Kind, Room, Tool, has_one_spacing_per_rail, is_safe }

// The positions are safe, and put a working tool of the right kind over each mark.
pub spec fn covers_safely(tools: [Tool], positions: [Step], marks: [Mark]) -> Bool {
  is_safe(tools, positions) and every mark in marks {
    any i in 0..tools.size { tools[i].works_as(mark.kind) and positions[i] == mark.step }
  }
}

// What's left of a rail: its tools from `next` up to `end`. The first can't stand left of `limit`.
// A search holds millions of these, so they're no wider than a setup file's counts need.
pub data Rest { next: u16, end: u16, limit: u32 }

// A set of rails that shares no work with the other rails, and so can be planned by itself.
pub type Bank {
  pub readonly tools: List<Tool>,  // These are all of the machine's tools.
  pub readonly rails: List<Rest>,
  kinds: List<Kind>,
  idle: Room,

  // How many working tools come before each one, so that a search needn't count them in each state.
  knives_before: List<Size>,
  wheels_before: List<Size>,
}
  claim has_one_spacing_per_rail(@tools)
  claim are_running_counts(@knives_before, @tools, :knife)
  claim are_running_counts(@wheels_before, @tools, :wheel)
  claim every positions: List<Step> {
    if is_safe(@tools, positions) { @idle.holds(positions) }
  }
  // Nothing on its rails is used yet, and they hold every tool of its kinds.
  claim every rest in @rails { rest.limit == 0 and is_on_one_rail(@tools, rest) }
  claim every i in 0..@tools.size {
    if @kinds.has(@tools[i].kind) {
      any rest in @rails { rest.next <= i < rest.end }
    }
  }

spec fn are_running_counts(counts: [Size], tools: [Tool], kind: Kind) -> Bool {
  counts.size == tools.size + 1
    and every i in 0..counts.size { counts[i] == tools[..i].count(tool => tool.works_as(kind)) }
}

fn running_counts(tools: [Tool], kind: Kind) -> List<Size> {
  claim are_running_counts(result, tools, kind)

  var counts: List<Size> = [0]
  for at, tool in tools {
    counts.push(counts[at] + if tool.works_as(kind) { 1 } else { 0 })
  }

  counts
}

spec fn is_on_one_rail(tools: [Tool], rest: Rest) -> Bool {
  rest.next <= rest.end <= tools.size
    and every i in rest.next..rest.end { tools[i].rail == tools[rest.next].rail }
}

// These positions make the marks from `at` on, with only what's left of the rails.
spec fn Bank.finishes(self, positions: [Step], rests: [Rest], marks: [Mark], at: Int) -> Bool {
  0 <= at <= marks.size
    and is_safe(@tools, positions)
    and is_left_to_right(marks)
    and every rest in rests {
      is_on_one_rail(@tools, rest) and (rest.next == rest.end or rest.limit <= positions[rest.next])
    }
    and every i in at..marks.size {
      any rest in rests {
        any tool in rest.next..rest.end {
          @tools[tool].works_as(marks[i].kind) and positions[tool] == marks[i].step
        }
      }
    }
}

spec fn Bank.is_dead_end(self, rests: [Rest], marks: [Mark], at: Int) -> Bool {
  every positions: List<Step> { not @finishes(positions, rests, marks, at) }
}

// Knives and wheels are separate banks, unless some rail carries both.
pub fn split(tools: [Tool]) -> List<Bank> {
  proved require has_one_spacing_per_rail(tools)
  claim every each_bank in result { each_bank.tools == tools }

  is_mixed = any i in 1..tools.size {
    tools[i].rail == tools[i - 1].rail and tools[i].kind != tools[i - 1].kind
  }

  if is_mixed { [Bank(tools, Kind.all)] } else { Kind.all.map(kind => Bank(tools, [kind])) }
}

fn Bank.new(tools: [Tool], kinds: [Kind]) -> Bank {
  proved require has_one_spacing_per_rail(tools)
  proved require (every kind: Kind { kinds.has(kind) }) or every i in 1..tools.size {
    if tools[i].rail == tools[i - 1].rail { tools[i].kind == tools[i - 1].kind }
  }

  claim result.tools == tools

  var whole_rails = List<Rest>(), next: Size = 0
  for at, tool in tools {
    invariant next <= at and (at < tools.size or next == at)
    invariant every i in next..min(at + 1, tools.size) { tools[i].rail == tools[next].rail }
    invariant every i in next..min(at + 1, tools.size) {
      kinds.has(tools[i].kind) == kinds.has(tools[next].kind)
    }

    invariant every i in 0..next {
      if kinds.has(tools[i].kind) {
        any rest in whole_rails { rest.next <= i < rest.end }
      }
    }

    end = at + 1
    if end < tools.size and tools[end].rail == tool.rail { continue }
    if kinds.has(tool.kind) {
      whole_rails.push(Rest { next: u16(next), end: u16(end), limit: 0 })
    }

    next = end
  }

  idle = rails.room_when_idle(tools) else panic("a machine's tools fit on its rails")
  Bank {
    tools,
    rails: whole_rails,
    kinds,
    idle,
    knives_before: running_counts(tools, :knife),
    wheels_before: running_counts(tools, :wheel),
  }
}

// Returns the marks that this bank has to make.
pub fn Bank.share_of(self, marks: [Mark]) -> List<Mark> {
  claim every positions: List<Step> {
    if is_left_to_right(marks) and covers_safely(@tools, positions, marks) {
      @finishes(positions, @rails, result, 0)
    }
  }

  marks.filter(mark => @kinds.has(mark.kind))
}

// The tools that are skipped need room on its left, and the rail's later tools on its right.
pub fn Bank.can_take(self, rest: Rest, tool: Size, mark: Mark) -> Bool {
  @tools[tool].works_as(mark.kind)
    and @idle.leftmost[tool] <= mark.step <= @idle.rightmost[tool]
    and rest.limit + (tool - rest.next) * @tools[tool].spacing <= mark.step
}

// Returns what's left of the rails once this tool is on the mark.
pub fn Bank.after_taking(self, rests: [Rest], tool: Size, mark: Mark) -> List<Rest> {
  require tool < @tools.size
  claim result == left_after(@tools, rests, tool, mark)

  rests.map(rest => {
    if not (rest.next <= tool < rest.end) { return rest }

    // Rails that are used up are all alike, wherever their last tool stands.
    limit = if tool + 1 == rest.end { 0 } else { mark.step + @tools[tool].spacing }
    Rest { next: u16(tool + 1), end: rest.end, limit: u32(limit) }
  })
}

fn Bank.has_enough_tools(self, rests: [Rest], marks: [Mark]) -> Bool {
  @kinds.all(kind => @count_left(rests, kind) >= marks.count(mark => mark.kind == kind))
}

fn Bank.count_left(self, rests: [Rest], kind: Kind) -> Int {
  claim if every rest in rests { is_on_one_rail(@tools, rest) } {
    result == rests.sum(rest => tools_left(@tools, rest, kind))
  }

  before = if kind is :knife { @knives_before } else { @wheels_before }
  prove every rest in rests {
    if is_on_one_rail(@tools, rest) {
      before[rest.end] - before[rest.next] == tools_left(@tools, rest, kind)
    }
  }

  rests.sum(rest => before[rest.end] - before[rest.next])
}

// A unit of work is a look at one tool. These weights were fitted to timings, so that a unit takes
// about the same time whatever the rails and tools, and leaves less than a byte in memory.
const work_per_rail = 20    // to build a state and look it up
const work_per_state = 100  // to remember it

// The search couldn't tell, with the work that it had left.
pub data OutOfWork {}

// A search through the ways to make one order's marks.
pub type Search {
  marks: List<Mark>,
  known: Map<(Size, List<Rest>), Bool>,
  pub readonly work_left: Int,
  max_known: Int? = none,
}

pub fn Search.new(marks: [Mark], budget: Int) -> Search {
  Search { marks, known: Map(), work_left: budget }
}

pub fn Search.is_out_of_work(self) -> Bool { @work_left < 0 }

// The work that's been spent on the states in memory, and that still could be. This never grows, so
// the budget limits those states.
spec fn Search.footprint(self) -> Int {
  work_per_state * @known.size + max(@work_left + work_per_state, 0)
}

// The search hasn't been cut short, and each dead end that it remembers is a real one.
spec fn Search.is_exact(self, bank: Bank) -> Bool {
  @max_known is none
    and every state, answer in @known { answer or bank.is_dead_end(state.1, @marks, state.0) }
}

// After this many more states, `can_finish` says no to any that it doesn't know. A yes is still
// right, and from a state that got one, some next tool always leads to another.
pub fn Search.limit_effort(edit self, states: Size) { @max_known = @known.size + states }

// Whether what's left of the rails can make all of the marks from `at` on. A state that's known is
// answered even when there's no work left, so a way that has been found is never lost.
pub fn Search.can_finish(edit self, bank: Bank, at: Size, rests: List<Rest>) -> Bool {
  require at <= @marks.size
  decreases (@marks.size - at, 1)
  claim @marks == old @marks
  claim @footprint() <= (old self).footprint()
  claim if succeeds and (old self).is_exact(bank) {
    @is_exact(bank) and (result or bank.is_dead_end(rests, @marks, at))
  }

  if at == @marks.size { return true }
  @work_left -= work_per_rail * rests.size
  if @known.get((at, rests)) is some(answer) { return answer }
  if @max_known is some(limit) and @known.size >= limit { return false }

  @work_left -= rests.sum(rest => bank.tools[rest.next..rest.end].size)
  if @is_out_of_work() { fail OutOfWork {} }
  if not bank.has_enough_tools(rests, @marks[at..]) {
    prove every positions: List<Step> { not bank.finishes(positions, rests, @marks, at) } by {
      if bank.finishes(positions, rests, @marks, at) {
        enough_tools(bank, positions, rests, @marks, at, :knife)
        enough_tools(bank, positions, rests, @marks, at, :wheel)
      }
    }

    return false
  }

  @work_left -= work_per_state
  answer = @try_each_tool(bank, at, rests)
  @known[(at, rests)] = answer
  answer
}

fn Search.try_each_tool(edit self, bank: Bank, at: Size, rests: List<Rest>) -> Bool {
  require at < @marks.size
  decreases (@marks.size - at, 0)
  claim @marks == old @marks
  claim @footprint() <= (old self).footprint()
  claim if succeeds and (old self).is_exact(bank) {
    @is_exact(bank) and (result or bank.is_dead_end(rests, @marks, at))
  }

  spec was_exact = @is_exact(bank)
  mark = @marks[at]
  for done, rest in rests {
    invariant if was_exact {
      @is_exact(bank) and every i in 0..done {
        bank.rules_out(rests, @marks, at, rests[i].next, rests[i].end)
      }
    }

    for tool in rest.next..rest.end {
      invariant if was_exact {
        @is_exact(bank) and bank.rules_out(rests, @marks, at, rest.next, tool)
      }

      // If some way to finish has this tool on the mark, neither test below can rule it out.
      prove every positions: List<Step> {
        if bank.finishes(positions, rests, @marks, at)
            and bank.tools[tool].works_as(mark.kind)
            and positions[tool] == mark.step {
          bank.can_take(rest, tool, mark)
            and bank.finishes(positions, left_after(bank.tools, rests, tool, mark), @marks, at + 1)
        }
      } by {
        keeps_its_spacing(bank.tools, positions, rest, rest.next, tool)
        still_finishes(bank, positions, rests, @marks, at, tool)
      }

      if not bank.can_take(rest, tool, mark) { continue }
      if @can_finish(bank, at + 1, bank.after_taking(rests, tool, mark)) { return true }
    }
  }

  false
}

// Returns the rightmost mark that can't be made along with those to its right, or none if the bank
// can make them all. Going from the right means that a clash is met at the top of a search, and not
// once for every way to make the marks that lead up to it.
pub fn Search.find_impossible(edit self, bank: Bank) -> Mark? {
  claim @footprint() <= (old self).footprint()
  claim if succeeds and (old self).is_exact(bank) and result is not none {
    bank.is_dead_end(bank.rails, old @marks, 0)
  }

  for at in reverse 0..@marks.size {
    invariant @marks == old @marks and if (old self).is_exact(bank) { @is_exact(bank) }

    if not @can_finish(bank, at, bank.rails) { return @marks[at] }
  }

  none
}
