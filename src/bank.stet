// Decides which tools can take which marks.
//
// Marks are handed out from left to right. All that matters to the later ones is the last tool that
// was used on each rail, and where it stands, so a search can remember its dead ends by that.
import ./layout { Mark }
import ./rails { Kind, Room, Tool }

// What's left of a rail: its tools from `next` up to `end`. The first can't stand left of `limit`.
pub data Rest { next: Size, end: Size, limit: Int }

// A set of rails that shares no work with the other rails, and so can be planned by itself.
pub type Bank {
  pub readonly tools: List<Tool>,  // These are all of the machine's tools.
  pub readonly rails: List<Rest>,
  kinds: List<Kind>,
  idle: Room,
}

// Knives and wheels are separate banks, unless some rail carries both.
pub fn split(tools: [Tool]) -> List<Bank> {
  is_mixed = any i in 1..tools.size {
    tools[i].rail == tools[i - 1].rail and tools[i].kind != tools[i - 1].kind
  }

  if is_mixed { [Bank(tools, Kind.all)] } else { Kind.all.map(kind => Bank(tools, [kind])) }
}

fn Bank.new(tools: [Tool], kinds: [Kind]) -> Bank {
  var whole_rails = List<Rest>(), next: Size = 0
  for on_rail in tools.chunks_by(tool => tool.rail) {
    end = next + on_rail.size
    if kinds.has(on_rail[0].kind) { whole_rails.push(Rest { next, end, limit: 0 }) }
    next = end
  }

  idle = rails.room_when_idle(tools) else panic("a machine's tools fit on its rails")
  Bank { tools, rails: whole_rails, kinds, idle }
}

// Returns the marks that this bank has to make.
pub fn Bank.share_of(self, marks: [Mark]) -> List<Mark> {
  marks.filter(mark => @kinds.has(mark.kind))
}

// The tools that are skipped need room on its left, and the rail's later tools on its right.
pub fn Bank.can_take(self, rest: Rest, tool: Size, mark: Mark) -> Bool {
  @tools[tool].kind == mark.kind
    and @idle.leftmost[tool] <= mark.step <= @idle.rightmost[tool]
    and rest.limit + (tool - rest.next) * @tools[tool].spacing <= mark.step
}

// Returns what's left of the rails once this tool is on the mark.
pub fn Bank.after_taking(self, rests: [Rest], tool: Size, mark: Mark) -> List<Rest> {
  rests.map(rest => {
    if not (rest.next <= tool < rest.end) { return rest }

    // Rails that are used up are all alike, wherever their last tool stands.
    limit = if tool + 1 == rest.end { 0 } else { mark.step + @tools[tool].spacing }
    Rest { next: tool + 1, end: rest.end, limit }
  })
}

fn Bank.has_enough_tools(self, rests: [Rest], marks: [Mark]) -> Bool {
  @kinds.all(kind => {
    left = rests.sum(rest => @tools[rest.next..rest.end].count(tool => tool.kind == kind))
    left >= marks.count(mark => mark.kind == kind)
  })
}

// A search through the ways to make one order's marks.
pub type Search { marks: List<Mark>, known: Map<(Size, List<Rest>), Bool>, max_known: Int? = none }

pub fn Search.new(marks: [Mark]) -> Search { Search { marks, known: Map() } }

// After this many more states, `can_finish` says no to any that it doesn't know. A yes is still
// right, and from a state that got one, some next tool always leads to another.
pub fn Search.limit_effort(edit self, states: Size) { @max_known = @known.size + states }

// Whether what's left of the rails can make all of the marks from `at` on.
pub fn Search.can_finish(edit self, bank: Bank, at: Size, rests: List<Rest>) -> Bool {
  if at == @marks.size { return true }
  if @known.get((at, rests)) is some(answer) { return answer }
  if @max_known is some(limit) and @known.size >= limit { return false }
  if not bank.has_enough_tools(rests, @marks[at..]) { return false }

  answer = @try_each_tool(bank, at, rests)
  @known[(at, rests)] = answer
  answer
}

fn Search.try_each_tool(edit self, bank: Bank, at: Size, rests: List<Rest>) -> Bool {
  mark = @marks[at]
  for rest in rests {
    for tool in rest.next..rest.end {
      if not bank.can_take(rest, tool, mark) { continue }
      if @can_finish(bank, at + 1, bank.after_taking(rests, tool, mark)) { return true }
    }
  }

  false
}

// Returns the rightmost mark that can't be made along with those to its right, or none if the bank
// can make them all. Going from the right means that a clash is met at the top of a search, and not
// once for every way to make the marks that lead up to it.
pub fn Search.find_impossible(edit self, bank: Bank) -> Mark? {
  for at in reverse 0..@marks.size {
    if not @can_finish(bank, at, bank.rails) { return @marks[at] }
  }

  none
}
