// Where tools may stand on their rails.
//
// A machine's tools are one list, rail by rail and from left to right. A list of positions has one
// for each of them.
import ./legacy { Step, max_step }

pub table Kind | mark: Str | singular: LogLine | plural: LogLine {
  knife        | "cut"     | "knife"           | "knives"
  wheel        | "crease"  | "creasing wheel"  | "creasing wheels"
}

pub type Spacing = Int where 1 <= it <= max_step

pub data Tool {
  name: Text,
  kind: Kind,
  rail: Size,
  spacing: Spacing,  // This is the rail's minimum spacing.
  low: Step,         // The tool can reach from low to high.
  high: Step,
  is_jammed: Bool = false,
}

pub fn Tool.works_as(self, kind: Kind) -> Bool {
  // A jammed tool can't be lowered, so it makes no mark. Any other makes those of its own kind.
  claim if @is_jammed { not result } else { result == (@kind == kind) }

  @kind == kind and not @is_jammed
}

// A jammed tool reaches only the step that it stands on. So no safe positions move it, and its
// neighbors have to keep their spacing from there.
pub fn Tool.jammed_at(self, step: Step) -> Tool {
  Tool { ..self, low: step, high: step, is_jammed: true }
}

// The rule for positions: each tool is within its reach, and far enough to the right of the one
// before it on its rail.
pub spec fn is_safe(tools: [Tool], positions: [Step]) -> Bool {
  positions.size == tools.size
    and every i in 0..tools.size { tools[i].low <= positions[i] <= tools[i].high }
    and every i in 1..tools.size {
      if tools[i].rail == tools[i - 1].rail { positions[i] - positions[i - 1] >= tools[i].spacing }
    }
}

// The tools of a rail all have its spacing.
pub spec fn has_one_spacing_per_rail(tools: [Tool]) -> Bool {
  every i in 1..tools.size {
    if tools[i].rail == tools[i - 1].rail { tools[i].spacing == tools[i - 1].spacing }
  }
}

pub spec fn obeys(positions: [Step], jobs: [Step?]) -> Bool {
  positions.size == jobs.size and every i in 0..jobs.size {
    if jobs[i] is some(step) { positions[i] == step }
  }
}

fn has_left_neighbor(tools: [Tool], at: Size) -> Bool {
  0 < at < tools.size and tools[at].rail == tools[at - 1].rail
}

// Returns the first tool that's out of its reach or too close to its left neighbor.
pub fn find_misplaced(tools: [Tool], positions: [Step]) -> Size? {
  require positions.size == tools.size
  claim (result is none) == is_safe(tools, positions)

  for at, tool in tools {
    if positions[at] < tool.low or positions[at] > tool.high { return at }
    if has_left_neighbor(tools, at) and positions[at] - positions[at - 1] < tool.spacing {
      return at
    }
  }

  none
}

// How far each tool can go each way, if it pushes its idle neighbors along.
pub data Room { leftmost: List<Step>, rightmost: List<Step> }

pub spec fn is_room_for(room: Room, tools: [Tool], jobs: [Step?]) -> Bool {
  is_safe(tools, room.leftmost)
    and obeys(room.leftmost, jobs)
    and is_safe(tools, room.rightmost)
    and obeys(room.rightmost, jobs)
}

pub spec fn Room.holds(self, positions: [Step]) -> Bool {
  @leftmost.size == positions.size
    and @rightmost.size == positions.size
    and every i in 0..positions.size { @leftmost[i] <= positions[i] <= @rightmost[i] }
}

// A tool's job is the step where it has to work, or none if it's idle. Returns none if the tools
// can't all do their jobs at once.
pub fn find_room(tools: [Tool], jobs: [Step?]) -> Room? {
  require jobs.size == tools.size
  claim if result is some(room) { is_room_for(room, tools, jobs) }
  claim every other: List<Step> {
    if is_safe(tools, other) and obeys(other, jobs) { result is some(room) and room.holds(other) }
  }

  Room { leftmost: try pack_left(tools, jobs), rightmost: try pack_right(tools, jobs) }
}

pub fn room_when_idle(tools: [Tool]) -> Room? {
  claim if result is some(room) { is_safe(tools, room.leftmost) }
  claim every other: List<Step> {
    if is_safe(tools, other) { result is some(room) and room.holds(other) }
  }

  find_room(tools, List.filled<Step?>(tools.size, none))
}

fn pack_left(tools: [Tool], jobs: [Step?]) -> List<Step>? {
  require jobs.size == tools.size
  claim if result is some(positions) { is_safe(tools, positions) and obeys(positions, jobs) }
  claim every other: List<Step> {
    if is_safe(tools, other) and obeys(other, jobs) {
      result is some(positions) and every i in 0..tools.size { positions[i] <= other[i] }
    }
  }

  var positions = List<Step>()
  for at, tool in tools {
    var limit: Int = tool.low
    if has_left_neighbor(tools, at) { limit = max(limit, positions[at - 1] + tool.spacing) }
    position: Int = jobs[at] else limit
    if position < limit or position > tool.high { return none }
    positions.push(position)
  }

  positions
}

fn pack_right(tools: [Tool], jobs: [Step?]) -> List<Step>? {
  require jobs.size == tools.size
  claim if result is some(positions) { is_safe(tools, positions) and obeys(positions, jobs) }
  claim every other: List<Step> {
    if is_safe(tools, other) and obeys(other, jobs) {
      result is some(positions) and every i in 0..tools.size { other[i] <= positions[i] }
    }
  }

  var positions = tools.map(tool => tool.high)
  for at, tool in reverse tools {
    var limit: Int = tool.high
    if has_left_neighbor(tools, at + 1) {
      limit = min(limit, positions[at + 1] - tools[at + 1].spacing)
    }

    position: Int = jobs[at] else limit
    if position > limit or position < tool.low { return none }
    positions[at] = position
  }

  positions
}

// Returns the positions in this room that are nearest to the wanted ones.
pub fn Room.nearest(self, wanted: [Step]) -> List<Step> {
  claim result.size == wanted.size
  claim every i in 0..wanted.size {
    result[i] == max(@leftmost[i], min(wanted[i], @rightmost[i]))
  }

  List.filled_by(wanted.size, at => max(@leftmost[at], min(wanted[at], @rightmost[at])))
}

// Returns where the tools are once each has gone up to this distance toward its goal.
pub fn approach(positions: [Step], goals: [Step], distance: Step) -> List<Step> {
  require goals.size == positions.size
  claim result.size == positions.size
  claim every i in 0..positions.size {
    result[i] == max(positions[i] - distance, min(goals[i], positions[i] + distance))
  }

  List.filled_by(
    goals.size,
    at => goals[at].clamp(positions[at] - distance, positions[at] + distance),
  )
}

// If the tools all set off together at one speed, they're safe at every moment on the way.
pub proof fn moving_together_is_safe(tools: [Tool], before: [Step], after: [Step], gone: Step) {
  require is_safe(tools, before), is_safe(tools, after)
  claim is_safe(tools, approach(before, after, gone))
}
