// Reads the description of a machine, and converts its millimeters to steps.
import json { Json }
import ./legacy { Step, max_step, max_tools }
import ./names { Name, as_seen }
import ./rails { Kind, Spacing, Tool }

// Six places hold an inch machine's step exactly, as 1/64 in is 0.396875 mm.
pub type Millimeters = Decimal(6)

// Nothing on a machine is a kilometer long, and the bound keeps the arithmetic from overflowing.
pub type Position = Millimeters where 0 <= it <= 1_000_000
pub type Length = Millimeters where 0 < it <= 1_000_000

pub data Ribbon { from_mm: Position, to_mm: Position }
  where from_mm < to_mm, "from_mm must be less than to_mm"

pub type Allowance = Millimeters where 0 <= it <= 1_000_000

// What a board's thickness adds to each flap of a carton, and to its height.
pub data Board { name: Name, flap_mm: Allowance, height_mm: Allowance }

data ToolEntry { name: Name, kind: Kind, from_mm: Position?, to_mm: Position? }

data RailEntry {
  name: Name,
  from_mm: Position,
  to_mm: Position,
  spacing_mm: Length,
  tools: List<ToolEntry>,
}

data MachineFile {
  step_mm: Length,
  ribbon: Ribbon,
  rails: List<RailEntry>,
  boards: List<Board> = [],
}

MachineFile is Json

pub type Machine {
  pub readonly step_mm: Length,
  pub readonly ribbon: Ribbon,
  pub readonly rail_names: List<Text>,
  pub readonly tools: List<Tool>,
  pub readonly home: List<Step>,
  pub readonly boards: List<Board>,
}
  claim rails.has_one_spacing_per_rail(@tools)
  // A jammed tool has just one place.
  claim every tool in @tools {
    if tool.is_jammed { tool.low == tool.high }
  }
  // The tools are listed rail by rail.
  claim every j in 0..@tools.size {
    @tools[j].rail < @rail_names.size and every i in 0..j { @tools[i].rail <= @tools[j].rail }
  }
  // Homing leaves each tool as far to the left as it can go.
  claim rails.is_safe(@tools, @home)
  claim every other: List<Step> {
    if rails.is_safe(@tools, other) {
      every i in 0..@tools.size { @home[i] <= other[i] }
    }
  }

pub type Problem =
  | too_many_steps
  | too_many_tools
  | repeated_name(Text)
  | blank_board
  | no_room(rail: Text)

Problem is Shown {
  fn text(self) -> LogLine {
    match self {
      :too_many_steps => "a setup file can't count more than {max_step} steps"
      :too_many_tools => "a setup file can't hold more than {max_tools} tools"
      :repeated_name(name) => "the name {name} is used twice"
      :blank_board => "a board's name can't be blank"
      :no_room(rail) => "the tools of rail {rail} don't fit within their reach at its spacing"
    }
  }
}

fn steps_rounded_down(position: Position, step_mm: Length) -> Step {
  claim if succeeds {
    result * step_mm.units <= position.units < (result + 1) * step_mm.units
  }

  Step.of(position.units / step_mm.units) else fail Problem.too_many_steps
}

fn steps_rounded_up(position: Position, step_mm: Length) -> Step {
  claim if succeeds {
    (result - 1) * step_mm.units < position.units <= result * step_mm.units
  }

  Step.of(position.units.ceil_div(step_mm.units)) else fail Problem.too_many_steps
}

// Each limit is rounded to its safe side, by less than a step.
spec fn RailEntry.describes(self, tool: Tool, entry: ToolEntry, step_mm: Length) -> Bool {
  step = step_mm.units
  from = max(@from_mm.units, entry.from_mm?.units else 0)
  to = min(@to_mm.units, entry.to_mm?.units else @to_mm.units)
  tool.name == entry.name
    and tool.kind == entry.kind
    and not tool.is_jammed
    and @spacing_mm.units <= tool.spacing * step < @spacing_mm.units + step
    and from <= tool.low * step < from + step
    and to - step < tool.high * step <= to
}

// Each of the file's tools, with the number of its rail, rail by rail and from left to right.
spec fn entries(listed: [RailEntry]) -> [(Int, ToolEntry)] {
  last = listed.last() else return []
  entries(listed[..listed.size - 1]) + last.tools.map(entry => (listed.size - 1, entry))
}

spec fn are_tools_of(tools: [Tool], listed: [RailEntry], step_mm: Length) -> Bool {
  tools.size == entries(listed).size and every i in 0..tools.size {
    (number, entry) = entries(listed)[i]
    tools[i].rail == number
      and number < listed.size
      and listed[number].describes(tools[i], entry, step_mm)
  }
}

fn RailEntry.tool(self, number: Size, entry: ToolEntry, step_mm: Length) -> Tool {
  claim if succeeds { result.rail == number and @describes(result, entry, step_mm) }

  Tool {
    name: entry.name,
    kind: entry.kind,
    rail: number,
    spacing: Spacing(steps_rounded_up(@spacing_mm, step_mm)),
    low: steps_rounded_up(max(@from_mm, entry.from_mm else @from_mm), step_mm),
    high: steps_rounded_down(min(@to_mm, entry.to_mm else @to_mm), step_mm),
  }
}

fn check_unique(names: [Text]) {
  var seen = Set<Text>()
  for name in names {
    if seen.has(name) { fail Problem.repeated_name(name) }
    seen.add(name)
  }
}

pub fn Machine.parse(source: [u8]) -> Machine {
  Machine.of(json.decode_strict<MachineFile>(source))
}

fn Machine.of(file: MachineFile) -> Machine {
  claim if succeeds {
    result.step_mm == file.step_mm
      and result.ribbon == file.ribbon
      and result.boards == file.boards
      and are_tools_of(result.tools, file.rails, file.step_mm)
  }

  // Any place on the ribbon may be asked for, so it has to have a step.
  _ = steps_rounded_up(file.ribbon.to_mm, file.step_mm)

  var tools = List<Tool>()
  for number, rail in file.rails {
    // The tools so far are those of the rails so far.
    invariant are_tools_of(tools, file.rails[..number], file.step_mm)

    on_rail = rail.tools.map(entry => rail.tool(number, entry, file.step_mm))
    if rails.room_when_idle(on_rail) is none { fail Problem.no_room(rail.name) }
    tools.append(on_rail)
  }

  if tools.size > max_tools { fail Problem.too_many_tools }
  rail_names = file.rails.map(rail => Text(rail.name))
  check_unique(rail_names)
  check_unique(tools.map(tool => tool.name))

  // The orders name a board by how it looks.
  board_names = file.boards.map(board => as_seen(board.name))
  if board_names.has("") { fail Problem.blank_board }
  check_unique(board_names)

  room = rails.room_when_idle(tools) else panic("the tools of each rail fit")
  Machine {
    step_mm: file.step_mm,
    ribbon: file.ribbon,
    rail_names,
    tools,
    home: room.leftmost,
    boards: file.boards,
  }
}

pub data UnknownTool { name: Text }

// This is the other machine, except that just the named tools are jammed at these positions.
pub spec fn Machine.is_jammed_from(self, other: Machine, names: [Text], positions: [Step]) -> Bool {
  @step_mm == other.step_mm
    and @ribbon == other.ribbon
    and @rail_names == other.rail_names
    and @boards == other.boards
    and @tools.size == other.tools.size
    and positions.size == other.tools.size
    and every i, tool in other.tools {
      @tools[i]
        == if names.has(tool.name) {
          Tool { ..tool, low: positions[i], high: positions[i], is_jammed: true }
        } else {
          tool
        }
    }
}

pub fn Machine.with_jammed(self, names: [Text], positions: [Step]) -> Machine {
  proved require rails.is_safe(@tools, positions)
  claim succeeds == every name in names {
    any tool in @tools { tool.name == name }
  }

  claim if succeeds {
    result.is_jammed_from(self, names, positions) and rails.is_safe(result.tools, positions)
  }

  claim if names.is_empty() { succeeds and result == self }

  known = Set.of(@tools.map(tool => tool.name))
  for name in names {
    if not known.has(name) { fail UnknownTool { name } }
  }

  jammed = Set.of(names)
  tools = List.filled_by(@tools.size, at => {
    if jammed.has(@tools[at].name) { @tools[at].jammed_at(positions[at]) } else { @tools[at] }
  })

  room = rails.room_when_idle(tools) else panic("the positions are still safe")
  Machine { ..self, tools, home: room.leftmost }
}

// Returns a number of steps in millimeters, exactly, and with as many places as a step has.
pub fn Machine.in_mm(self, steps: Int) -> Text {
  zeros = @step_mm.text().size - @step_mm.text().without_trailing_zeros().size
  text = Millimeters.units(steps * @step_mm.units).text()
  text[..text.size - zeros]
}
