// Small machines for the tests, and slow, obvious models to compare the code with.
import random
import ./layout { Mark }
import ./legacy { Step }
import ./rails { Kind, Tool }

// A place on a test's short rail.
pub type Place = Int where 0 <= it <= 11

// Returns a rail's tools from a pattern such as "KWK", with K for a knife and W for a wheel.
pub fn rail(number: Size, pattern: Str, spacing: Int, high: Step) -> List<Tool> {
  List.filled_by(pattern.size, at => Tool {
    name: "{Char(pattern[at])}{number}.{at}",
    kind: if pattern[at] == 'K' { Kind.knife } else { Kind.wheel },
    rail: number,
    spacing,
    low: 0,
    high,
  })
}

pub fn model_is_safe(tools: [Tool], positions: [Step]) -> Bool {
  for at, position in positions {
    if position < tools[at].low or position > tools[at].high { return false }
    for earlier in 0..at {
      is_close = position - positions[earlier] < tools[at].spacing
      if tools[earlier].rail == tools[at].rail and is_close { return false }
    }
  }

  true
}

// Returns every safe list of positions.
pub fn all_arrangements(tools: [Tool]) -> List<List<Step>> {
  var arrangements: List<List<Step>> = [[]]
  for tool in tools {
    var longer = List<List<Step>>()
    for arrangement in arrangements {
      for position in tool.low..=tool.high {
        var next = copy arrangement
        next.push(position)
        if model_is_safe(tools, next) { longer.push(next) }
      }
    }

    arrangements = longer
  }

  arrangements
}

// How many times a tool is drawn to be jammed. The same one may be drawn twice.
pub type Jams = count(Size) | one_or_two

pub const no_jams = Jams.count(0)

// Jams tools where they stand.
fn jam_some(edit rng: random.Rng, edit tools: List<Tool>, positions: [Step], jams: Jams) {
  count = match jams {
    :count(times) => times
    :one_or_two => 1 + rng.below(2)
  }

  for _ in 0..count {
    at = rng.below(tools.size)
    tools[at] = tools[at].jammed_at(positions[at])
  }
}

// Returns a machine of up to three short rails and five tools, some with a narrow reach. Its tools
// always fit, and a jammed one may stand anywhere.
pub fn small_machine(edit rng: random.Rng, jams: Jams = no_jams) -> List<Tool> {
  loop {
    var tools = List<Tool>()
    for number in 0..1 + rng.below(3) {
      pattern = rng.choice(["K", "W", "KK", "WW", "KW", "KWK", "WWK", "KKW", "WWW", "KWWKW"])
      tools.append(rail(number, pattern else panic("there are patterns"), 1 + rng.below(3), 9))
    }

    for edit tool in tools {
      if rng.below(6) == 0 { tool.low = rng.below(6) }
      if rng.below(6) == 0 { tool.high = 9 - rng.below(6) }
    }

    if tools.size > 5 { continue }
    arrangements = all_arrangements(tools)
    if arrangements.is_empty() { continue }
    if jams != no_jams {
      positions = arrangements[rng.below(arrangements.size)]
      jam_some(edit rng, edit tools, positions, jams)
    }

    return tools
  }
}

// Returns a few marks for a small machine, which may not be able to make them.
pub fn small_order(edit rng: random.Rng) -> List<Mark> {
  var marks = List<Mark>()
  for step in 0..10 {
    if rng.below(4) > 0 { continue }
    marks.push(Mark { kind: if rng.below(2) == 0 { Kind.knife } else { Kind.wheel }, step })
  }

  marks
}

// Whether there's a tool of the right kind over each mark, which isn't jammed.
pub fn covers(tools: [Tool], positions: [Step], marks: [Mark]) -> Bool {
  marks.all(mark => any at, tool in tools {
    tool.kind == mark.kind and not tool.is_jammed and positions[at] == mark.step
  })
}

pub fn cut(step: Step) -> Mark { Mark { kind: :knife, step } }
pub fn crease(step: Step) -> Mark { Mark { kind: :wheel, step } }

pub fn distances(before: [Step], after: [Step]) -> List<Int> {
  List.filled_by(before.size, at => (after[at] - before[at]).abs())
}

pub data Run { tools: List<Tool>, start: List<Step>, orders: List<List<Mark>> }

// Returns a small machine, with some orders that it can make.
pub fn small_run(edit rng: random.Rng, order_count: Size, jams: Jams = no_jams) -> Run {
  tools = small_machine(edit rng, jams)
  arrangements = all_arrangements(tools)
  var orders = List<List<Mark>>()
  while orders.size < order_count {
    marks = small_order(edit rng)
    if arrangements.any(positions => covers(tools, positions, marks)) { orders.push(marks) }
  }

  Run { tools, start: arrangements[rng.below(arrangements.size)], orders }
}

// Returns the least total travel of a run, by trying every arrangement for every order.
pub fn least_travel(run: Run) -> Int {
  arrangements = all_arrangements(run.tools)
  var best: List<(List<Step>, Int)> = [(run.start, 0)]
  for marks in run.orders {
    var next = List<(List<Step>, Int)>()
    for positions in arrangements {
      if not covers(run.tools, positions, marks) { continue }
      totals = best.map(((before, travel)) => travel + distances(before, positions).sum())
      next.push((positions, totals.min() else panic("each order is possible")))
    }

    best = next
  }

  best.map(entry => entry.1).min() else panic("each order is possible")
}

pub type ToolCount = Int where 1 <= it <= 24

// Returns a safe place for each of one rail's tools, from 0 to `high`.
fn spread(edit rng: random.Rng, count: Size, spacing: Int, high: Step) -> List<Step> {
  slack = high - (count - 1) * spacing
  offsets = List.filled_by(count, _ => rng.below(slack + 1)).sorted()
  List.filled_by<Step>(count, at => offsets[at] + at * spacing)
}

// Returns a machine with this many tools, on up to four rails of 1,000 steps, with orders that it's
// known to be able to make: each is read off a safe arrangement. Some tools can reach no farther
// than they have to, and a jammed one stands where it starts.
pub fn planted_run(
  edit rng: random.Rng,
  tool_count: Size,
  order_count: Size,
  jams: Jams = no_jams,
) -> Run {
  rail_count = 1 + rng.below(min(4, tool_count))
  is_mixed = rng.below(2) == 0
  var tools = List<Tool>(), arrangements = List.filled(order_count + 1, List<Step>())
  for number in 0..rail_count {
    count = (tool_count + number) / rail_count
    var pattern = ""
    for _ in 0..count {
      pattern.add(if (is_mixed and rng.below(2) == 0) != (number == 0) { "K" } else { "W" })
    }

    spacing = 1 + rng.below(1000 / count)
    tools.append(rail(number, pattern, spacing, 1000))
    for edit positions in arrangements { positions.append(spread(edit rng, count, spacing, 1000)) }
  }

  for at, edit tool in tools {
    visited = arrangements.map(positions => positions[at]).sorted()
    if rng.below(6) == 0 { tool.low = visited[0] }
    if rng.below(6) == 0 { tool.high = visited[order_count] }
  }

  jam_some(edit rng, edit tools, arrangements[0], jams)
  room = rails.room_when_idle(tools) else panic("the tools start safely")
  orders = arrangements[1..].map(wanted => {
    positions = room.nearest(wanted)
    var marks = List<Mark>()
    idle_in_four = rng.below(4)
    for at, step in positions {
      if rng.below(4) < idle_in_four or marks.any(mark => mark.step == step) { continue }
      if not tools[at].is_jammed { marks.push(Mark { kind: tools[at].kind, step }) }
    }

    marks.sorted_by(mark => mark.step)
  })

  Run { tools, start: arrangements[0], orders }
}

// Returns where the tools end up if the chosen ones go to their marks, and shove the others aside.
// That may not be safe.
fn shoved(tools: [Tool], from: [Step], chosen: [Size], marks: [Mark]) -> List<Step>? {
  var positions = from.map(step => Int(step))
  for at, tool in chosen { positions[tool] = marks[at].step }
  for at in 1..tools.size {
    if tools[at].rail != tools[at - 1].rail or chosen.has(at) { continue }
    positions[at] = max(positions[at], positions[at - 1] + tools[at].spacing)
  }

  for at in reverse 1..tools.size {
    if tools[at].rail != tools[at - 1].rail or chosen.has(at - 1) { continue }
    positions[at - 1] = min(positions[at - 1], positions[at] - tools[at].spacing)
  }

  steps = positions.filter_map(position => Step.of(position))
  if steps.size == tools.size and model_is_safe(tools, steps) { steps } else { none }
}

// Returns every way to give each mark a working tool of its kind, without two tools of a rail
// crossing.
fn all_choices(tools: [Tool], marks: [Mark]) -> List<List<Size>> {
  var choices: List<List<Size>> = [[]]
  for mark in marks {
    var longer = List<List<Size>>()
    for chosen in choices {
      for at, tool in tools {
        crosses = chosen.any(other => other >= at and tools[other].rail == tool.rail)
        if tool.kind == mark.kind and not tool.is_jammed and not crosses {
          longer.push(chosen + [at])
        }
      }
    }

    choices = longer
  }

  choices
}

// Returns the least total travel of a run, by trying every choice of tools for every order. It
// takes for granted that a tool gains nothing by moving before it has to, so it can go to larger
// machines than `least_travel` can.
pub fn least_travel_by_choices(run: Run) -> Int {
  var best: List<(List<Step>, Int)> = [(run.start, 0)]
  for marks in run.orders {
    var reached = List<(List<Step>, Int)>()
    for chosen in all_choices(run.tools, marks) {
      for (before, travel) in best {
        positions = shoved(run.tools, before, chosen, marks) else break
        reached.push((positions, travel + distances(before, positions).sum()))
      }
    }

    // There's no need for an arrangement that's as cheap to get to by way of another.
    best.clear()
    for (positions, travel) in reached.sorted_by(entry => entry.1) {
      if best.any(((other, less)) => less + distances(other, positions).sum() <= travel) {
        continue
      }

      best.push((positions, travel))
    }
  }

  best[0].1
}

// A machine's sizes, in millimeters. Its rails start at 0, and the wide frame is the example's.
pub table Frame | step_mm: Str | ribbon_from: Int | ribbon_to: Int | rail_end: Int {
  wide          | "0.1"        | 150              | 2650           | 2800
  narrow        | "0.5"        | 100              | 1900           | 2000
}

// The pattern and the spacing of the owner's rail of 13 mixed tools.
pub const mixed_rail: (Str, Int) = ("KWWKWWKWWKWWK", 110)

// Returns the JSON of a machine whose rails have these patterns and spacings. A K is a knife, and
// any other letter is a wheel. Each letter's tools are numbered through the machine, as K1, K2, W1.
pub fn machine_with(listed: [(Str, Int)], frame: Frame = :wide, boards: [Str] = []) -> Text {
  var entries = List<Text>(), counts = Map<Char, Int>()
  for number, (pattern, spacing_mm) in listed {
    var tools = List<Text>()
    for letter in pattern.chars {
      counts.increment(letter)
      kind = if letter == 'K' { Kind.knife } else { Kind.wheel }
      tools.push("\{\"name\": \"{letter}{counts[letter]}\", \"kind\": \"{kind.name}\"}")
    }

    entries.push("""
      \{"name": "rail{number}", "from_mm": 0, "to_mm": {frame.rail_end}, "spacing_mm": {spacing_mm},
        "tools": [{tools.join(", ")}]}
      """)
  }

  ribbon = "\{\"from_mm\": {frame.ribbon_from}, \"to_mm\": {frame.ribbon_to}}"
  stock = if boards.is_empty() { Text() } else { "\"boards\": [{boards.join(", ")}], " }
  """
    \{"step_mm": {frame.step_mm}, "ribbon": {ribbon}, {stock}"rails": [{entries.join(", ")}]}
    """
}
