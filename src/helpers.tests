// Small machines for the tests, and slow, obvious models to compare the code with.
import random
import ./layout { Mark }
import ./legacy { Step }
import ./rails { Kind, Tool }

// A place on a test's short rail.
pub type Place = Int where 0 <= it <= 11

// Returns a rail's tools from a pattern such as "KWK", with K for a knife and W for a wheel.
pub fn rail(number: Size, pattern: Str, spacing: Int, high: Step) -> List<Tool> {
  List.filled_by(pattern.size, at => Tool {
    name: "{Char(pattern[at])}{number}.{at}",
    kind: if pattern[at] == 'K' { Kind.knife } else { Kind.wheel },
    rail: number,
    spacing,
    low: 0,
    high,
  })
}

pub fn model_is_safe(tools: [Tool], positions: [Step]) -> Bool {
  for at, position in positions {
    if position < tools[at].low or position > tools[at].high { return false }
    for earlier in 0..at {
      is_close = position - positions[earlier] < tools[at].spacing
      if tools[earlier].rail == tools[at].rail and is_close { return false }
    }
  }

  true
}

// Returns every safe list of positions.
pub fn all_arrangements(tools: [Tool]) -> List<List<Step>> {
  var arrangements: List<List<Step>> = [[]]
  for tool in tools {
    var longer = List<List<Step>>()
    for arrangement in arrangements {
      for position in tool.low..=tool.high {
        var next = copy arrangement
        next.push(position)
        if model_is_safe(tools, next) { longer.push(next) }
      }
    }

    arrangements = longer
  }

  arrangements
}

// Returns a machine of up to three short rails and five tools, some with a narrow reach. Its tools
// always fit.
pub fn small_machine(edit rng: random.Rng) -> List<Tool> {
  loop {
    var tools = List<Tool>()
    for number in 0..1 + rng.below(3) {
      pattern = rng.choice(["K", "W", "KK", "WW", "KW", "KWK", "WWK", "KKW", "WWW", "KWWKW"])
      tools.append(rail(number, pattern else panic("there are patterns"), 1 + rng.below(3), 9))
    }

    for edit tool in tools {
      if rng.below(6) == 0 { tool.low = rng.below(6) }
      if rng.below(6) == 0 { tool.high = 9 - rng.below(6) }
    }

    if tools.size <= 5 and not all_arrangements(tools).is_empty() { return tools }
  }
}

// Returns a few marks for a small machine, which may not be able to make them.
pub fn small_order(edit rng: random.Rng) -> List<Mark> {
  var marks = List<Mark>()
  for step in 0..10 {
    if rng.below(4) > 0 { continue }
    marks.push(Mark { kind: if rng.below(2) == 0 { Kind.knife } else { Kind.wheel }, step })
  }

  marks
}

// Whether there's a tool of the right kind over each mark.
pub fn covers(tools: [Tool], positions: [Step], marks: [Mark]) -> Bool {
  marks.all(mark => any at, tool in tools { tool.kind == mark.kind and positions[at] == mark.step })
}

pub fn cut(step: Step) -> Mark { Mark { kind: :knife, step } }
pub fn crease(step: Step) -> Mark { Mark { kind: :wheel, step } }

pub fn distances(before: [Step], after: [Step]) -> List<Int> {
  List.filled_by(before.size, at => (after[at] - before[at]).abs())
}

pub data Run { tools: List<Tool>, start: List<Step>, orders: List<List<Mark>> }

// Returns a small machine, with some orders that it can make.
pub fn small_run(edit rng: random.Rng, order_count: Size) -> Run {
  tools = small_machine(edit rng)
  arrangements = all_arrangements(tools)
  var orders = List<List<Mark>>()
  while orders.size < order_count {
    marks = small_order(edit rng)
    if arrangements.any(positions => covers(tools, positions, marks)) { orders.push(marks) }
  }

  Run { tools, start: arrangements[rng.below(arrangements.size)], orders }
}

// Returns the least total travel of a run, by trying every arrangement for every order.
pub fn least_travel(run: Run) -> Int {
  arrangements = all_arrangements(run.tools)
  var best: List<(List<Step>, Int)> = [(run.start, 0)]
  for marks in run.orders {
    var next = List<(List<Step>, Int)>()
    for positions in arrangements {
      if not covers(run.tools, positions, marks) { continue }
      totals = best.map(((before, travel)) => travel + distances(before, positions).sum())
      next.push((positions, totals.min() else panic("each order is possible")))
    }

    best = next
  }

  best.map(entry => entry.1).min() else panic("each order is possible")
}
