// Small machines for the tests, and slow, obvious models to compare the code with.
import random
import ./layout { Mark }
import ./legacy { Step }
import ./rails { Kind, Tool }

// A place on a test's short rail.
pub type Place = Int where 0 <= it <= 11

// Returns a rail's tools from a pattern such as "KWK", with K for a knife and W for a wheel.
pub fn rail(number: Size, pattern: Str, spacing: Int, high: Step) -> List<Tool> {
  List.filled_by(pattern.size, at => Tool {
    name: "{Char(pattern[at])}{number}.{at}",
    kind: if pattern[at] == 'K' { Kind.knife } else { Kind.wheel },
    rail: number,
    spacing,
    low: 0,
    high,
  })
}

pub fn model_is_safe(tools: [Tool], positions: [Step]) -> Bool {
  for at, position in positions {
    if position < tools[at].low or position > tools[at].high { return false }
    for earlier in 0..at {
      is_close = position - positions[earlier] < tools[at].spacing
      if tools[earlier].rail == tools[at].rail and is_close { return false }
    }
  }

  true
}

// Returns every safe list of positions.
pub fn all_arrangements(tools: [Tool]) -> List<List<Step>> {
  var arrangements: List<List<Step>> = [[]]
  for tool in tools {
    var longer = List<List<Step>>()
    for arrangement in arrangements {
      for position in tool.low..=tool.high {
        var next = copy arrangement
        next.push(position)
        if model_is_safe(tools, next) { longer.push(next) }
      }
    }

    arrangements = longer
  }

  arrangements
}

// Returns a machine of up to three short rails and five tools, some with a narrow reach. Its tools
// always fit.
pub fn small_machine(edit rng: random.Rng) -> List<Tool> {
  loop {
    var tools = List<Tool>()
    for number in 0..1 + rng.below(3) {
      pattern = rng.choice(["K", "W", "KK", "WW", "KW", "KWK", "WWK", "KKW", "WWW", "KWWKW"])
      tools.append(rail(number, pattern else panic("there are patterns"), 1 + rng.below(3), 9))
    }

    for edit tool in tools {
      if rng.below(6) == 0 { tool.low = rng.below(6) }
      if rng.below(6) == 0 { tool.high = 9 - rng.below(6) }
    }

    if tools.size <= 5 and not all_arrangements(tools).is_empty() { return tools }
  }
}

// Returns a few marks for a small machine, which may not be able to make them.
pub fn small_order(edit rng: random.Rng) -> List<Mark> {
  var marks = List<Mark>()
  for step in 0..10 {
    if rng.below(4) > 0 { continue }
    marks.push(Mark { kind: if rng.below(2) == 0 { Kind.knife } else { Kind.wheel }, step })
  }

  marks
}

// Whether there's a tool of the right kind over each mark.
pub fn covers(tools: [Tool], positions: [Step], marks: [Mark]) -> Bool {
  marks.all(mark => any at, tool in tools { tool.kind == mark.kind and positions[at] == mark.step })
}
