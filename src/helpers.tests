// Small machines for the tests, and slow, obvious models to compare the code with.
import ./legacy { Step }
import ./rails { Kind, Tool }

// A place on a test's short rail.
pub type Place = Int where 0 <= it <= 11

// Returns a rail's tools from a pattern such as "KWK", with K for a knife and W for a wheel.
pub fn rail(number: Size, pattern: Str, spacing: Int, high: Step) -> List<Tool> {
  List.filled_by(pattern.size, at => Tool {
    name: "{Char(pattern[at])}{number}.{at}",
    kind: if pattern[at] == 'K' { Kind.knife } else { Kind.wheel },
    rail: number,
    spacing,
    low: 0,
    high,
  })
}

pub fn model_is_safe(tools: [Tool], positions: [Step]) -> Bool {
  for at, position in positions {
    if position < tools[at].low or position > tools[at].high { return false }
    for earlier in 0..at {
      is_close = position - positions[earlier] < tools[at].spacing
      if tools[earlier].rail == tools[at].rail and is_close { return false }
    }
  }

  true
}

// Returns every safe list of positions.
pub fn all_arrangements(tools: [Tool]) -> List<List<Step>> {
  var arrangements: List<List<Step>> = [[]]
  for tool in tools {
    var longer = List<List<Step>>()
    for arrangement in arrangements {
      for position in tool.low..=tool.high {
        var next = copy arrangement
        next.push(position)
        if model_is_safe(tools, next) { longer.push(next) }
      }
    }

    arrangements = longer
  }

  arrangements
}
