// Judges where the tools stand by how near they are to the marks of the coming orders.
import ./layout { Mark }
import ./legacy { Step }
import ./rails { Kind, Tool }

// One kind's working tools, and the steps of its marks from left to right.
data Demand { tools: List<Size>, steps: List<Step> }

pub type Outlook { demands: List<Demand> }

pub fn Outlook.new(tools: [Tool], orders: [List<Mark>]) -> Outlook {
  var demands = List<Demand>()
  for kind in Kind.all {
    var demand = Demand { tools: [], steps: [] }
    for at, tool in tools {
      if tool.works_as(kind) { demand.tools.push(at) }
    }

    for marks in orders {
      for mark in marks {
        if mark.kind == kind { demand.steps.push(mark.step) }
      }
    }

    demand.steps.sort_by_int(step => step)

    // If there's no tool for a mark, its order is refused when its turn comes.
    if not demand.tools.is_empty() and not demand.steps.is_empty() { demands.push(demand) }
  }

  Outlook { demands }
}

pub fn Outlook.is_empty(self) -> Bool { @demands.is_empty() }

// The distance from each mark to the nearest working tool of its kind, added up.
pub fn Outlook.distance(self, positions: [Step]) -> Int {
  var total = 0
  for demand in @demands {
    var places = demand.tools.map(tool => positions[tool]), nearest = 0
    places.sort()
    for step in demand.steps {
      while nearest + 1 < places.size and places[nearest + 1] - step <= step - places[nearest] {
        nearest += 1
      }

      total += (step - places[nearest]).abs()
    }
  }

  total
}
