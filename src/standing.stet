// Finds the orders that need no tool to move. Moving can't beat staying, but a search could miss
// that on a crowded order, so these are never left to one.
import ./layout { Mark }
import ./legacy { Step }
import ./rails { Tool }

pub fn is_repeat(orders: [List<Mark>], at: Size) -> Bool { at > 0 and orders[at] == orders[at - 1] }

// Returns the working tool that stands on each mark, if they all have one.
pub fn tools_on(tools: [Tool], positions: [Step], marks: [Mark]) -> List<Size>? {
  var standing = Map<Mark, Size>()
  for at, tool in tools {
    if not tool.is_jammed { standing[Mark { kind: tool.kind, step: positions[at] }] = at }
  }

  if marks.all(mark => standing.has(mark)) { marks.map(mark => standing[mark]) } else { none }
}
