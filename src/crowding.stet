// Finds where an order has more marks than the rails can put tools on.
//
// A stretch that's shorter than every rail's spacing holds at most one tool of each rail. A search
// would find that out too, but only by trying every way to fill the stretch.
part proofs/crowding

import ./bank { covers_safely }
import ./layout { Mark, is_left_to_right }
import ./legacy { Step }
import ./machine { Machine }
import ./rails { is_safe }

// The steps of the first and the last of the marks, which are one more than the rails.
pub data Stretch { from: Step, to: Step }

// From the mark at `first`, there are more marks than rails within less than any tool's spacing.
pub spec fn is_crowded_at(machine: Machine, marks: [Mark], first: Int) -> Bool {
  last = first + machine.rail_names.size
  0 <= first
    and last < marks.size
    and every tool in machine.tools { marks[last].step - marks[first].step < tool.spacing }
}

// Returns the leftmost stretch that's too crowded.
pub fn find(machine: Machine, marks: [Mark]) -> Stretch? {
  claim if result is none {
    every first in 0..marks.size { not is_crowded_at(machine, marks, first) }
  }

  claim if result is some(stretch) {
    any first in 0..marks.size {
      is_crowded_at(machine, marks, first)
        and stretch.from == marks[first].step
        and stretch.to == marks[first + machine.rail_names.size].step
    }
  }

  claim if result is not none and is_left_to_right(marks) {
    every positions: List<Step> { not covers_safely(machine.tools, positions, marks) }
  }

  rail_count = machine.rail_names.size
  for first in 0..marks.size - rail_count {
    stretch = Stretch { from: marks[first].step, to: marks[first + rail_count].step }
    if machine.tools.all(tool => stretch.to - stretch.from < tool.spacing) {
      prove every positions: List<Step> {
        not (is_left_to_right(marks) and covers_safely(machine.tools, positions, marks))
      } by {
        if is_left_to_right(marks) and covers_safely(machine.tools, positions, marks) {
          is_not_crowded(machine, positions, marks, first)
        }
      }

      return stretch
    }
  }

  none
}
