// Parks the idle tools with the upcoming orders in mind.
//
// A changeover lasts as long as its longest move. Meanwhile each idle tool heads for the place
// where it will next have to be, and goes no farther than that move. It would have had to cover the
// same ground later, so this shortens later changeovers and adds no travel.
import ./choice { Jobs }
import ./legacy { Setup, Step }
import ./rails { Tool, is_safe, obeys }

spec fn does_jobs_safely(positions: [Step], tools: [Tool], jobs: Jobs) -> Bool {
  is_safe(tools, positions) and obeys(positions, jobs)
}

// Returns where the tools end up if the idle ones move only as far as they're pushed.
fn pushed(tools: [Tool], positions: [Step], jobs: Jobs) -> List<Step> {
  proved require is_safe(tools, positions)
  claim does_jobs_safely(result, tools, jobs)
  claim if obeys(positions, jobs) { result == positions }

  room = rails.find_room(tools, jobs) else panic("the chosen tools have room")
  room.nearest(positions)
}

// Returns where each tool would stand in each order, if it made every move as early as it could.
fn earliest_positions(tools: [Tool], start: [Step], jobs: [Jobs]) -> List<List<Step>> {
  proved require is_safe(tools, start)
  claim result.size == jobs.size
  claim every i in 0..jobs.size { does_jobs_safely(result[i], tools, jobs[i]) }

  // The run ends where it would if tools moved only when they had to.
  var positions = copy start
  for in_order in jobs { positions = pushed(tools, positions, in_order) }

  var earliest = List.filled(jobs.size, positions)
  for order, in_order in reverse jobs {
    invariant every i in order..jobs.size { does_jobs_safely(earliest[i], tools, jobs[i]) }

    positions = pushed(tools, positions, in_order)
    earliest[order] = positions
  }

  earliest
}

fn longest_move(before: [Step], after: [Step]) -> Step {
  claim every i in 0..before.size { (after[i] - before[i]).abs() <= result }
  claim if before == after { result == 0 }

  var longest: Step = 0
  for at, position in before { longest = max(longest, (after[at] - position).abs()) }
  longest
}

// Returns the setup for each order.
pub fn park(tools: [Tool], start: [Step], jobs: [Jobs]) -> List<Setup> {
  proved require is_safe(tools, start)
  claim result.size == jobs.size
  claim every i in 0..jobs.size { does_jobs_safely(result[i].positions, tools, jobs[i]) }

  // If the working tools are already on their marks, no tool moves.
  claim if jobs.size > 0 and obeys(start, jobs[0]) { result[0].positions == start }
  claim every i in 1..jobs.size {
    if jobs[i] == jobs[i - 1] { result[i].positions == result[i - 1].positions }
  }

  goals = earliest_positions(tools, start, jobs)
  var setups = List<Setup>(), positions = copy start
  for order, in_order in jobs {
    invariant every i in 0..order { does_jobs_safely(setups[i].positions, tools, jobs[i]) }
    invariant positions == if order == 0 { start } else { setups[order - 1].positions }
    invariant if order > 0 and obeys(start, jobs[0]) { setups[0].positions == start }
    invariant every i in 1..order {
      if jobs[i] == jobs[i - 1] { setups[i].positions == setups[i - 1].positions }
    }

    unavoidable = longest_move(positions, pushed(tools, positions, in_order))
    positions = rails.approach(positions, goals[order], unavoidable)
    setups.push(Setup { positions, lowered: in_order.map(job => job is not none) })
  }

  setups
}
