// Chooses the tools for a whole run of orders, to keep the total travel low.
//
// If the run is two orders taking turns, positions that make both may be too far off for any beam
// to reach, so those get a search of their own.
import ./bank { Bank, OutOfWork, Search }
import ./beam { Plans }
import ./layout { Mark, is_left_to_right }
import ./legacy { Step }
import ./rails { Tool, has_one_spacing_per_rail }

// The work that a search may do to find a way to make one order, or to rule it out. It has to cover
// any order that takes 2 seconds, and keep eight rails of 16 tools within 10 seconds and 2 GB.
// test/hard_orders.py holds it to both.
const usual_allowance = 1_600_000_000

// How many states are explored to find cheaper ways to make an order, once one way is known. Only a
// crowded order on many rails comes near this.
const usual_effort = 500_000

// For each tool, the step where it works in one order, or none if it's idle.
pub type Jobs = List<Step?>

pub data Impossible { order: Size, mark: Mark }

// The order's allowance ran out before it was found to be possible or impossible.
pub data Undecided { order: Size }

// No safe positions put the tools over this order's marks.
pub spec fn is_impossible(tools: [Tool], orders: [List<Mark>], order: Size) -> Bool {
  order < orders.size and every positions: List<Step> {
    not (is_left_to_right(orders[order]) and bank.covers_safely(tools, positions, orders[order]))
  }
}

// One bank's tool for each of its marks in each order, the most travel that they need, and the work
// that it took to choose them.
data Route { tools: List<List<Size>>, travel: Int, work: Int }

// Returns the working tool that stands on each mark, if they all have one.
fn standing_on(tools: [Tool], positions: [Step], marks: [Mark]) -> List<Size>? {
  var standing = Map<Mark, Size>()
  for at, tool in tools {
    if not tool.is_jammed { standing[Mark { kind: tool.kind, step: positions[at] }] = at }
  }

  if marks.all(mark => standing.has(mark)) { marks.map(mark => standing[mark]) } else { none }
}

// Returns the best route that the beams find, and takes the work of deciding each order from its
// allowance. Looking for cheaper ways may use what's left, but isn't taken from it, so that whether
// an order is decided doesn't depend on the orders around it.
fn find_route(
  bank: Bank,
  start: [Step],
  orders: [List<Mark>],
  effort: Size,
  edit allowances: List<Int>,
) -> Route {
  claim if fails Impossible(e) { is_impossible(bank.tools, orders, e.order) }

  var plans = Plans(start), kept = List<List<Size>>(), work = 0
  shares = orders.map(marks => bank.share_of(marks))
  for order, marks in shares {
    var search = Search(marks, allowances[order])
    impossible = search.find_impossible(bank) catch OutOfWork(_) { fail Undecided { order } }
    if impossible is some(mark) { fail Impossible { order, mark } }

    work += allowances[order] - search.work_left
    allowances[order] = search.work_left

    // Moving can't beat staying, but the beams could miss that on a crowded order.
    if order == 0 and standing_on(bank.tools, start, marks) is some(tools) {
      kept.push(tools)
      continue
    }

    plans.extend(bank, edit search, shares[order..], effort)
    work += allowances[order] - search.work_left
  }

  cheapest = plans.cheapest()
  Route { tools: kept + cheapest.tools, travel: cheapest.travel, work }
}

// If the run is two orders taking turns, returns the marks of both from left to right. A cut and a
// crease may then be on the same step.
fn marks_of_turns(orders: [List<Mark>]) -> List<Mark>? {
  if orders.size < 2 or any at in 2..orders.size { orders[at] != orders[at - 2] } { return none }
  Set.of(orders[0] + orders[1]).keys().sorted_by(mark => (mark.step, Int(mark.kind)))
}

// Returns a route that keeps a tool on each mark of two orders that take turns, if the search finds
// one. It takes them as one more order, with an allowance of its own.
fn go_once(
  bank: Bank,
  start: [Step],
  orders: [List<Mark>],
  effort: Size,
  allowance: Int,
) -> Route? {
  both = bank.share_of(try marks_of_turns(orders))
  var allowances: List<Int> = [allowance]
  once = find_route(bank, start, [both], effort, edit allowances) catch _ { return none }
  tool_on = Map.of_pairs(List.filled_by(both.size, at => (both[at], once.tools[0][at])))
  var tools = orders.map(marks => bank.share_of(marks).map(mark => tool_on[mark]))
  if standing_on(bank.tools, start, bank.share_of(orders[0])) is some(found) { tools[0] = found }
  Route { ..once, tools }
}

// Returns the tools' jobs in orders that each differ from the one before.
fn assign_changes(
  tools: [Tool],
  start: [Step],
  orders: [List<Mark>],
  effort: Size,
  allowance: Int,
) -> List<Jobs> {
  proved require has_one_spacing_per_rail(tools)
  claim if fails Impossible(e) { is_impossible(tools, orders, e.order) }

  var jobs = List.filled<Jobs>(orders.size, List.filled(tools.size, none))
  var allowances = List.filled(orders.size, allowance)
  for each_bank in bank.split(tools) {
    var route = find_route(each_bank, start, orders, effort, edit allowances)

    // If neither of two orders comes back, going once can save little. So it gets about as much
    // work as they took, and not seconds.
    limit = if orders.size > 2 { allowance } else { min(route.work + allowance / 100, allowance) }
    once = go_once(each_bank, start, orders, effort, limit)
    if once is some(other) and other.travel < route.travel { route = other }

    for order, marks in orders {
      for at, mark in each_bank.share_of(marks) { jobs[order][route.tools[order][at]] = mark.step }
    }
  }

  jobs
}

fn is_repeat(orders: [List<Mark>], at: Size) -> Bool { at > 0 and orders[at] == orders[at - 1] }

// Returns the tools' jobs in each order. The run is planned as if no order repeated the one before.
pub fn assign(
  tools: [Tool],
  start: [Step],
  orders: [List<Mark>],
  effort: Size = usual_effort,
  allowance: Int = usual_allowance,
) -> List<Jobs> {
  proved require has_one_spacing_per_rail(tools)
  claim terminates
  claim if fails Impossible(e) { is_impossible(tools, orders, e.order) }

  // An order that repeats the one before is made by the same tools.
  claim if succeeds {
    result.size == orders.size and every i in 1..orders.size {
      if orders[i] == orders[i - 1] { result[i] == result[i - 1] }
    }
  }

  changes = List.filled_by(orders.size, at => at).filter(at => not is_repeat(orders, at))
  planned = assign_changes(tools, start, changes.map(at => orders[at]), effort, allowance) catch e {
    match e {
      Impossible(found) => fail Impossible { ..found, order: changes[found.order] }
      Undecided(found) => fail Undecided { order: changes[found.order] }
    }
  }

  var jobs = List<Jobs>(), change = -1
  for at in 0..orders.size {
    if not is_repeat(orders, at) { change += 1 }
    jobs.push(planned[change])
  }

  jobs
}
