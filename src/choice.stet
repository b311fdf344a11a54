// Chooses the tools for a whole run of orders, to keep the total travel low.
//
// A repeat keeps the tools of the order before, and a first order keeps any that stand on all of
// its marks. The others get the tools that the beam search chooses, unless the run is two orders in
// turn, and going once to positions that make both is less travel.
import ./bank { Bank, OutOfWork, Search }
import ./beam { Plans, Route }
import ./layout { Mark, is_left_to_right }
import ./legacy { Step }
import ./rails { Tool, has_one_spacing_per_rail }
import ./standing { is_repeat }
import ./turns

// The work that a search may do to find a way to make one order, or to rule it out. It has to cover
// any order that takes 2 seconds, and keep eight rails of 16 tools within 10 seconds and 2 GB.
// test/hard_orders.py holds it to both.
const usual_budget = 1_600_000_000

// How many states are explored to find cheaper ways to make an order, once one way is known. Only a
// crowded order on many rails comes near this.
const usual_effort = 500_000

// For each tool, the step where it works in one order, or none if it's idle.
pub type Jobs = List<Step?>

pub data Impossible { order: Size, mark: Mark }

// The order's budget ran out before it was found to be possible or impossible.
pub data Undecided { order: Size }

// No safe positions put the tools over this order's marks.
pub spec fn is_impossible(tools: [Tool], orders: [List<Mark>], order: Size) -> Bool {
  order < orders.size and every positions: List<Step> {
    not (is_left_to_right(orders[order]) and bank.covers_safely(tools, positions, orders[order]))
  }
}

// The work that one bank took to find a way to make an order, and then to look for cheaper ways.
data Work { deciding: Int, improving: Int }

// Decides each order within its budget, and returns the beams' best route through all but the
// first `skipped` of them, along with the work that each took.
fn route_order_by_order(
  bank: Bank,
  start: [Step],
  orders: [List<Mark>],
  skipped: Size,
  effort: Size,
  budgets_left: [Int],
) -> (Route, List<Work>) {
  claim if fails Impossible(e) { is_impossible(bank.tools, orders, e.order) }

  var plans = Plans(start), work = List<Work>()
  shares = orders.map(marks => bank.share_of(marks))
  for order, marks in shares {
    var search = Search(marks, budgets_left[order])
    impossible = search.find_impossible(bank) catch OutOfWork(_) { fail Undecided { order } }
    if impossible is some(mark) { fail Impossible { order, mark } }

    left = search.work_left
    if order >= skipped { plans.extend(bank, edit search, shares[order..], effort) }
    work.push(Work { deciding: budgets_left[order] - left, improving: left - search.work_left })
  }

  (plans.cheapest(), work)
}

// Returns one bank's tool for each of its marks in each order. The work of deciding an order is
// taken from its budget, which leaves the rest for the next bank. Looking for cheaper ways isn't
// taken from it, so that whether an order is decided doesn't depend on the orders around it.
fn tools_in_bank(
  bank: Bank,
  start: [Step],
  orders: [List<Mark>],
  effort: Size,
  budget: Int,
  edit budgets_left: List<Int>,
) -> List<List<Size>> {
  claim if fails Impossible(e) { is_impossible(bank.tools, orders, e.order) }

  // Only the start's positions are known yet, so only the first order can keep its tools.
  kept = orders.first_items(1)
    .filter_map(marks => standing.tools_on(bank.tools, start, bank.share_of(marks)))

  (route, work) = route_order_by_order(bank, start, orders, kept.size, effort, budgets_left)
  for order, spent in work { budgets_left[order] -= spent.deciding }

  work_so_far = work.sum(spent => spent.deciding + spent.improving)
  limit = turns.budget_for(orders.size, work_so_far, budget)
  once = turns.go_once(bank, start, orders, effort, limit)
  if once is some(shared) and shared.travel < route.travel {
    kept + orders[kept.size..].map(marks => bank.share_of(marks).map(mark => shared.tool_on[mark]))
  } else {
    kept + route.tools
  }
}

// Returns the tools' jobs in orders that each differ from the one before.
fn jobs_without_repeats(
  tools: [Tool],
  start: [Step],
  orders: [List<Mark>],
  effort: Size,
  budget: Int,
) -> List<Jobs> {
  proved require has_one_spacing_per_rail(tools)
  claim if fails Impossible(e) { is_impossible(tools, orders, e.order) }

  var jobs = List.filled<Jobs>(orders.size, List.filled(tools.size, none))
  var budgets_left = List.filled(orders.size, budget)
  for each_bank in bank.split(tools) {
    chosen = tools_in_bank(each_bank, start, orders, effort, budget, edit budgets_left)
    for order, marks in orders {
      for at, mark in each_bank.share_of(marks) { jobs[order][chosen[order][at]] = mark.step }
    }
  }

  jobs
}

// Returns the tools' jobs in each order. The run is planned as if no order repeated the one before.
pub fn jobs_for_run(
  tools: [Tool],
  start: [Step],
  orders: [List<Mark>],
  effort: Size = usual_effort,
  budget: Int = usual_budget,
) -> List<Jobs> {
  proved require has_one_spacing_per_rail(tools)
  claim terminates
  claim if fails Impossible(e) { is_impossible(tools, orders, e.order) }

  // An order that repeats the one before is made by the same tools.
  claim if succeeds {
    result.size == orders.size and every i in 1..orders.size {
      if orders[i] == orders[i - 1] { result[i] == result[i - 1] }
    }
  }

  changes = List.filled_by(orders.size, at => at).filter(at => not is_repeat(orders, at))
  differing = changes.map(at => orders[at])
  planned = jobs_without_repeats(tools, start, differing, effort, budget) catch e {
    match e {
      Impossible(found) => fail Impossible { ..found, order: changes[found.order] }
      Undecided(found) => fail Undecided { order: changes[found.order] }
    }
  }

  var jobs = List<Jobs>(), change = -1
  for at in 0..orders.size {
    if not is_repeat(orders, at) { change += 1 }
    jobs.push(planned[change])
  }

  jobs
}
