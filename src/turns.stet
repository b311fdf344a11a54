// Looks for one set of positions that makes both of two orders that take turns. Those may be too
// far off for a beam to reach an order at a time, so this searches for both as if they were one.
import ./bank { Bank, OutOfWork, Search }
import ./beam { Plans }
import ./layout { Mark }
import ./legacy { Step }
import ./standing

// The tool on each of a bank's marks in both orders, and the travel to put them there.
pub data Shared { tool_on: Map<Mark, Size>, travel: Int }

// However easy two orders were, going once gets this much of an order's budget.
const least_percent = 1

// Returns the work that going once may take, in a run whose orders have taken `work_so_far`. If
// neither of two orders comes back, going once can save little. So it then gets about as much work
// as they took, and not seconds.
pub fn budget_for(order_count: Size, work_so_far: Int, per_order: Int) -> Int {
  if order_count > 2 { return per_order }
  min(work_so_far + per_order * least_percent / 100, per_order)
}

// If the run is two orders taking turns, returns the marks of both from left to right. A cut and a
// crease may then be on the same step.
fn marks_of_both(orders: [List<Mark>]) -> List<Mark>? {
  if orders.size < 2 or any at in 2..orders.size { orders[at] != orders[at - 2] } { return none }
  Set.of(orders[0] + orders[1]).keys().sorted_by(mark => (mark.step, Int(mark.kind)))
}

// Returns none if the run isn't two orders taking turns, or the search finds no way to make both.
pub fn go_once(
  bank: Bank,
  start: [Step],
  orders: [List<Mark>],
  effort: Size,
  budget: Int,
) -> Shared? {
  both = bank.share_of(try marks_of_both(orders))
  var search = Search(both, budget)
  impossible = search.find_impossible(bank) catch OutOfWork(_) { return none }
  if impossible is not none { return none }
  if standing.tools_on(bank.tools, start, both) is some(tools) { return Shared(both, tools, 0) }

  var plans = Plans(start)
  plans.extend(bank, edit search, [both], effort)
  route = plans.cheapest()
  Shared(both, route.tools[0], route.travel)
}

fn Shared.new(marks: [Mark], tools: [Size], travel: Int) -> Shared {
  tool_on = Map.of_pairs(List.filled_by(marks.size, at => (marks[at], tools[at])))
  Shared { tool_on, travel }
}
