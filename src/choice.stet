// Chooses the tools for a whole run of orders, to keep the total travel low.
//
// This is a beam search. It carries several plans from order to order, so a choice that costs more
// now wins if it saves travel later. Its plans move an idle tool only when it's pushed, which is
// the least travel that a choice of tools allows.
//
// Travel so far isn't enough to rank plans by. Fetching a spare tool costs far more than nudging a
// near one, and may take dozens of orders to pay off. So some plans are kept for how well their
// tools stand for the coming orders. If the run is two orders taking turns, positions that make
// both may be too far off for any beam to reach, so those get a search of their own.
import ./bank { Bank, OutOfWork, Rest, Search }
import ./layout { Mark, is_left_to_right }
import ./legacy { Step }
import ./outlook { Outlook }
import ./rails { Tool, has_one_spacing_per_rail }

// Each beam extends all of the plans, and keeps its best drafts after each mark and its best plans
// after each order. It ranks them by their travel, plus `weight` times the tools' distance from the
// marks of the orders ahead. A weight above 1 supposes that more orders like those will follow.
table Beam | orders_ahead: Size | weight: Int | drafts_kept: Size | plans_kept: Size {
  cheapest | 0                  | 0           | 256               | 32
  near     | 32                 | 1           | 32                | 8
  far      | 64                 | 4           | 32                | 8
}

// The work that a search may do to find a way to make one order, or to rule it out. It has to cover
// any order that takes 2 seconds, and keep eight rails of 16 tools within 10 seconds and 2 GB.
// test/hard_orders.py holds it to both.
const usual_allowance = 1_600_000_000

// How many states are explored to find cheaper ways to make an order, once one way is known. Only a
// crowded order on many rails comes near this.
const usual_effort = 500_000

// For each tool, the step where it works in one order, or none if it's idle.
pub type Jobs = List<Step?>

pub data Impossible { order: Size, mark: Mark }

// The order's allowance ran out before it was found to be possible or impossible.
pub data Undecided { order: Size }

// No safe positions put the tools over this order's marks.
pub spec fn is_impossible(tools: [Tool], orders: [List<Mark>], order: Size) -> Bool {
  order < orders.size and every positions: List<Step> {
    not (is_left_to_right(orders[order]) and bank.covers_safely(tools, positions, orders[order]))
  }
}

// The tool for each of an order's marks, and which of the plans so far it continues.
data Choice { parent: Size, tools: List<Size> }

// One bank's tool for each of its marks in each order, the most travel that they need, and the work
// that it took to choose them.
data Route { tools: List<List<Size>>, travel: Int, work: Int }

// A plan's totals, at the end of an order.
data Plan { positions: List<Step>, travel: Int }

// A plan partway through an order. It counts the pushes that its choices have forced.
data Draft { choice: Choice, rests: List<Rest>, positions: List<Step>, travel: Int }

data Extension { draft: Size, rail: Size, tool: Size, travel: Int, rank: Int }

// The travel of the tools that have to be pushed right, to start at the rest's limit.
fn push_travel(tools: [Tool], positions: [Step], rest: Rest) -> Int {
  var travel = 0, limit = Int(rest.limit)
  for tool in rest.next..rest.end {
    if positions[tool] >= limit { break }
    travel += limit - positions[tool]
    limit += tools[tool].spacing
  }

  travel
}

// The travel of all the rest's tools, if this one goes to the step.
fn rest_travel(tools: [Tool], positions: [Step], rest: Rest, tool: Size, step: Step) -> Int {
  spacing = tools[tool].spacing
  var travel = (step - positions[tool]).abs()
  for skipped in rest.next..tool {
    low = rest.limit + (skipped - rest.next) * spacing
    high = step - (tool - skipped) * spacing
    travel += max(0, max(low - positions[skipped], positions[skipped] - high))
  }

  later = Rest { ..rest, next: u16(tool + 1), limit: u32(step + spacing) }
  travel + push_travel(tools, positions, later)
}

// Returns where the tools are once this one has gone to the step, and pushed the rest's others
// aside.
fn moved(tools: [Tool], positions: [Step], rest: Rest, tool: Size, step: Step) -> List<Step> {
  var after = copy positions
  for other in rest.next..rest.end {
    limit = step + (other - tool) * tools[tool].spacing
    if other <= tool { after[other] = min(after[other], limit) }
    if other >= tool { after[other] = max(after[other], limit) }
  }

  after
}

// Returns every way to add this mark to a draft, best first.
fn extensions(
  bank: Bank,
  beam: Beam,
  outlook: Outlook,
  plans: [Plan],
  drafts: [Draft],
  mark: Mark,
) -> List<Extension> {
  var found = List<Extension>()
  for at, draft in drafts {
    positions = plans[draft.choice.parent].positions
    for rail, rest in draft.rests {
      elsewhere = draft.travel - push_travel(bank.tools, positions, rest)
      for tool in rest.next..rest.end {
        if not bank.can_take(rest, tool, mark) { continue }
        travel = elsewhere + rest_travel(bank.tools, positions, rest, tool, mark.step)
        var rank = travel
        if not outlook.is_empty() {
          after = moved(bank.tools, draft.positions, rest, tool, mark.step)
          rank += beam.weight * outlook.distance(after)
        }

        found.push(Extension { draft: at, rail, tool, travel, rank })
      }
    }
  }

  found.sort_by_int(extension => extension.rank)
  found
}

// Returns the best ways to follow these plans with one order, best first. A draft is kept only if
// it can be finished, so narrowing the search never loses an order that's possible. Once the
// order's allowance is used up, just one draft is carried to the end.
fn draft_order(
  bank: Bank,
  beam: Beam,
  outlook: Outlook,
  edit search: Search,
  plans: [Plan],
  marks: [Mark],
) -> List<Draft> {
  var drafts = List.filled_by(plans.size, parent => Draft {
    choice: Choice { parent, tools: [] },
    rests: bank.rails,
    positions: plans[parent].positions,
    travel: plans[parent].travel,
  })

  for at, mark in marks {
    var longer = List<Draft>()
    for extension in extensions(bank, beam, outlook, plans, drafts, mark) {
      draft = drafts[extension.draft]
      rests = bank.after_taking(draft.rests, extension.tool, mark)
      is_way_on = search.can_finish(bank, at + 1, rests) catch OutOfWork(_) { false }
      if not is_way_on { continue }

      choice = Choice { ..draft.choice, tools: draft.choice.tools + [extension.tool] }
      rest = draft.rests[extension.rail]
      positions = moved(bank.tools, draft.positions, rest, extension.tool, mark.step)
      longer.push(Draft { choice, rests, positions, travel: extension.travel })
      if longer.size == beam.drafts_kept or search.is_out_of_work() { break }
    }

    drafts = longer
  }

  drafts
}

// Returns the drafts that become plans, once they've made the first of these orders. There's no use
// for one that leaves the tools where another does, and has no less travel.
fn best_drafts(
  bank: Bank,
  edit search: Search,
  plans: [Plan],
  orders: [List<Mark>],
) -> List<Draft> {
  var kept = List<Draft>()
  for beam in Beam.all {
    outlook = Outlook(bank.tools, orders[1..].first_items(beam.orders_ahead))
    full = kept.size + beam.plans_kept
    for draft in draft_order(bank, beam, outlook, edit search, plans, orders[0]) {
      if kept.any(other => other.positions == draft.positions and other.travel <= draft.travel) {
        continue
      }

      kept.push(draft)
      if kept.size == full { break }
    }
  }

  kept
}

// Returns the working tool that stands on each mark, if they all have one.
fn standing_on(tools: [Tool], positions: [Step], marks: [Mark]) -> List<Size>? {
  var standing = Map<Mark, Size>()
  for at, tool in tools {
    if not tool.is_jammed { standing[Mark { kind: tool.kind, step: positions[at] }] = at }
  }

  if marks.all(mark => standing.has(mark)) { marks.map(mark => standing[mark]) } else { none }
}

// Returns the best route that the beams find, and takes the work of deciding each order from its
// allowance. Looking for cheaper ways may use what's left, but isn't taken from it, so that whether
// an order is decided doesn't depend on the orders around it.
fn find_route(
  bank: Bank,
  start: [Step],
  orders: [List<Mark>],
  effort: Size,
  edit allowances: List<Int>,
) -> Route {
  claim if fails Impossible(e) { is_impossible(bank.tools, orders, e.order) }

  var plans: List<Plan> = [Plan { positions: start, travel: 0 }], history = List<List<Choice>>()
  var work = 0
  shares = orders.map(marks => bank.share_of(marks))
  for order, marks in shares {
    var search = Search(marks, allowances[order])
    impossible = search.find_impossible(bank) catch OutOfWork(_) { fail Undecided { order } }
    if impossible is some(mark) { fail Impossible { order, mark } }

    work += allowances[order] - search.work_left
    allowances[order] = search.work_left

    // Moving can't beat staying, but the beams could miss that on a crowded order.
    if order == 0 and standing_on(bank.tools, start, marks) is some(tools) {
      history.push([Choice { parent: 0, tools }])
      continue
    }

    search.limit_effort(effort)
    drafts = best_drafts(bank, edit search, plans, shares[order..])
    work += allowances[order] - search.work_left
    plans = drafts.map(draft => Plan { positions: draft.positions, travel: draft.travel })
    history.push(drafts.map(draft => draft.choice))
  }

  // The cheapest plan's choices lead back from the last order.
  var plan = plans.find_min_by(each_plan => each_plan.travel) else panic("some plan is always kept")
  var route = Route { tools: List.filled(orders.size, []), travel: plans[plan].travel, work }
  for order, choices in reverse history {
    route.tools[order] = choices[plan].tools
    plan = choices[plan].parent
  }

  route
}

// If the run is two orders taking turns, returns the marks of both from left to right. A cut and a
// crease may then be on the same step.
fn marks_of_turns(orders: [List<Mark>]) -> List<Mark>? {
  if orders.size < 2 or any at in 2..orders.size { orders[at] != orders[at - 2] } { return none }
  Set.of(orders[0] + orders[1]).keys().sorted_by(mark => (mark.step, Int(mark.kind)))
}

// Returns a route that keeps a tool on each mark of two orders that take turns, if the search finds
// one. It takes them as one more order, with an allowance of its own.
fn go_once(
  bank: Bank,
  start: [Step],
  orders: [List<Mark>],
  effort: Size,
  allowance: Int,
) -> Route? {
  both = bank.share_of(try marks_of_turns(orders))
  var allowances: List<Int> = [allowance]
  once = find_route(bank, start, [both], effort, edit allowances) catch _ { return none }
  tool_on = Map.of_pairs(List.filled_by(both.size, at => (both[at], once.tools[0][at])))
  var tools = orders.map(marks => bank.share_of(marks).map(mark => tool_on[mark]))
  if standing_on(bank.tools, start, bank.share_of(orders[0])) is some(found) { tools[0] = found }
  Route { ..once, tools }
}

// Returns the tools' jobs in orders that each differ from the one before.
fn assign_changes(
  tools: [Tool],
  start: [Step],
  orders: [List<Mark>],
  effort: Size,
  allowance: Int,
) -> List<Jobs> {
  proved require has_one_spacing_per_rail(tools)
  claim if fails Impossible(e) { is_impossible(tools, orders, e.order) }

  var jobs = List.filled<Jobs>(orders.size, List.filled(tools.size, none))
  var allowances = List.filled(orders.size, allowance)
  for each_bank in bank.split(tools) {
    var route = find_route(each_bank, start, orders, effort, edit allowances)

    // If neither of two orders comes back, going once can save little. So it gets about as much
    // work as they took, and not seconds.
    limit = if orders.size > 2 { allowance } else { min(route.work + allowance / 100, allowance) }
    once = go_once(each_bank, start, orders, effort, limit)
    if once is some(other) and other.travel < route.travel { route = other }

    for order, marks in orders {
      for at, mark in each_bank.share_of(marks) { jobs[order][route.tools[order][at]] = mark.step }
    }
  }

  jobs
}

fn is_repeat(orders: [List<Mark>], at: Size) -> Bool { at > 0 and orders[at] == orders[at - 1] }

// Returns the tools' jobs in each order. The run is planned as if no order repeated the one before.
pub fn assign(
  tools: [Tool],
  start: [Step],
  orders: [List<Mark>],
  effort: Size = usual_effort,
  allowance: Int = usual_allowance,
) -> List<Jobs> {
  proved require has_one_spacing_per_rail(tools)
  claim terminates
  claim if fails Impossible(e) { is_impossible(tools, orders, e.order) }

  // An order that repeats the one before is made by the same tools.
  claim if succeeds {
    result.size == orders.size and every i in 1..orders.size {
      if orders[i] == orders[i - 1] { result[i] == result[i - 1] }
    }
  }

  changes = List.filled_by(orders.size, at => at).filter(at => not is_repeat(orders, at))
  planned = assign_changes(tools, start, changes.map(at => orders[at]), effort, allowance) catch e {
    match e {
      Impossible(found) => fail Impossible { ..found, order: changes[found.order] }
      Undecided(found) => fail Undecided { order: changes[found.order] }
    }
  }

  var jobs = List<Jobs>(), change = -1
  for at in 0..orders.size {
    if not is_repeat(orders, at) { change += 1 }
    jobs.push(planned[change])
  }

  jobs
}
