// Searches for one bank's cheapest choice of tools, an order at a time.
//
// This is a beam search. It carries several plans from order to order, so a choice that costs more
// now wins if it saves travel later. Its plans move an idle tool only when it's pushed, which is
// the least travel that a choice of tools allows.
//
// Travel so far isn't enough to rank plans by. Fetching a spare tool costs far more than nudging a
// near one, and may take dozens of orders to pay off. So some plans are kept for how well their
// tools stand for the coming orders.
import ./bank { Bank, OutOfWork, Rest, Search }
import ./layout { Mark }
import ./legacy { Step }
import ./outlook { Outlook }
import ./rails { Tool }

// Each beam extends all of the plans, and keeps its best drafts after each mark and its best plans
// after each order. It ranks them by their travel, plus `weight` times the tools' distance from the
// marks of the orders ahead. A weight above 1 supposes that more orders like those will follow.
table Beam | orders_ahead: Size | weight: Int | drafts_kept: Size | plans_kept: Size {
  cheapest | 0                  | 0           | 256               | 32
  near     | 32                 | 1           | 32                | 8
  far      | 64                 | 4           | 32                | 8
}

// The tool for each of an order's marks, and which of the plans so far it continues.
data Choice { parent: Size, tools: List<Size> }

// A plan's totals, at the end of an order.
data Plan { positions: List<Step>, travel: Int }

// A plan partway through an order. It counts the pushes that its choices have forced.
data Draft { choice: Choice, rests: List<Rest>, positions: List<Step>, travel: Int }

data Extension { draft: Size, rail: Size, tool: Size, travel: Int, rank: Int }

// The travel of the tools that have to be pushed right, to start at the rest's limit.
fn push_travel(tools: [Tool], positions: [Step], rest: Rest) -> Int {
  var travel = 0, limit = Int(rest.limit)
  for tool in rest.next..rest.end {
    if positions[tool] >= limit { break }
    travel += limit - positions[tool]
    limit += tools[tool].spacing
  }

  travel
}

// The travel of all the rest's tools, if this one goes to the step.
fn rest_travel(tools: [Tool], positions: [Step], rest: Rest, tool: Size, step: Step) -> Int {
  spacing = tools[tool].spacing
  var travel = (step - positions[tool]).abs()
  for skipped in rest.next..tool {
    low = rest.limit + (skipped - rest.next) * spacing
    high = step - (tool - skipped) * spacing
    travel += max(0, max(low - positions[skipped], positions[skipped] - high))
  }

  later = Rest { ..rest, next: u16(tool + 1), limit: u32(step + spacing) }
  travel + push_travel(tools, positions, later)
}

// Returns where the tools are once this one has gone to the step, and pushed the rest's others
// aside.
fn moved(tools: [Tool], positions: [Step], rest: Rest, tool: Size, step: Step) -> List<Step> {
  var after = copy positions
  for other in rest.next..rest.end {
    limit = step + (other - tool) * tools[tool].spacing
    if other <= tool { after[other] = min(after[other], limit) }
    if other >= tool { after[other] = max(after[other], limit) }
  }

  after
}

// Returns every way to add this mark to a draft, best first.
fn extensions(
  bank: Bank,
  beam: Beam,
  outlook: Outlook,
  plans: [Plan],
  drafts: [Draft],
  mark: Mark,
) -> List<Extension> {
  var found = List<Extension>()
  for at, draft in drafts {
    positions = plans[draft.choice.parent].positions
    for rail, rest in draft.rests {
      elsewhere = draft.travel - push_travel(bank.tools, positions, rest)
      for tool in rest.next..rest.end {
        if not bank.can_take(rest, tool, mark) { continue }
        travel = elsewhere + rest_travel(bank.tools, positions, rest, tool, mark.step)
        var rank = travel
        if not outlook.is_empty() {
          after = moved(bank.tools, draft.positions, rest, tool, mark.step)
          rank += beam.weight * outlook.distance(after)
        }

        found.push(Extension { draft: at, rail, tool, travel, rank })
      }
    }
  }

  found.sort_by_int(extension => extension.rank)
  found
}

// Returns the best ways to follow these plans with one order, best first. A draft is kept only if
// it can be finished, so narrowing the search never loses an order that's possible. Once the
// order's budget is used up, just one draft is carried to the end.
fn draft_order(
  bank: Bank,
  beam: Beam,
  outlook: Outlook,
  edit search: Search,
  plans: [Plan],
  marks: [Mark],
) -> List<Draft> {
  var drafts = List.filled_by(plans.size, parent => Draft {
    choice: Choice { parent, tools: [] },
    rests: bank.rails,
    positions: plans[parent].positions,
    travel: plans[parent].travel,
  })

  for at, mark in marks {
    var longer = List<Draft>()
    for extension in extensions(bank, beam, outlook, plans, drafts, mark) {
      draft = drafts[extension.draft]
      rests = bank.after_taking(draft.rests, extension.tool, mark)
      is_way_on = search.can_finish(bank, at + 1, rests) catch OutOfWork(_) { false }
      if not is_way_on { continue }

      choice = Choice { ..draft.choice, tools: draft.choice.tools + [extension.tool] }
      rest = draft.rests[extension.rail]
      positions = moved(bank.tools, draft.positions, rest, extension.tool, mark.step)
      longer.push(Draft { choice, rests, positions, travel: extension.travel })
      if longer.size == beam.drafts_kept or search.is_out_of_work() { break }
    }

    drafts = longer
  }

  drafts
}

// Returns the drafts that become plans, once they've made the first of these orders. There's no use
// for one that leaves the tools where another does, and has no less travel.
fn best_drafts(
  bank: Bank,
  edit search: Search,
  plans: [Plan],
  orders: [List<Mark>],
) -> List<Draft> {
  var kept = List<Draft>()
  for beam in Beam.all {
    outlook = Outlook(bank.tools, orders[1..].first_items(beam.orders_ahead))
    full = kept.size + beam.plans_kept
    for draft in draft_order(bank, beam, outlook, edit search, plans, orders[0]) {
      if kept.any(other => other.positions == draft.positions and other.travel <= draft.travel) {
        continue
      }

      kept.push(draft)
      if kept.size == full { break }
    }
  }

  kept
}

// The best plans for the orders so far, and the choices in each order that led to them.
pub type Plans { latest: List<Plan>, history: List<List<Choice>> }

pub fn Plans.new(start: [Step]) -> Plans {
  Plans { latest: [Plan { positions: start, travel: 0 }], history: [] }
}

// Adds the first of these orders, with the others in mind. The search has to have found a way to
// make it, and then explores up to `effort` more states for cheaper ones.
pub fn Plans.extend(
  edit self,
  bank: Bank,
  edit search: Search,
  orders: [List<Mark>],
  effort: Size,
) {
  search.limit_effort(effort)
  drafts = best_drafts(bank, edit search, @latest, orders)
  @latest = drafts.map(draft => Plan { positions: draft.positions, travel: draft.travel })
  @history.push(drafts.map(draft => draft.choice))
}

// The tool for each mark of each order that was planned, and the travel that they need.
pub data Route { tools: List<List<Size>>, travel: Int }

// The cheapest plan's choices lead back from the last order.
pub fn Plans.cheapest(self) -> Route {
  var plan = @latest.find_min_by(kept => kept.travel) else panic("some plan is always kept")
  var route = Route { tools: List.filled(@history.size, []), travel: @latest[plan].travel }
  for order, choices in reverse @history {
    route.tools[order] = choices[plan].tools
    plan = choices[plan].parent
  }

  route
}
