// Chooses the tools for a whole run of orders, to keep the total travel low.
//
// This is a beam search. It carries several plans from order to order, so a choice that costs more
// now wins if it saves travel later. Its plans move an idle tool only when it's pushed, which is
// the least travel that a choice of tools allows.
import ./bank { Bank, Rest, Search }
import ./layout { Mark, is_left_to_right }
import ./legacy { Step }
import ./rails { Tool, has_one_spacing_per_rail }

// How many plans are kept after each mark, and after each order.
const drafts_kept = 256
const plans_kept = 32

// How many states are explored to find cheaper ways to make an order, once one way is known. Only a
// crowded order on many rails comes near this.
const usual_effort = 500_000

// For each tool, the step where it works in one order, or none if it's idle.
pub type Jobs = List<Step?>

pub data Impossible { order: Size, mark: Mark }

// No safe positions put the tools over this order's marks.
pub spec fn is_impossible(tools: [Tool], orders: [List<Mark>], order: Size) -> Bool {
  order < orders.size and every positions: List<Step> {
    not (is_left_to_right(orders[order]) and bank.covers_safely(tools, positions, orders[order]))
  }
}

// The tool for each of an order's marks, and which of the plans so far it continues.
data Choice { parent: Size, tools: List<Size> }

// A plan's totals, at the end of an order.
data Plan { positions: List<Step>, travel: Int }

// A plan partway through an order. Its travel counts the pushes that its choices have forced.
data Draft { choice: Choice, rests: List<Rest>, travel: Int }

data Extension { draft: Size, tool: Size, travel: Int }

// The travel of the tools that have to be pushed right, to start at the rest's limit.
fn push_travel(tools: [Tool], positions: [Step], rest: Rest) -> Int {
  var travel = 0, limit = rest.limit
  for tool in rest.next..rest.end {
    if positions[tool] >= limit { break }
    travel += limit - positions[tool]
    limit += tools[tool].spacing
  }

  travel
}

// The travel of all the rest's tools, if this one goes to the step.
fn rest_travel(tools: [Tool], positions: [Step], rest: Rest, tool: Size, step: Step) -> Int {
  spacing = tools[tool].spacing
  var travel = (step - positions[tool]).abs()
  for skipped in rest.next..tool {
    low = rest.limit + (skipped - rest.next) * spacing
    high = step - (tool - skipped) * spacing
    travel += max(0, max(low - positions[skipped], positions[skipped] - high))
  }

  travel + push_travel(tools, positions, Rest { ..rest, next: tool + 1, limit: step + spacing })
}

// Returns every way to add this mark to a draft, cheapest first.
fn extensions(bank: Bank, plans: [Plan], drafts: [Draft], mark: Mark) -> List<Extension> {
  var found = List<Extension>()
  for at, draft in drafts {
    positions = plans[draft.choice.parent].positions
    for rest in draft.rests {
      elsewhere = draft.travel - push_travel(bank.tools, positions, rest)
      for tool in rest.next..rest.end {
        if not bank.can_take(rest, tool, mark) { continue }
        travel = elsewhere + rest_travel(bank.tools, positions, rest, tool, mark.step)
        found.push(Extension { draft: at, tool, travel })
      }
    }
  }

  found.sort_by_int(extension => extension.travel)
  found
}

// Returns the best ways to follow these plans with one order, cheapest first. A draft is kept only
// if it can be finished, so narrowing the search never loses an order that's possible.
fn draft_order(bank: Bank, edit search: Search, plans: [Plan], marks: [Mark]) -> List<Draft> {
  var drafts = List.filled_by(plans.size, parent => Draft {
    choice: Choice { parent, tools: [] },
    rests: bank.rails,
    travel: plans[parent].travel,
  })

  for at, mark in marks {
    var longer = List<Draft>()
    for extension in extensions(bank, plans, drafts, mark) {
      draft = drafts[extension.draft]
      rests = bank.after_taking(draft.rests, extension.tool, mark)
      if not search.can_finish(bank, at + 1, rests) { continue }

      choice = Choice { ..draft.choice, tools: draft.choice.tools + [extension.tool] }
      longer.push(Draft { choice, rests, travel: extension.travel })
      if longer.size == drafts_kept { break }
    }

    drafts = longer
  }

  drafts
}

fn Choice.assign(self, marks: [Mark], edit jobs: Jobs) {
  for at, tool in @tools { jobs[tool] = marks[at].step }
}

// Turns the best drafts into plans. Of those that leave the tools in the same places, only the
// cheapest is worth keeping.
fn finish_order(
  tools: [Tool],
  plans: [Plan],
  drafts: [Draft],
  marks: [Mark],
) -> (List<Plan>, List<Choice>) {
  var finished = List<Plan>(), choices = List<Choice>()
  for draft in drafts {
    var jobs: Jobs = List.filled(tools.size, none)
    draft.choice.assign(marks, edit jobs)
    room = rails.find_room(tools, jobs) else panic("a draft's tools have room")
    positions = room.nearest(plans[draft.choice.parent].positions)
    if finished.any(plan => plan.positions == positions) { continue }

    finished.push(Plan { positions, travel: draft.travel })
    choices.push(draft.choice)
    if finished.size == plans_kept { break }
  }

  (finished, choices)
}

// Fills in the jobs of one bank's tools.
fn assign_bank(
  bank: Bank,
  start: [Step],
  orders: [List<Mark>],
  effort: Size,
  edit jobs: List<Jobs>,
) {
  claim if fails Impossible(e) { is_impossible(bank.tools, orders, e.order) }

  var plans: List<Plan> = [Plan { positions: start, travel: 0 }], history = List<List<Choice>>()
  for order, all_marks in orders {
    marks = bank.share_of(all_marks)
    var search = Search(marks)
    if search.find_impossible(bank) is some(mark) { fail Impossible { order, mark } }

    search.limit_effort(effort)
    drafts = draft_order(bank, edit search, plans, marks)
    (finished, choices) = finish_order(bank.tools, plans, drafts, marks)
    plans = finished
    history.push(choices)
  }

  // The cheapest plan is the first, and its choices lead back from there.
  var plan: Size = 0
  for order, choices in reverse history {
    choices[plan].assign(bank.share_of(orders[order]), edit jobs[order])
    plan = choices[plan].parent
  }
}

// Returns the tools' jobs in each order.
pub fn assign(
  tools: [Tool],
  start: [Step],
  orders: [List<Mark>],
  effort: Size = usual_effort,
) -> List<Jobs> {
  proved require has_one_spacing_per_rail(tools)
  claim if fails Impossible(e) { is_impossible(tools, orders, e.order) }

  var jobs = List.filled<Jobs>(orders.size, List.filled(tools.size, none))
  for each_bank in bank.split(tools) { assign_bank(each_bank, start, orders, effort, edit jobs) }
  jobs
}
