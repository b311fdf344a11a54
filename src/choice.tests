import random
import ./helpers {
  Jams, Run, ToolCount, all_arrangements, covers, crease, cut, distances, least_travel,
  least_travel_by_choices, no_jams, planted_run, rail, small_machine, small_order, small_run,
}

// Returns the run's jobs, once it has checked that working tools have room to make just its marks.
fn checked_jobs(run: Run, effort: Size = usual_effort, budget: Int = usual_budget) -> List<Jobs> {
  all_jobs = jobs_for_run(run.tools, run.start, run.orders, effort, budget)
  for order, jobs in all_jobs {
    var made = List<Mark>()
    for at, job in jobs {
      expect job is none or not run.tools[at].is_jammed
      if job is some(step) { made.push(Mark { kind: run.tools[at].kind, step }) }
    }

    expect made.sorted_by(mark => mark.step) == run.orders[order]
    expect rails.find_room(run.tools, jobs) is not none
  }

  all_jobs
}

// Returns the travel of these jobs, if an idle tool only moves when it's pushed.
fn travel_when_pushed(run: Run, all_jobs: [Jobs]) -> Int {
  var positions = copy run.start, travel = 0
  for jobs in all_jobs {
    next = (rails.find_room(run.tools, jobs) else panic("the jobs have room")).nearest(positions)
    travel += distances(positions, next).sum()
    positions = next
  }

  travel
}

fn chosen_travel(run: Run, effort: Size = usual_effort) -> Int {
  travel_when_pushed(run, checked_jobs(run, effort))
}

// How many runs took more than the least travel, the worst one's excess, and both totals.
data Comparison { missed: Int = 0, worst_percent: Int = 0, total: Int = 0, total_least: Int = 0 }

fn compare_with_least(runs: [Run]) -> Comparison {
  var found = Comparison {}
  for run in runs {
    (travel, least) = (chosen_travel(run), least_travel_by_choices(run))
    expect travel >= least
    if travel > least {
      found.missed += 1
      found.worst_percent = max(found.worst_percent, (100 * (travel - least)).ceil_div(least))
    }

    found.total += travel
    found.total_least += least
  }

  found
}

test "the nearest tool takes a mark" {
  expect jobs_for_run(rail(0, "KK", 10, 100), [20, 80], [[cut(60)]]) == [[none, 60]]
}

test "a farther tool takes it if the nearer one will be needed where it is" {
  orders: List<List<Mark>> = [[cut(60)], [cut(60)], [cut(60), cut(80)]]
  expect jobs_for_run(rail(0, "KK", 10, 100), [20, 80], orders)
    == [[60, none], [60, none], [60, 80]]
}

test "an impossible order is named" {
  expect jobs_for_run(
    rail(0, "KW", 10, 100),
    [0, 10],
    [[cut(5)], [crease(30), cut(50)]],
  ) fails Impossible { order: 1, mark: Mark { kind: :wheel, step: 30 } }
}

test "an order is named by its place in the run, counting those that repeat" {
  (tools, start) = (rail(0, "KW", 10, 100), List<Step>.filled_by(2, at => 10 * at))
  (easy, hard, impossible) = ([cut(5)], [cut(5), crease(50)], [crease(30), cut(50)])
  expect jobs_for_run(tools, start, [easy, easy, impossible, impossible]) fails Impossible {
    order: 2,
    ..,
  }

  budget = work_to_decide(tools, easy)
  expect jobs_for_run(tools, start, [easy, easy, hard, hard], budget: budget) fails Undecided {
    order: 2,
  }
}

test "an undecided order stays so, even if the tools stand on its marks" {
  expect jobs_for_run(
    rail(0, "KW", 10, 100),
    [5, 50],
    [[cut(5), crease(50)]],
    budget: 0,
  ) fails Undecided { order: 0 }
}

fn expect_least_on_small_runs(seed: u32, jams: Jams) {
  var rng = random.new(seed)
  runs = List.filled_by(150, _ => small_run(edit rng, 4, jams))
  expect compare_with_least(runs).missed == 0

  // The quicker model agrees with the obvious one, so the larger tests can rely on it.
  expect runs.all(run => least_travel_by_choices(run) == least_travel(run))
}

test "on up to five tools with ten places each, four orders get the least travel" {
  expect_least_on_small_runs(2, no_jams)
}

test "with a jam, four orders on up to five tools still get the least travel" {
  expect_least_on_small_runs(12, :one_or_two)
}

// The search keeps only its best few plans, so on longer rails it can miss the least travel even
// with four tools. The limits are what it does today, so lower them if it improves.
test "on 4 to 10 tools, six orders seldom get more than the least travel" {
  set_time_limit(120s)
  var rng = random.new(6)
  runs = List.filled_by(210, number => planted_run(edit rng, 4 + number % 7, 6))
  found = compare_with_least(runs)
  expect found.missed <= 7 and found.worst_percent <= 7
  expect found.total_least == 668_960 and found.total <= 669_578
}

// Here too, the limits are what the search does today.
test "with one or two jams among 4 to 10 tools, six orders seldom get more than the least" {
  set_time_limit(120s)
  var rng = random.new(13)
  runs = List.filled_by(140, number => {
    planted_run(edit rng, 4 + number % 7, 6, jams: :count(1 + number % 2))
  })

  found = compare_with_least(runs)
  expect found.missed <= 1 and found.worst_percent <= 4
}

// The two lone wheels stand on the first marks, so the cheap drafts all use them there. But the
// last three marks are so close that each needs a rail.
test "an order is found even if every cheap start is a dead end" {
  tools = rail(0, "W".repeat(24), 10, 1000) + rail(1, "W", 1, 1000) + rail(2, "W", 1, 1000)
  marks = List.filled_by(10, at => crease(100 + 50 * at)) + [crease(700), crease(701), crease(702)]
  start = List.filled_by<Step>(24, at => 770 + 10 * at) + [100, 150]
  jobs = jobs_for_run(tools, start, [marks])[0]
  expect jobs.filter_map(job => job).sorted() == marks.map(mark => mark.step)
}

test "running out of effort can cost travel, but never an order" {
  var rng = random.new(5), worse = 0
  for _ in 0..150 {
    run = small_run(edit rng, 4)
    if chosen_travel(run, effort: rng.below(4)) > chosen_travel(run) { worse += 1 }
  }

  expect worse > 0
}

test "a large machine's orders get their tools, with any effort" (seed: u32, count: ToolCount) {
  var rng = random.new(seed)
  run = planted_run(edit rng, count, 3)
  _ = checked_jobs(run, effort: rng.below(50))
}

// The work that it takes to decide an order, over all of the banks.
fn work_to_decide(tools: [Tool], marks: [Mark]) -> Int {
  bank.split(tools).sum(each_bank => {
    var search = Search(each_bank.share_of(marks), usual_budget)
    _ = search.find_impossible(each_bank) catch _ { panic("a test's orders are easy") }
    usual_budget - search.work_left
  })
}

type Answer = made | impossible | undecided

fn answer(run: Run, budget: Int) -> Answer {
  _ = checked_jobs(run, budget: budget) catch e {
    return match e {
      Impossible(_) => :impossible
      Undecided(_) => :undecided
    }
  }

  :made
}

test "with any budget an order is undecided or gets the true answer, and more never hurts" {
  var rng = random.new(10), given_up = 0
  for _ in 0..150 {
    tools = small_machine(edit rng)
    arrangements = all_arrangements(tools)
    marks = small_order(edit rng)
    is_possible = arrangements.any(positions => covers(tools, positions, marks))
    truth: Answer = if is_possible { :made } else { :impossible }

    run = Run { tools, start: arrangements[0], orders: [marks] }
    answers = List.filled_by(100, at => answer(run, 50 * at))
    first = answers.find(truth) else panic("the largest budget is enough")
    expect answers[..first].all(found => found is :undecided)
    expect answers[first..].all(found => found == truth)
    given_up += first
  }

  expect given_up > 150
}

// No work is left over for the hardest order's drafts, and the run as a whole takes far more.
test "each order has its own budget, and one that's found is made" (seed: u32, count: ToolCount) {
  var rng = random.new(seed)
  run = planted_run(edit rng, count, 8)
  needs = run.orders.map(marks => work_to_decide(run.tools, marks))
  expect answer(run, needs.sorted()[7]) == :made
}

test "knives and wheels share an order's budget, and the order that's undecided is named" {
  tools = rail(0, "KKK", 10, 100) + rail(1, "WWW", 10, 100)
  (cuts, creases) = ([cut(10), cut(30), cut(50)], [crease(60), crease(70), crease(80)])
  orders: List<List<Mark>> = [cuts, creases, cuts[..] + creases]
  budget = work_to_decide(tools, cuts)
  expect jobs_for_run(tools, [0, 10, 20, 0, 10, 20], orders, budget: budget) fails Undecided {
    order: 2,
  }
}

// Returns two cuts that one rail can make, in the middle of its 1,000 steps.
fn two_cuts(edit rng: random.Rng, spacing: Int) -> List<Mark> {
  offsets = List.filled_by(2, _ => rng.below(600 - 2 * spacing)).sorted()
  [cut(200 + offsets[0]), cut(200 + offsets[1] + spacing)]
}

// Fetching a spare tool can take dozens of orders to pay off, which short runs never show.
test "when a few orders keep coming back, a long run gets nearly the least travel" {
  set_time_limit(120s)
  var rng = random.new(8)
  runs = List.filled_by(18, number => {
    spacing = 5 + rng.below(20)
    tools = if number % 2 == 0 {
      rail(0, "KKKKKKK", spacing, 1000)
    } else {
      rail(0, "KKK", spacing, 1000) + rail(1, "KKK", spacing, 1000)
    }

    few = List.filled_by(2 + number % 3, _ => two_cuts(edit rng, spacing))
    Run {
      tools,
      start: (rails.room_when_idle(tools) else panic("the tools fit")).leftmost,
      orders: List.filled_by(100, _ => few[rng.below(few.size)]),
    }
  })

  found = compare_with_least(runs)
  expect found.worst_percent <= 1
  expect found.total_least == 47_489 and found.total <= 47_503
}

test "when a few orders keep coming back, a long run with a jam gets the least travel" {
  set_time_limit(120s)
  var rng = random.new(14)
  runs = List.filled_by(18, number => {
    few = planted_run(edit rng, 6 + number % 2, 2 + number % 3, jams: :count(1))
    Run { ..few, orders: List.filled_by(100, _ => few.orders[rng.below(few.orders.size)]) }
  })

  expect compare_with_least(runs).missed == 0
}

fn in_turn(edit rng: random.Rng, pair: [List<Mark>]) -> List<List<Mark>> {
  List.filled_by(2 + rng.below(12), at => pair[at % 2])
}

test "on up to five tools, two orders in turn take no more than any positions that make both" {
  var rng = random.new(15), shared_count = 0
  for number in 0..150 {
    pair = small_run(edit rng, 2, jams: if number % 3 == 0 { :one_or_two } else { no_jams })
    travel = chosen_travel(Run { ..pair, orders: in_turn(edit rng, pair.orders) })
    for positions in all_arrangements(pair.tools) {
      if not pair.orders.all(marks => covers(pair.tools, positions, marks)) { continue }
      expect travel <= distances(pair.start, positions).sum()
      shared_count += 1
    }
  }

  expect shared_count > 0
}

// A cut of one order may be on a crease of the other, which no single order allows.
test "on up to five tools, the nearest positions that make two orders are found, if there are any" {
  var rng = random.new(16), shared_count = 0
  for number in 0..300 {
    pair = small_run(edit rng, 2, jams: if number % 3 == 0 { :one_or_two } else { no_jams })
    least = all_arrangements(pair.tools)
      .filter(positions => pair.orders.all(marks => covers(pair.tools, positions, marks)))
      .map(positions => distances(pair.start, positions).sum())
      .min()
    per_bank = bank.split(pair.tools).map(each_bank => {
      turns.go_once(each_bank, pair.start, pair.orders, usual_effort, usual_budget)
    })

    found = per_bank.filter_map(shared => shared?.travel)
    expect least == if found.size == per_bank.size { found.sum() } else { none }
    if least is not none { shared_count += 1 }
  }

  expect 75 < shared_count < 225  // Each answer is right in at least a quarter of the cases.
}

test "two orders in turn are still made if the search gives up on making both at once" {
  (first, second) = ([cut(10), cut(30)], [cut(50), cut(70)])
  run = Run {
    tools: rail(0, "KKKK", 10, 100),
    start: [0, 10, 20, 30],
    orders: [first, second, first],
  }

  budget = max(work_to_decide(run.tools, first), work_to_decide(run.tools, second))
  expect work_to_decide(run.tools, first[..] + second) > budget
  expect answer(run, budget) == :made
}

// Each mark of an order that's known to be possible goes to one of the two, or to both.
test "two orders in turn take no more than one that has all their marks" (
  seed: u32,
  count: ToolCount,
) {
  var rng = random.new(seed), pair = List.filled(2, List<Mark>())
  once = planted_run(edit rng, count, 1, jams: :count(rng.below(2)))
  for mark in once.orders[0] {
    owner = rng.below(3)
    if owner != 1 { pair[0].push(mark) }
    if owner != 0 { pair[1].push(mark) }
  }

  (repeated, effort) = (Run { ..once, orders: in_turn(edit rng, pair) }, each(0, usual_effort))
  expect chosen_travel(repeated, effort) <= chosen_travel(once, effort)
}
