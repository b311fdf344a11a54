import random
import ./choice
import ./helpers {
  Run, ToolCount, distances, least_travel, model_is_safe, planted_run, rail, small_run,
}

fn parked(start: [Step], jobs: [Jobs]) -> List<List<Step>> {
  park(rail(0, "KKK", 10, 200), start, jobs).map(setup => setup.positions)
}

test "an idle tool heads for its next job while the others are moving anyway" {
  expect parked([0, 50, 100], [[30, none, none], [0, none, none], [0, none, 190]])
    == [[30, 50, 130], [0, 50, 160], [0, 50, 190]]
}

test "an idle tool gets out of the way early" {
  expect parked([0, 50, 100], [[30, none, none], [none, none, 45]])[0] == [30, 40, 70]
}

test "nothing moves between two orders that are alike" {
  expect parked([0, 50, 100], [[0, none, none], [0, none, none], [0, none, 190]])
    == [[0, 50, 100], [0, 50, 100], [0, 50, 190]]
}

test "only the working tools are lowered" {
  setups = park(rail(0, "KKK", 10, 200), [0, 50, 100], [[none, 60, none]])
  expect setups[0].lowered == [false, true, false]
}

// A run's travel with and without parking, and how many of its changeovers parking shortens.
data Comparison { travel: Int = 0, travel_if_pushed: Int = 0, shortened: Int = 0 }

// Each parked setup has to be safe, and its changeover no longer than if tools were only pushed.
fn compare_with_pushing(run: Run) -> Comparison {
  jobs = choice.jobs_for_run(run.tools, run.start, run.orders)
  var positions = copy run.start, if_pushed = copy run.start, found = Comparison {}
  for order, setup in park(run.tools, run.start, jobs) {
    expect model_is_safe(run.tools, setup.positions)
    next_if_pushed = pushed(run.tools, if_pushed, jobs[order])
    moves = distances(positions, setup.positions)
    moves_if_pushed = distances(if_pushed, next_if_pushed)
    (longest, longest_if_pushed) = (moves.max() else 0, moves_if_pushed.max() else 0)
    expect longest <= longest_if_pushed
    if longest < longest_if_pushed { found.shortened += 1 }

    found.travel += moves.sum()
    found.travel_if_pushed += moves_if_pushed.sum()
    positions = setup.positions
    if_pushed = next_if_pushed
  }

  found
}

test "parking adds no travel, and makes no changeover longer" {
  var rng = random.new(3), shortened = 0
  for _ in 0..150 {
    run = small_run(edit rng, 6)
    found = compare_with_pushing(run)
    expect found.travel == least_travel(run)
    shortened += found.shortened
  }

  expect shortened > 0
}

test "on a large machine too, parking costs nothing" (seed: u32, count: ToolCount) {
  var rng = random.new(seed)
  found = compare_with_pushing(planted_run(edit rng, count, 5))
  expect found.travel == found.travel_if_pushed
}

// Little effort does to a roomy order what the usual effort does to a crowded one.
fn setups_for(run: Run, effort: Size) -> List<Setup> {
  park(run.tools, run.start, choice.jobs_for_run(run.tools, run.start, run.orders, effort))
}

test "repeating any of a run's orders changes no setup" (seed: u32, count: ToolCount) {
  var rng = random.new(seed)
  run = planted_run(edit rng, count, 4, jams: :count(rng.below(2)))
  numbers = [0, 1, 2, 3].flat_map(number => List.filled(1 + rng.below(3), number))
  effort = each(0, 20, 100_000)
  setups = setups_for(run, effort)
  expect setups_for(Run { ..run, orders: numbers.map(number => run.orders[number]) }, effort)
    == numbers.map(number => setups[number])
}

test "a first order that the tools stand on costs nothing" (seed: u32, count: ToolCount) {
  var rng = random.new(seed)
  planted = planted_run(edit rng, count, 3, jams: :count(rng.below(2)))
  (order, effort) = (rng.below(3), each(0, 20, 100_000))
  start = setups_for(planted, 100_000)[order].positions
  run = Run { ..planted, start, orders: [planted.orders[order]] + planted.orders[rng.below(4)..] }
  expect setups_for(run, effort)[0].positions == start

  turns = List.filled_by(9, at => planted.orders[(order + at % 2) % 3])
  expect setups_for(Run { ..run, orders: turns }, effort)[0].positions == start
}

test "a jammed tool stays where it is, and raised" (seed: u32, count: ToolCount) {
  var rng = random.new(seed)
  run = planted_run(edit rng, count, 5, jams: :count(3))
  for setup in park(run.tools, run.start, choice.jobs_for_run(run.tools, run.start, run.orders)) {
    expect model_is_safe(run.tools, setup.positions)
    for at, tool in run.tools {
      if tool.is_jammed {
        expect setup.positions[at] == run.start[at] and not setup.lowered[at]
      }
    }
  }
}
