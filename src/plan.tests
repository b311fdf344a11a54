import random
import ./changeover { Fault }
import ./helpers {
  Run, ToolCount, distances, least_travel_by_choices, machine_with, mixed_rail, model_is_safe,
  planted_run,
}
import ./legacy { Legacy, Setup }
import ./machine { Length }
import ./orders { Across, Carton, Strip }

const example: [u8] = embed "../examples/machine.json"

fn order_of(across: Int, width: Length, height: Length) -> Order {
  Order { name: "A", line: 2, rows: [(:carton(Carton { length: 2000, width, height }), across)] }
}

fn refusal_of(order: Order) -> Text { refusal_on(Machine.parse(example), order) }

fn refusal_on(machine: Machine, order: Order) -> Text {
  _ = plan(machine, machine.home, [order]) catch Refusal(e) { return "{e}" }
  "accepted"
}

test "a refusal says which order, and why" {
  expect refusal_of(order_of(7, 100, 100))
    == "line 2: order A needs 8 knives, and the machine has 7"
  expect refusal_of(order_of(2, 700, 550.1)) == "line 2: order A is wider than the ribbon"
  expect refusal_of(order_of(1, 300, 0.01))
    == "line 2: order A has a flap or a height of less than one machine step"
  expect refusal_of(order_of(1, 100, 49.8))
    == "line 2: order A can't be set up: no knife can reach the cut at 1325.1 mm and stay clear of the other tools"
  expect refusal_of(order_of(1, 100, 50)) == "accepted"
  expect refusal_on(Machine.parse(machine_with([("KWWK", 110)])), order_of(1, 300, 100))
    == "line 2: order A is too crowded: it has 2 lines from 1350.0 mm to 1450.0 mm, and the machine has 1 rail"
}

fn refusal_with_jam(names: [Text], order: Order) -> Text {
  machine = Machine.parse(example)
  refusal_on(machine.with_jammed(names, machine.home), order)
}

test "a refusal counts only the tools that aren't jammed" {
  expect refusal_with_jam(["K1"], order_of(6, 200, 150))
    == "line 2: order A needs 7 knives, and the machine has 6 that aren't jammed"
  expect refusal_with_jam(["K1"], order_of(5, 200, 150)) == "accepted"
  expect refusal_with_jam(["K1", "K2", "K3", "K4", "K5", "K6"], order_of(1, 200, 150))
    == "line 2: order A needs 2 knives, and the machine has 1 that isn't jammed"
  expect refusal_with_jam(["F1", "R1"], order_of(6, 200, 150))
    == "line 2: order A needs 12 creasing wheels, and the machine has 10 that aren't jammed"
  expect refusal_with_jam(["F1"], order_of(7, 100, 100))
    == "line 2: order A needs 8 knives, and the machine has 7 that aren't jammed"
}

test "an order is refused if a jammed tool shuts the others in" {
  expect refusal_with_jam(["K7"], order_of(1, 200, 150))
    == "line 2: order A can't be set up: no knife can reach the cut at 1575.0 mm and stay clear of the other tools"
}

// Returns an order of up to three sizes of narrow box, and its marks in whole millimeters.
fn narrow_order(edit rng: random.Rng, most_across: Int) -> (Order, List<Int>) {
  var rows = List<(Strip, Across)>(), places: List<Int> = [0]
  for _ in 0..=rng.below(3) {
    (flap, height) = (1 + rng.below(30), 2 + 2 * rng.below(20))
    across = 1 + rng.below(most_across)
    carton = Carton { length: 2000, width: Length(2 * flap), height: Length(height) }
    rows.push((:carton(carton), across))
    for _ in 0..across {
      for gap in [flap, height, flap] { places.push(places[places.size - 1] + gap) }
    }
  }

  left = 1400 - places[places.size - 1] / 2
  (Order { name: "A", line: 2, rows }, places.map(place => left + place))
}

test "on up to eight rails, an order is called crowded just when it is, and is told where" {
  var rng = random.new(9), crowded = 0
  for _ in 0..1000 {
    rail_count = 2 + rng.below(7)
    spacings = List.filled_by(rail_count, _ => 40 + rng.below(110))
    machine = Machine.parse(machine_with(spacings.map(spacing => (mixed_rail.0, spacing))))
    (order, places) = narrow_order(edit rng, rail_count)

    smallest = spacings.sorted()[0]
    stretches = places.map(from => places.filter(place => from <= place < from + smallest))
    if stretches.first_where(stretch => stretch.size > rail_count) is some(stretch) {
      crowded += 1
      refused = refusal_on(machine, order)
      expect refused.starts_with("line 2: order A is too crowded")
      expect refused.contains("from {stretch[0]}.0 mm to {stretch[rail_count]}.0 mm")
    } else {
      expect marks_for(machine, order).map(mark => mark.step) == places.map(place => 10 * place)
    }
  }

  expect 250 < crowded < 750  // Each answer is right in at least a quarter of the cases.
}

test "nothing is returned if the old decoder disagrees" {
  machine = Machine.parse(example)
  lowered = List.filled(machine.tools.size, false)
  Legacy.decode.answer_next(Setup { positions: machine.home, lowered })
  expect plan(machine, machine.home, [order_of(2, 300, 200)]) fails Fault.wrong_marks
}

// The sizes aren't whole steps, so any rounding that carried over would soon show.
test "after hundreds of orders, the tools are still on the nearest steps" {
  machine = Machine.parse(example)
  var rng = random.new(4), sizes = List<(Int, Int, Int)>()  // The lengths are in micrometers.
  for _ in 0..300 {
    sizes.push((1 + rng.below(4), 150_000 + rng.below(150_000), 120_000 + rng.below(180_000)))
  }

  run = plan(machine, machine.home, sizes.map(((across, width, height)) => {
    order_of(across, Length.units(1000 * width), Length.units(1000 * height))
  }))

  var positions = copy machine.home
  for at, (across, width, height) in sizes {
    setup = Legacy.decode(positions, run[at].file)
    positions = setup.positions
    expect model_is_safe(machine.tools, positions)

    left = 1_400_000.0 - F64(across * (width + height)) / 2.0
    var wanted: List<(Kind, F64)> = [(:knife, left)]
    for strip in 0..across {
      edge = left + F64(strip * (width + height))
      wanted.push((:wheel, edge + F64(width) / 2.0))
      wanted.push((:wheel, edge + F64(width) / 2.0 + F64(height)))
      wanted.push((:knife, edge + F64(width + height)))
    }

    expect setup.lowered.count(is_lowered => is_lowered) == wanted.size
    for (kind, place) in wanted {
      expect any i, tool in machine.tools {
        setup.lowered[i] and tool.kind == kind and (F64(100 * positions[i]) - place).abs() <= 50.0
      }
    }
  }
}

// It's proved that such orders aren't refused, but not that their files are written and pass.
test "orders that are known to be possible get their files" (seed: u32, count: ToolCount) {
  var rng = random.new(seed)
  run = planted_run(edit rng, count, 3)
  expect write_and_check(run.tools, run.start, run.orders).size == 3
}

test "orders that are possible around jammed tools get their files" (seed: u32, count: ToolCount) {
  var rng = random.new(seed)
  run = planted_run(edit rng, count, 3, jams: :count(3))
  expect write_and_check(run.tools, run.start, run.orders).size == 3
}

// Returns an order for one or two sizes of box, of up to four strips in all.
fn mixed_order(edit rng: random.Rng) -> Order {
  var rows = List<(Strip, Across)>()
  for _ in 0..=rng.below(2) {
    (width, height) = (Length(150 + rng.below(150)), Length(120 + rng.below(180)))
    rows.push((:carton(Carton { length: 2000, width, height }), 1 + rng.below(2)))
  }

  Order { name: "A", line: 2, rows }
}

// The limits are what the planner does today, in steps, so lower them if it improves.
test "a long run on the example's machine needs no more travel than it used to" {
  set_time_limit(120s)
  machine = Machine.parse(example)
  var rng = random.new(7), lineup = List<Order>()
  for _ in 0..200 { lineup.push(mixed_order(edit rng)) }
  run = plan(machine, machine.home, lineup)
  expect run.sum(change => change.travel().total) <= 957_160
  expect run.sum(change => change.travel().longest) <= 207_060

  // The seven knives have a rail to themselves, so every choice of them can be tried.
  knives = Run {
    tools: machine.tools[..7],
    start: machine.home[..7],
    orders: lineup.map(order => marks_for(machine, order).filter(mark => mark.kind is :knife)),
  }

  knife_moves = run.flat_map(change => distances(change.before[..7], change.after.positions[..7]))
  expect least_travel_by_choices(knives) == 506_180 and knife_moves.sum() <= 506_740
}

// The example has enough tools to leave one standing on every mark of both boxes.
test "when two boxes take turns, each gets tools of its own" {
  machine = Machine.parse(example)
  boxes = [order_of(2, 430, 220), order_of(2, 600, 590)]
  run = plan(machine, machine.home, List.filled_by(200, at => boxes[at % 2]))
  expect run.sum(change => change.travel().total) <= 123_300
  expect run[10..].all(change => change.travel().total == 0)
}
