import decimal
import json
import random
import ./machine { Length }
import ./names { Name }
import ./orders { Carton }
import ./plan

const two_knives = `
  {"step_mm": 1, "ribbon": {"from_mm": 0, "to_mm": 100}, "rails": [
    {"name": "top", "from_mm": 0, "to_mm": 100, "spacing_mm": 10, "tools": [
      {"name": "A", "kind": "knife"}, {"name": "B", "kind": "knife"}]}]}
  `

fn read_rows(rows: Str, number: Size? = none) -> List<Step> {
  read(Machine.parse(two_knives), "setup,tool,step\n{rows}", number)
}

test "the last setup is read, unless another is named" {
  rows = "0,A,0\n0,B,10\n2,B,70\n2,A,60\n1,A,20\n1,B,30\n"
  expect read_rows(rows) == [60, 70]
  expect read_rows(rows, 1) == [20, 30] and read_rows(rows, 0) == [0, 10]
  expect read_rows(rows, 3) fails Problem.no_such_setup
  expect read_rows("") fails Problem.no_such_setup
}

test "positions that don't fit the machine are refused" {
  expect read_rows("0,A,0\n0,B,10\n0,C,20\n") fails Problem.unknown_tool("C")
  expect read_rows("0,A,0\n0,B,10\n0,A,0\n") fails Problem.repeated_tool("A")
  expect read_rows("0,A,0\n0,B,10\n1,A,0\n") fails Problem.missing_tool("B")
  expect read_rows("0,A,0\n0,B,{each(9, 101)}\n") fails Problem.misplaced("B")
}

test "odd tool names are read back as they were written" {
  name = each("=1+1", "'B", "'=B", "-B", " B ", "B,é")
  machine = Machine.parse(two_knives.replace(`"B"`, "\"{name}\""))
  expect read(machine, write(machine, [5, 50], [], []), none) == [5, 50]
}

// Both rules differ from the orders'.
test "a cell may have a line break, and only a row of empty cells is skipped" {
  machine = Machine.parse(two_knives.replace(`"B"`, `"B\nC"`))
  expect read(machine, "setup,tool,step\n0,A,5\n,,\n0,\"B\nC\",50\n", none) == [5, 50]
  expect read_rows("0,A,0\n,\n0,B,10\n") fails csv.ParseError { line: 3, kind: :wrong_cell_count }
  expect read_rows("0,A,0\n , , \n0,B,10\n") fails csv.RecordError { line: 3, .. }
}

test "a last setup that was cut short isn't passed over for the one before it" {
  expect read_rows("0,A,0\n0,B,10\n1,A,20\n1,B,30\n2,A,40\n") fails Problem.missing_tool("B")
}

test "a step that isn't a whole number on the rail is refused" {
  expect read_rows("0,A,{each("-1", "1.5", "", "2147483648")}\n0,B,50\n") fails csv.RecordError {
    ..,
  }
}

fn read_places(rows: Str) -> List<Step> {
  read(Machine.parse(two_knives), "setup,tool,step,position_mm\n{rows}", none)
}

test "a position_mm that isn't a number is refused, but only in the start" {
  cell = each("stuck", "50 mm", `"50,0"`, "NaN", "1e999999")
  expect read_places("0,A,0,0\n0,B,50,{cell}\n") fails Problem.contradiction("B")
  expect read_places("0,A,0,0\n0,B,50,{cell}\n,,,\n1,A,0, \n1,B,50,5e1\n") == [0, 50]
}

test "a contradiction is reported even if the steps are unsafe too" {
  expect read_places("0,A,0,0\n0,B,5,50\n") fails Problem.contradiction("B")
}

const one_strip_machine = `
  {"step_mm": 0.5, "ribbon": {"from_mm": 0, "to_mm": 100}, "rails": [
    {"name": "top", "from_mm": 0, "to_mm": 100, "spacing_mm": 5, "tools": [
      {"name": "knife 1", "kind": "knife"}, {"name": NAME, "kind": "wheel"},
      {"name": "wheel 2", "kind": "wheel"}, {"name": "wheel 3", "kind": "wheel"},
      {"name": "knife 2", "kind": "knife"}]}]}
  `

type Side = Int where 20 <= it <= 45
type Lineup = List<(Name, Side, Side)> where it.size <= 5

test "every setup of a run is read back, whatever the names" (tool: Name, lineup: Lineup) {
  if one_strip_machine.contains(json.encode(tool)) { return }  // Names have to be unique.
  machine = Machine.parse(one_strip_machine.replace("NAME", json.encode(tool)))
  orders = lineup.map(((name, width, height)) => {
    carton = Carton { length: 50, width: Length(width), height: Length(height) }
    Order { name, line: 2, rows: [(:carton(carton), 1)] }
  })

  start: List<Step> = [7, 30, 90, 100, 199]
  run = plan.plan(machine, start, orders)
  text = write(machine, start, orders, run)
  setups = [start] + run.map(changeover => changeover.after.positions)
  for number, positions in setups { expect read(machine, text, number) == positions }
  expect read(machine, text, none) == setups.last()
}

// Returns a number of picometers in millimeters, in one of the ways that it might be written.
fn spelled(edit rng: random.Rng, picometers: Int) -> Text {
  plain = decimal.text(picometers, 9)
  spellings: List<Text> = [plain, plain.without_trailing_zeros(), " {plain} ", "{picometers}E-9"]
  spellings[rng.below(spellings.size)]
}

// Most of the places are at or near halfway between two steps, where a slip would show.
test "a start is used just if every position_mm in it is nearest to its own step" (seed: u32) {
  var rng = random.new(seed)
  (step_mm, step_size) = each(("1", 1_000_000_000), ("0.396875", 396_875_000), ("0.000001", 1000))
  machine = Machine.parse(two_knives.replace(`"step_mm": 1`, "\"step_mm\": {step_mm}"))
  heading = each("position_mm", " Position_MM\u{a0}")
  offsets = [0, 1, 100, step_size / 2 - 1, step_size / 2, step_size / 2 + 1, step_size]

  var text = "setup,tool,step,{heading}\n", wrong = List<(Int, Text)>()
  for setup in 0..2 {
    for at, tool in machine.tools {
      place = machine.home[at] * step_size + (2 * rng.below(2) - 1) * offsets[rng.below(7)]
      text.add("{setup},{tool.name},{machine.home[at]},{spelled(edit rng, place)}\n")
      nearest = (place + step_size / 2).floor_div(step_size)
      if nearest != machine.home[at] { wrong.push((setup, tool.name)) }
    }
  }

  for number in [some(0), some(1), none] {
    at_fault = wrong.filter(entry => entry.0 == (number else 1)).map(entry => entry.1)
    start = read(machine, text, number) catch e {
      expect at_fault.any(name => "{e}".starts_with("{name}'s position_mm"))
      continue
    }

    expect at_fault.is_empty() and start == machine.home
  }
}
