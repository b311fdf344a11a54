import json
import ./machine { Length, Name }
import ./orders { Carton }
import ./plan

const two_knives = `
  {"step_mm": 1, "ribbon": {"from_mm": 0, "to_mm": 100}, "rails": [
    {"name": "top", "from_mm": 0, "to_mm": 100, "spacing_mm": 10, "tools": [
      {"name": "A", "kind": "knife"}, {"name": "B", "kind": "knife"}]}]}
  `

fn read_rows(rows: Str, number: Size? = none) -> List<Step> {
  read(Machine.parse(two_knives), "setup,tool,step\n{rows}", number)
}

test "the last setup is read, unless another is named" {
  rows = "0,A,0\n0,B,10\n2,B,70\n2,A,60\n1,A,20\n1,B,30\n"
  expect read_rows(rows) == [60, 70]
  expect read_rows(rows, 1) == [20, 30] and read_rows(rows, 0) == [0, 10]
  expect read_rows(rows, 3) fails Problem.no_such_setup
  expect read_rows("") fails Problem.no_such_setup
}

test "positions that don't fit the machine are refused" {
  expect read_rows("0,A,0\n0,B,10\n0,C,20\n") fails Problem.unknown_tool("C")
  expect read_rows("0,A,0\n0,B,10\n0,A,0\n") fails Problem.repeated_tool("A")
  expect read_rows("0,A,0\n0,B,10\n1,A,0\n") fails Problem.missing_tool("B")
  expect read_rows("0,A,0\n0,B,{each(9, 101)}\n") fails Problem.misplaced("B")
}

test "odd tool names are read back as they were written" {
  name = each("=1+1", "'B", "'=B", "-B", " B ", "B,é")
  machine = Machine.parse(two_knives.replace(`"B"`, "\"{name}\""))
  expect read(machine, write(machine, [5, 50], [], []), none) == [5, 50]
}

test "a last setup that was cut short isn't passed over for the one before it" {
  expect read_rows("0,A,0\n0,B,10\n1,A,20\n1,B,30\n2,A,40\n") fails Problem.missing_tool("B")
}

test "a step that isn't a whole number on the rail is refused" {
  expect read_rows("0,A,{each("-1", "1.5", "", "2147483648")}\n0,B,50\n") fails csv.RecordError {
    ..,
  }
}

const one_strip_machine = `
  {"step_mm": 0.5, "ribbon": {"from_mm": 0, "to_mm": 100}, "rails": [
    {"name": "top", "from_mm": 0, "to_mm": 100, "spacing_mm": 5, "tools": [
      {"name": "knife 1", "kind": "knife"}, {"name": NAME, "kind": "wheel"},
      {"name": "wheel 2", "kind": "wheel"}, {"name": "wheel 3", "kind": "wheel"},
      {"name": "knife 2", "kind": "knife"}]}]}
  `

type Side = Int where 20 <= it <= 45
type Lineup = List<(Name, Side, Side)> where it.size <= 5

test "every setup of a run is read back, whatever the names" (tool: Name, lineup: Lineup) {
  if one_strip_machine.contains(json.encode(tool)) { return }  // Names have to be unique.
  machine = Machine.parse(one_strip_machine.replace("NAME", json.encode(tool)))
  orders = lineup.map(((name, width, height)) => {
    carton = Carton { length: 50, width: Length(width), height: Length(height) }
    Order { name, line: 2, rows: [(:carton(carton), 1)] }
  })

  start: List<Step> = [7, 30, 90, 100, 199]
  run = plan.plan(machine, start, orders)
  text = write(machine, start, orders, run)
  setups = [start] + run.map(changeover => changeover.after.positions)
  for number, positions in setups { expect read(machine, text, number) == positions }
  expect read(machine, text, none) == setups.last()
}
