const two_knives = `
  {"step_mm": 1, "ribbon": {"from_mm": 0, "to_mm": 100}, "rails": [
    {"name": "top", "from_mm": 0, "to_mm": 100, "spacing_mm": 10, "tools": [
      {"name": "A", "kind": "knife"}, {"name": "B", "kind": "knife"}]}]}
  `

fn read_rows(rows: Str, number: Size? = none) -> List<Step> {
  read(Machine.parse(two_knives), "setup,tool,step\n{rows}", number)
}

test "the last setup is read, unless another is named" {
  rows = "0,A,0\n0,B,10\n2,B,70\n2,A,60\n1,A,20\n1,B,30\n"
  expect read_rows(rows) == [60, 70]
  expect read_rows(rows, 1) == [20, 30] and read_rows(rows, 0) == [0, 10]
  expect read_rows(rows, 3) fails Problem.no_such_setup
  expect read_rows("") fails Problem.no_such_setup
}

test "positions that don't fit the machine are refused" {
  expect read_rows("0,A,0\n0,B,10\n0,C,20\n") fails Problem.unknown_tool("C")
  expect read_rows("0,A,0\n0,B,10\n0,A,0\n") fails Problem.repeated_tool("A")
  expect read_rows("0,A,0\n0,B,10\n1,A,0\n") fails Problem.missing_tool("B")
  expect read_rows("0,A,0\n0,B,{each(9, 101)}\n") fails Problem.misplaced("B")
}

test "odd tool names are read back as they were written" {
  name = each("=1+1", "'B", "'=B", "-B", " B ", "B,é")
  machine = Machine.parse(two_knives.replace(`"B"`, "\"{name}\""))
  expect read(machine, write(machine, [5, 50], [], []), none) == [5, 50]
}
