import json

const small = `
  {"step_mm": 0.3, "ribbon": {"from_mm": 10, "to_mm": 90}, "rails": [
    {"name": "top", "from_mm": 1, "to_mm": 100, "spacing_mm": 10, "tools": [
      {"name": "K1", "kind": "knife", "to_mm": 50},
      {"name": "W1", "kind": "wheel", "from_mm": 20, "to_mm": 500}]},
    {"name": "low", "from_mm": 0, "to_mm": 90, "spacing_mm": 9, "tools": [
      {"name": "K2", "kind": "knife"}]}]}
  `

test "spacing is rounded up, and reach inward" {
  machine = Machine.parse(small)
  expect machine.tools == [
    Tool { name: "K1", kind: :knife, rail: 0, spacing: 34, low: 4, high: 166 },
    Tool { name: "W1", kind: :wheel, rail: 0, spacing: 34, low: 67, high: 333 },
    Tool { name: "K2", kind: :knife, rail: 1, spacing: 30, low: 0, high: 300 },
  ]
  expect machine.home == [4, 67, 0] and machine.rail_names == ["top", "low"]
}

test "a machine that can't exist is refused" {
  expect Machine.parse(small.replace("K2", "K1")) fails Problem.repeated_name("K1")
  expect Machine.parse(small.replace("low", "top")) fails Problem.repeated_name("top")
  expect Machine.parse(small.replace("500", "19")) fails Problem.no_room("top")
  expect Machine.parse(small.replace(`"spacing_mm": 10`, `"spacing_mm": 99`)) fails Problem.no_room(
    "top"
  )
}

test "a machine that the old format can't describe is refused" {
  fine = small.replace("0.3", "0.000001")
  expect Machine.parse(fine.replace(": 90}", ": 2147.483647}")).tools.size == 3
  expect Machine.parse(fine.replace(": 90}", ": 2147.483648}")) fails Problem.too_many_steps
}

test "a wrong or misspelled setting is refused" {
  (right, wrong) = each(
    ("0.3", "0"),
    ("0.3", "0.0000001"),
    (`"spacing_mm": 10`, `"spacing_mm": 0`),
    (`"from_mm": 10`, `"from_mm": 90`),
    (`"from_mm": 20`, `"from_mm": -20`),
    (`"to_mm": 50}`, `"to": 50}`),
    ("wheel", "drill"),
    ("K1", " "),
  )

  expect Machine.parse(small.replace(right, wrong)) fails json.Error { .. }
}

test "a jammed tool reaches only where it stands, and the others are as they were" {
  machine = Machine.parse(small)
  jammed = machine.with_jammed(["K1", "K1"], [100, 200, 50])
  expect jammed.tools[0] == Tool { ..machine.tools[0], low: 100, high: 100, is_jammed: true }
  expect jammed.tools[1..] == machine.tools[1..]
  expect machine.with_jammed([], [100, 200, 50]) == machine
}

test "a jammed tool is named exactly as the machine spells it" {
  machine = Machine.parse(small)
  name = each("k1", "K1 ", "K", "top", "")
  expect machine.with_jammed(["K2", name], machine.home) fails UnknownTool { name }
}

test "millimeters have as many places as a step" {
  expect Machine.parse(small).in_mm(100) == "30.0"
  expect Machine.parse(small.replace("0.3", "0.79375")).in_mm(3) == "2.38125"
  expect Machine.parse(small.replace("0.3", "10")).in_mm(10) == "100"
}

type Distance = Int where 0 <= it <= 1_000_000

test "a distance is written exactly" (step_mm: Length, steps: Distance) {
  machine = Machine.of(MachineFile { step_mm, ribbon: Ribbon { from_mm: 0, to_mm: 1 }, rails: [] })
  (whole, places) = machine.in_mm(steps).cut('.')
  expect "{whole}{(places else "").pad_end(6, '0')}".to_int() == steps * step_mm.units
}

test "one tool more than a file can hold is refused" {
  count = each(max_tools, max_tools + 1)
  tools = List.filled_by(count, at => ToolEntry {
    name: "K{at}",
    kind: :knife,
    from_mm: none,
    to_mm: none,
  })

  rail = RailEntry { name: "top", from_mm: 0, to_mm: 100_000, spacing_mm: 1, tools }
  file = MachineFile { step_mm: 1, ribbon: Ribbon { from_mm: 0, to_mm: 1 }, rails: [rail] }
  if count == max_tools {
    expect Machine.of(file).tools.size == max_tools
  } else {
    expect Machine.of(file) fails Problem.too_many_tools
  }
}

const two_boards =
  `[{"name": "C", "flap_mm": 2, "height_mm": 8}, {"name": "c", "flap_mm": 0, "height_mm": 0}]`

fn with_boards(boards: Str) -> Machine {
  Machine.parse(small.replace(`"rails":`, "\"boards\": {boards}, \"rails\":"))
}

test "a machine may list boards, whose allowances may be zero" {
  expect with_boards(two_boards).boards == [
    Board { name: "C", flap_mm: 2, height_mm: 8 },
    Board { name: "c", flap_mm: 0, height_mm: 0 },
  ]
  expect with_boards("[]").boards == [] and Machine.parse(small).boards == []
}

test "a board's name is unique and not blank" {
  twin = each("C", "C ", "\u{a0}C")
  expect with_boards(two_boards.replace(`"c"`, "\"{twin}\"")) fails Problem.repeated_name("C")
  expect with_boards(two_boards.replace(`"c"`, "\"\u{ad}\"")) fails Problem.blank_board
}

test "a bad list of boards is refused" {
  (right, wrong) = each(
    (`"flap_mm": 2, `, ""),
    (`, "height_mm": 8`, ""),
    (`"name": "C", `, ""),
    (": 2", ": -2"),
    (": 8", ": -0.000001"),
    (": 8", ": null"),
    (": 8", `: 8, "color": "brown"`),
    (`"C"`, `" "`),
    (`"C"`, "\"\u{a0}\""),
    (two_boards, `"C"`),
    (two_boards, "null"),
  )

  expect with_boards(two_boards.replace(right, wrong)) fails json.Error { .. }
}
