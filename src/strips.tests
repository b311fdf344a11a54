import ./helpers { rail }

test "blanks are read off the lowered tools, whichever rails they're on" {
  tools = rail(0, "KWWK", 1, 99) + rail(1, "WKWK", 1, 99)
  setup = Setup {
    positions: [10, 30, 50, 90, 20, 40, 60, 70],
    lowered: [true, true, false, true, true, true, false, false],
  }

  found = blanks(tools, setup)
  expect found
    == [Blank { from: 10, creases: [20, 30], to: 40 }, Blank { from: 40, creases: [], to: 90 }]
  expect found.map(blank => blank.panels()) == [[10, 10, 10], [50]]
}
