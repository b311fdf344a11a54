import ./legacy { Legacy, max_step }

fn expect_same_as_old_writer(before: [Step], after: Setup) {
  file = encode(before, after)
  expect file == Legacy.encode(before, after)
  expect Legacy.decode(before, file) == after
}

// A tool that has no new position stays where it is.
test "it writes the same bytes as the old writer" (tools: List<(Step, Step?, Bool)>) {
  expect_same_as_old_writer(tools.map(tool => tool.0), Setup {
    positions: tools.map(tool => tool.1 else tool.0),
    lowered: tools.map(tool => tool.2),
  })
}

test "the most tools can make the longest moves" {
  before = List.filled_by<Step>(max_tools, at => at % 2 * max_step)
  positions = List.filled_by<Step>(max_tools, at => max_step - before[at])
  expect_same_as_old_writer(before, Setup { positions, lowered: List.filled(max_tools, true) })
}

test "a tool moves only after the neighbor that's in its way" {
  expect list_moves([20, 30, 40, 50, 60], [0, 10, 40, 70, 80]).map(move => move.tool)
    == [0, 1, 4, 3]
}
