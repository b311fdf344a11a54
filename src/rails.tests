import ./helpers { Place, all_arrangements, rail }

test "idle tools have the room that working ones leave" {
  tools = rail(0, "KKKK", 10, 100) + rail(1, "W", 10, 100)
  expect find_room(tools, [none, 35, none, none, none])
    == Room { leftmost: [0, 35, 45, 55, 0], rightmost: [25, 35, 90, 100, 100] }
}

test "an idle tool needs its spacing too" {
  tools = rail(0, "KKK", 10, 100)
  expect find_room(tools, [40, none, 60]) is not none
  expect find_room(tools, [40, none, 59]) is none
  expect find_room(tools, [none, 9, none]) is none
  expect find_room(tools, [60, 40, none]) is none
}

test "a misplaced tool is found" {
  tools = rail(0, "KK", 10, 100) + rail(1, "W", 10, 100)
  expect find_misplaced(tools, [20, 30, 20]) is none
  expect find_misplaced(tools, [20, 29, 20]) == 1
  expect find_misplaced(tools, [50, 20, 20]) == 1
  expect find_misplaced(tools, [20, 30, 101]) == 2
}

test "the room spans exactly the safe arrangements" (wanted: [Place?; 4], low: Place, high: Place) {
  var tools = rail(0, "KWK", 2, 11) + rail(1, "W", 3, 9)
  tools[0].low = low
  tools[1].high = high
  jobs = List.filled_by<Step?>(4, at => wanted[at].map(place => place))
  fitting = all_arrangements(tools)
    .filter(positions => every at in 0..4 { jobs[at] is none or jobs[at] == positions[at] })

  // The arrangements are in order, so the first is packed to the left and the last to the right.
  expect find_room(tools, jobs).map(room => room.leftmost) == fitting.first()
  expect find_room(tools, jobs).map(room => room.rightmost) == fitting.last()
}
