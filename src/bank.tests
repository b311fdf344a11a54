import random
import ./helpers {
  Jams, all_arrangements, covers, crease, cut, no_jams, rail, small_machine, small_order,
}

fn first_impossible(tools: [Tool], marks: [Mark]) -> Mark? {
  for bank in split(tools) {
    var search = Search(bank.share_of(marks), 1_000_000)
    if search.find_impossible(bank) is some(mark) { return mark }
  }

  none
}

test "knives and wheels are planned apart unless they share a rail" {
  apart = rail(0, "WW", 10, 100) + rail(1, "KK", 10, 100) + rail(2, "W", 10, 100)
  expect split(apart).map(bank => bank.rails.map(rest => rest.next)) == [[2], [0, 4]]
  expect split(apart + rail(3, "KW", 10, 100)).map(bank => bank.rails.size) == [4]
}

test "close creases need a second rail" {
  marks = [crease(20), crease(25), crease(60)]
  expect first_impossible(rail(0, "WWW", 10, 100), marks) == crease(20)
  expect first_impossible(rail(0, "WW", 10, 100) + rail(1, "W", 10, 100), marks) is none
}

test "a tool is passed over if it would leave no room for a later mark" {
  expect first_impossible(rail(0, "KKW", 10, 100), [cut(30), crease(40)]) is none
}

test "a machine with no wheels can't crease" {
  expect first_impossible(rail(0, "KK", 10, 100), [cut(10), crease(40)]) == crease(40)
}

test "marks are refused only if no safe arrangement covers them" {
  var rng = random.new(1)
  possible = count_possible(edit rng, no_jams)
  expect 750 < possible < 2250  // Each answer is right in at least a quarter of the cases.
}

test "with jammed tools too, marks are refused only if the others can't cover them" {
  var rng = random.new(11)
  possible = count_possible(edit rng, :one_or_two)
  expect 300 < possible < 2250
}

// Compares the search with the model on 3,000 orders, and returns how many can be made.
fn count_possible(edit rng: random.Rng, jams: Jams) -> Int {
  var possible = 0
  for _ in 0..150 {
    tools = small_machine(edit rng, jams)
    arrangements = all_arrangements(tools)
    for _ in 0..20 {
      marks = small_order(edit rng)
      is_possible = arrangements.any(positions => covers(tools, positions, marks))
      expect (first_impossible(tools, marks) is none) == is_possible
      if is_possible { possible += 1 }
    }
  }

  possible
}

test "a jammed tool takes no mark, and its neighbors can't come near it or pass it" {
  var tools = rail(0, "KKK", 10, 100)
  tools[1] = tools[1].jammed_at(50)
  expect first_impossible(tools, [cut(40), cut(60)]) is none
  step = each(41, 50, 59)
  expect first_impossible(tools, [cut(step)]) == cut(step)
  expect first_impossible(tools, [cut(10), cut(30)]) == cut(10)
}
