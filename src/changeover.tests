import ./helpers { rail }
import ./writer

const start: List<Step> = [0, 10, 20, 0]
const wanted: List<Mark> = [Mark { kind: :knife, step: 15 }, Mark { kind: :wheel, step: 40 }]

fn tools() -> List<Tool> { rail(0, "KWK", 10, 100) + rail(1, "K", 10, 100) }

// The pattern has a v for each lowered tool.
fn file_for(take positions: List<Step>, pattern: Str) -> List<u8> {
  writer.encode(start, Setup { positions, lowered: pattern.bytes.map(letter => letter == 'v') })
}

fn check(file: [u8]) -> Changeover { Changeover.checked(tools(), start, file, wanted) }

test "a right file passes, and its travel is measured" {
  changeover = check(file_for([15, 40, 50, 0], "vv--"))
  expect changeover.after.positions == [15, 40, 50, 0]
  expect changeover.travel() == Travel { tools_moved: 3, total: 75, longest: 30 }
}

test "a file with any wrong mark is refused" {
  (positions, pattern): (List<Step>, Str) = each(
    ([16, 40, 50, 0], "vv--"),   // A cut is one step off.
    ([15, 40, 50, 0], "v---"),   // A crease is missing.
    ([15, 40, 50, 0], "vvv-"),   // A parked knife is lowered.
    ([15, 40, 50, 15], "vv-v"),  // Two knives make one cut.
    ([15, 30, 40, 0], "v-v-"),   // A knife is on a crease.
  )

  expect check(file_for(positions, pattern)) fails Fault.wrong_marks
}

test "a file that parks a tool unsafely is refused" {
  expect check(file_for([15, 40, each(49, 30, 101), 0], "vv--")) fails Fault.misplaced("K0.2")
}

test "a file that the decoder rejects is refused" {
  expect check(file_for([15, 40, 50, 0], "vv--")[..20]) fails Fault.undecodable(
    "the file is damaged"
  )
}

test "a file that moves or lowers a jammed tool is refused" {
  var with_jam = tools()
  with_jam[3] = with_jam[3].jammed_at(0)
  marks = [Mark { kind: :knife, step: 0 }]
  expect Changeover.checked(with_jam, start, file_for(start, "v---"), marks).travel().total == 0
  expect Changeover.checked(with_jam, start, file_for(start, "---v"), marks) fails Fault.wrong_marks
  expect Changeover.checked(
    with_jam,
    start,
    file_for([0, 10, 20, 1], "v---"),
    marks,
  ) fails Fault.misplaced("K1.0")
}
