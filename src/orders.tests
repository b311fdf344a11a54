import csv
import random
import ./spreadsheet { LineBreak }

const header = "order,across,length_mm,width_mm,height_mm\n"

test "rows with one name run side by side" {
  orders = parse("{header}A,2,400,300,250.5\nA, 1, 200, 100, 50\n\nB,1,200,100,50\n")
  large = Carton { length: 400, width: 300, height: 250.5 }
  small = Carton { length: 200, width: 100, height: 50 }
  expect orders.map(order => (order.name, order.line, order.strip_count()))
    == [("A", 2, 3), ("B", 5, 1)]
  expect orders[0].strips() == [:carton(large), :carton(large), :carton(small)]
}

test "columns may be in any order, and others are ignored" {
  orders = parse("height_mm,customer,width_mm,length_mm,across,order\r\n1,Ann,2,3,1,A\r\n")
  expect orders[0].strips() == [:carton(Carton { length: 3, width: 2, height: 1 })]
}

test "an order's rows have to be together" {
  expect parse("{header}A,1,2,2,2\nB,1,2,2,2\nA,1,2,2,2\n") fails Problem.split_order("A", 4)
}

expect parse(header) fails Problem.no_orders
expect parse("") fails Problem.no_orders

test "a wrong cell is reported with its line and column" {
  (row, wrong) = each(
    ("A,0,2,2,2", "across"),
    ("A,1.5,2,2,2", "across"),
    ("A,1,0,2,2", "length_mm"),
    ("A,1,2,-2,2", "width_mm"),
    ("A,1,2,2,tall", "height_mm"),
    ("A,1,2,2,1000001", "height_mm"),
    (",1,2,2,2", "order"),
  )

  _ = parse("{header}{row}\n") catch csv.RecordError(e) {
    expect e.column == wrong and e.line == 2
    return
  }

  expect false
}

type Job = wine | fruit | books  // With only three, rows often name the same one.

// The proofs start from what `parse` returns, so they wouldn't notice a row that it lost or moved.
test "each row lands in its own order, in the sheet's sequence" (
  rows: List<(Job, Across, Carton)>,
) {
  var text = Text(header)
  for (job, across, carton) in rows {
    text.add("{job.name},{across},{carton.length},{carton.width},{carton.height}\n")
  }

  starts = List.filled_by(rows.size, at => at).filter(at => at == 0 or rows[at].0 != rows[at - 1].0)
  if rows.is_empty() {
    expect parse(text) fails Problem.no_orders
  } else if starts.first_where(at => rows[..at].any(row => row.0 == rows[at].0)) is some(again) {
    _ = parse(text) catch Problem(e) {
      expect e == :split_order(rows[again].0.name, again + 2)
      return
    }

    expect false
  } else {
    expect parse(text) == starts.map(at => Order {
      name: rows[at].0.name,
      line: at + 2,
      rows: rows.filter(row => row.0 == rows[at].0).map(row => (Strip.carton(row.2), row.1)),
    })
  }
}

// Pasting from a web page or an e-mail often brings one along.
test "a no-break space after its name doesn't split an order in two" {
  orders = parse("{header}wine,2,330,250,340\nwine\u{a0},1,330,250,340\n")
  expect orders.map(order => (order.name, order.strip_count())) == [("wine", 3)]
}

// Each of these shows as "café 12" in a spreadsheet.
const lookalikes: List<Text> = [
  "caf\u{e9} 12",
  "cafe\u{301} 12",
  "caf\u{e9}\u{a0}12",
  "caf\u{e9}  12",
  "\u{3000}caf\u{e9} 12\u{202f}",
  "\u{feff}caf\u{e9} 12\u{200b}",
  "\u{200e}cafe\u{ad}\u{301} 12",
]

test "names that look the same are one order, under its first spelling" {
  (first, second) = (each(lookalikes), each(lookalikes))
  orders = parse("{header}\"{first}\",2,2,2,2\n\"{second}\",1,2,2,2\n")
  expect orders.map(order => (order.name, order.strip_count())) == [(first, 3)]
  expect parse(
    "{header}\"{first}\",2,2,2,2\nB,1,2,2,2\n\"{second}\",1,2,2,2\n"
  ) fails Problem.split_order(_, _)
}

test "names that look different are different orders" {
  other = each("cafe 12", "Caf\u{e9} 12", "caf\u{e9}12", "caf\u{e9} 1\u{b2}", "caf\u{e9} 012")
  expect parse("{header}{each(lookalikes[..5])},1,2,2,2\n{other},1,2,2,2\n").size == 2
}

test "a blank row is skipped wherever it is, and still counts as a line" {
  blank = each(",,,,", " , ,\t,,", "   ", ",,", ",,,,,,, ", `""," "`, "\u{a0},,,,")
  end = each("\n", "\r\n")
  rows = [blank, header.trim(), blank, "A,1,2,2,2", blank, "A,2,2,2,2", "B,1,2,2,2", blank]
  orders = parse(each("", "\u{feff}") + rows.join(end) + each("", end))
  expect orders.map(order => (order.name, order.line, order.strip_count()))
    == [("A", 4, 3), ("B", 7, 1)]
}

expect parse("{header},,,,\n") fails Problem.no_orders
expect parse("{header}\" \n\",,,,\nA,1,2,2,2\n")[0].line == 4

test "a row that isn't blank is never skipped" {
  expect parse("note,{header}late,,,,,\n") fails csv.RecordError { line: 2, .. }
  expect parse("{header},,\nA,1\n") fails csv.ParseError { line: 3, kind: :wrong_cell_count }
  expect parse("{header}A,1,2,2,2\n,\"\n") fails csv.ParseError { kind: :unclosed_quote, .. }
}

test "a line of commas inside a name isn't a blank row" {
  expect parse("{header}\"A\r\n,,\r\nB\",1,2,2,2\n") fails LineBreak { line: 2 }
}

test "a line break is refused in a known heading or column too, after any fault above it" {
  expect parse("\n,,\norder,\"across\n\",panels_mm\nA,1,600\n") fails LineBreak { line: 3 }
  expect parse("{header}\n\"A\n\",1,2,2,2\n") fails LineBreak { line: 3 }
  expect parse("{header}A,1,2,2,\"2\n\"\n") fails LineBreak { line: 2 }
  expect parse("{header}A,1,2,2,\n\"B\n\",1,2,2,2\n") fails Problem.wrong_sizes(2)
}

test "a row's line break is reported before its other faults, unless bad CSV comes first" {
  end = each("\n", "\r\n")
  above = "{header.trim()}{end}A,1,2,2,2{end}"
  expect parse("{above}B,1,2,2,2,\"x{end}y\"") fails LineBreak { line: 3 }
  expect parse("{above}\"B{end}C\"x,1,2,2,2") fails LineBreak { line: 3 }
  expect parse("{above}\"B\"x,1,2,2,\"2{end}\"") fails csv.ParseError { line: 3, .. }
  expect parse("{above}B,1{end}\"C{end}\",1,2,2,2") fails csv.ParseError { line: 3, .. }
}

const full_header = "order,across,length_mm,width_mm,height_mm,panels_mm\n"

test "an order may mix cartons and panels" {
  rows = "A,1,4,3,2, \nA,2,,,,150+400.5\nA,1, , , , 1 + 2\u{a0}+3 \nA,1,,,,600\n"
  expect parse(full_header + rows)[0].rows == [
    (:carton(Carton { length: 4, width: 3, height: 2 }), 1),
    (:panels([150, 400.5]), 2),
    (:panels([1, 2, 3]), 1),
    (:panels([600]), 1),
  ]
}

test "a column that's left out counts as empty" {
  expect parse("order, across, panels_mm\nA, 2, 600\n")[0].rows == [(:panels([600]), 2)]
  expect parse("order,across,length_mm,width_mm\nA,1,3,2\n") fails Problem.wrong_sizes(2)
  expect parse("order,across\nA,1\n") fails Problem.wrong_sizes(2)
}

test "a row gives either panels or all three sizes" {
  sizes: List<Text> = [each("", "4"), each("", "3"), each("", "2"), each("", "1+1")]
  text = "{full_header}A,1,,,,5\nA,1,{sizes.join(",")}\n"
  if sizes == ["4", "3", "2", ""] or sizes == ["", "", "", "1+1"] {
    expect parse(text)[0].rows.size == 2
  } else {
    expect parse(text) fails Problem.wrong_sizes(3)
  }
}

test "an empty or zero panel is refused" {
  panels = each("+", "+150", "150+", "150++400", "150+ +400", "0", "150+0.0", "150 400")
  expect parse("{full_header}A,1,,,,{panels}\n") fails Problem.bad_panel(2)
}

test "a panel is a length like any other" {
  size = each(
    "007",
    ".5",
    "5.",
    "1e2",
    "1E2",
    "15E-1",
    "1.0000000",
    "1.0000001",
    "1000000",
    "1000001",
    "-1",
    "5mm",
  )
  as_panel = "{full_header}A,1,,,,1+{size}\n"
  as_height = parse("{header}A,1,1,1,{size}\n") catch csv.RecordError(_) {
    expect parse(as_panel) fails Problem.bad_panel(2)
    return
  }

  [:carton(carton)] = as_height[0].strips() else panic("the row is a carton")
  expect parse(as_panel)[0].strips() == [:panels([1, carton.height])]
}

test "any panels are read as they were written" (lengths: Panels, across: Across) {
  cell = lengths.map(length => "{length}").join(each("+", " + "))
  expect parse("{full_header}A,{across},,,,{cell}\n")[0].rows == [(:panels(lengths), across)]
}

const stock: List<Board> = [
  Board { name: "B", flap_mm: 0, height_mm: 0 },
  Board { name: "C", flap_mm: 2, height_mm: 8 },
  Board { name: "c", flap_mm: 2, height_mm: 8 },
]

// Each row is an order's name and its board.
fn boards_of(rows: [Str], boards: [Board] = stock) -> List<Board?> {
  lines = rows.map(row => "{row},1,100\n").join("")
  parse("order,board,across,panels_mm\n{lines}", boards).map(order => order.board)
}

test "each order has the board that its rows name, or none" {
  expect boards_of(["A,C", "A, C\u{a0}", "B,", "B,\u{a0}", "C,c", "D,B"])
    == [stock[1], none, stock[2], stock[0]]
  expect parse("{header}A,1,2,2,2\n", stock)[0].board is none
}

test "the first row whose board differs from its order's is refused" {
  (first, other) = (each("", "B", "C", "c"), each("", "B", "C", "c"))
  if first == other { return }
  expect boards_of(["A,{first}", "A,{first}", "A,{other}", "A,E"]) fails Problem.mixed_boards(
    "A",
    4,
  )
}

test "the first row that names an unknown board is refused" {
  expect boards_of(["A,b", "A,C"]) fails Problem.unknown_board("b", 2)
  expect boards_of(["A,C", "A,E", "A,B"]) fails Problem.unknown_board("E", 3)
}

test "if the machine lists no boards, the column is ignored" {
  expect boards_of(["A,C", "A,E", "A,"], []) == [none]
}

const known_headings: List<Text> = [
  "order", "across", "length_mm", "width_mm", "height_mm", "panels_mm", "board",
]

const unseen: List<Text> = ["", "", " ", "\t", "\u{a0}", "\u{3000} ", "\u{200b}", "\u{feff}"]

// Returns the heading with any of its letters in capitals, and with what doesn't show around it.
fn respelled(edit rng: random.Rng, heading: Str) -> Text {
  var text = copy unseen[rng.below(unseen.size)]
  for at in 0..heading.size {
    letter = heading[at..at + 1]
    text.add(if rng.below(3) == 0 { letter.upper_ascii() } else { letter })
    if rng.below(20) == 0 { text.add("\u{ad}") }
  }

  text + unseen[rng.below(unseen.size)]
}

// Every column changes what these rows make, and the last two are ignored.
fn under(headings: [Text]) -> Text {
  "{headings.join(",")},Note,note\nA,2,400,200,150,,C,x,y\nB,3,,,,150+400,B,x,y\n"
}

test "capitals in a heading, or spaces around it, never change the orders" (seed: u32) {
  var rng = random.new(seed)
  expect known_headings == csv.column_names<Row>()
  headings = known_headings.map(heading => respelled(edit rng, heading))
  expect parse(under(headings), stock) == parse(under(known_headings), stock)
}

test "two headings for one known column are refused, with the header's line" (seed: u32) {
  var rng = random.new(seed)
  var headings = known_headings + [known_headings[rng.below(known_headings.size)]]
  rng.shuffle(edit headings)
  text = ",,\n\n" + headings.map(heading => respelled(edit rng, heading)).join(",")
  expect parse(text, stock) fails csv.ParseError { line: 3, kind: :duplicate_column }
}

// What someone might type in a column that's ignored. A ditto mark opens a quoted cell.
table Note  | cell: Str         | ends_on_its_line: Bool {
  empty     | ""                | true
  word      | "rush"            | true
  quoted    | `"12"", or less"` | true
  ditto     | `"`               | false
  two_lines | "\"call\nAnn\""   | false
  windows   | "\"call\r\nAnn\"" | false
  old_mac   | "\"call\rAnn\""   | false
}

type Notes = List<Note> where it.size >= 2

// The first note is the column's heading.
test "every row typed is an order, or the first that runs past its line is refused" (notes: Notes) {
  (is_first_column, end) = (each(true, false), each("\n", "\r\n"))
  lines = List.filled_by(notes.size, at => {
    rest = if at == 0 { "order,across,panels_mm" } else { "o{at},1,600" }
    if is_first_column { "{notes[at].cell},{rest}" } else { "{rest},{notes[at].cell}" }
  })

  broken = notes.find_where(note => not note.ends_on_its_line)
  orders = parse(lines.join(end)) catch e {
    line = 1 + (broken else panic("a sheet with no line break in a cell was refused"))
    expect "{e}".starts_with("line {line}:") or "{e}".ends_with(" line {line}")
    return
  }

  expect broken is none
  expect orders.map(order => order.name) == List.filled_by(notes.size - 1, at => "o{at + 1}")
}
