// These tests run the real main, and the real C decoder, on a simulated machine.
import ./helpers { machine_with, mixed_rail }
import server/scenarios {
  CommandResult, check_all_or_nothing, check_concurrent, read_file, read_file_bytes, run_command,
  write_file,
}

const machine_json = `
  {"step_mm": 0.5, "ribbon": {"from_mm": 0, "to_mm": 1000}, "rails": [
    {"name": "top", "from_mm": 0, "to_mm": 1000, "spacing_mm": 50, "tools": [
      {"name": "K1", "kind": "knife"}, {"name": "W1", "kind": "wheel"},
      {"name": "W2", "kind": "wheel"}, {"name": "K2", "kind": "knife"},
      {"name": "K3", "kind": "knife", "from_mm": 900}]}]}
  `

pub fn with_program(scene: fn()) {
  lineup = orders_csv(sizes, "small,1,300,200,100\ntall,1,300,200,401")
  files: List<(Str, [u8])> = [("machine", machine_json), ("orders", lineup)]
  scenarios.run(main, autostart: false, files: files, scene)
}

pub fn mixed_machine(rail_count: Size) -> Text { machine_with(List.filled(rail_count, mixed_rail)) }

// A narrow machine with its knives on one rail, and any wheels on another.
pub fn plain_machine(knives: Size, wheels: Size, boards: [Str] = []) -> Text {
  (slitter, scorer) = ("K".repeat(knives), "W".repeat(wheels))
  listed: List<(Str, Int)> = [(slitter, 100), (scorer, 60)]
  machine_with(listed.filter(((pattern, _)) => not pattern.is_empty()), :narrow, boards)
}

pub fn board_machine() -> Text {
  b = `{"name": "B", "flap_mm": 1.5, "height_mm": 6}`
  c = `{"name": "C", "flap_mm": 2, "height_mm": 8}`
  plain_machine(3, 4, [b, c])
}

// The columns that give a carton's sizes.
pub const sizes = "length_mm,width_mm,height_mm"

// Returns a file of orders, with these columns after `order` and `across`.
pub fn orders_csv(columns: Str, rows: Str) -> Text { "order,across,{columns}\n{rows}\n" }

pub fn write_start(steps: [(Str, Int)]) {
  rows = steps.map(((tool, step)) => "0,{tool},{step}\n")
  write_file("start", "setup,tool,step\n{rows.join("")}")
}

pub fn run_on(machine: Str, lineup: Str, options: Str = "") -> CommandResult {
  write_file("machine", machine)
  write_file("orders", lineup)
  run_command("machine orders -o out {options}")
}

// The run succeeded, and its table begins with this row.
pub fn expect_made(found: CommandResult, row: Str) {
  expect found.exit_code == 0 and found.stderr == ""
  expect found.stdout.lines()[1] == row
}

// The run printed only this message, and saved nothing.
pub fn expect_stopped(found: CommandResult, exit_code: u8, message: Str) {
  expect found == CommandResult { exit_code, stderr: "slitter: {message}\n" }
  expect read_file_bytes("out/0001.slt") is none
}

pub fn saved(path: Str) -> List<u8> { read_file_bytes(path) else panic("the file wasn't saved") }

// Returns one tool's state and step in each setup.
pub fn history(path: Str, tool: Str) -> List<Text> {
  rows = (read_file(path) else panic("the file wasn't saved")).lines()
    .map(line => { line.split(',').map(cell => Text(cell)) })

  rows.filter(row => row[3] == tool).map(row => "{row[4]} {row[5]}")
}

test "bad input is reported with its file" with scenarios {
  with_program(() => {
    expect_stopped(run_command("missing orders -o out"), 2, "\"missing\": no such file or folder")
    write_file("orders", "order,across,{sizes}\n")
    expect_stopped(run_command("machine orders -o out"), 2, "orders: there are no orders")
    expect run_command("machine orders").exit_code == 2
  })
}

test "an order in centimeters is refused, and made once it's corrected" with scenarios {
  with_program(() => {
    expect_stopped(
      run_on(mixed_machine(6), orders_csv(sizes, "shoes,3,40,30,20")),
      1,
      "orders: line 2: order shoes is too crowded: it has 7 lines from 1325.0 mm to 1425.0 mm, and the machine has 6 rails",
    )

    expect_made(
      run_on(mixed_machine(6), orders_csv(sizes, "shoes,3,400,300,200")),
      "0001.slt  shoes           16     5690.0            830.0",
    )
  })
}

test "a crowded stretch is found in the middle of a wide order" with scenarios {
  with_program(() => {
    sample = "sample,8,900,63,63\nsample,2,900,20,10\nsample,8,900,63,63"
    expect_stopped(
      run_on(mixed_machine(6), orders_csv(sizes, "wine,3,330,250,340\n{sample}")),
      1,
      "orders: line 3: order sample is too crowded: it has 7 lines from 1338.5 mm to 1420.0 mm, and the machine has 6 rails",
    )

    expect_stopped(
      run_on(
        mixed_machine(8),
        orders_csv(sizes, "tubes,10,900,50,50\ntubes,3,900,20,10\ntubes,10,900,50,50"),
      ),
      1,
      "orders: line 2: order tubes is too crowded: it has 9 lines from 1330.0 mm to 1425.0 mm, and the machine has 8 rails",
    )
  })
}

test "seven lines fit on six rails over exactly the spacing, and over no less" with scenarios {
  machine = machine_with([("KK", 110), ("K", 110), ("W", 110), ("W", 110), ("W", 110), ("W", 110)])
  with_program(() => {
    expect_stopped(
      run_on(machine, orders_csv(sizes, "pens,2,900,30,24.9")),
      1,
      "orders: line 2: order pens is too crowded: it has 7 lines from 1345.1 mm to 1454.9 mm, and the machine has 6 rails",
    )

    expect_made(
      run_on(machine, orders_csv(sizes, "pens,2,900,30,25")),
      "0001.slt  pens             7     9690.0           1440.0",
    )
  })
}

test "an order of many narrow strips is made" with scenarios {
  with_program(() => {
    expect_made(
      run_on(mixed_machine(6), orders_csv(sizes, "posts,18,900,63,63")),
      "0001.slt  posts           63    38192.0           1292.5",
    )
  })
}

const mixed_order = orders_csv(
  "{sizes},panels_mm",
  "mix,1,400,201,150,\nmix,2,,,,80.2 + 200.2\nmix,1,,,,400\nmix,1,,,,70+70+90+110",
)

test "one order makes a carton, half-slotted boxes, a plain sheet and a wrap" with scenarios {
  with_program(() => {
    table_text = """
      file      order  tools_moved  travel_mm  longest_move_mm
      0001.slt  mix             13    10230.5           1356.0
      total                           10230.5
      """
    expect run_on(plain_machine(6, 7), mixed_order) == CommandResult { stdout: "{table_text}\n" }
  })
}

test "a machine without wheels runs plain sheets" with scenarios {
  with_program(() => {
    expect_stopped(
      run_on(plain_machine(4, 0), orders_csv("panels_mm", "lids,1,150+400")),
      1,
      "orders: line 2: order lids needs 1 creasing wheel, and the machine has 0",
    )

    lineup = orders_csv("panels_mm", "pads,3,600\n,,\nsheets,2,450\nsheets,1,700.5\n,,")
    table_text = """
      file      order   tools_moved  travel_mm  longest_move_mm
      0001.slt  pads              4     3400.0           1600.0
      0002.slt  sheets            4      449.5            200.0
      total                             3849.5
      """
    expect run_on(plain_machine(4, 0), lineup) == CommandResult { stdout: "{table_text}\n" }
  })
}

test "an order of panels is refused by its real widths and lines" with scenarios {
  (rows, reason) = each(
    (
      "wrap,1,,,,100+100+100+100\nwrap,1,400,200,150,",
      "needs 5 creasing wheels, and the machine has 4",
    ),
    ("wrap,3,,,,500", "needs 4 knives, and the machine has 3"),
    ("wrap,2,,,,450+450.1", "is wider than the ribbon"),
    ("wrap,1,400,200,150,\nwrap,1,,,,100+0.1+100", "has a panel of less than one machine step"),
    (
      "wrap,1,,,,100+20+20+100",
      "is too crowded: it has 3 lines from 980.0 mm to 1020.0 mm, and the machine has 2 rails",
    ),
  )

  with_program(() => {
    expect_stopped(
      run_on(plain_machine(3, 4), orders_csv("{sizes},panels_mm", rows)),
      1,
      "orders: line 2: order wrap {reason}",
    )
  })
}

test "a row with both panels and sizes is refused with its line" with scenarios {
  with_program(() => {
    expect_stopped(
      run_on(
        plain_machine(3, 4),
        orders_csv("{sizes},panels_mm", "pads,2,,,,500\nwine,2,400,200,150,100+150+100"),
      ),
      2,
      "orders: line 3: a row needs either panels_mm, or all of length_mm, width_mm and height_mm",
    )
  })
}

test "during plain sheets, the raised wheels head for their next creases" with scenarios {
  with_program(() => {
    lineup = orders_csv("panels_mm", "pads,1,1000\nlids,1,200+800")
    expect run_on(plain_machine(2, 1), lineup).stdout.lines()[2].ends_with(" 0.0")
    expect saved("out/positions.csv").contains("\n1,pads,rail1,W1,parked,1400,700.0\n")
  })
}

const board_rows = """
  wine,2,400,200,150,,C
  pads,2,,,,500,B
  again,2,,,,102+158+102,C
  thin,2,200,400,150,,B
  bare,2,400,200,150,,
  """

const board_orders = orders_csv("{sizes},panels_mm,board", board_rows)

test "cartons get their board's allowances" with scenarios {
  with_program(() => {
    table_text = """
      file      order  tools_moved  travel_mm  longest_move_mm
      0001.slt  wine             7     6340.0           1162.0
      0002.slt  pads             2      276.0            138.0
      0003.slt  again            2      276.0            138.0
      0004.slt  thin             6       12.0              3.0
      0005.slt  bare             6       36.0              9.0
      total                            6940.0
      """
    expect run_on(board_machine(), board_orders) == CommandResult { stdout: "{table_text}\n" }
  })
}

test "a machine that lists no boards makes no allowance" with scenarios {
  with_program(() => {
    expect_made(
      run_on(plain_machine(3, 4), orders_csv("{sizes},board", "wine,2,400,200,150,C")),
      "0001.slt  wine             7     6340.0           1150.0",
    )
  })
}

test "allowances can make an order too wide" with scenarios {
  with_program(() => {
    lineup = orders_csv("{sizes},board", "fits,2,600,500,400,\nthick,2,600,500,400,C")
    expect_stopped(
      run_on(board_machine(), lineup),
      1,
      "orders: line 3: order thick is wider than the ribbon",
    )
  })
}

test "a second board in one order, or an unknown one, is refused with its line" with scenarios {
  (board, message) = each(
    ("B", "line 3: the rows of order pair must all name the same board, or all name none"),
    ("E", "line 3: the machine has no board E"),
  )

  with_program(() => {
    lineup = orders_csv("{sizes},panels_mm,board", "pair,1,400,200,150,,C\npair,1,,,,500,{board}")
    expect_stopped(run_on(board_machine(), lineup), 2, "orders: {message}")
  })
}

pub const strips_header = "setup,order,strip,board,from_mm,to_mm,panels_mm\n"

test "strips.csv has the sizes that are made, and not those that were asked for" with scenarios {
  with_program(() => {
    expect run_on(plain_machine(6, 7), mixed_order).exit_code == 0
    expected = """
      1,mix,1,,174.0,525.0,100.5+150.0+100.5
      1,mix,2,,525.0,805.5,80.5+200.0
      1,mix,3,,805.5,1086.0,80.0+200.5
      1,mix,4,,1086.0,1486.0,400.0
      1,mix,5,,1486.0,1826.0,70.0+70.0+90.0+110.0
      """
    expect read_file("out/strips.csv") == "{strips_header}{expected}\n"
  })
}

test "strips.csv numbers each setup's strips, and gives its board" with scenarios {
  with_program(() => {
    expect run_on(board_machine(), board_orders).exit_code == 0
    expected = """
      1,wine,1,C,638.0,1000.0,102.0+158.0+102.0
      1,wine,2,C,1000.0,1362.0,102.0+158.0+102.0
      2,pads,1,B,500.0,1000.0,500.0
      2,pads,2,B,1000.0,1500.0,500.0
      3,again,1,C,638.0,1000.0,102.0+158.0+102.0
      3,again,2,C,1000.0,1362.0,102.0+158.0+102.0
      4,thin,1,B,641.0,1000.0,101.5+156.0+101.5
      4,thin,2,B,1000.0,1359.0,101.5+156.0+101.5
      5,bare,1,,650.0,1000.0,100.0+150.0+100.0
      5,bare,2,,1000.0,1350.0,100.0+150.0+100.0
      """
    expect read_file("out/strips.csv") == "{strips_header}{expected}\n"
  })
}

test "strips.csv leaves out a board that's ignored" with scenarios {
  with_program(() => {
    expect run_on(
      plain_machine(3, 4),
      orders_csv("{sizes},panels_mm,board", "wine,1,400,200,150,,C"),
    ).exit_code == 0
    expect read_file("out/strips.csv")
      == "{strips_header}1,wine,1,,825.0,1175.0,100.0+150.0+100.0\n"
  })
}

test "a capital or a no-break space in its heading doesn't lose the board" with scenarios {
  heading = each("Board", "board\u{a0}")
  with_program(() => {
    expect_made(
      run_on(board_machine(), orders_csv("{sizes},{heading}", "wine,2,400,200,150,C")),
      "0001.slt  wine             7     6340.0           1162.0",
    )

    expect saved("out/strips.csv").contains(",102.0+158.0+102.0\n")
  })
}

test "every heading may have capitals, and other columns are still ignored" with scenarios {
  headings = "ORDER,Across,Length_mm,Width_mm,Height_mm,Panels_MM,board\u{a0},Note,note"
  rows = "mix,1,400,200,150,,B,rush,\"see Sales, then ship\"\nmix,1,,,,100+200+100,B,,"
  with_program(() => {
    expect_made(
      run_on(board_machine(), "{headings}\n{rows}"),
      "0001.slt  mix              7     6278.5           1179.5",
    )
  })
}

test "two headings for the board are refused" with scenarios {
  with_program(() => {
    expect_stopped(
      run_on(board_machine(), orders_csv("{sizes},board,Board", "wine,2,400,200,150,B,C")),
      2,
      `orders: "two columns have the same name, on line 1"`,
    )
  })
}

test "ditto marks are refused, and don't swallow the next order" with scenarios {
  rows = "a,1,400,300,200,rush\nb,1,400,300,250,\"\nc,1,400,300,260,\""
  with_program(() => {
    expect_stopped(
      run_on(plain_machine(3, 4), orders_csv("{sizes},note", rows)),
      2,
      "orders: line 3: a cell has a line break in it, perhaps after a stray quote or a ditto mark",
    )
  })
}

test "nothing moves between two crowded orders that are alike" with scenarios {
  with_program(() => {
    found = run_on(mixed_machine(6), orders_csv(sizes, "a,17,300,110,25\nb,17,300,110,25"))
    expect found.stdout.lines()[2] == "0002.slt  b                0        0.0              0.0"
  })
}

test "nothing moves when a crowded order is run again from its own end" with scenarios {
  with_program(() => {
    expect run_on(mixed_machine(6), orders_csv(sizes, "a,15,300,70,55")).exit_code == 0
    write_file("orders", orders_csv(sizes, "a,15,300,70,55\nb,15,300,70,55"))
    table_text = """
      file      order  tools_moved  travel_mm  longest_move_mm
      0001.slt  a                0        0.0              0.0
      0002.slt  b                0        0.0              0.0
      total                               0.0
      """
    expect run_command("machine orders -o again --from out/positions.csv")
      == CommandResult { stdout: "{table_text}\n" }
  })
}
