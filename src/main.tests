// These tests run the real main, and the real C decoder, on a simulated machine.
import ./helpers { machine_with, mixed_rail }
import ./legacy { Legacy, Setup }
import server/scenarios {
  CommandResult, check_all_or_nothing, check_concurrent, read_file, read_file_bytes, run_command,
  write_file,
}

const machine_json = `
  {"step_mm": 0.5, "ribbon": {"from_mm": 0, "to_mm": 1000}, "rails": [
    {"name": "top", "from_mm": 0, "to_mm": 1000, "spacing_mm": 50, "tools": [
      {"name": "K1", "kind": "knife"}, {"name": "W1", "kind": "wheel"},
      {"name": "W2", "kind": "wheel"}, {"name": "K2", "kind": "knife"},
      {"name": "K3", "kind": "knife", "from_mm": 900}]}]}
  `

fn with_program(scene: fn()) {
  lineup = orders_csv(sizes, "small,1,300,200,100\ntall,1,300,200,401")
  files: List<(Str, [u8])> = [("machine", machine_json), ("orders", lineup)]
  scenarios.run(main, autostart: false, files: files, scene)
}

fn mixed_machine(rail_count: Size) -> Text { machine_with(List.filled(rail_count, mixed_rail)) }

// A narrow machine with its knives on one rail, and any wheels on another.
fn plain_machine(knives: Size, wheels: Size, boards: [Str] = []) -> Text {
  (slitter, scorer) = ("K".repeat(knives), "W".repeat(wheels))
  listed: List<(Str, Int)> = [(slitter, 100), (scorer, 60)]
  machine_with(listed.filter(((pattern, _)) => not pattern.is_empty()), :narrow, boards)
}

fn board_machine() -> Text {
  b = `{"name": "B", "flap_mm": 1.5, "height_mm": 6}`
  c = `{"name": "C", "flap_mm": 2, "height_mm": 8}`
  plain_machine(3, 4, [b, c])
}

// The columns that give a carton's sizes.
const sizes = "length_mm,width_mm,height_mm"

// Returns a file of orders, with these columns after `order` and `across`.
fn orders_csv(columns: Str, rows: Str) -> Text { "order,across,{columns}\n{rows}\n" }

fn write_start(steps: [(Str, Int)]) {
  rows = steps.map(((tool, step)) => "0,{tool},{step}\n")
  write_file("start", "setup,tool,step\n{rows.join("")}")
}

fn run_on(machine: Str, lineup: Str, options: Str = "") -> CommandResult {
  write_file("machine", machine)
  write_file("orders", lineup)
  run_command("machine orders -o out {options}")
}

// The run succeeded, and its table begins with this row.
fn expect_made(found: CommandResult, row: Str) {
  expect found.exit_code == 0 and found.stderr == ""
  expect found.stdout.lines()[1] == row
}

// The run printed only this message, and saved nothing.
fn expect_stopped(found: CommandResult, exit_code: u8, message: Str) {
  expect found == CommandResult { exit_code, stderr: "slitter: {message}\n" }
  expect read_file_bytes("out/0001.slt") is none
}

fn saved(path: Str) -> List<u8> { read_file_bytes(path) else panic("the file wasn't saved") }

// Returns one tool's state and step in each setup.
fn history(path: Str, tool: Str) -> List<Text> {
  rows = (read_file(path) else panic("the file wasn't saved")).lines()
    .map(line => { line.split(',').map(cell => Text(cell)) })

  rows.filter(row => row[3] == tool).map(row => "{row[4]} {row[5]}")
}

test "the saved files decode to the orders, and their travel is reported" with scenarios {
  with_program(() => {
    table_text = """
      file      order  tools_moved  travel_mm  longest_move_mm
      0001.slt  small            4     1700.0            500.0
      0002.slt  tall             4      602.0            150.5
      total                            2302.0
      """
    expect run_command("machine orders -o out") == CommandResult { stdout: "{table_text}\n" }
    expect read_file("out/travel.csv")
      == "file,order,tools_moved,travel_mm,longest_move_mm\n0001.slt,small,4,1700.0,500.0\n0002.slt,tall,4,602.0,150.5\n"

    first = Legacy.decode([0, 100, 200, 300, 1800], saved("out/0001.slt"))
    expect first
      == Setup { positions: [700, 900, 1100, 1300, 1800], lowered: [true, true, true, true, false] }
    expect Legacy.decode(first.positions, saved("out/0002.slt")).positions
      == [399, 599, 1401, 1601, 1800]
  })
}

test "one impossible order stops the whole run" with scenarios {
  with_program(() => {
    write_file("orders", orders_csv(sizes, "small,1,300,200,100\nhuge,1,900,800,201"))
    expect_stopped(
      run_command("machine orders -o out"),
      1,
      "orders: line 3: order huge is wider than the ribbon",
    )
  })
}

test "bad input is reported with its file" with scenarios {
  with_program(() => {
    expect_stopped(run_command("missing orders -o out"), 2, "\"missing\": no such file or folder")
    write_file("orders", "order,across,{sizes}\n")
    expect_stopped(run_command("machine orders -o out"), 2, "orders: there are no orders")
    expect run_command("machine orders").exit_code == 2
  })
}

test "nothing is saved if the old decoder disagrees" with scenarios {
  Legacy.decode.answer_next(Setup { positions: [0; 5], lowered: [false; 5] })
  with_program(() => {
    expect run_command("machine orders -o out").exit_code == 4
    expect read_file_bytes("out/0001.slt") is none
  })
}

test "an earlier run's files are never overwritten" with scenarios {
  with_program(() => {
    expect run_command("machine orders -o out").exit_code == 0
    before = saved("out/0001.slt")
    write_file("orders", orders_csv(sizes, "other,1,300,200,200"))
    expect run_command("machine orders -o out") == CommandResult {
      exit_code: 3,
      stderr: "slitter: can't save the setups: \"out\": it already exists\n",
    }

    expect saved("out/0001.slt") == before
  })
}

test "whatever fails, all of the files are saved or none" with scenarios {
  with_program(() => check_all_or_nothing("machine orders -o out"))
}

test "two runs into one folder don't mix their files" with scenarios {
  with_program(() => {
    write_file("others", orders_csv(sizes, "other,1,300,200,200"))
    check_concurrent("machine orders -o out", "machine others -o out", busy: ["busy"])
  })
}

test "positions.csv lists every tool in every setup" with scenarios {
  with_program(() => {
    write_file("orders", orders_csv(sizes, "small,1,300,200,100"))
    expect run_command("machine orders -o out").exit_code == 0
    expected = """
      setup,order,rail,tool,state,step,position_mm
      0,,top,K1,parked,0,0.0
      0,,top,W1,parked,100,50.0
      0,,top,W2,parked,200,100.0
      0,,top,K2,parked,300,150.0
      0,,top,K3,parked,1800,900.0
      1,small,top,K1,cut,700,350.0
      1,small,top,W1,crease,900,450.0
      1,small,top,W2,crease,1100,550.0
      1,small,top,K2,cut,1300,650.0
      1,small,top,K3,parked,1800,900.0
      """
    expect read_file("out/positions.csv") == "{expected}\n"
  })
}

test "an order's name can't run as a formula in a spreadsheet" with scenarios {
  with_program(() => {
    write_file("orders", orders_csv(sizes, "=1+1,1,300,200,100"))
    expect run_command("machine orders -o out").exit_code == 0
    expect saved("out/positions.csv").contains("'=1+1")
      and saved("out/travel.csv").contains("'=1+1")
      and saved("out/strips.csv").contains("'=1+1")
  })
}

test "a run can start where an earlier one ended, or partway through it" with scenarios {
  (after, start): (Str, List<Step>) =
    each(("", [399, 599, 1401, 1601, 1800]), ("--after 1", [700, 900, 1100, 1300, 1800]))

  with_program(() => {
    expect run_command("machine orders -o first").exit_code == 0
    write_file("rush", orders_csv(sizes, "rush,1,300,300,100"))
    expect run_command("machine rush -o second --from first/positions.csv {after}").exit_code == 0
    expect Legacy.decode(start, saved("second/0001.slt")).positions == [600, 900, 1100, 1400, 1800]
  })
}

test "a start that can't be used is refused" with scenarios {
  with_program(() => {
    expect run_command("machine orders -o out --after 1").stderr.contains("--after needs --from")
    write_file("start", "setup,tool,step\n0,K1,0\n")
    expect_stopped(
      run_command("machine orders -o out --from start"),
      2,
      "start: \"W1\" has no position",
    )
  })
}

test "a start that isn't in the file is refused, and no other is used" with scenarios {
  with_program(() => {
    expect run_command("machine orders -o first").exit_code == 0
    expect_stopped(
      run_command("machine orders -o out --from first/positions.csv --after 3"),
      2,
      "first/positions.csv: the setup to start from isn't there",
    )
  })
}

test "an order in centimeters is refused, and made once it's corrected" with scenarios {
  with_program(() => {
    expect_stopped(
      run_on(mixed_machine(6), orders_csv(sizes, "shoes,3,40,30,20")),
      1,
      "orders: line 2: order shoes is too crowded: it has 7 lines from 1325.0 mm to 1425.0 mm, and the machine has 6 rails",
    )

    expect_made(
      run_on(mixed_machine(6), orders_csv(sizes, "shoes,3,400,300,200")),
      "0001.slt  shoes           16     5690.0            830.0",
    )
  })
}

test "a crowded stretch is found in the middle of a wide order" with scenarios {
  with_program(() => {
    sample = "sample,8,900,63,63\nsample,2,900,20,10\nsample,8,900,63,63"
    expect_stopped(
      run_on(mixed_machine(6), orders_csv(sizes, "wine,3,330,250,340\n{sample}")),
      1,
      "orders: line 3: order sample is too crowded: it has 7 lines from 1338.5 mm to 1420.0 mm, and the machine has 6 rails",
    )

    expect_stopped(
      run_on(
        mixed_machine(8),
        orders_csv(sizes, "tubes,10,900,50,50\ntubes,3,900,20,10\ntubes,10,900,50,50"),
      ),
      1,
      "orders: line 2: order tubes is too crowded: it has 9 lines from 1330.0 mm to 1425.0 mm, and the machine has 8 rails",
    )
  })
}

test "seven lines fit on six rails over exactly the spacing, and over no less" with scenarios {
  machine = machine_with([("KK", 110), ("K", 110), ("W", 110), ("W", 110), ("W", 110), ("W", 110)])
  with_program(() => {
    expect_stopped(
      run_on(machine, orders_csv(sizes, "pens,2,900,30,24.9")),
      1,
      "orders: line 2: order pens is too crowded: it has 7 lines from 1345.1 mm to 1454.9 mm, and the machine has 6 rails",
    )

    expect_made(
      run_on(machine, orders_csv(sizes, "pens,2,900,30,25")),
      "0001.slt  pens             7     9690.0           1440.0",
    )
  })
}

test "an order of many narrow strips is made" with scenarios {
  with_program(() => {
    expect_made(
      run_on(mixed_machine(6), orders_csv(sizes, "posts,18,900,63,63")),
      "0001.slt  posts           63    38192.0           1292.5",
    )
  })
}

const mixed_order = orders_csv(
  "{sizes},panels_mm",
  "mix,1,400,201,150,\nmix,2,,,,80.2 + 200.2\nmix,1,,,,400\nmix,1,,,,70+70+90+110",
)

test "one order makes a carton, half-slotted boxes, a plain sheet and a wrap" with scenarios {
  with_program(() => {
    table_text = """
      file      order  tools_moved  travel_mm  longest_move_mm
      0001.slt  mix             13    10230.5           1356.0
      total                           10230.5
      """
    expect run_on(plain_machine(6, 7), mixed_order) == CommandResult { stdout: "{table_text}\n" }
  })
}

test "a machine without wheels runs plain sheets" with scenarios {
  with_program(() => {
    expect_stopped(
      run_on(plain_machine(4, 0), orders_csv("panels_mm", "lids,1,150+400")),
      1,
      "orders: line 2: order lids needs 1 creasing wheel, and the machine has 0",
    )

    lineup = orders_csv("panels_mm", "pads,3,600\n,,\nsheets,2,450\nsheets,1,700.5\n,,")
    table_text = """
      file      order   tools_moved  travel_mm  longest_move_mm
      0001.slt  pads              4     3400.0           1600.0
      0002.slt  sheets            4      449.5            200.0
      total                             3849.5
      """
    expect run_on(plain_machine(4, 0), lineup) == CommandResult { stdout: "{table_text}\n" }
  })
}

test "an order of panels is refused by its real widths and lines" with scenarios {
  (rows, reason) = each(
    (
      "wrap,1,,,,100+100+100+100\nwrap,1,400,200,150,",
      "needs 5 creasing wheels, and the machine has 4",
    ),
    ("wrap,3,,,,500", "needs 4 knives, and the machine has 3"),
    ("wrap,2,,,,450+450.1", "is wider than the ribbon"),
    ("wrap,1,400,200,150,\nwrap,1,,,,100+0.1+100", "has a panel of less than one machine step"),
    (
      "wrap,1,,,,100+20+20+100",
      "is too crowded: it has 3 lines from 980.0 mm to 1020.0 mm, and the machine has 2 rails",
    ),
  )

  with_program(() => {
    expect_stopped(
      run_on(plain_machine(3, 4), orders_csv("{sizes},panels_mm", rows)),
      1,
      "orders: line 2: order wrap {reason}",
    )
  })
}

test "a row with both panels and sizes is refused with its line" with scenarios {
  with_program(() => {
    expect_stopped(
      run_on(
        plain_machine(3, 4),
        orders_csv("{sizes},panels_mm", "pads,2,,,,500\nwine,2,400,200,150,100+150+100"),
      ),
      2,
      "orders: line 3: a row needs either panels_mm, or all of length_mm, width_mm and height_mm",
    )
  })
}

test "during plain sheets, the raised wheels head for their next creases" with scenarios {
  with_program(() => {
    lineup = orders_csv("panels_mm", "pads,1,1000\nlids,1,200+800")
    expect run_on(plain_machine(2, 1), lineup).stdout.lines()[2].ends_with(" 0.0")
    expect saved("out/positions.csv").contains("\n1,pads,rail1,W1,parked,1400,700.0\n")
  })
}

const board_rows = """
  wine,2,400,200,150,,C
  pads,2,,,,500,B
  again,2,,,,102+158+102,C
  thin,2,200,400,150,,B
  bare,2,400,200,150,,
  """

const board_orders = orders_csv("{sizes},panels_mm,board", board_rows)

test "cartons get their board's allowances" with scenarios {
  with_program(() => {
    table_text = """
      file      order  tools_moved  travel_mm  longest_move_mm
      0001.slt  wine             7     6340.0           1162.0
      0002.slt  pads             2      276.0            138.0
      0003.slt  again            2      276.0            138.0
      0004.slt  thin             6       12.0              3.0
      0005.slt  bare             6       36.0              9.0
      total                            6940.0
      """
    expect run_on(board_machine(), board_orders) == CommandResult { stdout: "{table_text}\n" }
  })
}

test "a machine that lists no boards makes no allowance" with scenarios {
  with_program(() => {
    expect_made(
      run_on(plain_machine(3, 4), orders_csv("{sizes},board", "wine,2,400,200,150,C")),
      "0001.slt  wine             7     6340.0           1150.0",
    )
  })
}

test "allowances can make an order too wide" with scenarios {
  with_program(() => {
    lineup = orders_csv("{sizes},board", "fits,2,600,500,400,\nthick,2,600,500,400,C")
    expect_stopped(
      run_on(board_machine(), lineup),
      1,
      "orders: line 3: order thick is wider than the ribbon",
    )
  })
}

test "a second board in one order, or an unknown one, is refused with its line" with scenarios {
  (board, message) = each(
    ("B", "line 3: the rows of order pair must all name the same board, or all name none"),
    ("E", "line 3: the machine has no board E"),
  )

  with_program(() => {
    lineup = orders_csv("{sizes},panels_mm,board", "pair,1,400,200,150,,C\npair,1,,,,500,{board}")
    expect_stopped(run_on(board_machine(), lineup), 2, "orders: {message}")
  })
}

const strips_header = "setup,order,strip,board,from_mm,to_mm,panels_mm\n"

test "strips.csv has the sizes that are made, and not those that were asked for" with scenarios {
  with_program(() => {
    expect run_on(plain_machine(6, 7), mixed_order).exit_code == 0
    expected = """
      1,mix,1,,174.0,525.0,100.5+150.0+100.5
      1,mix,2,,525.0,805.5,80.5+200.0
      1,mix,3,,805.5,1086.0,80.0+200.5
      1,mix,4,,1086.0,1486.0,400.0
      1,mix,5,,1486.0,1826.0,70.0+70.0+90.0+110.0
      """
    expect read_file("out/strips.csv") == "{strips_header}{expected}\n"
  })
}

test "strips.csv numbers each setup's strips, and gives its board" with scenarios {
  with_program(() => {
    expect run_on(board_machine(), board_orders).exit_code == 0
    expected = """
      1,wine,1,C,638.0,1000.0,102.0+158.0+102.0
      1,wine,2,C,1000.0,1362.0,102.0+158.0+102.0
      2,pads,1,B,500.0,1000.0,500.0
      2,pads,2,B,1000.0,1500.0,500.0
      3,again,1,C,638.0,1000.0,102.0+158.0+102.0
      3,again,2,C,1000.0,1362.0,102.0+158.0+102.0
      4,thin,1,B,641.0,1000.0,101.5+156.0+101.5
      4,thin,2,B,1000.0,1359.0,101.5+156.0+101.5
      5,bare,1,,650.0,1000.0,100.0+150.0+100.0
      5,bare,2,,1000.0,1350.0,100.0+150.0+100.0
      """
    expect read_file("out/strips.csv") == "{strips_header}{expected}\n"
  })
}

test "strips.csv leaves out a board that's ignored" with scenarios {
  with_program(() => {
    expect run_on(
      plain_machine(3, 4),
      orders_csv("{sizes},panels_mm,board", "wine,1,400,200,150,,C"),
    ).exit_code == 0
    expect read_file("out/strips.csv")
      == "{strips_header}1,wine,1,,825.0,1175.0,100.0+150.0+100.0\n"
  })
}

test "a jammed knife is left alone for one run, and is used again in the next" with scenarios {
  with_program(() => {
    write_start([
      ("K1", 800),
      ("K2", 1800),
      ("K3", 2200),
      ("K4", 3300),
      ("W1", 600),
      ("W2", 1400),
      ("W3", 3000),
    ])

    jammed_table = """
      file      order  tools_moved  travel_mm  longest_move_mm
      0001.slt  pads             3      600.0            400.0
      total                             600.0
      """
    expect run_on(
      plain_machine(4, 3),
      orders_csv("panels_mm", "pads,2,500"),
      "--from start --jammed K4",
    ) == CommandResult { stdout: "{jammed_table}\n" }
    expect history("out/positions.csv", "K4") == ["jammed 3300", "jammed 3300"]
    expect history("out/positions.csv", "K3") == ["parked 2200", "cut 3000"]
    expect Legacy.decode([800, 1800, 2200, 3300, 600, 1400, 3000], saved("out/0001.slt")) == Setup {
      positions: [1000, 2000, 3000, 3300, 600, 1400, 3000],
      lowered: [true, true, true, false, false, false, false],
    }

    write_file("later", orders_csv("panels_mm", "trays,3,400"))
    repaired_table = """
      file      order  tools_moved  travel_mm  longest_move_mm
      0001.slt  trays            4      650.0            300.0
      total                             650.0
      """
    expect run_command("machine later -o repaired --from out/positions.csv")
      == CommandResult { stdout: "{repaired_table}\n" }
    expect history("repaired/positions.csv", "K4") == ["parked 3300", "cut 3200"]
  })
}

test "a knife and a wheel can both be jammed" with scenarios {
  with_program(() => {
    write_start([
      ("K1", 0),
      ("K2", 600),
      ("K3", 1200),
      ("K4", 1800),
      ("W1", 400),
      ("W2", 1000),
      ("W3", 3900),
    ])

    lineup =
      orders_csv("{sizes},panels_mm", "wine,1,400,200,150,\nwine,1,,,,600\nhalf,2,,,,150+400.5")
    table_text = """
      file      order  tools_moved  travel_mm  longest_move_mm
      0001.slt  wine             5     1775.0            575.0
      0002.slt  half             5      676.5            375.0
      total                            2451.5
      """
    expect run_on(plain_machine(4, 3), lineup, "--from start --jammed K1 --jammed W3")
      == CommandResult { stdout: "{table_text}\n" }
    expect history("out/positions.csv", "K1") == ["jammed 0", "jammed 0", "jammed 0"]
    expect history("out/positions.csv", "W3") == ["jammed 3900", "jammed 3900", "jammed 3900"]
  })
}

test "a jammed wheel isn't lowered, even though it stands on a crease" with scenarios {
  machine = machine_with([("KK", 100), ("F", 60), ("RR", 60)], :narrow)
  with_program(() => {
    write_start([("K1", 1600), ("K2", 2400), ("F1", 1850), ("R1", 200), ("R2", 600)])
    expect_made(
      run_on(machine, orders_csv(sizes, "wine,1,400,200,150"), "--from start --jammed F1"),
      "0001.slt  wine             4     1650.0            825.0",
    )

    expect Legacy.decode([1600, 2400, 1850, 200, 600], saved("out/0001.slt")) == Setup {
      positions: [1650, 2350, 1850, 1850, 2150],
      lowered: [true, true, false, true, true],
    }
  })
}

test "plain sheets run with every wheel jammed at home, and one named twice" with scenarios {
  with_program(() => {
    options = "--jammed W1 --jammed W2 --jammed W3 --jammed W2"
    expect_made(
      run_on(plain_machine(4, 3), orders_csv("panels_mm", "pads,3,450"), options),
      "0001.slt  pads             4     3400.0           1375.0",
    )

    expect history("out/positions.csv", "W2") == ["jammed 120", "jammed 120"]
  })
}

test "a tool is jammed where the setup that --after names has it" with scenarios {
  with_program(() => {
    expect run_on(plain_machine(3, 0), orders_csv("panels_mm", "a,2,700\nb,2,300")).exit_code == 0
    write_file("rest", orders_csv("panels_mm", "c,1,600"))
    options = "--from out/positions.csv --after 1 --jammed K3"
    expect run_command("machine rest -o second {options}").exit_code == 0
    expect history("second/positions.csv", "K3") == ["jammed 3400", "jammed 3400"]
  })
}

test "an order that needs a jammed tool is refused" with scenarios {
  (row, tool, message) = each(
    ("pads,3,450", "K1", "pads needs 4 knives, and the machine has 3 that aren't jammed"),
    (
      "wrap,1,200+300+200+300",
      "W1",
      "wrap needs 3 creasing wheels, and the machine has 2 that aren't jammed",
    ),
  )

  with_program(() => {
    found = run_on(plain_machine(4, 3), orders_csv("panels_mm", row), "--jammed {tool}")
    expect_stopped(found, 1, "orders: line 2: order {message}")
  })
}

test "an unknown jammed tool is refused by its name" with scenarios {
  name = each("k1", "K5", "rail0", "-K1", "Ké", "K1 ", `12" knife`)
  with_program(() => {
    expect_stopped(
      run_on(plain_machine(4, 3), orders_csv("panels_mm", "pads,2,500"), "--jammed '{name}'"),
      2,
      "--jammed {name}: the machine has no such tool",
    )
  })
}

test "naming a tool as jammed doesn't excuse an unsafe start" with scenarios {
  with_program(() => {
    write_start([("K1", 0), ("K2", 200), ("K3", 4001)])
    expect_stopped(
      run_on(
        plain_machine(3, 0),
        orders_csv("panels_mm", "pads,1,500"),
        "--from start --jammed K3",
      ),
      2,
      "start: \"K3\" is out of its reach, or too close to its left neighbor",
    )
  })
}

test "a capital or a no-break space in its heading doesn't lose the board" with scenarios {
  heading = each("Board", "board\u{a0}")
  with_program(() => {
    expect_made(
      run_on(board_machine(), orders_csv("{sizes},{heading}", "wine,2,400,200,150,C")),
      "0001.slt  wine             7     6340.0           1162.0",
    )

    expect saved("out/strips.csv").contains(",102.0+158.0+102.0\n")
  })
}

test "every heading may have capitals, and other columns are still ignored" with scenarios {
  headings = "ORDER,Across,Length_mm,Width_mm,Height_mm,Panels_MM,board\u{a0},Note,note"
  rows = "mix,1,400,200,150,,B,rush,\"see Sales, then ship\"\nmix,1,,,,100+200+100,B,,"
  with_program(() => {
    expect_made(
      run_on(board_machine(), "{headings}\n{rows}"),
      "0001.slt  mix              7     6278.5           1179.5",
    )
  })
}

test "two headings for the board are refused" with scenarios {
  with_program(() => {
    expect_stopped(
      run_on(board_machine(), orders_csv("{sizes},board,Board", "wine,2,400,200,150,B,C")),
      2,
      `orders: "two columns have the same name, on line 1"`,
    )
  })
}

test "ditto marks are refused, and don't swallow the next order" with scenarios {
  rows = "a,1,400,300,200,rush\nb,1,400,300,250,\"\nc,1,400,300,260,\""
  with_program(() => {
    expect_stopped(
      run_on(plain_machine(3, 4), orders_csv("{sizes},note", rows)),
      2,
      "orders: line 3: a cell has a line break in it, perhaps after a stray quote or a ditto mark",
    )
  })
}

const wine_order = orders_csv("{sizes},board", "wine,2,400,200,150,C")

// K2's position_mm has been corrected, but its step hasn't.
const corrected_start = """
  setup,tool,step,position_mm
  0,K1,1276,638.0
  0,K2,2000,900
  0,K3,2724,1362.0
  0,W1,1480,740.0
  0,W2,1796,898.0
  0,W3,2204,1102.0
  0,W4,2520,1260.0
  """

fn contradiction(tool: Str) -> Text {
  "{tool}'s position_mm must be empty, or a number whose nearest step is the one in its row"
}

test "a start whose position_mm was corrected, but not its step, is refused" with scenarios {
  with_program(() => {
    write_file("start", corrected_start)
    found = run_on(board_machine(), wine_order, "--from start")
    expect_stopped(found, 2, "start: {contradiction("K2")}")
  })
}

test "a start that was written before step_mm changed is refused" with scenarios {
  with_program(() => {
    write_file("machine", board_machine())
    write_file("orders", wine_order)
    expect run_command("machine orders -o first").exit_code == 0
    finer = board_machine().replace(`"step_mm": 0.5`, `"step_mm": 0.25`)
    found = run_on(finer, wine_order, "--from first/positions.csv")
    expect_stopped(found, 2, "first/positions.csv: {contradiction("K1")}")
  })
}

test "position_mm may be rounded or empty, and only the start's is compared" with scenarios {
  later = """
    1,K1,1276,638
    1,K2,1800,900.2
    1,K3,2724,
    1,W1,1480,739.75
    1,W2,1796,898.0
    1,W3,2204,1102.0
    1,W4,2520,1260.0
    """
  with_program(() => {
    write_file("start", "{corrected_start}\n{later}\n")
    expect_made(
      run_on(board_machine(), wine_order, "--from start"),
      "0001.slt  wine             1      100.0            100.0",
    )
  })
}

test "nothing moves between two crowded orders that are alike" with scenarios {
  with_program(() => {
    found = run_on(mixed_machine(6), orders_csv(sizes, "a,17,300,110,25\nb,17,300,110,25"))
    expect found.stdout.lines()[2] == "0002.slt  b                0        0.0              0.0"
  })
}

test "nothing moves when a crowded order is run again from its own end" with scenarios {
  with_program(() => {
    expect run_on(mixed_machine(6), orders_csv(sizes, "a,15,300,70,55")).exit_code == 0
    write_file("orders", orders_csv(sizes, "a,15,300,70,55\nb,15,300,70,55"))
    table_text = """
      file      order  tools_moved  travel_mm  longest_move_mm
      0001.slt  a                0        0.0              0.0
      0002.slt  b                0        0.0              0.0
      total                               0.0
      """
    expect run_command("machine orders -o again --from out/positions.csv")
      == CommandResult { stdout: "{table_text}\n" }
  })
}
