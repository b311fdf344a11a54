// Cartons, plain sheets and strips of panels, and what strips.csv says of them.
import server/scenarios { CommandResult, read_file }
import ../main {
  expect_stopped, orders_csv, plain_machine, run_on, sizes, strips_header, with_program,
}

const mixed_order = orders_csv(
  "{sizes},panels_mm",
  "mix,1,400,201,150,\nmix,2,,,,80.2 + 200.2\nmix,1,,,,400\nmix,1,,,,70+70+90+110",
)

test "one order makes a carton, half-slotted boxes, a plain sheet and a wrap" with scenarios {
  with_program(() => {
    table_text = """
      file      order  tools_moved  travel_mm  longest_move_mm
      0001.slt  mix             13    10230.5           1356.0
      total                           10230.5
      """
    expect run_on(plain_machine(6, 7), mixed_order) == CommandResult { stdout: "{table_text}\n" }
  })
}

test "a machine without wheels runs plain sheets" with scenarios {
  with_program(() => {
    expect_stopped(
      run_on(plain_machine(4, 0), orders_csv("panels_mm", "lids,1,150+400")),
      1,
      "orders: line 2: order lids needs 1 creasing wheel, and the machine has 0",
    )

    lineup = orders_csv("panels_mm", "pads,3,600\n,,\nsheets,2,450\nsheets,1,700.5\n,,")
    table_text = """
      file      order   tools_moved  travel_mm  longest_move_mm
      0001.slt  pads              4     3400.0           1600.0
      0002.slt  sheets            4      449.5            200.0
      total                             3849.5
      """
    expect run_on(plain_machine(4, 0), lineup) == CommandResult { stdout: "{table_text}\n" }
  })
}

test "an order of panels is refused by its real widths and marks" with scenarios {
  (rows, reason) = each(
    (
      "wrap,1,,,,100+100+100+100\nwrap,1,400,200,150,",
      "needs 5 creasing wheels, and the machine has 4",
    ),
    ("wrap,3,,,,500", "needs 4 knives, and the machine has 3"),
    ("wrap,2,,,,450+450.1", "is wider than the ribbon"),
    ("wrap,1,400,200,150,\nwrap,1,,,,100+0.1+100", "has a panel of less than one machine step"),
    (
      "wrap,1,,,,100+20+20+100",
      "is too crowded: it has 3 lines from 980.0 mm to 1020.0 mm, and the machine has 2 rails",
    ),
  )

  with_program(() => {
    expect_stopped(
      run_on(plain_machine(3, 4), orders_csv("{sizes},panels_mm", rows)),
      1,
      "orders: line 2: order wrap {reason}",
    )
  })
}

test "strips.csv has the sizes that are made, and not those that were asked for" with scenarios {
  with_program(() => {
    expect run_on(plain_machine(6, 7), mixed_order).exit_code == 0
    expected = """
      1,mix,1,,174.0,525.0,100.5+150.0+100.5
      1,mix,2,,525.0,805.5,80.5+200.0
      1,mix,3,,805.5,1086.0,80.0+200.5
      1,mix,4,,1086.0,1486.0,400.0
      1,mix,5,,1486.0,1826.0,70.0+70.0+90.0+110.0
      """
    expect read_file("out/strips.csv") == "{strips_header}{expected}\n"
  })
}
