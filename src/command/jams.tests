// Runs with --jammed.
import server/scenarios { CommandResult, run_command, write_file }
import ../helpers { machine_with }
import ../legacy { Legacy, Setup }
import ../main {
  expect_made, expect_stopped, history, orders_csv, plain_machine, run_on, saved, sizes,
  with_program, write_start,
}

test "a jammed knife is left alone for one run, and is used again in the next" with scenarios {
  with_program(() => {
    write_start([
      ("K1", 800),
      ("K2", 1800),
      ("K3", 2200),
      ("K4", 3300),
      ("W1", 600),
      ("W2", 1400),
      ("W3", 3000),
    ])

    jammed_table = """
      file      order  tools_moved  travel_mm  longest_move_mm
      0001.slt  pads             3      600.0            400.0
      total                             600.0
      """
    expect run_on(
      plain_machine(4, 3),
      orders_csv("panels_mm", "pads,2,500"),
      "--from start --jammed K4",
    ) == CommandResult { stdout: "{jammed_table}\n" }
    expect history("out/positions.csv", "K4") == ["jammed 3300", "jammed 3300"]
    expect history("out/positions.csv", "K3") == ["parked 2200", "cut 3000"]
    expect Legacy.decode([800, 1800, 2200, 3300, 600, 1400, 3000], saved("out/0001.slt")) == Setup {
      positions: [1000, 2000, 3000, 3300, 600, 1400, 3000],
      lowered: [true, true, true, false, false, false, false],
    }

    write_file("later", orders_csv("panels_mm", "trays,3,400"))
    repaired_table = """
      file      order  tools_moved  travel_mm  longest_move_mm
      0001.slt  trays            4      650.0            300.0
      total                             650.0
      """
    expect run_command("machine later -o repaired --from out/positions.csv")
      == CommandResult { stdout: "{repaired_table}\n" }
    expect history("repaired/positions.csv", "K4") == ["parked 3300", "cut 3200"]
  })
}

test "a knife and a wheel can both be jammed" with scenarios {
  with_program(() => {
    write_start([
      ("K1", 0),
      ("K2", 600),
      ("K3", 1200),
      ("K4", 1800),
      ("W1", 400),
      ("W2", 1000),
      ("W3", 3900),
    ])

    lineup =
      orders_csv("{sizes},panels_mm", "wine,1,400,200,150,\nwine,1,,,,600\nhalf,2,,,,150+400.5")
    table_text = """
      file      order  tools_moved  travel_mm  longest_move_mm
      0001.slt  wine             5     1775.0            575.0
      0002.slt  half             5      676.5            375.0
      total                            2451.5
      """
    expect run_on(plain_machine(4, 3), lineup, "--from start --jammed K1 --jammed W3")
      == CommandResult { stdout: "{table_text}\n" }
    expect history("out/positions.csv", "K1") == ["jammed 0", "jammed 0", "jammed 0"]
    expect history("out/positions.csv", "W3") == ["jammed 3900", "jammed 3900", "jammed 3900"]
  })
}

test "a jammed wheel isn't lowered, even though it stands on a crease" with scenarios {
  machine = machine_with([("KK", 100), ("F", 60), ("RR", 60)], :narrow)
  with_program(() => {
    write_start([("K1", 1600), ("K2", 2400), ("F1", 1850), ("R1", 200), ("R2", 600)])
    expect_made(
      run_on(machine, orders_csv(sizes, "wine,1,400,200,150"), "--from start --jammed F1"),
      "0001.slt  wine             4     1650.0            825.0",
    )

    expect Legacy.decode([1600, 2400, 1850, 200, 600], saved("out/0001.slt")) == Setup {
      positions: [1650, 2350, 1850, 1850, 2150],
      lowered: [true, true, false, true, true],
    }
  })
}

test "plain sheets run with every wheel jammed at home, and one named twice" with scenarios {
  with_program(() => {
    options = "--jammed W1 --jammed W2 --jammed W3 --jammed W2"
    expect_made(
      run_on(plain_machine(4, 3), orders_csv("panels_mm", "pads,3,450"), options),
      "0001.slt  pads             4     3400.0           1375.0",
    )

    expect history("out/positions.csv", "W2") == ["jammed 120", "jammed 120"]
  })
}

test "a tool is jammed where the setup that --after names has it" with scenarios {
  with_program(() => {
    expect run_on(plain_machine(3, 0), orders_csv("panels_mm", "a,2,700\nb,2,300")).exit_code == 0
    write_file("rest", orders_csv("panels_mm", "c,1,600"))
    options = "--from out/positions.csv --after 1 --jammed K3"
    expect run_command("machine rest -o second {options}").exit_code == 0
    expect history("second/positions.csv", "K3") == ["jammed 3400", "jammed 3400"]
  })
}

test "an order that needs a jammed tool is refused" with scenarios {
  (row, tool, message) = each(
    ("pads,3,450", "K1", "pads needs 4 knives, and the machine has 3 that aren't jammed"),
    (
      "wrap,1,200+300+200+300",
      "W1",
      "wrap needs 3 creasing wheels, and the machine has 2 that aren't jammed",
    ),
  )

  with_program(() => {
    found = run_on(plain_machine(4, 3), orders_csv("panels_mm", row), "--jammed {tool}")
    expect_stopped(found, 1, "orders: line 2: order {message}")
  })
}

test "an unknown jammed tool is refused by its name" with scenarios {
  name = each("k1", "K5", "rail0", "-K1", "Ké", "K1 ", `12" knife`)
  with_program(() => {
    expect_stopped(
      run_on(plain_machine(4, 3), orders_csv("panels_mm", "pads,2,500"), "--jammed '{name}'"),
      2,
      "--jammed {name}: the machine has no such tool",
    )
  })
}

test "naming a tool as jammed doesn't excuse an unsafe start" with scenarios {
  with_program(() => {
    write_start([("K1", 0), ("K2", 200), ("K3", 4001)])
    expect_stopped(
      run_on(
        plain_machine(3, 0),
        orders_csv("panels_mm", "pads,1,500"),
        "--from start --jammed K3",
      ),
      2,
      "start: \"K3\" is out of its reach, or too close to its left neighbor",
    )
  })
}

test "a cut too near a jammed knife is refused" with scenarios {
  with_program(() => {
    write_start([("K1", 400), ("K2", 1400), ("K3", 2600), ("K4", 3600)])
    lineup = orders_csv("panels_mm", "pads,1,500")
    expect_stopped(
      run_on(plain_machine(4, 0), lineup, "--from start --jammed K2"),
      1,
      "orders: line 2: order pads can't be set up: no knife can reach the cut at 750.0 mm and stay clear of the other tools",
    )
  })
}
