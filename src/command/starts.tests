// Runs that start from an earlier setup, with --from and --after.
import server/scenarios { run_command, write_file }
import ../legacy { Legacy, Step }
import ../main {
  board_machine, expect_made, expect_stopped, orders_csv, run_on, plain_machine, saved, sizes,
  with_program, write_start,
}

test "a run can start where an earlier one ended, or partway through it" with scenarios {
  (after, start): (Str, List<Step>) =
    each(("", [399, 599, 1401, 1601, 1800]), ("--after 1", [700, 900, 1100, 1300, 1800]))

  with_program(() => {
    expect run_command("machine orders -o first").exit_code == 0
    write_file("rush", orders_csv(sizes, "rush,1,300,300,100"))
    expect run_command("machine rush -o second --from first/positions.csv {after}").exit_code == 0
    expect Legacy.decode(start, saved("second/0001.slt")).positions == [600, 900, 1100, 1400, 1800]
  })
}

test "a start that can't be used is refused" with scenarios {
  with_program(() => {
    expect run_command("machine orders -o out --after 1").stderr.contains("--after needs --from")
    write_file("start", "setup,tool,step\n0,K1,0\n")
    expect_stopped(
      run_command("machine orders -o out --from start"),
      2,
      "start: \"W1\" has no position",
    )
  })
}

test "a start with two knives a step too close is refused" with scenarios {
  with_program(() => {
    write_start([("K1", 400), ("K2", 599), ("K3", 2600), ("K4", 3600)])
    expect_stopped(
      run_on(plain_machine(4, 0), orders_csv("panels_mm", "pads,1,600"), "--from start"),
      2,
      "start: \"K2\" is out of its reach, or too close to its left neighbor",
    )
  })
}

test "a start that isn't in the file is refused, and no other is used" with scenarios {
  with_program(() => {
    expect run_command("machine orders -o first").exit_code == 0
    expect_stopped(
      run_command("machine orders -o out --from first/positions.csv --after 3"),
      2,
      "first/positions.csv: the setup to start from isn't there",
    )
  })
}

const wine_order = orders_csv("{sizes},board", "wine,2,400,200,150,C")

// K2's position_mm has been corrected, but its step hasn't.
const corrected_start = """
  setup,tool,step,position_mm
  0,K1,1276,638.0
  0,K2,2000,900
  0,K3,2724,1362.0
  0,W1,1480,740.0
  0,W2,1796,898.0
  0,W3,2204,1102.0
  0,W4,2520,1260.0
  """

fn contradiction(tool: Str) -> Text {
  "{tool}'s position_mm must be empty, or a number whose nearest step is the one in its row"
}

test "a start whose position_mm was corrected, but not its step, is refused" with scenarios {
  with_program(() => {
    write_file("start", corrected_start)
    found = run_on(board_machine(), wine_order, "--from start")
    expect_stopped(found, 2, "start: {contradiction("K2")}")
  })
}

test "a start that was written before step_mm changed is refused" with scenarios {
  with_program(() => {
    write_file("machine", board_machine())
    write_file("orders", wine_order)
    expect run_command("machine orders -o first").exit_code == 0
    finer = board_machine().replace(`"step_mm": 0.5`, `"step_mm": 0.25`)
    found = run_on(finer, wine_order, "--from first/positions.csv")
    expect_stopped(found, 2, "first/positions.csv: {contradiction("K1")}")
  })
}

test "position_mm may be rounded or empty, and only the start's is compared" with scenarios {
  later = """
    1,K1,1276,638
    1,K2,1800,900.2
    1,K3,2724,
    1,W1,1480,739.75
    1,W2,1796,898.0
    1,W3,2204,1102.0
    1,W4,2520,1260.0
    """
  with_program(() => {
    write_file("start", "{corrected_start}\n{later}\n")
    expect_made(
      run_on(board_machine(), wine_order, "--from start"),
      "0001.slt  wine             1      100.0            100.0",
    )
  })
}
