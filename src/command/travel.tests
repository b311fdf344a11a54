// What moves between orders, and what doesn't.
import server/scenarios { CommandResult, run_command, write_file }
import ../main {
  mixed_machine, orders_csv, plain_machine, run_on, saved, sizes, with_program, write_start,
}

test "during plain sheets, the raised wheels head for their next creases" with scenarios {
  with_program(() => {
    lineup = orders_csv("panels_mm", "pads,1,1000\nlids,1,200+800")
    expect run_on(plain_machine(2, 1), lineup).stdout.lines()[2].ends_with(" 0.0")
    expect saved("out/positions.csv").contains("\n1,pads,rail1,W1,parked,1400,700.0\n")
  })
}

test "nothing moves between two crowded orders that are alike" with scenarios {
  with_program(() => {
    found = run_on(mixed_machine(6), orders_csv(sizes, "a,17,300,110,25\nb,17,300,110,25"))
    expect found.stdout.lines()[2] == "0002.slt  b                0        0.0              0.0"
  })
}

test "nothing moves when a crowded order is run again from its own end" with scenarios {
  with_program(() => {
    expect run_on(mixed_machine(6), orders_csv(sizes, "a,15,300,70,55")).exit_code == 0
    write_file("orders", orders_csv(sizes, "a,15,300,70,55\nb,15,300,70,55"))
    table_text = """
      file      order  tools_moved  travel_mm  longest_move_mm
      0001.slt  a                0        0.0              0.0
      0002.slt  b                0        0.0              0.0
      total                               0.0
      """
    expect run_command("machine orders -o again --from out/positions.csv")
      == CommandResult { stdout: "{table_text}\n" }
  })
}

test "nothing moves for a repeat, though the wheel has a crease ahead" with scenarios {
  with_program(() => {
    lineup = orders_csv("panels_mm", "pads,1,300\nmore,1,300\nlids,1,800+200")
    table_text = """
      file      order  tools_moved  travel_mm  longest_move_mm
      0001.slt  pads             3     2950.0           1050.0
      0002.slt  more             0        0.0              0.0
      0003.slt  lids             3      950.0            350.0
      total                            3900.0
      """
    expect run_on(plain_machine(2, 1), lineup) == CommandResult { stdout: "{table_text}\n" }
  })
}

test "two orders in turn move the tools once, and a rush order starts between them" with scenarios {
  with_program(() => {
    write_start([("K1", 400), ("K2", 1400), ("K3", 2600), ("K4", 3600)])
    lineup = orders_csv("panels_mm", "a,1,600\nb,1,1000\nc,1,600\nd,1,1000")
    turns_table = """
      file      order  tools_moved  travel_mm  longest_move_mm
      0001.slt  a                0        0.0              0.0
      0002.slt  b                2      600.0            300.0
      0003.slt  c                0        0.0              0.0
      0004.slt  d                0        0.0              0.0
      total                             600.0
      """
    expect run_on(plain_machine(4, 0), lineup, "--from start")
      == CommandResult { stdout: "{turns_table}\n" }

    write_file("rush", orders_csv("panels_mm", "rush,1,1500"))
    rush_table = """
      file      order  tools_moved  travel_mm  longest_move_mm
      0001.slt  rush             2      100.0             50.0
      total                             100.0
      """
    expect run_command("machine rush -o second --from out/positions.csv --after 1")
      == CommandResult { stdout: "{rush_table}\n" }
    expect run_command("machine rush -o out") == CommandResult {
      exit_code: 3,
      stderr: "slitter: can't save the setups: \"out\": it already exists\n",
    }
  })
}
