// What moves between orders, and what doesn't.
import server/scenarios { CommandResult, run_command, write_file }
import ../main { mixed_machine, orders_csv, plain_machine, run_on, saved, sizes, with_program }

test "during plain sheets, the raised wheels head for their next creases" with scenarios {
  with_program(() => {
    lineup = orders_csv("panels_mm", "pads,1,1000\nlids,1,200+800")
    expect run_on(plain_machine(2, 1), lineup).stdout.lines()[2].ends_with(" 0.0")
    expect saved("out/positions.csv").contains("\n1,pads,rail1,W1,parked,1400,700.0\n")
  })
}

test "nothing moves between two crowded orders that are alike" with scenarios {
  with_program(() => {
    found = run_on(mixed_machine(6), orders_csv(sizes, "a,17,300,110,25\nb,17,300,110,25"))
    expect found.stdout.lines()[2] == "0002.slt  b                0        0.0              0.0"
  })
}

test "nothing moves when a crowded order is run again from its own end" with scenarios {
  with_program(() => {
    expect run_on(mixed_machine(6), orders_csv(sizes, "a,15,300,70,55")).exit_code == 0
    write_file("orders", orders_csv(sizes, "a,15,300,70,55\nb,15,300,70,55"))
    table_text = """
      file      order  tools_moved  travel_mm  longest_move_mm
      0001.slt  a                0        0.0              0.0
      0002.slt  b                0        0.0              0.0
      total                               0.0
      """
    expect run_command("machine orders -o again --from out/positions.csv")
      == CommandResult { stdout: "{table_text}\n" }
  })
}
