// The folder that a run saves.
import server/scenarios {
  CommandResult, check_all_or_nothing, check_concurrent, read_file, read_file_bytes, run_command,
  write_file,
}
import ../legacy { Legacy, Setup }
import ../main { expect_stopped, orders_csv, saved, sizes, with_program }

test "the saved files decode to the orders, and their travel is reported" with scenarios {
  with_program(() => {
    table_text = """
      file      order  tools_moved  travel_mm  longest_move_mm
      0001.slt  small            4     1700.0            500.0
      0002.slt  tall             4      602.0            150.5
      total                            2302.0
      """
    expect run_command("machine orders -o out") == CommandResult { stdout: "{table_text}\n" }
    expect read_file("out/travel.csv")
      == "file,order,tools_moved,travel_mm,longest_move_mm\n0001.slt,small,4,1700.0,500.0\n0002.slt,tall,4,602.0,150.5\n"

    first = Legacy.decode([0, 100, 200, 300, 1800], saved("out/0001.slt"))
    expect first
      == Setup { positions: [700, 900, 1100, 1300, 1800], lowered: [true, true, true, true, false] }
    expect Legacy.decode(first.positions, saved("out/0002.slt")).positions
      == [399, 599, 1401, 1601, 1800]
  })
}

test "positions.csv lists every tool in every setup" with scenarios {
  with_program(() => {
    write_file("orders", orders_csv(sizes, "small,1,300,200,100"))
    expect run_command("machine orders -o out").exit_code == 0
    expected = """
      setup,order,rail,tool,state,step,position_mm
      0,,top,K1,parked,0,0.0
      0,,top,W1,parked,100,50.0
      0,,top,W2,parked,200,100.0
      0,,top,K2,parked,300,150.0
      0,,top,K3,parked,1800,900.0
      1,small,top,K1,cut,700,350.0
      1,small,top,W1,crease,900,450.0
      1,small,top,W2,crease,1100,550.0
      1,small,top,K2,cut,1300,650.0
      1,small,top,K3,parked,1800,900.0
      """
    expect read_file("out/positions.csv") == "{expected}\n"
  })
}

test "an order's name can't run as a formula in a spreadsheet" with scenarios {
  with_program(() => {
    write_file("orders", orders_csv(sizes, "=1+1,1,300,200,100"))
    expect run_command("machine orders -o out").exit_code == 0
    expect saved("out/positions.csv").contains("'=1+1")
      and saved("out/travel.csv").contains("'=1+1")
      and saved("out/strips.csv").contains("'=1+1")
  })
}

test "one impossible order stops the whole run" with scenarios {
  with_program(() => {
    write_file("orders", orders_csv(sizes, "small,1,300,200,100\nhuge,1,900,800,201"))
    expect_stopped(
      run_command("machine orders -o out"),
      1,
      "orders: line 3: order huge is wider than the ribbon",
    )
  })
}

test "nothing is saved if the old decoder disagrees" with scenarios {
  Legacy.decode.answer_next(Setup { positions: [0; 5], lowered: [false; 5] })
  with_program(() => {
    expect run_command("machine orders -o out").exit_code == 4
    expect read_file_bytes("out/0001.slt") is none
  })
}

test "an earlier run's files are never overwritten" with scenarios {
  with_program(() => {
    expect run_command("machine orders -o out").exit_code == 0
    before = saved("out/0001.slt")
    write_file("orders", orders_csv(sizes, "other,1,300,200,200"))
    expect run_command("machine orders -o out") == CommandResult {
      exit_code: 3,
      stderr: "slitter: can't save the setups: \"out\": it already exists\n",
    }

    expect saved("out/0001.slt") == before
  })
}

test "whatever fails, all of the files are saved or none" with scenarios {
  with_program(() => check_all_or_nothing("machine orders -o out"))
}

test "two runs into one folder don't mix their files" with scenarios {
  with_program(() => {
    write_file("others", orders_csv(sizes, "other,1,300,200,200"))
    check_concurrent("machine orders -o out", "machine others -o out", busy: ["busy"])
  })
}
