// How the orders' file is read, and what's said of a wrong one.
import server/scenarios { run_command, write_file }
import ../main {
  board_machine, expect_made, expect_stopped, orders_csv, plain_machine, run_on, saved, sizes,
  with_program,
}

test "bad input is reported with its file" with scenarios {
  with_program(() => {
    expect_stopped(run_command("missing orders -o out"), 2, "\"missing\": no such file or folder")
    write_file("orders", "order,across,{sizes}\n")
    expect_stopped(run_command("machine orders -o out"), 2, "orders: there are no orders")
    expect run_command("machine orders").exit_code == 2
  })
}

test "a row with both panels and sizes is refused with its line" with scenarios {
  with_program(() => {
    expect_stopped(
      run_on(
        plain_machine(3, 4),
        orders_csv("{sizes},panels_mm", "pads,2,,,,500\nwine,2,400,200,150,100+150+100"),
      ),
      2,
      "orders: line 3: a row needs either panels_mm, or all of length_mm, width_mm and height_mm",
    )
  })
}

test "a capital or a no-break space in its heading doesn't lose the board" with scenarios {
  heading = each("Board", "board\u{a0}")
  with_program(() => {
    expect_made(
      run_on(board_machine(), orders_csv("{sizes},{heading}", "wine,2,400,200,150,C")),
      "0001.slt  wine             7     6340.0           1162.0",
    )

    expect saved("out/strips.csv").contains(",102.0+158.0+102.0\n")
  })
}

test "every heading may have capitals, and other columns are still ignored" with scenarios {
  headings = "ORDER,Across,Length_mm,Width_mm,Height_mm,Panels_MM,board\u{a0},Note,note"
  rows = "mix,1,400,200,150,,B,rush,\"see Sales, then ship\"\nmix,1,,,,100+200+100,B,,"
  with_program(() => {
    expect_made(
      run_on(board_machine(), "{headings}\n{rows}"),
      "0001.slt  mix              7     6278.5           1179.5",
    )
  })
}

test "two headings for the board are refused" with scenarios {
  with_program(() => {
    expect_stopped(
      run_on(board_machine(), orders_csv("{sizes},board,Board", "wine,2,400,200,150,B,C")),
      2,
      `orders: "two columns have the same name, on line 1"`,
    )
  })
}

test "ditto marks are refused, and don't swallow the next order" with scenarios {
  rows = "a,1,400,300,200,rush\nb,1,400,300,250,\"\nc,1,400,300,260,\""
  with_program(() => {
    expect_stopped(
      run_on(plain_machine(3, 4), orders_csv("{sizes},note", rows)),
      2,
      "orders: line 3: a cell has a line break in it, perhaps after a stray quote or a ditto mark",
    )
  })
}

test "blank rows and a no-break space don't split an order" with scenarios {
  rows = "\r\n,,,,\r\norder,across,panels_mm\r\npads,1,500\r\n , \r\npads\u{a0},1,300\r\n"
  with_program(() => {
    expect_made(
      run_on(plain_machine(3, 0), rows),
      "0001.slt  pads             3     2800.0           1200.0",
    )
  })
}

test "a fault above a line break is the one that's reported" with scenarios {
  rows = "a,1,500,\nb,1,500,\na,1,300,\nc,1,400,\"\nd,1,400,\""
  with_program(() => {
    expect_stopped(
      run_on(plain_machine(3, 0), ",,\n" + orders_csv("panels_mm,note", rows)),
      2,
      "orders: line 5: the rows of order a aren't together",
    )
  })
}
