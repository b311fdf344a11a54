// Cartons in board, and what strips.csv says of them.
import server/scenarios { CommandResult, read_file }
import ../main {
  board_machine, expect_made, expect_stopped, orders_csv, plain_machine, run_on, sizes,
  strips_header, with_program,
}

const board_rows = """
  wine,2,400,200,150,,C
  pads,2,,,,500,B
  again,2,,,,102+158+102,C
  thin,2,200,400,150,,B
  bare,2,400,200,150,,
  """

const board_orders = orders_csv("{sizes},panels_mm,board", board_rows)

test "cartons get their board's allowances" with scenarios {
  with_program(() => {
    table_text = """
      file      order  tools_moved  travel_mm  longest_move_mm
      0001.slt  wine             7     6340.0           1162.0
      0002.slt  pads             2      276.0            138.0
      0003.slt  again            2      276.0            138.0
      0004.slt  thin             6       12.0              3.0
      0005.slt  bare             6       36.0              9.0
      total                            6940.0
      """
    expect run_on(board_machine(), board_orders) == CommandResult { stdout: "{table_text}\n" }
  })
}

test "a machine that lists no boards makes no allowance" with scenarios {
  with_program(() => {
    expect_made(
      run_on(plain_machine(3, 4), orders_csv("{sizes},board", "wine,2,400,200,150,C")),
      "0001.slt  wine             7     6340.0           1150.0",
    )
  })
}

test "allowances can make an order too wide" with scenarios {
  with_program(() => {
    lineup = orders_csv("{sizes},board", "fits,2,600,500,400,\nthick,2,600,500,400,C")
    expect_stopped(
      run_on(board_machine(), lineup),
      1,
      "orders: line 3: order thick is wider than the ribbon",
    )
  })
}

test "a second board in one order, or an unknown one, is refused with its line" with scenarios {
  (board, message) = each(
    ("B", "line 3: the rows of order pair must all name the same board, or all name none"),
    ("E", "line 3: the machine has no board E"),
  )

  with_program(() => {
    lineup = orders_csv("{sizes},panels_mm,board", "pair,1,400,200,150,,C\npair,1,,,,500,{board}")
    expect_stopped(run_on(board_machine(), lineup), 2, "orders: {message}")
  })
}

test "strips.csv numbers each setup's strips, and gives its board" with scenarios {
  with_program(() => {
    expect run_on(board_machine(), board_orders).exit_code == 0
    expected = """
      1,wine,1,C,638.0,1000.0,102.0+158.0+102.0
      1,wine,2,C,1000.0,1362.0,102.0+158.0+102.0
      2,pads,1,B,500.0,1000.0,500.0
      2,pads,2,B,1000.0,1500.0,500.0
      3,again,1,C,638.0,1000.0,102.0+158.0+102.0
      3,again,2,C,1000.0,1362.0,102.0+158.0+102.0
      4,thin,1,B,641.0,1000.0,101.5+156.0+101.5
      4,thin,2,B,1000.0,1359.0,101.5+156.0+101.5
      5,bare,1,,650.0,1000.0,100.0+150.0+100.0
      5,bare,2,,1000.0,1350.0,100.0+150.0+100.0
      """
    expect read_file("out/strips.csv") == "{strips_header}{expected}\n"
  })
}

test "strips.csv leaves out a board that's ignored" with scenarios {
  with_program(() => {
    expect run_on(
      plain_machine(3, 4),
      orders_csv("{sizes},panels_mm,board", "wine,1,400,200,150,,C"),
    ).exit_code == 0
    expect read_file("out/strips.csv")
      == "{strips_header}1,wine,1,,825.0,1175.0,100.0+150.0+100.0\n"
  })
}
