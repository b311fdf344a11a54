// Orders whose cuts and creases are close together.
import server/scenarios
import ../helpers { machine_with }
import ../main {
  expect_made, expect_stopped, mixed_machine, orders_csv, run_on, sizes, with_program,
}

test "an order in centimeters is refused, and made once it's corrected" with scenarios {
  with_program(() => {
    expect_stopped(
      run_on(mixed_machine(6), orders_csv(sizes, "shoes,3,40,30,20")),
      1,
      "orders: line 2: order shoes is too crowded: it has 7 lines from 1325.0 mm to 1425.0 mm, and the machine has 6 rails",
    )

    expect_made(
      run_on(mixed_machine(6), orders_csv(sizes, "shoes,3,400,300,200")),
      "0001.slt  shoes           16     5690.0            830.0",
    )
  })
}

test "a crowded stretch is found in the middle of a wide order" with scenarios {
  with_program(() => {
    sample = "sample,8,900,63,63\nsample,2,900,20,10\nsample,8,900,63,63"
    expect_stopped(
      run_on(mixed_machine(6), orders_csv(sizes, "wine,3,330,250,340\n{sample}")),
      1,
      "orders: line 3: order sample is too crowded: it has 7 lines from 1338.5 mm to 1420.0 mm, and the machine has 6 rails",
    )

    expect_stopped(
      run_on(
        mixed_machine(8),
        orders_csv(sizes, "tubes,10,900,50,50\ntubes,3,900,20,10\ntubes,10,900,50,50"),
      ),
      1,
      "orders: line 2: order tubes is too crowded: it has 9 lines from 1330.0 mm to 1425.0 mm, and the machine has 8 rails",
    )
  })
}

test "seven marks fit on six rails over exactly the spacing, and over no less" with scenarios {
  machine = machine_with([("KK", 110), ("K", 110), ("W", 110), ("W", 110), ("W", 110), ("W", 110)])
  with_program(() => {
    expect_stopped(
      run_on(machine, orders_csv(sizes, "pens,2,900,30,24.9")),
      1,
      "orders: line 2: order pens is too crowded: it has 7 lines from 1345.1 mm to 1454.9 mm, and the machine has 6 rails",
    )

    expect_made(
      run_on(machine, orders_csv(sizes, "pens,2,900,30,25")),
      "0001.slt  pens             7     9690.0           1440.0",
    )
  })
}

test "an order of many narrow strips is made" with scenarios {
  with_program(() => {
    expect_made(
      run_on(mixed_machine(6), orders_csv(sizes, "posts,18,900,63,63")),
      "0001.slt  posts           63    38192.0           1292.5",
    )
  })
}
