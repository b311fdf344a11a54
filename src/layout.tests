import ./helpers { crease, cut }
import ./orders { Carton }

const ribbon = Ribbon { from_mm: 100, to_mm: 1100 }

fn strips_of(cartons: [Carton]) -> List<Strip> { cartons.map(carton => Strip.carton(carton)) }

fn steps(step_mm: Length, cartons: [Carton]) -> List<Step> {
  marks(ribbon, step_mm, strips_of(cartons)).map(mark => mark.step)
}

test "two strips are centered, and share a cut" {
  strips = [
    Carton { length: 400, width: 200, height: 150 },
    Carton { length: 100, width: 300, height: 50 },  // Its flaps are half of its length.
  ]

  expect steps(1, strips) == [350, 450, 600, 700, 750, 800, 850]
  expect marks(ribbon, 1, strips_of(strips)).map(mark => mark.kind)
    == [:knife, :wheel, :wheel, :knife, :wheel, :wheel, :knife]
}

test "rounding doesn't add up across the ribbon" {
  strips = List.filled(40, Carton { length: 10.2, width: 10.2, height: 10.2 })
  found = steps(1, strips)
  expect found[0] == 192 and found[120] == 1008
}

test "a place halfway between two steps goes to the right" {
  expect steps(1, [Carton { length: 10, width: 10, height: 11 }]) == [590, 595, 606, 611]
}

test "an order may fill the ribbon, but no more" {
  expect steps(1, [Carton { length: 500, width: 500, height: 500 }]) == [100, 350, 850, 1100]
  expect steps(1, [Carton { length: 500, width: 500, height: 500.000001 }]) fails Problem.too_wide
}

test "a panel that rounds to nothing is refused" {
  expect steps(1, [Carton { length: 100, width: 100, height: 0.4 }]) fails Problem.too_fine
}

test "a panel of less than a step is made if its marks still round apart" {
  expect steps(1, [Carton { length: 100.6, width: 100.6, height: 1 }]) == [549, 600, 601, 651]
  expect steps(1, [Carton { length: 1, width: 1, height: 100.4 }]) == [549, 550, 650, 651]
}

test "plain sheets have cuts and no creases" {
  expect marks(ribbon, 1, [:panels([300]), :panels([100])]) == [cut(400), cut(700), cut(800)]
}

test "strips of every kind are centered together, and lie the same way round" {
  half_slotted = Strip.panels([50, 150])
  carton = Strip.carton(Carton { length: 400, width: 200, height: 150 })
  expect marks(ribbon, 1, [half_slotted, half_slotted, :panels([50]), carton]) == [
    cut(200),
    crease(250),
    cut(400),
    crease(450),
    cut(600),
    cut(650),
    crease(750),
    crease(900),
    cut(1000),
  ]
}

test "rounding doesn't add up across a strip's panels" {
  found = marks(ribbon, 1, [:panels(List.filled<Length>(50, 10.4))])
  expect found[0] == cut(340) and found[25] == crease(600) and found[50] == cut(860)
}

test "panels may fill the ribbon, and can't put two marks on one step" {
  expect marks(ribbon, 1, [:panels([400, 600])]) == [cut(100), crease(500), cut(1100)]
  expect marks(ribbon, 1, [:panels([400, 600.000001])]) fails Problem.too_wide
  expect marks(ribbon, 1, [
    :panels(each([0.4], [0.4, 99.6], [100, 0.4, 100])),
  ]) fails Problem.too_fine
}

const board_c = Board { name: "C", flap_mm: 2, height_mm: 8 }

test "a board adds to a carton's flaps and height, and not to given panels" {
  carton = Strip.carton(Carton { length: 400, width: 200, height: 150 })
  expect marks(ribbon, 1, [carton], board_c) == [cut(419), crease(521), crease(679), cut(781)]
  expect marks(ribbon, 1, [carton], board_c)
    == marks(ribbon, 1, [:panels([102, 158, 102])], board_c)
}

test "allowances of less than a step aren't rounded before they're added up" {
  strips = strips_of(List.filled(10, Carton { length: 20, width: 20, height: 20 }))
  found = marks(ribbon, 1, strips, Board { name: "N", flap_mm: 0.2, height_mm: 0.4 })
  expect found[0] == cut(396) and found[30] == cut(804)
}

test "a carton can fill the ribbon with its allowances, but no more" {
  expect marks(ribbon, 1, strips_of([Carton { length: 500, width: 500, height: 488 }]), board_c)[0]
    == cut(100)
  taller = Carton { length: 500, width: 500, height: 488.000001 }
  expect marks(ribbon, 1, strips_of([taller]), board_c) fails Problem.too_wide
}
