import ./records { Penalty, Sex, Weight }

const grid: List<GridRow> = [
  GridRow { grade: "R", below_weight: 400, price: 5 },
  GridRow { grade: "R", from_weight: 400, price: 4.5 },
  GridRow { grade: "O", sex: :steer, price: 4.255 },
  GridRow { grade: "O", sex: :cow, price: 3 },
]

fn graded(grade: Str, weight: Weight, sex: Sex? = none) -> Carcass {
  Carcass { id: "7", grade, weight, sex }
}

test "a weight on the edge of two bands is in the upper one" {
  expect price_carcass(graded("R", 399.99), grid).gross == 1999.95
  expect price_carcass(graded("R", 400), grid).gross == 1800
}

test "a row for one sex prices only that sex" {
  expect price_carcass(graded("O", 300, :cow), grid).gross == 900
  expect price_carcass(graded("O", 300, each(Sex.heifer, Sex.bull)), grid) fails :no_price("7")
  expect price_carcass(graded("O", 300), grid) fails :no_price("7")
}

test "half a cent rounds up" {
  expect price_carcass(graded("O", 301, :steer), grid).gross == 1280.76
}

test "a carcass needs exactly one price" {
  expect price_carcass(graded("U", 300), grid) fails :no_price("7")
  overlapping = grid + [GridRow { grade: "R", price: 6 }]
  expect price_carcass(graded("R", 300), overlapping) fails :several_prices("7")
}

test "penalties are added up" {
  carcass = Carcass {
    ..graded("R", 300),
    penalties: [
      Penalty { reason: "bruising", amount: 20 },
      Penalty { reason: "dirt", amount: 7.5 },
    ],
  }

  expect price_carcass(carcass, grid).penalties == 27.5
}

test "amounts that overflow are refused" {
  expect price_carcass(graded("R", 90_000_000_000_000_000), grid) fails :too_large
  huge = Penalty { reason: "typo", amount: 90_000_000_000_000_000 }
  expect price_carcass(
    Carcass { ..graded("R", 300), penalties: [huge, huge] },
    grid,
  ) fails :too_large
}
