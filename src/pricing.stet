// Values carcasses by the buyer's grid.
import ./problem { Problem }
import ./records { Carcass, Charge, GridRow, Money, Price }

pub data PricedCarcass { carcass: Carcass, price: Price, gross: Charge, penalties: Charge }

// The rule for which rows price a carcass. A band includes its lower end, and not its upper one.
pub spec fn covers(row: GridRow, carcass: Carcass) -> Bool {
  row.grade == carcass.grade
    and (if row.sex is some(sex) { carcass.sex == sex })
    and (if row.from_weight is some(from) { from.units <= carcass.weight.units })
    and (if row.below_weight is some(below) { carcass.weight.units < below.units })
}

// A carcass is worth its weight times the price in its one row, to the nearest cent with halves
// going up. A price's units are ten-thousandths.
pub spec fn is_priced_by(priced: PricedCarcass, grid: [GridRow]) -> Bool {
  exact = priced.carcass.weight.units * priced.price.units
  grid.count(row => covers(row, priced.carcass)) == 1
    and every row in grid {
      if covers(row, priced.carcass) { priced.price == row.price }
    }
    and -5_000 < priced.gross.units * 10_000 - exact <= 5_000
    and priced.penalties.units == priced.carcass.penalties.sum(each => each.amount.units)
}

// Whether the carcass's value and its penalties are small enough to hold.
spec fn amounts_fit(carcass: Carcass, row: GridRow) -> Bool {
  (carcass.weight.units * row.price.units + 5_000) / 10_000 <= Int.max_value()
    and carcass.penalties.sum(each => each.amount.units) <= Int.max_value()
}

fn applies(row: GridRow, carcass: Carcass) -> Bool {
  claim result == covers(row, carcass)

  row.grade == carcass.grade
    and (row.sex is none or row.sex == carcass.sex)
    and (if row.from_weight is some(from) { carcass.weight >= from } else { true })
    and (if row.below_weight is some(below) { carcass.weight < below } else { true })
}

// Exactly one row has to apply, so that the order of the grid never decides a price.
pub fn price_carcass(carcass: Carcass, grid: [GridRow]) -> PricedCarcass {
  claim if succeeds { result.carcass == carcass and is_priced_by(result, grid) }
  claim succeeds
    == (grid.count(row => covers(row, carcass)) == 1 and every row in grid {
      if covers(row, carcass) { amounts_fit(carcass, row) }
    })

  price = match grid.filter(row => applies(row, carcass)) {
    [] => fail Problem.no_price(carcass.id)
    [row] => row.price
    else => fail Problem.several_prices(carcass.id)
  }

  gross = Money.units(carcass.weight.units).mul(price, :half_up) else fail Problem.too_large

  var penalties: Charge = 0
  for penalty in carcass.penalties {
    penalties = penalties.checked_add(penalty.amount) else fail Problem.too_large
  }

  PricedCarcass { carcass, price, gross, penalties }
}
