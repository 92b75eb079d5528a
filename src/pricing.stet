// Values carcasses by the buyer's grid.
import ./problem { Problem }
import ./records { Carcass, Charge, GridRow, Money, Price }

pub data PricedCarcass { carcass: Carcass, price: Price, gross: Charge, penalties: Charge }

fn applies(row: GridRow, carcass: Carcass) -> Bool {
  row.grade == carcass.grade
    and (row.sex is none or row.sex == carcass.sex)
    and (if row.from_weight is some(from) { carcass.weight >= from } else { true })
    and (if row.below_weight is some(below) { carcass.weight < below } else { true })
}

// Exactly one row has to apply, so that the order of the grid never decides a price.
pub fn price_carcass(carcass: Carcass, grid: [GridRow]) -> PricedCarcass {
  claim if succeeds { result.carcass == carcass }
  claim if succeeds {
    result.penalties.units == carcass.penalties.sum(each => each.amount.units)
  }

  price = match grid.filter(row => applies(row, carcass)) {
    [] => fail Problem.no_price(carcass.id)
    [row] => row.price
    else => fail Problem.several_prices(carcass.id)
  }

  gross = Money.units(carcass.weight.units).mul(price, :half_up) else fail Problem.too_large

  var penalties: Charge = 0
  for penalty in carcass.penalties {
    penalties = penalties.checked_add(penalty.amount) else fail Problem.too_large
  }

  PricedCarcass { carcass, price, gross, penalties }
}
