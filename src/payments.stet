// Adds up what each farm has been paid already.
import ./problem { Problem }
import ./records { Money, Payment }
import ./spelling

pub spec fn cents_paid(payments: [Payment], farm: Text) -> Int {
  payments.sum(payment => if spelling.is_same(payment.farm, farm) {
    payment.amount.units
  } else {
    0
  })
}

// Returns the total for each farm. A payment may spell its farm's name in any way.
pub fn add_up(payments: [Payment], farms: [Text]) -> List<Money> {
  claim if succeeds {
    result.size == farms.size
      and every at, farm in farms { result[at].units == cents_paid(payments, farm) }
  }

  // No payment is lost.
  claim if succeeds {
    every payment in payments {
      any farm in farms { spelling.is_same(payment.farm, farm) }
    }
  }

  keys = farms.map(farm => spelling.key(farm))
  payees = payments.map(payment => (spelling.key(payment.farm), payment.amount))
  if payees.find_where(((payee, _)) => not keys.has(payee)) is some(at) {
    fail Problem.unknown_farm(payments[at].farm)
  }

  // The sum is wide, so that the order of the payments can't decide whether it overflows.
  keys.map(key => {
    total = payees.sum(((payee, amount)) => i128(if payee == key { amount.units } else { 0 }))
    Money.units(Int.of(total) else fail Problem.too_large)
  })
}
