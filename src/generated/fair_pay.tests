// Tests that lost or misread tags, held carcasses and early payments cost no farm its due. These
// need no model.
import random
import ../helpers { agreement, credits_for, payment }
import ../load { Load }
import ../records { Tag }
import ../settlement { settle }
import ./loads { make_trip, make_troubled_load }

test "a corrected scan pays each farm just what its animal's own tag would" {
  var rng = random.new(8)
  for _ in 0..1000 {
    var records = make_trip(edit rng, is_careless: false).records
    exact = settle(Load(records))
    for edit carcass in records.carcasses {
      carcass.scans = carcass.scans.map(tag => Tag(tag.code.replace("T", "X")))
    }

    misread = settle(Load(records))
    expect misread.statements.map(one => one.payout) == exact.statements.map(one => one.payout)
    expect misread.doubts.count(doubt => doubt.reason is :corrected)
      == records.carcasses.sum(carcass => carcass.scans.size)
  }
}

test "the rest of a load is credited as it would be without what's held, waiting and paid" {
  var rng = random.new(6)
  for _ in 0..1000 {
    // Taking a carcass away would change how the other scans are read.
    var records = make_troubled_load(edit rng)
    for edit carcass in records.carcasses { carcass.scans.clear() }

    settled = settle(Load(records), may_hold: true)
    records.carcasses.retain(carcass => not settled.held.any(one => one.carcass == carcass.id))
    records.paid.clear()
    records.no_carcass.extend(settled.statements.flat_map(one => one.waiting))
    expect settle(Load(records)).statements.map(one => (one.credits, one.payout))
      == settled.statements.map(one => (one.credits, one.payout))
  }
}

test "after a first payment, what's still due comes to what was held" (seed: u64) {
  var rng = random.new(seed)
  trip = make_trip(edit rng, is_careless: false)
  var records = copy trip.records
  for edit carcass in records.carcasses {
    if rng.below(3) == 0 { carcass.sex = :bull }
  }

  first = settle(Load(records), may_hold: true)
  records.paid = first.statements.map(one => payment(one.farm, one.payout))
  for origin in trip.origins { records.agreed.push(agreement("T{origin}", "{origin}")) }

  last = settle(Load(records))
  expect last.statements.sum(one => one.due) == first.held.sum(one => one.amount)
}

test "if tags are only lost, the true owner always has a share" (seed: u64) {
  var rng = random.new(seed)
  trip = make_trip(edit rng, is_careless: false)
  settled = settle(Load(trip.records))
  for at, carcass in trip.records.carcasses {
    origin = trip.records.animals[trip.origins[at]]
    expect credits_for(settled, carcass)
      .any(credit => credit.animals.has(origin.tag) and credit.gross > 0)
  }
}
