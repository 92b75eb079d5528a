// Checks a load's records against each other, and prices them.
part load_proof

import ./agreements { Agreements }
import ./payments
import ./pricing { PricedCarcass }
import ./problem { Problem }
import ./records { Animal, Charge, Dressing, GridRow, Money, Records }
import ./spelling

// Records that can be settled. The lists are sorted, so that the order in which they were typed
// can't decide who gets an odd cent.
pub type Load {
  pub readonly farms: List<Text>,
  pub readonly animals: List<Animal>,
  pub readonly carcasses: List<PricedCarcass>,
  pub readonly dressing: Dressing,
  pub readonly freight: Charge,
  pub readonly buyer_total: Money,
  pub readonly total_stated: Bool,
  pub readonly agreed: Agreements,
  pub readonly paid: List<Money>,  // for each farm
  pub readonly lists_payments: Bool,
}
  claim @paid.size == @farms.size
  claim agreements.is_consistent(@agreed, @animals, @carcasses.map(each => each.carcass), @dressing)
  claim @buyer_total.units == @carcasses.sum(each => each.gross.units - each.penalties.units)
  claim every i, one in @carcasses {
    every j in 0..i { one.carcass.id != @carcasses[j].carcass.id }
  }
  claim every i, farm in @farms {
    every j in 0..i { farm != @farms[j] }
  }
  claim every animal in @animals { @farms.has(animal.farm) }
  claim every farm in @farms {
    any animal in @animals { animal.farm == farm }
  }
  claim @farms.strictly_sorted((a, b) => a < b)
  claim @animals.strictly_sorted((a, b) => a.tag.code < b.tag.code)
  claim @carcasses.strictly_sorted((a, b) => comes_before(a.carcass.id, b.carcass.id))

// A shorter id comes first, which puts numbers in their order.
spec fn comes_before(id: Str, other: Str) -> Bool {
  id.size < other.size or (id.size == other.size and id < other)
}

spec fn has_agreements(load: Load, records: Records) -> Bool {
  carcasses = load.carcasses.map(each => each.carcass)
  agreements.is_as_written(load.agreed, records.agreed, records.no_carcass, load.animals, carcasses)
}

spec fn has_payments(load: Load, records: Records) -> Bool {
  load.lists_payments == (records.paid.size > 0) and every at, farm in load.farms {
    load.paid[at].units == payments.cents_paid(records.paid, farm)
  }
}

pub fn Load.new(records: Records) -> Load {
  claim if succeeds { is_permutation(result.animals, records.animals) }
  claim if succeeds {
    is_permutation(result.carcasses.map(each => each.carcass), records.carcasses)
  }

  claim if succeeds {
    every priced in result.carcasses { pricing.is_priced_by(priced, records.grid) }
  }

  claim if succeeds {
    result.freight == records.freight and result.dressing == records.dressing
  }

  claim if succeeds and records.buyer_total is some(stated) { result.buyer_total == stated }
  claim if succeeds { result.total_stated == (records.buyer_total is not none) }
  claim if succeeds {
    has_agreements(result, records) and has_payments(result, records)
  }

  animals = records.animals.sorted_by(animal => animal.tag.code[..])
  check_animals(animals)

  // Sorted tags all differ if their neighbors do. This keeps the search short.
  prove animals.strictly_sorted((a, b) => a.tag.code < b.tag.code)

  farms = list_farms(animals)
  if spelling.find_repeat(farms) is some((first, second)) {
    fail Problem.farm_spelled_twice(first, second)
  }

  reported = records.carcasses.sorted_by(carcass => (carcass.id.size, carcass.id[..]))
  if spelling.find_repeat(reported.map(carcass => carcass.id)) is some((id, _)) {
    fail Problem.repeated_carcass(id)
  }

  carcasses = reported.map(carcass => pricing.price_carcass(carcass, records.grid))
  prove identical(carcasses.map(each => each.carcass), reported)
  agreed = agreements.resolve(records, animals, reported)
  paid = payments.add_up(records.paid, farms)
  check_sums_fit(animals, carcasses, records.freight, paid)
  buyer_total = carcasses.sum(each => each.gross - each.penalties)
  if records.buyer_total is some(stated) and stated != buyer_total {
    fail Problem.total_differs(stated, buyer_total)
  }

  Load {
    farms,
    animals,
    carcasses,
    dressing: records.dressing,
    freight: records.freight,
    buyer_total,
    total_stated: records.buyer_total is not none,
    agreed,
    paid,
    lists_payments: not records.paid.is_empty(),
  }
}

// The animals are in order of their tags.
fn check_animals(animals: [Animal]) {
  if animals.is_empty() { fail Problem.no_animals }
  for i, animal in animals {
    if animal.tag.code.is_empty() { fail Problem.blank_tag(animal.farm) }
    if i > 0 and animals[i - 1].tag == animal.tag { fail Problem.repeated_tag(animal.tag) }
  }
}

fn list_farms(animals: [Animal]) -> List<Text> {
  claim every i, farm in result {
    every j in 0..i { farm != result[j] }
  }

  claim every animal in animals { result.has(animal.farm) }
  claim every farm in result {
    any animal in animals { animal.farm == farm }
  }

  claim result.strictly_sorted((a, b) => a < b)

  var farms = animals.map(animal => animal.farm).sorted()
  farms.dedup()
  farms
}

// Every sum in a settlement is a part of one of these, so none can overflow after this.
fn check_sums_fit(animals: [Animal], carcasses: [PricedCarcass], freight: Charge, paid: [Money]) {
  weight = animals.sum(animal => i128(animal.live_weight.units))
  money = carcasses.sum(each => i128(each.gross.units) + each.penalties.units) + freight.units
  if max(weight, money) > Int.max_value() { fail Problem.too_large }
  if paid.any(one => money + i128(one.units).abs() > Int.max_value()) { fail Problem.too_large }
}
