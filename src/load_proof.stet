// What follows from a Load's claims.
part of load

// Adding something up farm by farm counts each item once.
pub proof fn sum_by_farm<T: Exact>(
  load: Load,
  items: [T],
  farm_of: fn(T) -> Text,
  amount: fn(T) -> Int,
) {
  require every item in items { load.farms.has(farm_of(item)) }
  claim load.farms.sum(farm => items.filter(item => farm_of(item) == farm).sum(amount))
    == items.sum(amount)

  sum_by_rows_or_columns(
    items,
    load.farms,
    (item, farm) => if farm_of(item) == farm { amount(item) } else { 0 },
    amount,
    farm => items.filter(item => farm_of(item) == farm).sum(amount),
  )
}

// Records that differ only in the order of their lists give the same Load, and that's all that
// `settle` sees.
pub proof fn order_is_ignored(typed: Records, retyped: Records) {
  require is_permutation(typed.animals, retyped.animals)
  require is_permutation(typed.carcasses, retyped.carcasses)
  require is_permutation(typed.grid, retyped.grid)
  require is_permutation(typed.agreed, retyped.agreed)
  require is_permutation(typed.no_carcass, retyped.no_carcass)
  require is_permutation(typed.paid, retyped.paid)
  require typed.dressing == retyped.dressing, typed.freight == retyped.freight
  require (typed.buyer_total is none) == (retyped.buyer_total is none)
  claim if Load(typed) returns first and Load(retyped) returns second { first == second }

  if Load(typed) returns first and Load(retyped) returns second {
    same_animals(first, second)
    same_farms(first, second)  // The farms are worked out from the animals.
    same_carcasses(first, second, typed.grid, retyped.grid)
    same_agreements(first, second, typed, retyped)
  }
}

proof fn same_agreements(first: Load, second: Load, typed: Records, retyped: Records) {
  require first.animals == second.animals, first.carcasses == second.carcasses
  require is_permutation(typed.agreed, retyped.agreed)
  require is_permutation(typed.no_carcass, retyped.no_carcass)
  require has_agreements(first, typed), has_agreements(second, retyped)
  claim first.agreed == second.agreed
}

proof fn same_animals(first: Load, second: Load) {
  require is_permutation(first.animals, second.animals)
  claim first.animals == second.animals

  permutation_sorted(first.animals, second.animals, (a, b) => a.tag.code < b.tag.code)
}

proof fn same_farms(first: Load, second: Load) {
  require first.animals == second.animals
  claim first.farms == second.farms

  same_members_sorted(first.farms, second.farms, (a, b) => a < b)
}

proof fn same_carcasses(first: Load, second: Load, grid: [GridRow], regrid: [GridRow]) {
  require is_permutation(
    first.carcasses.map(each => each.carcass),
    second.carcasses.map(each => each.carcass),
  )
  require is_permutation(grid, regrid)
  require every priced in first.carcasses { pricing.is_priced_by(priced, grid) }
  require every priced in second.carcasses { pricing.is_priced_by(priced, regrid) }
  claim first.carcasses == second.carcasses

  permutation_sorted(
    first.carcasses.map(each => each.carcass),
    second.carcasses.map(each => each.carcass),
    (a, b) => comes_before(a.id, b.id),
  )
  prove every at, priced in first.carcasses { priced == second.carcasses[at] } by {
    prove priced.price == second.carcasses[at].price
  }
}
