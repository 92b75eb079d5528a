// The terms in which `settle` states its rules, and the proof of them. The carcasses are divided
// into a table with a row for each carcass, and each statement is one of its columns. So a sum over
// the statements is the same sum over the carcasses.
part of settlement

// The cents of a carcass's value, and of its penalties, that are on a statement.
spec fn gross_on(statement: Statement, carcass: PricedCarcass) -> Int {
  statement.credits.sum(one => if one.whole == carcass { one.gross.units } else { 0 })
}

spec fn penalties_on(statement: Statement, carcass: PricedCarcass) -> Int {
  statement.credits.sum(one => if one.whole == carcass { one.penalties.units } else { 0 })
}

spec fn is_credited_once(statements: [Statement], carcass: PricedCarcass) -> Bool {
  statements.sum(one => gross_on(one, carcass)) == carcass.gross.units
    and statements.sum(one => penalties_on(one, carcass)) == carcass.penalties.units
}

// Whether this is a carcass of the load, and one of the farm's animals could be it.
spec fn may_share(load: Load, farm: Str, whole: PricedCarcass) -> Bool {
  any carcass in 0..load.carcasses.size {
    load.carcasses[carcass] == whole and any animal in 0..load.animals.size {
      load.animals[animal].farm == farm and could_be(load, animal, carcass)
    }
  }
}

spec fn only_possible_owners(load: Load, statements: [Statement]) -> Bool {
  every statement in statements {
    every one in statement.credits { may_share(load, statement.farm, one.whole) }
  }
}

spec fn has_credit(statements: [Statement], whole: PricedCarcass, animal: Animal) -> Bool {
  any statement in statements {
    statement.farm == animal.farm and any one in statement.credits { names(one, whole, animal) }
  }
}

spec fn every_owner_shares(load: Load, chosen: [Int], statements: [Statement]) -> Bool {
  chosen.size == load.carcasses.size and every carcass, animal in chosen {
    0 <= animal < load.animals.size
      and has_credit(statements, load.carcasses[carcass], load.animals[animal])
  }
}

spec fn adds_up(statement: Statement) -> Bool {
  statement.gross.units == statement.credits.sum(one => one.gross.units)
    and statement.penalties.units == statement.credits.sum(one => one.penalties.units)
    and statement.payout.units
      == statement.gross.units - statement.penalties.units - statement.freight.units
}

spec fn weight_loaded(load: Load, farm: Str) -> Int {
  load.animals.filter(animal => animal.farm == farm).sum(animal => animal.live_weight.units)
}

spec fn is_charged_for_its_animals(load: Load, statement: Statement) -> Bool {
  statement.head_loaded == load.animals.count(animal => animal.farm == statement.farm)
    and statement.live_weight.units == weight_loaded(load, statement.farm)
    and is_pro_rata(
      statement.freight.units,
      load.freight.units,
      statement.live_weight.units,
      load.animals.sum(animal => animal.live_weight.units),
    )
}

spec fn is_all_paid_to(statements: [Statement], farm: Str, carcass: PricedCarcass) -> Bool {
  every statement in statements {
    if statement.farm == farm {
      gross_on(statement, carcass) == carcass.gross.units
        and penalties_on(statement, carcass) == carcass.penalties.units
    } else {
      every one in statement.credits { one.whole != carcass }
    }
  }
}

// The table.

spec fn is_row(load: Load, carcass: PricedCarcass, row: [Credit?]) -> Bool {
  row.size == load.farms.size
    and row.sum(gross_cents) == carcass.gross.units
    and row.sum(penalty_cents) == carcass.penalties.units
    and every farm, cell in row {
      if cell is some(one) {
        one.whole == carcass and may_share(load, load.farms[farm], carcass)
      }
    }
}

spec fn is_division(load: Load, rows: [List<Credit?>]) -> Bool {
  rows.size == load.carcasses.size
    and every at, row in rows { is_row(load, load.carcasses[at], row) }
}

spec fn credits_every_stake(load: Load, stakes: [List<Stake>], rows: [List<Credit?>]) -> Bool {
  rows.size == stakes.size == load.carcasses.size and every at, row in rows {
    every farm, name in load.farms {
      every stake in stakes[at] {
        if load.animals.get(stake.animal) is some(animal) and animal.farm == name {
          names(cell_at(row, farm), load.carcasses[at], animal)
        }
      }
    }
  }
}

spec fn cell_at(row: [Credit?], farm: Int) -> Credit? {
  if 0 <= farm < row.size { row[farm] } else { none }
}

spec fn column_of(rows: [List<Credit?>], farm: Int) -> [Credit] {
  rows.filter_map(row => cell_at(row, farm))
}

spec fn are_columns(statements: [Statement], rows: [List<Credit?>]) -> Bool {
  every farm, statement in statements { statement.credits == column_of(rows, farm) }
}

spec fn amount_in(cell: Credit?, amount: fn(Credit) -> Int) -> Int {
  if cell is some(one) { amount(one) } else { 0 }
}

// Facts about sums.

proof fn sum_of_column(rows: [List<Credit?>], farm: Int, amount: fn(Credit) -> Int) {
  claim column_of(rows, farm).sum(amount) == rows.sum(row => amount_in(cell_at(row, farm), amount))
}

proof fn sum_by_carcass(rows: [List<Credit?>], statements: [Statement], amount: fn(Credit) -> Int) {
  require are_columns(statements, rows), every row in rows { row.size == statements.size }
  claim statements.sum(one => one.credits.sum(amount))
    == rows.sum(row => row.sum(cell => amount_in(cell, amount)))

  farms = range_list(0, statements.size)

  prove every farm in farms {
    column_of(rows, farm).sum(amount) == rows.sum(row => amount_in(cell_at(row, farm), amount))
  } by {
    sum_of_column(rows, farm, amount)
  }

  sum_by_rows_or_columns(
    rows,
    farms,
    (row, farm) => amount_in(cell_at(row, farm), amount),
    row => row.sum(cell => amount_in(cell, amount)),
    farm => column_of(rows, farm).sum(amount),
  )
}

// What the statements hold of one carcass is what its row holds, since no other has its id.
proof fn sum_of_carcass(
  load: Load,
  rows: [List<Credit?>],
  statements: [Statement],
  at: Int,
  amount: fn(Credit) -> Int,
) {
  require is_division(load, rows), are_columns(statements, rows), statements.size == load.farms.size
  require 0 <= at < rows.size
  claim statements.sum(one => one.credits.sum(each => if each.whole == load.carcasses[at] {
    amount(each)
  } else {
    0
  })) == rows[at].sum(cell => amount_in(cell, amount))

  carcass = load.carcasses[at]
  sum_by_carcass(rows, statements, each => if each.whole == carcass { amount(each) } else { 0 })

  sum_of_one_term(
    rows,
    at,
    row => row.sum(cell => amount_in(cell, each => if each.whole == carcass {
      amount(each)
    } else {
      0
    })),
  )
}

// The rules.

proof fn each_carcass_is_credited_once(load: Load, rows: [List<Credit?>], statements: [Statement]) {
  require is_division(load, rows), are_columns(statements, rows), statements.size == load.farms.size
  claim every at in 0..load.carcasses.size { is_credited_once(statements, load.carcasses[at]) } by {
    sum_of_carcass(load, rows, statements, at, one => one.gross.units)
    sum_of_carcass(load, rows, statements, at, one => one.penalties.units)
  }
}

proof fn payouts_add_up(load: Load, rows: [List<Credit?>], statements: [Statement]) {
  require is_division(load, rows), are_columns(statements, rows), statements.size == load.farms.size
  require every statement in statements { adds_up(statement) }
  claim statements.sum(one => one.payout.units) + statements.sum(one => one.freight.units)
    == load.buyer_total.units

  sum_by_carcass(rows, statements, one => one.gross.units)
  sum_by_carcass(rows, statements, one => one.penalties.units)
  sums_agree(
    rows,
    load.carcasses,
    row => row.sum(cell => amount_in(cell, one => one.gross.units)),
    each => each.gross.units,
  )
  sums_agree(
    rows,
    load.carcasses,
    row => row.sum(cell => amount_in(cell, one => one.penalties.units)),
    each => each.penalties.units,
  )
  prove statements.sum(one => one.gross.units) == load.carcasses.sum(each => each.gross.units)
  prove statements.sum(one => one.penalties.units)
    == load.carcasses.sum(each => each.penalties.units)
  prove load.buyer_total.units
    == load.carcasses.sum(each => each.gross.units)
      - load.carcasses.sum(each => each.penalties.units)
  prove statements.sum(one => one.payout.units) + statements.sum(one => one.freight.units)
    == statements.sum(one => one.gross.units) - statements.sum(one => one.penalties.units)
}

proof fn only_possible_owners_share(load: Load, rows: [List<Credit?>], statements: [Statement]) {
  require is_division(load, rows), are_columns(statements, rows)
  require statements.map(one => one.farm) == load.farms
  claim only_possible_owners(load, statements)
}

proof fn stakes_are_credited(
  load: Load,
  stakes: [List<Stake>],
  rows: [List<Credit?>],
  statements: [Statement],
  chosen: [Int],
) {
  require credits_every_stake(load, stakes, rows), are_columns(statements, rows)
  require statements.map(one => one.farm) == load.farms
  require explains(load, chosen), has_stakes(chosen, stakes)
  claim every_owner_shares(load, chosen, statements)

  prove every at, animal in chosen {
    has_credit(statements, load.carcasses[at], load.animals[animal])
  } by {
    if load.farms.find(load.animals[animal].farm) is some(farm) {
      prove names(cell_at(rows[at], farm), load.carcasses[at], load.animals[animal])
      prove statements[farm].farm == load.animals[animal].farm
      if cell_at(rows[at], farm) is some(one) { prove column_of(rows, farm).has(one) }
    }
  }
}

// No other farm may share in the carcass, and all of it is credited.
proof fn identified_is_paid_whole(load: Load, statements: [Statement], animal: Int, at: Int) {
  require 0 <= animal < load.animals.size,
    0 <= at < load.carcasses.size,
    is_certain(load, animal, at)
  require statements.map(one => one.farm) == load.farms
  require only_possible_owners(load, statements), is_credited_once(statements, load.carcasses[at])
  claim is_all_paid_to(statements, load.animals[animal].farm, load.carcasses[at])

  carcass = load.carcasses[at]
  owner = load.animals[animal].farm

  // A carcass that's certainly one animal can't be any other.
  prove every farm in load.farms {
    if may_share(load, farm, carcass) { farm == owner }
  }

  prove every statement in statements {
    if statement.farm != owner {
      every one in statement.credits { one.whole != carcass }
    }
  }

  prove every statement in statements {
    if statement.farm != owner {
      gross_on(statement, carcass) == 0 and penalties_on(statement, carcass) == 0
    }
  }

  if load.farms.find(owner) is some(farm) {
    sum_of_one_term(statements, farm, one => gross_on(one, carcass))
    sum_of_one_term(statements, farm, one => penalties_on(one, carcass))
  }
}

proof fn identified_are_paid_whole(load: Load, statements: [Statement]) {
  require statements.map(one => one.farm) == load.farms, only_possible_owners(load, statements)
  require every carcass in load.carcasses { is_credited_once(statements, carcass) }
  claim every carcass in 0..load.carcasses.size {
    every animal in 0..load.animals.size {
      if is_certain(load, animal, carcass) {
        is_all_paid_to(statements, load.animals[animal].farm, load.carcasses[carcass])
      }
    }
  } by {
    identified_is_paid_whole(load, statements, animal, carcass)
  }
}
