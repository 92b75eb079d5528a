// The proof of `settle`'s rules. The carcasses are divided into a table with a row for each
// carcass, and each statement is one of its columns. So a sum over the statements is the same sum
// over the carcasses.
part of settlement

// The table.

spec fn is_row(load: Load, carcass: PricedCarcass, is_empty: Bool, row: [Credit?]) -> Bool {
  row.size == load.farms.size
    and row.sum(gross_cents) == (if is_empty { 0 } else { carcass.gross.units })
    and row.sum(penalty_cents) == (if is_empty { 0 } else { carcass.penalties.units })
    and every farm, cell in row {
      if cell is some(one) {
        one.whole == carcass and may_share(load, load.farms[farm], carcass)
      }
    }
}

spec fn is_division(load: Load, rows: [List<Credit?>]) -> Bool {
  rows.size == load.carcasses.size
    and every at, row in rows { is_row(load, load.carcasses[at], is_held(load, at), row) }
}

spec fn credits_every_stake(load: Load, stakes: [List<Stake>], rows: [List<Credit?>]) -> Bool {
  rows.size == stakes.size == load.carcasses.size and every at, row in rows {
    every farm, name in load.farms {
      every stake in stakes[at] {
        if load.animals.get(stake.animal) is some(animal) and animal.farm == name {
          names(cell_at(row, farm), load.carcasses[at], animal)
        }
      }
    }
  }
}

spec fn rows_follow_stakes(load: Load, stakes: [List<Stake>], rows: [List<Credit?>]) -> Bool {
  rows.size == stakes.size and every at, row in rows {
    every farm, name in load.farms {
      if cell_at(row, farm) is some(one) { follows_stakes(load, stakes[at], name, one) }
    }
  }
}

spec fn cell_at(row: [Credit?], farm: Int) -> Credit? {
  if 0 <= farm < row.size { row[farm] } else { none }
}

spec fn column_of(rows: [List<Credit?>], farm: Int) -> [Credit] {
  rows.filter_map(row => cell_at(row, farm))
}

spec fn are_columns(statements: [Statement], rows: [List<Credit?>]) -> Bool {
  every farm, statement in statements { statement.credits == column_of(rows, farm) }
}

spec fn amount_in(cell: Credit?, amount: fn(Credit) -> Int) -> Int {
  if cell is some(one) { amount(one) } else { 0 }
}

// Facts about sums.

proof fn sum_of_column(rows: [List<Credit?>], farm: Int, amount: fn(Credit) -> Int) {
  claim column_of(rows, farm).sum(amount) == rows.sum(row => amount_in(cell_at(row, farm), amount))
}

proof fn sum_by_carcass(rows: [List<Credit?>], statements: [Statement], amount: fn(Credit) -> Int) {
  require are_columns(statements, rows), every row in rows { row.size == statements.size }
  claim statements.sum(one => one.credits.sum(amount))
    == rows.sum(row => row.sum(cell => amount_in(cell, amount)))

  farms = range_list(0, statements.size)

  prove every farm in farms {
    column_of(rows, farm).sum(amount) == rows.sum(row => amount_in(cell_at(row, farm), amount))
  } by {
    sum_of_column(rows, farm, amount)
  }

  sum_by_rows_or_columns(
    rows,
    farms,
    (row, farm) => amount_in(cell_at(row, farm), amount),
    row => row.sum(cell => amount_in(cell, amount)),
    farm => column_of(rows, farm).sum(amount),
  )
}

// What the statements have of one carcass is what its row has, since no other has its id.
proof fn sum_of_carcass(
  load: Load,
  rows: [List<Credit?>],
  statements: [Statement],
  at: Int,
  amount: fn(Credit) -> Int,
) {
  require is_division(load, rows), are_columns(statements, rows), statements.size == load.farms.size
  require 0 <= at < rows.size
  claim statements.sum(one => one.credits.sum(each => if each.whole == load.carcasses[at] {
    amount(each)
  } else {
    0
  })) == rows[at].sum(cell => amount_in(cell, amount))

  carcass = load.carcasses[at]
  sum_by_carcass(rows, statements, each => if each.whole == carcass { amount(each) } else { 0 })

  sum_of_one_term(
    rows,
    at,
    row => row.sum(cell => amount_in(cell, each => if each.whole == carcass {
      amount(each)
    } else {
      0
    })),
  )
}

// The rules.

proof fn each_carcass_is_credited_once(load: Load, rows: [List<Credit?>], statements: [Statement]) {
  require only_possible_owners(load, statements)
  require is_division(load, rows), are_columns(statements, rows), statements.size == load.farms.size
  claim every at in 0..load.carcasses.size { is_credited_or_held(load, statements, at) } by {
    sum_of_carcass(load, rows, statements, at, one => one.gross.units)
    sum_of_carcass(load, rows, statements, at, one => one.penalties.units)
  }
}

spec fn net_cents(load: Load, at: Int) -> Int {
  if load.carcasses.get(at) is some(priced) {
    priced.gross.units - priced.penalties.units
  } else {
    0
  }
}

spec fn credited_cents(load: Load) -> Int {
  range_list(0, load.carcasses.size)
    .sum(at => if is_held(load, at) { 0 } else { net_cents(load, at) })
}

proof fn credited_add_up(load: Load, rows: [List<Credit?>], statements: [Statement]) {
  require is_division(load, rows), are_columns(statements, rows), statements.size == load.farms.size
  require every statement in statements { adds_up(statement) }
  claim statements.sum(one => one.gross.units) - statements.sum(one => one.penalties.units)
    == credited_cents(load)

  sum_by_carcass(rows, statements, one => one.gross.units)
  sum_by_carcass(rows, statements, one => one.penalties.units)

  // These keep the search short.
  prove statements.sum(one => one.gross.units) == rows.sum(row => row.sum(gross_cents)) by {
    sums_agree(
      statements,
      statements,
      one => one.gross.units,
      one => one.credits.sum(each => each.gross.units),
    )
    sums_agree(
      rows,
      rows,
      row => row.sum(cell => amount_in(cell, one => one.gross.units)),
      row => row.sum(gross_cents),
    )
  }

  prove statements.sum(one => one.penalties.units) == rows.sum(row => row.sum(penalty_cents)) by {
    sums_agree(
      statements,
      statements,
      one => one.penalties.units,
      one => one.credits.sum(each => each.penalties.units),
    )
    sums_agree(
      rows,
      rows,
      row => row.sum(cell => amount_in(cell, one => one.penalties.units)),
      row => row.sum(penalty_cents),
    )
  }

  prove rows.sum(row => row.sum(gross_cents) - row.sum(penalty_cents))
    == rows.sum(row => row.sum(gross_cents)) - rows.sum(row => row.sum(penalty_cents))
  sums_agree(
    rows,
    range_list(0, load.carcasses.size),
    row => row.sum(gross_cents) - row.sum(penalty_cents),
    at => if is_held(load, at) { 0 } else { net_cents(load, at) },
  )
}

proof fn held_add_up(load: Load, held: [Held]) {
  require lists_held(load, held)
  claim held.sum(one => one.amount.units) + credited_cents(load) == load.buyer_total.units

  all = range_list(0, load.carcasses.size)
  sums_agree(held, held_carcasses(load), one => one.amount.units, at => net_cents(load, at))
  sums_agree(
    load.carcasses,
    all,
    each => each.gross.units - each.penalties.units,
    at => net_cents(load, at),
  )
}

proof fn payouts_add_up(load: Load, rows: [List<Credit?>], statements: [Statement], held: [Held]) {
  require is_division(load, rows), are_columns(statements, rows), statements.size == load.farms.size
  require every statement in statements { adds_up(statement) }
  require lists_held(load, held)
  claim statements.sum(one => one.payout.units)
      + statements.sum(one => one.freight.units)
      + held.sum(one => one.amount.units)
    == load.buyer_total.units

  credited_add_up(load, rows, statements)
  held_add_up(load, held)
}

proof fn only_possible_owners_share(load: Load, rows: [List<Credit?>], statements: [Statement]) {
  require is_division(load, rows), are_columns(statements, rows)
  require statements.map(one => one.farm) == load.farms
  claim only_possible_owners(load, statements)
}

proof fn stakes_are_credited(
  load: Load,
  stakes: [List<Stake>],
  rows: [List<Credit?>],
  statements: [Statement],
  chosen: [Int?],
) {
  require credits_every_stake(load, stakes, rows), are_columns(statements, rows)
  require statements.map(one => one.farm) == load.farms
  require explains(load, chosen), has_stakes(load, chosen, stakes)
  claim every_owner_shares(load, chosen, statements)
}

// No other farm may share in the carcass, and all of it is credited.
proof fn identified_is_paid_whole(load: Load, statements: [Statement], animal: Int, at: Int) {
  require 0 <= animal < load.animals.size,
    0 <= at < load.carcasses.size,
    is_identified(load, animal, at)
  require statements.map(one => one.farm) == load.farms
  require only_possible_owners(load, statements), is_credited_or_held(load, statements, at)
  claim is_all_paid_to(statements, load.animals[animal].farm, load.carcasses[at])

  carcass = load.carcasses[at]
  owner = load.animals[animal].farm

  // A carcass that's identified as one animal can't be any other.
  identification.identified_is_unique(load, animal, at)
  ownership.identified_is_not_held(load, animal, at)
  prove every farm in load.farms {
    if may_share(load, farm, carcass) { farm == owner }
  }

  prove every statement in statements {
    if statement.farm != owner {
      every one in statement.credits { one.whole != carcass }
    }
  }

  if load.farms.find(owner) is some(farm) {
    sum_of_one_term(statements, farm, one => gross_on(one, carcass))
    sum_of_one_term(statements, farm, one => penalties_on(one, carcass))
  }
}

proof fn identified_are_paid_whole(load: Load, statements: [Statement]) {
  require statements.map(one => one.farm) == load.farms, only_possible_owners(load, statements)
  require every at in 0..load.carcasses.size { is_credited_or_held(load, statements, at) }
  claim every carcass in 0..load.carcasses.size {
    every animal in 0..load.animals.size {
      if is_identified(load, animal, carcass) {
        is_all_paid_to(statements, load.animals[animal].farm, load.carcasses[carcass])
      }
    }
  } by {
    identified_is_paid_whole(load, statements, animal, carcass)
  }
}

// Missing animals.

spec fn animals_at(load: Load, positions: [Int]) -> [Animal] {
  claim if every at in positions { 0 <= at < load.animals.size } {
    result.size == positions.size and every i, at in positions { result[i] == load.animals[at] }
  }

  positions.filter_map(at => load.animals.get(at))
}

spec fn needs_report(load: Load, group: Group, farm: Str) -> Bool {
  group.animals.size != group.places.size
    and any animal in animals_at(load, group.animals) { animal.farm == farm }
}

spec fn is_report(load: Load, group: Group, farm: Str, missing: Missing) -> Bool {
  animals = animals_at(load, group.animals)
  missing.count == group.animals.size - group.places.size
    and missing.count != 0
    and missing.own == animals.filter(animal => animal.farm == farm).map(animal => animal.tag)
    and missing.others == animals.filter(animal => animal.farm != farm).map(animal => animal.tag)
}

spec fn reports_groups(load: Load, groups: [Group], statement: Statement) -> Bool {
  every missing in statement.missing {
    any group in groups { is_report(load, group, statement.farm, missing) }
  }
    and every group in groups {
      if needs_report(load, group, statement.farm) {
        any missing in statement.missing { is_report(load, group, statement.farm, missing) }
      }
    }
}

// No two animals have the same tag, so counting tags is counting animals.
proof fn count_by_tag(load: Load, positions: [Int], chosen: [Int?]) {
  require every at in positions { 0 <= at < load.animals.size }
  claim animals_at(load, positions).count(animal => is_absent(load, chosen, animal.tag))
    == positions.count(at => not chosen.has(at))

  if positions.last() is some(last) {
    prove is_absent(load, chosen, load.animals[last].tag) == not chosen.has(last)
    count_by_tag(load, positions[..positions.size - 1], chosen)
  }
}

proof fn count_own_and_others(animals: [Animal], farm: Str, is_counted: fn(Tag) -> Bool) {
  claim animals.filter(animal => animal.farm == farm).map(animal => animal.tag).count(is_counted)
      + animals.filter(animal => animal.farm != farm).map(animal => animal.tag).count(is_counted)
    == animals.count(animal => is_counted(animal.tag))
}

proof fn missing_are_reported(load: Load, groups: [Group], statement: Statement, chosen: [Int?]) {
  require finds_missing(load, groups, chosen), reports_groups(load, groups, statement)
  claim reports_missing(load, chosen, statement)

  prove every group in groups {
    every missing in statement.missing {
      if is_report(load, group, statement.farm, missing) {
        missing.count > 0
          and missing.count
            == missing.own.count(tag => is_absent(load, chosen, tag))
              + missing.others.count(tag => is_absent(load, chosen, tag))
      }
    }
  } by {
    count_by_tag(load, group.animals, chosen)
    count_own_and_others(
      animals_at(load, group.animals),
      statement.farm,
      tag => is_absent(load, chosen, tag),
    )
  }

  prove every at, animal in load.animals {
    if animal.farm == statement.farm and not chosen.has(at) { is_reported(statement, animal) }
  } by {
    if groups.first_where(group => group.animals.has(at)) is some(group) {
      doubtful_animal_is_reported(load, groups, statement, at)
    }
  }
}

proof fn doubtful_animal_is_reported(load: Load, groups: [Group], statement: Statement, at: Int) {
  require 0 <= at < load.animals.size, load.animals[at].farm == statement.farm
  require reports_groups(load, groups, statement), may_be_missing(groups, at)
  claim is_reported(statement, load.animals[at])

  if groups.first_where(group => group.animals.has(at) and group.animals.size != group.places.size)
      is some(group) {
    prove animals_at(load, group.animals).has(load.animals[at])
    prove animals_at(load, group.animals)
      .filter(animal => animal.farm == statement.farm)
      .map(animal => animal.tag)
      .has(load.animals[at].tag)
  }
}

// What's held.

spec fn reports_held(load: Load, owners: Ownership, held: [Held], statement: Statement) -> Bool {
  statement.waiting == tags_of_farm(load, owners.waiting, statement.farm)
    and every at, animal in load.animals {
      if animal.farm == statement.farm
          and (owners.waiting.has(at)
            or (may_be_missing(owners.groups, at) and not load.agreed.is_set_aside[at])) {
        statement.held == held
      }
    }
}

proof fn held_are_shown(
  load: Load,
  owners: Ownership,
  held: [Held],
  statement: Statement,
  chosen: [Int?],
) {
  require owners.waiting == waiting_animals(load), reports_held(load, owners, held, statement)
  require explains(load, chosen), finds_missing(load, owners.groups, chosen)
  claim shows_held(load, chosen, held, statement)

  prove every at in 0..load.animals.size { chosen.has(at) or may_be_missing(owners.groups, at) }
  prove every at in 0..load.animals.size {
    if is_waiting(load, at) { owners.waiting.has(at) }
  }
}

// The sizes of the shares.

proof fn column_follows_stakes(
  load: Load,
  stakes: [List<Stake>],
  rows: [List<Credit?>],
  farm: Int,
  statement: Statement,
) {
  require is_division(load, rows), rows_follow_stakes(load, stakes, rows)
  require 0 <= farm < load.farms.size, statement.farm == load.farms[farm]
  require statement.credits == column_of(rows, farm)
  claim is_paid_by(load, stakes, statement)
}

proof fn money_follows_stakes(
  load: Load,
  owners: Ownership,
  rows: [List<Credit?>],
  statements: [Statement],
) {
  require is_division(load, rows), rows_follow_stakes(load, owners.stakes, rows)
  require are_columns(statements, rows), statements.map(one => one.farm) == load.farms
  require counts_heads(load, owners.stakes)
  require every statement in statements { reports_groups(load, owners.groups, statement) }
  require every animal in 0..load.animals.size {
    may_be_missing(owners.groups, animal)
      or is_waiting(load, animal)
      or is_one_head(parts_earning(owners.stakes, animal), load.animals.size)
  }

  claim is_divided_by(load, owners.stakes, statements)

  prove every farm, statement in statements { is_paid_by(load, owners.stakes, statement) } by {
    column_follows_stakes(load, owners.stakes, rows, farm, statement)
  }

  prove every statement in statements {
    every at, animal in load.animals {
      if animal.farm == statement.farm and may_be_missing(owners.groups, at) {
        is_reported(statement, animal)
      }
    }
  } by {
    doubtful_animal_is_reported(load, owners.groups, statement, at)
  }
}

proof fn stakes_are_heavy_enough(load: Load, stakes: [List<Stake>]) {
  require counts_heads(load, stakes)
  claim none_is_too_light(load, stakes)

  prove every at, priced in load.carcasses {
    every stake in stakes[at] {
      if is_identified(load, stake.animal, at) {
        is_heavy_enough(load.animals[stake.animal], priced.carcass, load.dressing)
      }
    }
  } by {
    identification.tags_decide(load, stake.animal, at)
  }
}

proof fn set_aside_have_no_other_stake(load: Load, stakes: [List<Stake>]) {
  require counts_heads(load, stakes)
  claim keeps_set_aside(load, stakes)

  prove every at, agreed in load.agreed.animal_of {
    every stake in stakes[at] {
      if is_identified(load, stake.animal, at) {
        agreed == stake.animal or not load.agreed.is_set_aside[stake.animal]
      }
    }
  } by {
    identification.tags_decide(load, stake.animal, at)
  }
}

// Head paid for.

proof fn credit_is_within_stakes(one: Credit, parts: Int, total: Int, head: Int) {
  require is_pro_rata(one.gross.units, one.whole.gross.units, parts, total),
    parts >= 0,
    head <= total
  claim parts_paid(one, head) <= parts
}

spec fn own_parts(load: Load, stakes: [Stake], farm: Str, animal: Int) -> Int {
  if farm_of(load, animal) == farm { parts_of(stakes, animal) } else { 0 }
}

proof fn farm_parts_by_animal(load: Load, stakes: [Stake], farm: Str) {
  require every stake in stakes { 0 <= stake.animal < load.animals.size }
  claim parts_of_farm(load, stakes, farm)
    == range_list(0, load.animals.size).sum(animal => own_parts(load, stakes, farm, animal))

  if stakes.last() is some(last) {
    rest = stakes[..stakes.size - 1]
    farm_parts_by_animal(load, rest, farm)
    sum_differs_at(
      range_list(0, load.animals.size),
      last.animal,
      animal => own_parts(load, stakes, farm, animal),
      animal => own_parts(load, rest, farm, animal),
    )
  }
}

// Added up by animal and not by carcass, a farm's stakes are at most a head for each of its own.
proof fn farm_is_within_its_head(load: Load, stakes: [List<Stake>], farm: Str, head: Int) {
  require every row in stakes {
    every stake in row { 0 <= stake.animal < load.animals.size }
  }

  require every animal in 0..load.animals.size { parts_earning(stakes, animal) <= head }
  claim stakes.sum(row => parts_of_farm(load, row, farm))
    <= load.animals.count(animal => animal.farm == farm) * head

  animals = range_list(0, load.animals.size)
  prove every row in stakes {
    parts_of_farm(load, row, farm) == animals.sum(animal => own_parts(load, row, farm, animal))
  } by {
    farm_parts_by_animal(load, row, farm)
  }

  sum_by_rows_or_columns(
    stakes,
    animals,
    (row, animal) => own_parts(load, row, farm, animal),
    row => parts_of_farm(load, row, farm),
    animal => if farm_of(load, animal) == farm { parts_earning(stakes, animal) } else { 0 },
  )
  sums_compare(
    animals,
    load.animals,
    animal => if farm_of(load, animal) == farm { parts_earning(stakes, animal) } else { 0 },
    animal => if animal.farm == farm { head } else { 0 },
  )
}

proof fn farm_is_not_overpaid(
  load: Load,
  stakes: [List<Stake>],
  rows: [List<Credit?>],
  farm: Int,
  statement: Statement,
) {
  require counts_heads(load, stakes), rows_follow_stakes(load, stakes, rows)
  require 0 <= farm < load.farms.size, statement.farm == load.farms[farm]
  require statement.credits == column_of(rows, farm)
  claim is_not_overpaid(load, statement)

  head = 1_000_000_000 - (load.animals.size + 1)
  prove every at, row in rows {
    amount_in(cell_at(row, farm), one => parts_paid(one, head))
      <= parts_of_farm(load, stakes[at], statement.farm)
  } by {
    parts = parts_of_farm(load, stakes[at], statement.farm)
    if cell_at(row, farm) is some(cell) {
      credit_is_within_stakes(cell, parts, stakes[at].sum(stake => stake.parts), head)
    }
  }

  sum_of_column(rows, farm, one => parts_paid(one, head))
  farm_is_within_its_head(load, stakes, statement.farm, 1_000_000_000 + load.animals.size + 1)
}
