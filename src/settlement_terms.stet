// The terms in which `settle` states its rules.
part of settlement

// The cents of a carcass's value, and of its penalties, that are on a statement.
spec fn gross_on(statement: Statement, carcass: PricedCarcass) -> Int {
  statement.credits.sum(one => if one.whole == carcass { one.gross.units } else { 0 })
}

spec fn penalties_on(statement: Statement, carcass: PricedCarcass) -> Int {
  statement.credits.sum(one => if one.whole == carcass { one.penalties.units } else { 0 })
}

spec fn is_credited_once(statements: [Statement], carcass: PricedCarcass) -> Bool {
  statements.sum(one => gross_on(one, carcass)) == carcass.gross.units
    and statements.sum(one => penalties_on(one, carcass)) == carcass.penalties.units
}

spec fn is_credited_or_held(load: Load, statements: [Statement], at: Int) -> Bool {
  0 <= at < load.carcasses.size
    and if is_held(load, at) {
      every statement in statements {
        every one in statement.credits { one.whole != load.carcasses[at] }
      }
    } else {
      is_credited_once(statements, load.carcasses[at])
    }
}

// Whether these are the carcasses that have to be held, in order, at their value less penalties.
spec fn lists_held(load: Load, held: [Held]) -> Bool {
  held.size == held_carcasses(load).size and every i, at in held_carcasses(load) {
    load.carcasses.get(at) is some(priced)
      and held[i].carcass == priced.carcass.id
      and held[i].amount.units == priced.gross.units - priced.penalties.units
  }
}

// Whether this is a carcass of the load that isn't held, and one of the farm's animals that isn't
// waiting could be it.
spec fn may_share(load: Load, farm: Str, whole: PricedCarcass) -> Bool {
  any carcass in 0..load.carcasses.size {
    load.carcasses[carcass] == whole
      and not is_held(load, carcass)
      and any animal in 0..load.animals.size {
        load.animals[animal].farm == farm
          and could_be(load, animal, carcass)
          and not is_waiting(load, animal)
      }
  }
}

spec fn only_possible_owners(load: Load, statements: [Statement]) -> Bool {
  every statement in statements {
    every one in statement.credits { may_share(load, statement.farm, one.whole) }
  }
}

spec fn has_credit(statements: [Statement], whole: PricedCarcass, animal: Animal) -> Bool {
  any statement in statements {
    statement.farm == animal.farm and any one in statement.credits { names(one, whole, animal) }
  }
}

// `chosen` has the animal that each carcass came from, in one way that the trip could have gone.
spec fn every_owner_shares(load: Load, chosen: [Int?], statements: [Statement]) -> Bool {
  chosen.size == load.carcasses.size and every carcass, found in chosen {
    is_held(load, carcass)
      or (found is some(animal)
        and 0 <= animal < load.animals.size
        and has_credit(statements, load.carcasses[carcass], load.animals[animal]))
  }
}

// Whether each of the statement's credits is its farm's part of the stakes in that carcass.
spec fn is_paid_by(load: Load, stakes: [List<Stake>], statement: Statement) -> Bool {
  every one in statement.credits {
    any at, carcass in load.carcasses {
      one.whole == carcass
        and at < stakes.size
        and follows_stakes(load, stakes[at], statement.farm, one)
    }
  }
}

spec fn is_reported(statement: Statement, animal: Animal) -> Bool {
  any missing in statement.missing { missing.own.has(animal.tag) }
}

spec fn is_divided_by(load: Load, stakes: [List<Stake>], statements: [Statement]) -> Bool {
  counts_heads(load, stakes)
    and every statement in statements { is_paid_by(load, stakes, statement) }
    and every statement in statements {
      every at, animal in load.animals {
        if animal.farm == statement.farm
            and not is_reported(statement, animal)
            and not is_waiting(load, at) {
          is_one_head(parts_earning(stakes, at), load.animals.size)
        }
      }
    }
}

spec fn none_is_too_light(load: Load, stakes: [List<Stake>]) -> Bool {
  stakes.size == load.carcasses.size and every at, priced in load.carcasses {
    every stake in stakes[at] {
      load.animals.get(stake.animal) is some(animal)
        and is_heavy_enough(animal, priced.carcass, load.dressing)
    }
  }
}

spec fn keeps_set_aside(load: Load, stakes: [List<Stake>]) -> Bool {
  stakes.size == load.carcasses.size and every at, agreed in load.agreed.animal_of {
    every stake in stakes[at] {
      load.agreed.is_set_aside.get(stake.animal) == false or agreed == stake.animal
    }
  }
}

// How much of a head a credit pays for, going by its money alone, if a head is this many parts. Its
// odd cent isn't counted.
spec fn parts_paid(one: Credit, head: Int) -> Int {
  if one.gross.units <= 0 or one.whole.gross.units <= 0 or head <= 0 { return 0 }
  (one.gross.units - 1) * head / one.whole.gross.units
}

// Rounding can make a carcass a little less than a billion parts, and an animal a little more.
spec fn is_not_overpaid(load: Load, statement: Statement) -> Bool {
  rounding = load.animals.size + 1
  statement.credits.sum(one => parts_paid(one, 1_000_000_000 - rounding))
    <= load.animals.count(animal => animal.farm == statement.farm) * (1_000_000_000 + rounding)
}

// Whether the animal with this tag became no carcass, if the trip went this way.
spec fn is_absent(load: Load, chosen: [Int?], tag: Tag) -> Bool {
  every found in chosen {
    if found is some(animal) { load.animals.get(animal)?.tag != tag }
  }
}

spec fn reports_missing(load: Load, chosen: [Int?], statement: Statement) -> Bool {
  every at, animal in load.animals {
    if animal.farm == statement.farm and not chosen.has(at) { is_reported(statement, animal) }
  }
    and every missing in statement.missing {
      missing.count > 0
        and missing.count
          == missing.own.count(tag => is_absent(load, chosen, tag))
            + missing.others.count(tag => is_absent(load, chosen, tag))
    }
}

spec fn tags_of_farm(load: Load, animals: [Int], farm: Str) -> [Tag] {
  animals_at(load, animals).filter(animal => animal.farm == farm).map(animal => animal.tag)
}

spec fn reports_waiting(load: Load, statement: Statement) -> Bool {
  statement.waiting == tags_of_farm(load, waiting_animals(load), statement.farm)
}

// If the trip went this way, and one of the farm's animals is a held carcass, or has no carcass
// though the records don't say so, the farm is shown all that's held.
spec fn shows_held(load: Load, chosen: [Int?], held: [Held], statement: Statement) -> Bool {
  every at, animal in load.animals {
    if animal.farm == statement.farm and not chosen.has(at) and not load.agreed.is_set_aside[at] {
      statement.held == held
    }
  }
    and every carcass, found in chosen {
      if found is some(animal)
          and farm_of(load, animal) == statement.farm
          and is_held(load, carcass) {
        statement.held == held
      }
    }
}

spec fn adds_up(statement: Statement) -> Bool {
  statement.gross.units == statement.credits.sum(one => one.gross.units)
    and statement.penalties.units == statement.credits.sum(one => one.penalties.units)
    and statement.payout.units
      == statement.gross.units - statement.penalties.units - statement.freight.units
    and statement.due.units == statement.payout.units - statement.paid.units
}

spec fn weight_loaded(load: Load, farm: Str) -> Int {
  load.animals.filter(animal => animal.farm == farm).sum(animal => animal.live_weight.units)
}

spec fn is_charged_for_its_animals(load: Load, statement: Statement) -> Bool {
  statement.head_loaded == load.animals.count(animal => animal.farm == statement.farm)
    and statement.live_weight.units == weight_loaded(load, statement.farm)
    and is_pro_rata(
      statement.freight.units,
      load.freight.units,
      statement.live_weight.units,
      load.animals.sum(animal => animal.live_weight.units),
    )
}

spec fn is_all_paid_to(statements: [Statement], farm: Str, carcass: PricedCarcass) -> Bool {
  every statement in statements {
    if statement.farm == farm {
      gross_on(statement, carcass) == carcass.gross.units
        and penalties_on(statement, carcass) == carcass.penalties.units
    } else {
      every one in statement.credits { one.whole != carcass }
    }
  }
}
