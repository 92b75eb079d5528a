// Settles a load: `settle(Load(records))` gives each farm's statement.
part settlement_json, settlement_terms, settlement_proof

import json { Json }
import ./balancing { Stake, is_one_head, parts_of }
import ./credit {
  Basis, Credit, farm_of, follows_stakes, gross_cents, is_pro_rata, names, parts_of_farm,
  penalty_cents,
}
import ./doubts { Doubt }
import ./fit { is_heavy_enough }
import ./grouping { Group }
import ./identification { is_identified }
import ./load { Load, sum_by_farm }
import ./ownership {
  Ownership, could_be, counts_heads, counts_missing, explains, explains_all, finds_missing,
  has_stakes, held_carcasses, is_held, is_waiting, waiting_animals, may_be_missing, parts_earning,
}
import ./pricing { PricedCarcass }
import ./problem { Problem }
import ./records { Animal, Money, Quantity, Tag }
import ./sums { sum_of_one_term, sums_agree, sums_compare }

pub data Settlement {
  buyer_total: Money,
  total_stated: Bool,  // whether the buyer gave that total, and so it was checked
  freight: Money,
  held: List<Held>,
  statements: List<Statement>,  // one for each farm, in order of name
  doubts: List<Doubt>,
}

// A carcass that's paid to nobody yet, and its value less its penalties.
pub data Held { carcass: Text, amount: Money }

pub data Statement {
  farm: Text,
  head_loaded: Int,
  live_weight: Quantity,
  credits: List<Credit>,
  missing: List<Missing>,
  gross: Money,
  penalties: Money,
  freight: Money,
  payout: Money,       // negative if the farm owes money
  waiting: List<Tag>,  // the farm's animals that fit a held carcass
  held: List<Held>,    // all the held carcasses, if the farm has an animal that one may prove to be
  paid: Money,
  due: Money,            // the payout, less what's been paid
  lists_payments: Bool,  // whether the records have a payment to any farm
}

// Of these animals, the farm's own and other farms', `count` have no carcass. If that's fewer than
// are listed, the records can't tell which.
pub data Missing { count: Int, own: List<Tag>, others: List<Tag> }

// If the loaded animals can't account for every carcass, it holds those in doubt if it `may_hold`,
// and otherwise fails with `Problem.unexplained`. It fails with `Problem.unbalanced` if the pooled
// shares don't settle in time.
pub fn settle(load: Load, may_hold: Bool = false) -> Settlement {
  // Each farm has one statement, which adds up.
  claim if succeeds { result.statements.map(one => one.farm) == load.farms }
  claim if succeeds {
    every statement in result.statements { adds_up(statement) }
  }

  // Each farm's payments are taken off what it's due.
  claim if succeeds { result.statements.map(one => one.paid) == load.paid }

  // Every carcass is either credited once or held.
  claim if succeeds { lists_held(load, result.held) }
  claim if succeeds {
    every at in 0..load.carcasses.size { is_credited_or_held(load, result.statements, at) }
  }

  // Payouts, held amounts and freight add up to the buyer's total.
  claim if succeeds {
    result.buyer_total == load.buyer_total and result.freight == load.freight
  }

  claim if succeeds {
    result.statements.sum(one => one.payout.units)
        + result.held.sum(one => one.amount.units)
        + load.freight.units
      == load.buyer_total.units
  }

  // A total that the buyer didn't give isn't passed off as theirs.
  claim if succeeds { result.total_stated == load.total_stated }

  // Each farm's freight follows the live weight that it loaded.
  claim if succeeds {
    every statement in result.statements { is_charged_for_its_animals(load, statement) }
  }

  // A farm shares only in a carcass that one of its animals could be.
  claim if succeeds { only_possible_owners(load, result.statements) }

  // The rules below that are about every way the trip could have gone are about at least one.
  claim if succeeds {
    any chosen: List<Int?> { explains(load, chosen) }
  }

  // Unless it may be held, a load is settled only if something explains all of it. It's never
  // refused as unexplained if either is so.
  claim if succeeds and not may_hold {
    any chosen: List<Int?> { explains_all(load, chosen) }
  }

  claim if may_hold { succeeds or fails Problem.unbalanced }
  claim every chosen: List<Int?> {
    if explains_all(load, chosen) { succeeds or fails Problem.unbalanced }
  }

  // However the trip really went, each carcass that isn't held is on its owner's statement.
  claim if succeeds {
    every chosen: List<Int?> {
      if explains(load, chosen) { every_owner_shares(load, chosen, result.statements) }
    }
  }

  // A farm is told which of its animals are waiting, and sees what's held if it may be the farm's.
  claim if succeeds {
    every statement in result.statements { reports_waiting(load, statement) }
  }

  claim if succeeds {
    every chosen: List<Int?> {
      if explains(load, chosen) {
        every statement in result.statements { shows_held(load, chosen, result.held, statement) }
      }
    }
  }

  // The money follows stakes in which each animal is one head, or less if it's waiting or may be
  // missing. No animal has a stake in a carcass that it's too light to have made, and one that's
  // set aside has none but in its agreed carcass.
  claim if succeeds {
    any stakes: List<List<Stake>> {
      is_divided_by(load, stakes, result.statements)
        and none_is_too_light(load, stakes)
        and keeps_set_aside(load, stakes)
    }
  }

  // Nobody is paid for more head than they loaded.
  claim if succeeds {
    every statement in result.statements { is_not_overpaid(load, statement) }
  }

  // However the trip really went, each missing animal is reported to its farm, and each report's
  // count is right.
  claim if succeeds {
    every chosen: List<Int?> {
      if explains(load, chosen) {
        every statement in result.statements { reports_missing(load, chosen, statement) }
      }
    }
  }

  // An identified animal's proceeds are never pooled or held. That includes an agreed one's.
  claim if succeeds {
    every carcass in 0..load.carcasses.size {
      every animal in 0..load.animals.size {
        if is_identified(load, animal, carcass) {
          is_all_paid_to(result.statements, load.animals[animal].farm, load.carcasses[carcass])
        }
      }
    }
  }

  // Every corrected scan is listed for the farms to check, and no other is listed as corrected.
  claim if succeeds { doubts.lists_corrections(load, result.doubts) }

  owners = ownership.find(load, may_hold)
  divided = divide_carcasses(load, owners)
  held = owners.held.map(at => hold(load.carcasses[at]))
  statements = write_statements(load, divided, owners, held)
  proof only_possible_owners_share(load, divided, statements)
  proof each_carcass_is_credited_once(load, divided, statements)
  proof payouts_add_up(load, divided, statements, held)
  proof identified_are_paid_whole(load, statements)
  prove every chosen: List<Int?> {
    if explains(load, chosen) { every_owner_shares(load, chosen, statements) }
  } by {
    stakes_are_credited(load, owners.stakes, divided, statements, chosen)
  }

  prove every statement in statements {
    every chosen: List<Int?> {
      if explains(load, chosen) {
        reports_missing(load, chosen, statement) and shows_held(load, chosen, held, statement)
      }
    }
  } by {
    held_are_shown(load, owners, held, statement, chosen)
    missing_are_reported(load, owners.groups, statement, chosen)
  }

  proof stakes_are_heavy_enough(load, owners.stakes)
  proof set_aside_have_no_other_stake(load, owners.stakes)
  proof money_follows_stakes(load, owners, divided, statements)
  prove every farm, statement in statements { is_not_overpaid(load, statement) } by {
    farm_is_not_overpaid(load, owners.stakes, divided, farm, statement)
  }

  Settlement {
    buyer_total: load.buyer_total,
    total_stated: load.total_stated,
    freight: load.freight,
    held,
    statements,
    doubts: doubts.list(load, owners.identities),
  }
}

// Holding changes nothing in a load that settles without it.
pub proof fn holding_changes_nothing(load: Load) {
  claim if settle(load, may_hold: false) returns plain { settle(load, may_hold: true) == plain }
}

fn hold(priced: PricedCarcass) -> Held {
  Held { carcass: priced.carcass.id, amount: priced.gross - priced.penalties }
}

// Returns a row for each carcass, with a cell for each farm.
fn divide_carcasses(load: Load, owners: Ownership) -> List<List<Credit?>> {
  proved require counts_heads(load, owners.stakes), owners.identities.size == load.carcasses.size
  claim is_division(load, result), credits_every_stake(load, owners.stakes, result)
  claim rows_follow_stakes(load, owners.stakes, result)

  List.filled_by(load.carcasses.size, at => {
    if owners.stakes[at].is_empty() { return List.filled(load.farms.size, none) }
    credit.divide(load, load.carcasses[at], owners.stakes[at], owners.identities[at]?.evidence)
  })
}

fn write_statements(
  load: Load,
  divided: [List<Credit?>],
  owners: Ownership,
  held: [Held],
) -> List<Statement> {
  claim result.map(one => one.farm) == load.farms
  claim result.map(one => one.paid) == load.paid
  claim are_columns(result, divided)
  claim every statement in result { adds_up(statement) }
  claim result.sum(one => one.freight.units) == load.freight.units
  claim every statement in result { is_charged_for_its_animals(load, statement) }
  claim every statement in result { reports_groups(load, owners.groups, statement) }
  claim every statement in result { reports_held(load, owners, held, statement) }

  // Freight goes by live weight loaded, since a missing animal took up room too.
  weights = load.farms.map(farm => live_weight(load, farm).units)
  freight = credit.split(load.freight, weights)
  proof sum_by_farm(load, load.animals, animal => animal.farm, animal => animal.live_weight.units)
  proof sums_agree(weights, load.farms, weight => weight, farm => weight_loaded(load, farm))
  prove weights.sum() == load.animals.sum(animal => animal.live_weight.units)

  List.filled_by(load.farms.size, at => {
    statement_for(
      load,
      load.farms[at],
      column(divided, at),
      freight[at],
      load.paid[at],
      owners,
      held,
    )
  })
}

fn column(divided: [List<Credit?>], farm: Int) -> List<Credit> {
  claim result == column_of(divided, farm)

  divided.filter_map(row => row[farm])
}

fn live_weight(load: Load, farm: Str) -> Quantity {
  claim result.units == weight_loaded(load, farm)

  load.animals.filter(animal => animal.farm == farm).sum(animal => animal.live_weight)
}

fn statement_for(
  load: Load,
  farm: Str,
  take credits: List<Credit>,
  freight: Money,
  paid: Money,
  owners: Ownership,
  held: [Held],
) -> Statement {
  claim result.farm == farm and result.credits == old credits and result.freight == freight
  claim result.paid == paid, reports_held(load, owners, held, result)
  claim adds_up(result), reports_groups(load, owners.groups, result)
  claim result.live_weight.units == weight_loaded(load, farm)
  claim result.head_loaded == load.animals.count(animal => animal.farm == farm)

  gross = credits.sum(one => one.gross)
  penalties = credits.sum(one => one.penalties)
  payout = gross - penalties - freight
  Statement {
    farm,
    head_loaded: load.animals.count(animal => animal.farm == farm),
    live_weight: live_weight(load, farm),
    credits,
    missing: owners.groups.filter_map(group => missing_from(load, group, farm)),
    gross,
    penalties,
    freight,
    payout,
    waiting: own_tags(load, owners.waiting, farm),
    held: if has_open_animal(load, owners, farm) { held } else { [] },
    paid,
    due: payout - paid,
    lists_payments: load.lists_payments,
  }
}

fn own_tags(load: Load, positions: [Int], farm: Str) -> List<Tag> {
  claim result == tags_of_farm(load, positions, farm)

  animals = positions.map(at => load.animals[at])
  prove identical(animals, animals_at(load, positions))
  animals.filter(animal => animal.farm == farm).map(animal => animal.tag)
}

// Whether the farm has an animal that's waiting, or that may be missing and isn't known to be.
fn has_open_animal(load: Load, owners: Ownership, farm: Str) -> Bool {
  owners.waiting.any(at => load.animals[at].farm == farm) or owners.groups.any(group => {
    group.missing_count() != 0
      and group.animals.any(
        at => load.animals[at].farm == farm and not load.agreed.is_set_aside[at]
      )
  })
}

fn missing_from(load: Load, group: Group, farm: Str) -> Missing? {
  claim if result is some(missing) { is_report(load, group, farm, missing) }
  claim (result is not none) == needs_report(load, group, farm)

  animals = group.animals.map(at => load.animals[at])
  prove identical(animals, animals_at(load, group.animals))
  own = animals.filter(animal => animal.farm == farm).map(animal => animal.tag)
  if group.missing_count() == 0 or own.is_empty() { return none }

  others = animals.filter(animal => animal.farm != farm).map(animal => animal.tag)
  Missing { count: group.missing_count(), own, others }
}
