// The library's entry point: `settle(Load(records))` gives each farm's statement.
import json { Json }
import ./credit { Credit }
import ./doubts { Doubt }
import ./load { Load }
import ./ownership { Group }
import ./records { Money, Quantity, Tag }

pub data Settlement {
  buyer_total: Money,
  freight: Money,
  statements: List<Statement>,  // one for each farm, in order of name
  doubts: List<Doubt>,
}

pub Settlement is Json

pub data Statement {
  farm: Text,
  head_loaded: Int,
  live_weight: Quantity,
  credits: List<Credit>,
  missing: List<Missing>,
  gross: Money,
  penalties: Money,
  freight: Money,
  payout: Money,  // negative if the farm owes money
}

// Of these animals, the farm's own and other farms', `count` have no carcass. If that's fewer than
// are listed, the records can't tell which.
pub data Missing { count: Int, own: List<Tag>, others: List<Tag> }

// Fails with `Problem.unexplained` if the loaded animals can't account for every carcass.
pub fn settle(load: Load) -> Settlement {
  owners = ownership.find(load)
  divided = List.filled_by(load.carcasses.size, at => {
    credit.divide(load, load.carcasses[at], owners.stakes[at], owners.by_tag[at] is not none)
  })

  // Freight goes by live weight loaded, since a missing animal took up room too.
  freight = credit.split(load.freight, load.farms.map(farm => live_weight(load, farm).units))

  statements = List.filled_by(load.farms.size, at => {
    credits = divided.filter_map(by_farm => by_farm[at])
    statement_for(load, load.farms[at], credits, freight[at], owners.groups)
  })

  Settlement {
    buyer_total: load.buyer_total,
    freight: load.freight,
    statements,
    doubts: doubts.list(load, owners.by_tag),
  }
}

fn live_weight(load: Load, farm: Str) -> Quantity {
  load.animals.filter(animal => animal.farm == farm).sum(animal => animal.live_weight)
}

fn statement_for(
  load: Load,
  farm: Str,
  take credits: List<Credit>,
  freight: Money,
  groups: [Group],
) -> Statement {
  gross = credits.sum(one => one.gross)
  penalties = credits.sum(one => one.penalties)
  Statement {
    farm,
    head_loaded: load.animals.count(animal => animal.farm == farm),
    live_weight: live_weight(load, farm),
    credits,
    missing: groups.filter_map(group => missing_from(load, group, farm)),
    gross,
    penalties,
    freight,
    payout: gross - penalties - freight,
  }
}

fn missing_from(load: Load, group: Group, farm: Str) -> Missing? {
  animals = group.animals.map(at => load.animals[at])
  own = animals.filter(animal => animal.farm == farm).map(animal => animal.tag)
  if group.missing_count() == 0 or own.is_empty() { return none }

  others = animals.filter(animal => animal.farm != farm).map(animal => animal.tag)
  Missing { count: group.missing_count(), own, others }
}
