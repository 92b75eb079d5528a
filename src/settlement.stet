// The library's entry point: `settle(Load(records))` gives each farm's statement.
import ./credit { Credit }
import ./load { Load }
import ./ownership
import ./records { Money, Quantity }

pub data Settlement {
  buyer_total: Money,
  freight: Money,
  statements: List<Statement>,  // one for each farm, in order of name
}

pub data Statement {
  farm: Text,
  head_loaded: Int,
  live_weight: Quantity,
  credits: List<Credit>,
  gross: Money,
  penalties: Money,
  freight: Money,
  payout: Money,  // negative if the farm owes money
}

// Fails with `Problem.unexplained` if the loaded animals can't account for every carcass.
pub fn settle(load: Load) -> Settlement {
  owners = ownership.find(load)
  divided = List.filled_by(load.carcasses.size, at => {
    credit.divide(load, load.carcasses[at], owners.stakes[at], owners.by_tag[at] is not none)
  })

  // Freight goes by live weight loaded, since a missing animal took up room too.
  freight = credit.split(load.freight, load.farms.map(farm => live_weight(load, farm).units))

  statements = List.filled_by(load.farms.size, at => {
    statement_for(load, load.farms[at], divided.filter_map(credits => credits[at]), freight[at])
  })

  Settlement { buyer_total: load.buyer_total, freight: load.freight, statements }
}

fn live_weight(load: Load, farm: Str) -> Quantity {
  load.animals.filter(animal => animal.farm == farm).sum(animal => animal.live_weight)
}

fn statement_for(load: Load, farm: Str, take credits: List<Credit>, freight: Money) -> Statement {
  gross = credits.sum(one => one.gross)
  penalties = credits.sum(one => one.penalties)
  Statement {
    farm,
    head_loaded: load.animals.count(animal => animal.farm == farm),
    live_weight: live_weight(load, farm),
    credits,
    gross,
    penalties,
    freight,
    payout: gross - penalties - freight,
  }
}
