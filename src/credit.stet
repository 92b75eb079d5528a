// Divides one carcass's value and penalties among the farms that have a stake in it.
import ./balancing { Stake }
import ./identification { Evidence }
import ./load { Load, sum_by_farm }
import ./pricing { PricedCarcass }
import ./records { Animal, Money, Percent, Quantity, Tag }
import ./sums { sums_agree }

// Why a farm is credited with a carcass.
pub type Basis =
  | agreed       // the farms agreed that it was its animal
  | tag          // its animal's tag was read on it
  | corrected    // it was, with one character misread
  | elimination  // no other farm's animal can be that one
  | pooled       // other farms' animals can too

// One farm's part of one carcass.
pub data Credit {
  whole: PricedCarcass,
  basis: Basis,
  animals: List<Tag>,  // those of the farm's that the carcass is, or could be
  percent: Quantity,   // rounded, for people to read
  gross: Money,
  penalties: Money,
}

pub spec fn gross_cents(credit: Credit?) -> Int {
  if credit is some(one) { one.gross.units } else { 0 }
}

pub spec fn penalty_cents(credit: Credit?) -> Int {
  if credit is some(one) { one.penalties.units } else { 0 }
}

// Whether the credit is for this carcass, and names this animal.
pub spec fn names(credit: Credit?, whole: PricedCarcass, animal: Animal) -> Bool {
  credit is some(one) and one.whole == whole and one.animals.has(animal.tag)
}

pub spec fn farm_of(load: Load, animal: Int) -> Text {
  if 0 <= animal < load.animals.size { load.animals[animal].farm } else { "" }
}

pub spec fn parts_of_farm(load: Load, stakes: [Stake], farm: Str) -> Int {
  stakes.filter(stake => farm_of(load, stake.animal) == farm).sum(stake => stake.parts)
}

// Whether the farm's value and penalties are in proportion to its animals' stakes.
pub spec fn follows_stakes(load: Load, stakes: [Stake], farm: Str, credit: Credit) -> Bool {
  own = parts_of_farm(load, stakes, farm)
  total = stakes.sum(stake => stake.parts)
  is_pro_rata(credit.gross.units, credit.whole.gross.units, own, total)
    and is_pro_rata(credit.penalties.units, credit.whole.penalties.units, own, total)
}

// Returns the credit for each of the load's farms, or none for a farm with no stake. `known_by` is
// how the carcass was identified, if it was.
pub fn divide(
  load: Load,
  whole: PricedCarcass,
  stakes: [Stake],
  known_by: Evidence?,
) -> List<Credit?> {
  require stakes.all(stake => 0 <= stake.animal < load.animals.size)
  claim result.size == load.farms.size
  claim result.sum(gross_cents) == whole.gross.units
  claim result.sum(penalty_cents) == whole.penalties.units
  claim every farm, found in result {
    if found is some(credit) {
      credit.whole == whole
        and any stake in stakes { load.animals[stake.animal].farm == load.farms[farm] }
    }
  }

  claim every farm, found in result {
    every stake in stakes {
      if load.animals[stake.animal].farm == load.farms[farm] {
        names(found, whole, load.animals[stake.animal])
      }
    }
  }

  claim every farm, found in result {
    if found is some(credit) { follows_stakes(load, stakes, load.farms[farm], credit) }
  }

  owned = load.farms.map(farm => stakes.filter(stake => load.animals[stake.animal].farm == farm))
  parts = owned.map(own => own.sum(stake => stake.parts))
  prove every at, farm in load.farms { parts[at] == parts_of_farm(load, stakes, farm) }
  prove parts.sum() == stakes.sum(stake => stake.parts) by {
    sum_by_farm(load, stakes, stake => farm_of(load, stake.animal), stake => stake.parts)
    sums_agree(parts, load.farms, own => own, farm => parts_of_farm(load, stakes, farm))
  }

  gross = split(whole.gross, parts)
  penalties = split(whole.penalties, parts)

  credits: List<Credit?> = List.filled_by(load.farms.size, farm => {
    own = owned[farm]
    if own.is_empty() { return none }
    Credit {
      whole,
      basis: basis_for(known_by, own.size == stakes.size),
      animals: own.map(stake => load.animals[stake.animal].tag),
      percent: Quantity.from_ratio(100 * parts[farm], parts.sum(), :half_up)
        else panic("a percentage is at most 100"),
      gross: gross[farm],
      penalties: penalties[farm],
    }
  })

  // These two keep the search short.
  proof sums_agree(credits, gross, gross_cents, share => share.units)
  proof sums_agree(credits, penalties, penalty_cents, share => share.units)
  credits
}

table basis_for(known_by: Evidence?, has_every_stake: Bool) -> Basis {
  some(:agreement)  | _     => :agreed
  some(:tag)        | _     => :tag
  some(:correction) | _     => :corrected
  none              | true  => :elimination
  none              | false => :pooled
}

// Whether a share is less than a cent away from `weight / total` of an amount.
pub spec fn is_pro_rata(share: Int, amount: Int, weight: Int, total: Int) -> Bool {
  (share - 1) * total < amount * weight < (share + 1) * total
}

// The shares add up to the amount, and odd cents go to those that rounding cost the most.
pub fn split(amount: Money, weights: [Int]) -> List<Money> {
  claim result.size == weights.size
  claim result.sum(share => share.units) == amount.units
  claim every at, weight in weights {
    if weight == 0 { result[at] == 0 }
  }

  claim every at, weight in weights {
    is_pro_rata(result[at].units, amount.units, weight, weights.sum())
  }

  amount.split_by_weights(weights) else panic("some farm has a positive weight")
}
