// Draws small loads, in which the farms' claims often compete.
import random
import ../helpers { agreement, payment, records_of }
import ../records { Animal, Carcass, GridRow, Money, Penalty, Records, Sex, Tag, Weight }
import ./model { is_too_heavy }

// A load, and the animal that each carcass really came from.
pub data Trip { records: Records, origins: List<Int> }

const grid: List<GridRow> = [
  GridRow { grade: "R", price: 5 },
  GridRow { grade: "U", below_weight: 290, price: 5.3333 },
  GridRow { grade: "U", from_weight: 290, below_weight: 324, price: 6.125 },
  GridRow { grade: "U", from_weight: 324, price: 5.7501 },
  GridRow { grade: "O", sex: :steer, price: 5.255 },
  GridRow { grade: "O", sex: :bull, price: 5.15 },
  GridRow { grade: "O", sex: :heifer, price: 5.205 },
  GridRow { grade: "O", sex: :cow, price: 5.0625 },
]

// There are few farms and the weights are close, so that claims often compete. Tags get lost and
// animals go missing on any trip. On a careless one, tags, sexes and weights are also wrong.
pub fn make_trip(edit rng: random.Rng, is_careless: Bool) -> Trip {
  head = 1 + rng.below(6)
  var animals = List<Animal>(), carcasses = List<Carcass>(), origins = List<Int>()
  for at in 0..head {
    live = 500 + 40 * rng.below(5)
    sex = [Sex.steer, :steer, :steer, :steer, :heifer, :cow][rng.below(6)]
    animals.push(Animal {
      tag: Tag("T{at}"),
      farm: "F{rng.below(3)}",
      sex,
      live_weight: Weight(live),
    })

    if rng.below(6) == 0 { continue }

    var carcass = Carcass {
      id: "{at}",
      weight: Weight.units(live * (50 + rng.below(11))),
      grade: "R",
    }

    if rng.below(4) > 0 { carcass.sex = sex }
    if rng.below(3) == 0 { carcass.scans.push(Tag("T{at}")) }
    if rng.below(3) == 0 {
      carcass.penalties.push(Penalty { reason: "dirt", amount: 10.01 })
    }

    if rng.below(3) == 0 {
      carcass.penalties.push(Penalty { reason: "bruising", amount: 35 })
    }

    if is_careless {
      if rng.below(3) == 0 { carcass.scans.push(Tag("T{rng.below(head + 1)}")) }
      if rng.below(10) == 0 { carcass.sex = Sex.all[rng.below(4)] }
      if rng.below(10) == 0 { carcass.weight = Weight(200 + rng.below(250)) }
    }

    // The grid only has a price for an O if its sex is known.
    carcass.grade = ["R", "U", "O"][rng.below(if carcass.sex is none { 2 } else { 3 })]
    carcasses.push(carcass)
    origins.push(at)
  }

  Trip { records: Records { ..records_of(animals, carcasses), grid, freight: 100.03 }, origins }
}

// The reader catches most tags, and often other animals' too, so many scans are tied.
pub fn make_crowded_load(edit rng: random.Rng) -> Records {
  trip = make_trip(edit rng, is_careless: rng.below(3) == 0)
  var records = copy trip.records
  for at, edit carcass in records.carcasses {
    for number, animal in records.animals {
      if rng.below(6) < if number == trip.origins[at] { 5 } else { 2 } {
        carcass.scans.push(animal.tag)
      }
    }
  }

  records
}

// The buyer reports a stranger or two, and the farms have agreed on some animals, not always
// rightly, and had some money.
pub fn make_troubled_load(edit rng: random.Rng) -> Records {
  var records = if rng.below(4) == 0 {
    make_crowded_load(edit rng)
  } else {
    make_trip(edit rng, is_careless: true).records
  }

  for at in 0..rng.below(3) {
    stranger = Carcass { id: "S{at}", weight: Weight(250 + rng.below(150)), grade: "R" }
    records.carcasses.push(stranger)
  }

  var free = copy records.carcasses
  rng.shuffle(edit free)
  for animal in copy records.animals {
    match rng.below(10) {
      0 => records.no_carcass.push(animal.tag)
      1 | 2 => if free.pop() is some(carcass) and not is_too_heavy(animal, carcass) {
        records.agreed.push(agreement(animal.tag.code, carcass.id))
      }
      3 | 4 => records.paid.push(payment(animal.farm, Money.units(rng.below(300_000) - 50_000)))
      else => {}
    }
  }

  records
}

// Many carcasses have just one scan, with a slip in it. "X3" is one off from T3 alone, "TX" is one
// off from every tag, and "3T" from none.
pub fn make_smudged_load(edit rng: random.Rng) -> Records {
  var records = if rng.below(2) == 0 {
    make_troubled_load(edit rng)
  } else {
    make_trip(edit rng, is_careless: true).records
  }

  for edit carcass in records.carcasses {
    if rng.below(2) == 0 { continue }
    number = if rng.below(3) == 0 { "{rng.below(records.animals.size)}" } else { carcass.id }
    slip = Tag(["X{number}", "X{number}", "X{number}", "TX", "{number}T"][rng.below(5)])
    if rng.below(5) > 0 { carcass.scans.clear() }
    carcass.scans.grow_by(1 + rng.below(2), slip)
  }

  records
}

// One carcass's scan is a slip of some animal's tag, among scans that are often tied.
pub fn make_crowded_load_with_slip(edit rng: random.Rng) -> Records {
  var records = make_crowded_load(edit rng)
  if not records.carcasses.is_empty() {
    edit carcass = records.carcasses[rng.below(records.carcasses.size)]
    carcass.scans = [Tag("X{rng.below(records.animals.size)}")]
  }

  records
}
