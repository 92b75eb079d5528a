// Short ways to write records in tests.
import ./records {
  Agreement, Animal, Carcass, Charge, Dressing, GridRow, Money, Payment, Penalty, Records, Sex, Tag,
  Weight,
}

pub fn animal(tag: Str, farm: Str, sex: Sex, live_weight: Weight) -> Animal {
  Animal { tag: Tag(tag), farm, sex, live_weight }
}

// `scans` has the tags that were read, with spaces between them.
pub fn carcass(id: Str, sex: Sex?, weight: Weight, scans: Str = "") -> Carcass {
  Carcass { id, scans: scans.words().map(word => Tag(word)), sex, weight, grade: "R" }
}

pub fn agreement(tag: Str, carcass: Str) -> Agreement { Agreement { tag: Tag(tag), carcass } }

pub fn payment(farm: Str, amount: Money) -> Payment { Payment { farm, amount } }

// A carcass is worth 5 for each unit of weight, and weighs 50% to 60% of its animal.
pub fn records_of(animals: List<Animal>, carcasses: List<Carcass>) -> Records {
  Records {
    animals,
    carcasses,
    grid: [GridRow { grade: "R", price: 5 }],
    dressing: Dressing { lowest: 50, highest: 60 },
    freight: 0,
  }
}

// The same, but with a range up to 62%, and a grade for condemned carcasses.
pub fn load_of(
  animals: List<Animal>,
  carcasses: List<Carcass>,
  freight: Charge,
  buyer_total: Money? = none,
) -> Records {
  Records {
    animals,
    carcasses,
    grid: [GridRow { grade: "R", price: 5 }, GridRow { grade: "X", price: 0 }],
    dressing: Dressing { lowest: 50, highest: 62 },
    freight,
    buyer_total,
  }
}

pub fn condemned(carcass: Carcass) -> Carcass { Carcass { ..carcass, grade: "X" } }

pub fn penalized(carcass: Carcass, amount: Charge, reason: Str = "bruising") -> Carcass {
  Carcass { ..carcass, penalties: [Penalty { reason, amount }] }
}
