// What the tests share: short ways to write records, and to read what comes of them.
import ../proceeds
import ./credit { Credit }
import ./doubts { Doubt }
import ./identification
import ./load { Load }
import ./records {
  Agreement, Animal, Carcass, Charge, Dressing, GridRow, Money, Payment, Penalty, Percent, Records,
  Sex, Tag, Weight,
}
import ./settlement { Settlement }

pub fn animal(tag: Str, farm: Str, sex: Sex, live_weight: Weight) -> Animal {
  Animal { tag: Tag(tag), farm, sex, live_weight }
}

// `scans` has the tags that were read, with spaces between them.
pub fn carcass(id: Str, sex: Sex?, weight: Weight, scans: Str = "") -> Carcass {
  Carcass { id, scans: scans.words().map(word => Tag(word)), sex, weight, grade: "R" }
}

pub fn agreement(tag: Str, carcass: Str) -> Agreement { Agreement { tag: Tag(tag), carcass } }

pub fn payment(farm: Str, amount: Money) -> Payment { Payment { farm, amount } }

// A carcass is worth 5 for each unit of weight, unless it's condemned. It weighs from 50% of its
// animal up to `highest_percent`.
pub fn records_of(
  animals: List<Animal>,
  carcasses: List<Carcass>,
  highest_percent: Percent = 60,
  freight: Charge = 0,
  buyer_total: Money? = none,
) -> Records {
  Records {
    animals,
    carcasses,
    grid: [GridRow { grade: "R", price: 5 }, GridRow { grade: "X", price: 0 }],
    dressing: Dressing { lowest: 50, highest: highest_percent },
    freight,
    buyer_total,
  }
}

pub fn condemned(carcass: Carcass) -> Carcass { Carcass { ..carcass, grade: "X" } }

pub fn penalized(carcass: Carcass, amount: Charge, reason: Str = "bruising") -> Carcass {
  Carcass { ..carcass, penalties: [Penalty { reason, amount }] }
}

// All the statements, and the load's summary.
pub fn printed(records: Records, hold: Bool = false) -> Text {
  proceeds.settlement_text(proceeds.settle(records, hold))
}

pub fn refusal(records: Records, hold: Bool = false) -> Text {
  _ = proceeds.settle(records, hold) catch problem { return problem.message() }
  panic("the records were accepted")
}

// The tag of the animal that each carcass is identified as, or "?".
pub fn identified_tags(load: Load) -> Text {
  identification.identify(load)
    .map(found => found.map(one => load.animals[one.animal].tag.code) else "?")
    .join(" ")
}

// Each scan that's to be checked, as its carcass, its tag and the reason.
pub fn doubted(doubts: [Doubt]) -> List<Text> {
  doubts.map(doubt => "{doubt.carcass} {doubt.scanned} {doubt.reason.name}")
}

// Every farm's part of the carcass.
pub fn credits_for(settled: Settlement, carcass: Carcass) -> List<Credit> {
  settled.statements.flat_map(one => one.credits.filter(credit => credit.whole.carcass == carcass))
}
