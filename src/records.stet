// What the farms and the buyer wrote down about one load. Every weight is in the same unit, and
// prices are per that unit.
import json { Json }
import unicode
import ./spelling

pub type Money = Decimal(2)
pub type Charge = Money where it >= 0, "can't be negative"

pub type Quantity = Decimal(2)
pub type Weight = Quantity where it > 0, "must be above 0"
pub type Percent = Quantity where 0 < it <= 100, "must be above 0 and at most 100"

pub type Rate = Decimal(4)
pub type Price = Rate where it >= 0, "can't be negative"

// A farm's name or a carcass's id, which may be written in several ways.
pub type Name = Text where not spelling.key(it).is_empty(), "can't be blank"

// A grade or a penalty's reason. It's taken exactly as written, so a control character counts.
pub type Label = Text
  where it.chars.any(c => not (c.is_space() or unicode.is_default_ignorable(c))), "can't be blank"

pub table Sex | is_male: Bool {
  steer       | true
  bull        | true
  heifer      | false
  cow         | false
}

// An ear tag. It's kept in capitals, without spaces or unseen characters, since people and scanners
// write the same tag differently.
pub type Tag { pub readonly code: Text }

pub fn Tag.new(written: Str) -> Tag {
  // The spaces go first, since one may part a letter from its accent.
  Tag { code: unicode.nfc(unicode.upper(spelling.key(unicode.words(written).join("")))) }
}

pub Tag is Shown, FromText {
  fn text(self) -> Text { @code }
  fn read(text: Str) -> Tag? { Tag(text) }
}

// One animal, as it went onto the truck.
pub data Animal { tag: Tag, farm: Name, sex: Sex, live_weight: Weight }

pub data Penalty { reason: Label, amount: Charge }

// One line of the buyer's report.
pub data Carcass {
  id: Name,
  scans: List<Tag> = [],  // every tag that was read on it, rightly or not
  sex: Sex? = none,
  weight: Weight,
  grade: Label,
  penalties: List<Penalty> = [],
}

// The price for a grade. A row may be limited to one sex, and to a band of carcass weights.
pub data GridRow {
  grade: Label,
  sex: Sex? = none,
  from_weight: Weight? = none,
  below_weight: Weight? = none,
  price: Price,
}

// The percentages of its live weight that an animal's carcass can plausibly weigh.
pub data Dressing { lowest: Percent, highest: Percent }
  where lowest <= highest, "has its lowest above its highest"

// The farms agree that this carcass was that animal.
pub data Agreement { tag: Tag, carcass: Name }

// Money that a farm has had already. It's negative if the farm paid it in.
pub data Payment { farm: Name, amount: Money }

pub data Records {
  animals: List<Animal>,
  carcasses: List<Carcass>,
  grid: List<GridRow>,
  dressing: Dressing,
  freight: Charge,
  buyer_total: Money? = none,  // what the buyer says it pays, after penalties
  agreed: List<Agreement> = [],
  no_carcass: List<Tag> = [],  // the animals that are known to have none
  paid: List<Payment> = [],
}

pub Records is Json
