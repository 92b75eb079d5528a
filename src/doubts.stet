// Lists the scans that a person should look at before paying out.
import ./evidence
import ./load { Load }
import ./records { Carcass, Tag }

pub data Doubt { carcass: Text, scanned: Tag, reason: Reason }

pub table Reason | explanation: Str {
  not_loaded     | "ignored, since no animal was loaded with that tag"
  opposite_sex   | "ignored, since that animal is of the opposite sex"
  too_heavy      | "ignored, since the carcass is too heavy to be that animal"
  contested      | "ignored, since another scan of that animal or this carcass is at least as good"
  odd_fit        | "accepted, though the weight or class doesn't fit that animal"
}

// `by_tag` has, for each carcass, the animal that its tag identifies.
pub fn list(load: Load, by_tag: [Int?]) -> List<Doubt> {
  var doubts = List<Doubt>()
  for at, priced in load.carcasses {
    for scanned in Set.of(priced.carcass.scans) {
      reason = reason_to_doubt(load, priced.carcass, scanned, by_tag[at]) else continue
      doubts.push(Doubt { carcass: priced.carcass.id, scanned, reason })
    }
  }

  doubts
}

fn reason_to_doubt(load: Load, carcass: Carcass, scanned: Tag, identified: Int?) -> Reason? {
  animal = load.animals.find_where(one => one.tag == scanned) else return :not_loaded
  match evidence.reading(load.animals[animal], carcass, load.dressing) {
    :absent => panic("the tag is one of this carcass's scans")
    :misread => :opposite_sex
    :too_heavy => :too_heavy
    :odd | :clear if identified != animal => :contested
    :odd => :odd_fit
    :clear => none
  }
}
