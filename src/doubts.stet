// Lists the scans that a person should look at before paying out.
import ./evidence
import ./load { Load }
import ./records { Tag }

pub data Doubt { carcass: Text, scanned: Tag, reason: Reason }

pub table Reason | explanation: Str {
  not_loaded     | "ignored, since no animal was loaded with that tag"
  opposite_sex   | "ignored, since that animal is of the opposite sex"
  too_heavy      | "ignored, since the carcass is too heavy to be that animal"
  contested      | "ignored, since another scan of that animal or this carcass is at least as good"
  overruled      | "ignored, since the farms agreed otherwise"
  odd_fit        | "accepted, though the weight or class doesn't fit that animal"
  corrected      | "accepted, though one character was misread"
}

// `identified` has, for each carcass, the animal that it's known to be.
pub fn list(load: Load, identified: [Int?]) -> List<Doubt> {
  var doubts = List<Doubt>()
  for at, priced in load.carcasses {
    for scanned in Set.of(priced.carcass.scans) {
      reason = reason_to_doubt(load, at, scanned, identified[at]) else continue
      doubts.push(Doubt { carcass: priced.carcass.id, scanned, reason })
    }
  }

  doubts
}

fn reason_to_doubt(load: Load, carcass: Int, scanned: Tag, identified: Int?) -> Reason? {
  if evidence.was_corrected(load, carcass, identified) { return :corrected }

  animal = load.animals.find_where(one => one.tag == scanned) else return :not_loaded
  match evidence.reading_in(load, animal, carcass) {
    :absent => panic("the tag is one of this carcass's scans")
    :overruled => if identified == animal { none } else { :overruled }
    :misread => :opposite_sex
    :too_heavy => :too_heavy
    :odd | :clear if identified != animal => :contested
    :odd => :odd_fit
    :clear => none
  }
}
