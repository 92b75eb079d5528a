// Lists the scans that a person should look at before paying out.
import ./corrections { has_correction }
import ./identification { Identity, marks_corrections }
import ./load { Load }
import ./records { Tag }
import ./tags

pub data Doubt { carcass: Text, scanned: Tag, reason: Reason }

pub table Reason | explanation: Str {
  not_loaded     | "ignored, since no animal was loaded with that tag"
  opposite_sex   | "ignored, since that animal is of the opposite sex"
  too_heavy      | "ignored, since the carcass is too heavy to be that animal"
  contested      | "ignored, since another scan of that animal or this carcass is at least as good"
  overruled      | "ignored, since the farms agreed otherwise"
  odd_fit        | "accepted, though the weight or class doesn't fit that animal"
  corrected      | "accepted, though one character was misread"
}

spec fn is_listed(doubts: [Doubt], carcass: Text, scanned: Tag) -> Bool {
  any doubt in doubts {
    doubt.carcass == carcass and doubt.scanned == scanned and doubt.reason is :corrected
  }
}

// Whether each corrected scan of the first `count` carcasses is listed as that.
spec fn has_corrections(load: Load, doubts: [Doubt], count: Int) -> Bool {
  every at, priced in load.carcasses {
    if at < count and has_correction(load, at) {
      every scanned in priced.carcass.scans { is_listed(doubts, priced.carcass.id, scanned) }
    }
  }
}

// Whether each scan that's listed as corrected really was.
spec fn are_truthful(load: Load, doubts: [Doubt]) -> Bool {
  every doubt in doubts {
    if doubt.reason is :corrected {
      any at, priced in load.carcasses {
        priced.carcass.id == doubt.carcass
          and priced.carcass.scans.has(doubt.scanned)
          and has_correction(load, at)
      }
    }
  }
}

pub spec fn lists_corrections(load: Load, doubts: [Doubt]) -> Bool {
  opaque
  has_corrections(load, doubts, load.carcasses.size) and are_truthful(load, doubts)
}

// `identities` has an entry for each carcass.
pub fn list(load: Load, identities: [Identity?]) -> List<Doubt> {
  proved require marks_corrections(load, identities)
  claim lists_corrections(load, result)

  var doubts = List<Doubt>()
  for at, priced in load.carcasses {
    invariant has_corrections(load, doubts, at), are_truthful(load, doubts)

    scans = Set.of(priced.carcass.scans).keys()
    for done, scanned in scans {
      invariant has_corrections(load, doubts, at), are_truthful(load, doubts)
      invariant if has_correction(load, at) {
        every scan in scans[..done] { is_listed(doubts, priced.carcass.id, scan) }
      }

      reason = reason_to_doubt(load, at, scanned, identities[at]) else continue
      doubts.push(Doubt { carcass: priced.carcass.id, scanned, reason })
    }
  }

  doubts
}

fn reason_to_doubt(load: Load, carcass: Int, scanned: Tag, identity: Identity?) -> Reason? {
  if identity?.evidence is some(:correction) { return :corrected }

  animal = load.animals.find_where(one => one.tag == scanned) else return :not_loaded
  match tags.reading_in(load, animal, carcass) {
    :absent => panic("the tag is one of this carcass's scans")
    :overruled => if identity?.animal == animal { none } else { :overruled }
    :opposite_sex => :opposite_sex
    :too_heavy => :too_heavy
    :odd | :clear if identity?.animal != animal => :contested
    :odd => :odd_fit
    :clear => none
  }
}
