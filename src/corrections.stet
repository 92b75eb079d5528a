// Corrects a scan that has one character misread, once agreements and scans have had their say.
import ./belief { is_believed, lists_believed, lists_matches }
import ./fit { fits }
import ./load { Load }
import ./spelling { characters, differ_in_one, is_one_off }
import ./tags { reading_in }
import ./ties { is_linked }

// The animal fits the carcass, whose only scan has several characters, and is one off from its tag.
pub spec fn is_near(load: Load, animal: Int, carcass: Int) -> Bool {
  opaque
  load.animals.get(animal) is some(loaded)
    and load.carcasses.get(carcass) is some(priced)
    and fits(loaded, priced.carcass, load.dressing)
    and priced.carcass.scans.first() is some(scan)
    and characters(scan.code).size > 1
    and differ_in_one(characters(scan.code), characters(loaded.tag.code))
    and every other in priced.carcass.scans { other == scan }
}

// No other animal is near, and none was loaded with the tag that was read.
spec fn points_to(load: Load, animal: Int, carcass: Int) -> Bool {
  opaque
  is_near(load, animal, carcass)
    and every other in 0..load.animals.size { other == animal or not is_near(load, other, carcass) }
    and every loaded in load.animals { not load.carcasses[carcass].carcass.scans.has(loaded.tag) }
}

spec fn is_suggested(load: Load, animal: Int, carcass: Int) -> Bool {
  opaque
  points_to(load, animal, carcass)
    and every other in 0..load.animals.size { not is_believed(load, other, carcass) }
}

// The rule for correcting a scan: it points to an animal that nothing else has a claim on.
pub spec fn is_corrected(load: Load, animal: Int, carcass: Int) -> Bool {
  is_suggested(load, animal, carcass) and is_unclaimed(load, animal, carcass)
}

// Some of a corrected scan was read rightly.
pub proof fn corrected_scan_shares_a_character(load: Load, animal: Int, carcass: Int) {
  require 0 <= animal < load.animals.size, 0 <= carcass < load.carcasses.size
  require is_corrected(load, animal, carcass)
  claim every scan in load.carcasses[carcass].carcass.scans {
    any at, character in characters(scan.code) {
      characters(load.animals[animal].tag.code).get(at) == character
    }
  }
}

pub spec fn has_correction(load: Load, carcass: Int) -> Bool {
  opaque
  any animal in 0..load.animals.size { is_corrected(load, animal, carcass) }
}

spec fn is_unclaimed(load: Load, animal: Int, carcass: Int) -> Bool {
  opaque
  0 <= animal < load.animals.size
    and not load.agreed.is_set_aside[animal]
    and every other in 0..load.carcasses.size {
      not is_believed(load, animal, other)
        and not is_open_to(load, animal, other)
        and (other == carcass or not is_suggested(load, animal, other))
    }
}

// The carcass fits the animal and bears its exact tag, and isn't believed to be any animal.
spec fn is_open_to(load: Load, animal: Int, carcass: Int) -> Bool {
  is_linked(load, animal, carcass)
    and every other in 0..load.animals.size { not is_believed(load, other, carcass) }
}

spec fn lists_suggested(load: Load, suggested: [Int?]) -> Bool {
  lists_matches(load, suggested, (animal, carcass) => is_suggested(load, animal, carcass))
}

// `believed` has, for each carcass, the animal that it's agreed or scanned to be. Returns, for each
// carcass, the animal that its scan is corrected to.
pub fn find(load: Load, believed: [Int?]) -> List<Int?> {
  proved require lists_believed(load, believed)
  claim lists_matches(load, result, (animal, carcass) => is_corrected(load, animal, carcass))

  suggested = suggest_all(load, believed)
  List.filled_by(load.carcasses.size, carcass => {
    animal = try suggested[carcass]
    if is_free(load, believed, suggested, animal, carcass) { animal } else { none }
  })
}

// An animal can only be one carcass. A slip is weaker evidence than its exact tag, and nothing says
// which of two slips was its own.
fn is_free(load: Load, believed: [Int?], suggested: [Int?], animal: Int, carcass: Int) -> Bool {
  proved require lists_believed(load, believed), lists_suggested(load, suggested)
  proved require 0 <= animal < load.animals.size
  claim result == is_unclaimed(load, animal, carcass)

  prove every other, found in believed {
    is_open_to(load, animal, other) == (found is none and reading_in(load, animal, other) == :clear)
  } by {
    if found is some(known) { prove is_believed(load, known, other) }
  }

  not load.agreed.is_set_aside[animal]
    and not believed.has(animal)
    and every other, found in believed {
      found is not none or reading_in(load, animal, other) != :clear
    }
    and every other, rival in suggested { other == carcass or rival != animal }
}

fn suggest_all(load: Load, believed: [Int?]) -> List<Int?> {
  proved require lists_believed(load, believed)
  claim lists_suggested(load, result)

  tags = load.animals.map(animal => characters(animal.tag.code))
  prove every carcass, found in believed {
    every animal in 0..load.animals.size {
      is_suggested(load, animal, carcass) == (found is none and points_to(load, animal, carcass))
    }
  } by {
    if found is some(known) { prove is_believed(load, known, carcass) }
  }

  List.filled_by(load.carcasses.size, carcass => {
    if believed[carcass] is none { suggest(load, tags, carcass) } else { none }
  })
}

// Returns the animal that the carcass's scan points to. `tags` has each animal's, in characters.
fn suggest(load: Load, tags: [List<Text>], at: Int) -> Int? {
  proved require 0 <= at < load.carcasses.size, tags.size == load.animals.size
  proved require every number, animal in load.animals {
    tags[number] == characters(animal.tag.code)
  }

  claim if result is some(animal) { 0 <= animal < load.animals.size }
  claim every animal in 0..load.animals.size { (result == animal) == points_to(load, animal, at) }

  carcass = load.carcasses[at].carcass
  scan = try carcass.scans.first()
  if carcass.scans.any(other => other != scan) { return none }
  if load.animals.any(animal => animal.tag == scan) { return none }

  scanned = characters(scan.code)
  if scanned.size < 2 { return none }

  prove every number, animal in load.animals {
    is_near(load, number, at)
      == (fits(animal, carcass, load.dressing) and differ_in_one(scanned, tags[number]))
  }

  var found: Int? = none
  for number, animal in load.animals {
    invariant if found is some(near) { 0 <= near < number }
    invariant every earlier in 0..number { (found == earlier) == is_near(load, earlier, at) }

    if fits(animal, carcass, load.dressing) and is_one_off(scanned, tags[number]) {
      if found is some(earlier) {
        prove is_near(load, earlier, at)
        return none
      }

      found = number
    }
  }

  found
}
