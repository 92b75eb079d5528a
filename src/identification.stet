// Decides which animal each carcass is known to be: by agreements, then tags, then ties, and last
// by corrections. Each of those has a module, which imports none that comes after it.
import ./belief { is_believed, lists_believed, lists_matches }
import ./corrections { has_correction, is_corrected, is_near }
import ./fit { is_heavy_enough }
import ./load { Load }
import ./tags { counts_as_scanned, is_scanned }
import ./ties

// A corrected scan identifies a carcass just as firmly.
pub spec fn is_identified(load: Load, animal: Int, carcass: Int) -> Bool {
  is_believed(load, animal, carcass) or is_corrected(load, animal, carcass)
}

pub spec fn lists_identified(load: Load, identified: [Int?]) -> Bool {
  lists_matches(load, identified, (animal, carcass) => is_identified(load, animal, carcass))
}

// Returns, for each carcass, the animal that it's agreed or shown by its tag to be, if there is
// one. That tag may be a corrected one.
pub fn identify(load: Load) -> List<Int?> {
  claim lists_identified(load, result)

  // No animal is identified as two carcasses.
  claim every first, found in result {
    every second in 0..first { found is none or found != result[second] }
  }

  believed = find_believed(load)
  corrected = corrections.find(load, believed)
  identified: List<Int?> =
    List.filled_by(load.carcasses.size, at => believed[at] else corrected[at])
  prove every first, found in identified {
    every second in 0..first { found is none or found != identified[second] }
  } by {
    if found is some(animal) { identified_is_unique(load, animal, first) }
  }

  identified
}

// Whether the carcass's scan was corrected, given what `identify` returned.
pub fn was_corrected(load: Load, carcass: Int, identified: [Int?]) -> Bool {
  proved require lists_identified(load, identified), 0 <= carcass < load.carcasses.size
  claim result == has_correction(load, carcass)

  prove every animal in 0..load.animals.size {
    is_corrected(load, animal, carcass)
      == (is_identified(load, animal, carcass)
        and load.agreed.animal_of[carcass] is none
        and not is_scanned(load, animal, carcass))
  } by {
    if load.agreed.animal_of[carcass] is some(agreed) { prove is_believed(load, agreed, carcass) }
  }

  identified[carcass] is some(animal)
    and load.agreed.animal_of[carcass] is none
    and not load.carcasses[carcass].carcass.scans.has(load.animals[animal].tag)
}

fn find_believed(load: Load) -> List<Int?> {
  claim lists_believed(load, result)

  settled = ties.settle_sets(load)
  List.filled_by(
    load.carcasses.size,
    carcass => load.agreed.animal_of[carcass]
      else settled.find(carcass)
      else tags.find_best(load, carcass),
  )
}

// The scan is near the animal's tag and is no other's, and neither is set aside.
spec fn is_slip_of(load: Load, animal: Int, carcass: Int) -> Bool {
  is_near(load, animal, carcass)
    and not load.agreed.is_set_aside[animal]
    and load.agreed.animal_of[carcass] is none
    and every other in 0..load.animals.size { not is_scanned(load, other, carcass) }
}

spec fn is_undisputed(load: Load, animal: Int, carcass: Int) -> Bool {
  sex = load.animals[animal].sex
  (load.carcasses[carcass].carcass.sex else sex) == sex
    and is_heavy_enough(load.animals[animal], load.carcasses[carcass].carcass, load.dressing)
    and every other in 0..load.animals.size {
      counts_as_scanned(load, other, carcass) == (other == animal)
    }
    and every other in 0..load.carcasses.size {
      counts_as_scanned(load, animal, other) == (other == carcass)
    }
}

// A carcass is identified as at most one animal, and an animal as at most one carcass.
pub proof fn identified_is_unique(load: Load, animal: Int, carcass: Int) {
  require is_identified(load, animal, carcass)
  claim every other in 0..load.animals.size {
    if is_identified(load, other, carcass) { other == animal }
  }

  claim every other in 0..load.carcasses.size {
    if is_identified(load, animal, other) { other == carcass }
  }
}

// Nothing is identified without an agreement, its tag, or a scan that's one character off from the
// tag of an animal that fits. An agreement is always believed, and so is a tag that nothing
// disputes.
pub proof fn tags_decide(load: Load, animal: Int, carcass: Int) {
  require 0 <= animal < load.animals.size, 0 <= carcass < load.carcasses.size
  claim if is_identified(load, animal, carcass) {
    load.agreed.animal_of[carcass] == animal
      or counts_as_scanned(load, animal, carcass)
      or is_slip_of(load, animal, carcass)
  }

  claim if is_identified(load, animal, carcass) {
    is_heavy_enough(load.animals[animal], load.carcasses[carcass].carcass, load.dressing)
  }

  claim if load.agreed.animal_of[carcass] == animal or is_undisputed(load, animal, carcass) {
    is_identified(load, animal, carcass)
  }

  if load.agreed.animal_of[carcass] is some(agreed) { prove is_believed(load, agreed, carcass) }
}
