// Decides which animal each carcass is known to be: by agreements, then tags, then ties, and last
// by corrections. Each of those has a module, which imports none that comes after it.
import ./belief { is_believed, lists_believed, lists_matches }
import ./corrections { has_correction, is_corrected, is_near }
import ./fit { is_heavy_enough }
import ./load { Load }
import ./tags { counts_as_scanned, is_scanned }
import ./ties

// The animal that a carcass is known to be, and what says so.
pub data Identity { animal: Int, evidence: Evidence }
pub type Evidence = agreement | tag | correction

// A corrected scan identifies a carcass just as firmly.
pub spec fn is_identified(load: Load, animal: Int, carcass: Int) -> Bool {
  is_believed(load, animal, carcass) or is_corrected(load, animal, carcass)
}

pub spec fn lists_identified(load: Load, identified: [Int?]) -> Bool {
  lists_matches(load, identified, (animal, carcass) => is_identified(load, animal, carcass))
}

// Whether just the carcasses whose scans are corrected have that as their evidence.
pub spec fn marks_corrections(load: Load, identities: [Identity?]) -> Bool {
  identities.size == load.carcasses.size and every carcass, found in identities {
    (found?.evidence is some(:correction)) == has_correction(load, carcass)
  }
}

// Returns each carcass's identity, if it has one.
pub fn identify(load: Load) -> List<Identity?> {
  claim lists_identified(load, animals_of(result)), marks_corrections(load, result)

  // No animal is identified as two carcasses.
  claim every first, found in result {
    every second in 0..first { found is none or found?.animal != result[second]?.animal }
  }

  believed = find_believed(load)
  corrected = corrections.find(load, animals_of(believed))

  // This keeps the search short, which a project that imports the library needs.
  prove every at, found in corrected {
    has_correction(load, at) == (found is not none) and (found is none or believed[at] is none)
  } by {
    if found is some(animal) { prove is_corrected(load, animal, at) }
    if believed[at] is some(identity) { prove is_believed(load, identity.animal, at) }
  }

  identities: List<Identity?> = List.filled_by(
    load.carcasses.size,
    at => believed[at] else known_by(:correction, corrected[at]),
  )
  prove every first, found in identities {
    every second in 0..first { found is none or found?.animal != identities[second]?.animal }
  } by {
    if found is some(identity) { identified_is_unique(load, identity.animal, first) }
  }

  identities
}

fn find_believed(load: Load) -> List<Identity?> {
  claim lists_believed(load, animals_of(result))
  claim every found in result { found?.evidence is not some(:correction) }

  // A settled set never contradicts a best tag, and is quicker to look up.
  settled = ties.settle_sets(load)
  List.filled_by(load.carcasses.size, carcass => {
    known_by(:agreement, load.agreed.animal_of[carcass])
      else known_by(:tag, settled.find(carcass) else tags.find_best(load, carcass))
  })
}

fn known_by(evidence: Evidence, found: Int?) -> Identity? {
  Identity { animal: try found, evidence }
}

pub fn animals_of(identities: [Identity?]) -> List<Int?> { identities.map(found => found?.animal) }

// The scan is near the animal's tag and is no other's, and neither is set aside.
spec fn is_slip_of(load: Load, animal: Int, carcass: Int) -> Bool {
  is_near(load, animal, carcass)
    and not load.agreed.is_set_aside[animal]
    and load.agreed.animal_of[carcass] is none
    and every other in 0..load.animals.size { not is_scanned(load, other, carcass) }
}

spec fn is_undisputed(load: Load, animal: Int, carcass: Int) -> Bool {
  sex = load.animals[animal].sex
  (load.carcasses[carcass].carcass.sex else sex) == sex
    and is_heavy_enough(load.animals[animal], load.carcasses[carcass].carcass, load.dressing)
    and every other in 0..load.animals.size {
      counts_as_scanned(load, other, carcass) == (other == animal)
    }
    and every other in 0..load.carcasses.size {
      counts_as_scanned(load, animal, other) == (other == carcass)
    }
}

// A carcass is identified as at most one animal, and an animal as at most one carcass.
pub proof fn identified_is_unique(load: Load, animal: Int, carcass: Int) {
  require is_identified(load, animal, carcass)
  claim every other in 0..load.animals.size {
    if is_identified(load, other, carcass) { other == animal }
  }

  claim every other in 0..load.carcasses.size {
    if is_identified(load, animal, other) { other == carcass }
  }
}

// Nothing is identified without an agreement, its tag, or a scan that's one character off from the
// tag of an animal that fits. An agreement is always believed, and so is a tag that nothing
// disputes.
pub proof fn tags_decide(load: Load, animal: Int, carcass: Int) {
  require 0 <= animal < load.animals.size, 0 <= carcass < load.carcasses.size
  claim if is_identified(load, animal, carcass) {
    load.agreed.animal_of[carcass] == animal
      or counts_as_scanned(load, animal, carcass)
      or is_slip_of(load, animal, carcass)
  }

  claim if is_identified(load, animal, carcass) {
    is_heavy_enough(load.animals[animal], load.carcasses[carcass].carcass, load.dressing)
  }

  claim if load.agreed.animal_of[carcass] == animal or is_undisputed(load, animal, carcass) {
    is_identified(load, animal, carcass)
  }

  if load.agreed.animal_of[carcass] is some(agreed) { prove is_believed(load, agreed, carcass) }
}
