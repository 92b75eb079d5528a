// What sex, weight, tags and agreements say about which animal a carcass was. Animals and carcasses
// are named by their positions in the Load.
import ./corrections { has_correction, is_corrected, is_near }
import ./load { Load }
import ./records { Animal, Carcass, Dressing }
import ./ties { is_settled }

// Whether this could be the animal's carcass, going by sex and weight alone.
pub fn fits(animal: Animal, carcass: Carcass, dressing: Dressing) -> Bool {
  claim result
    == ((carcass.sex is none or carcass.sex == animal.sex)
      and animal.live_weight.units * dressing.lowest.units <= carcass.weight.units * 10_000
      and carcass.weight.units * 10_000 <= animal.live_weight.units * dressing.highest.units)

  if carcass.sex is some(sex) and sex != animal.sex { return false }

  // A Percent's units are ten-thousandths of the whole.
  live = i128(animal.live_weight.units)
  dressed = i128(carcass.weight.units) * 10_000
  live * dressing.lowest.units <= dressed <= live * dressing.highest.units
}

// The animal can have made a carcass that's no heavier than itself, and at most 10 points above the
// highest plausible percentage.
pub spec fn is_heavy_enough(animal: Animal, carcass: Carcass, dressing: Dressing) -> Bool {
  carcass.weight.units <= animal.live_weight.units
    and carcass.weight.units * 10_000 <= animal.live_weight.units * (dressing.highest.units + 1_000)
}

pub fn is_too_heavy(animal: Animal, carcass: Carcass, dressing: Dressing) -> Bool {
  claim result == not is_heavy_enough(animal, carcass, dressing)

  most = min(dressing.highest + 10, 100)
  i128(carcass.weight.units) * 10_000 > i128(animal.live_weight.units) * most.units
}

// How well the scans of a carcass point to one animal.
pub table Reading | strength: Int {
  absent          | 0  // its tag wasn't read there
  overruled       | 0  // it was, but the animal or the carcass is set aside
  misread         | 0  // it was, but the carcass is of the opposite sex
  too_heavy       | 0  // it was, but the animal is too light to have made the carcass
  odd             | 1  // it was, but the weight is implausible, or a heifer is called a cow
  clear           | 2
}

pub fn reading(animal: Animal, carcass: Carcass, dressing: Dressing) -> Reading {
  claim (result == :clear) == (carcass.scans.has(animal.tag) and fits(animal, carcass, dressing))

  if not carcass.scans.has(animal.tag) { return :absent }
  if carcass.sex is some(sex) and sex.is_male != animal.sex.is_male { return :misread }
  if is_too_heavy(animal, carcass, dressing) { return :too_heavy }
  if fits(animal, carcass, dressing) { :clear } else { :odd }
}

// The reading, once what the farms agreed has been set aside.
pub fn reading_in(load: Load, animal: Int, carcass: Int) -> Reading {
  require 0 <= animal < load.animals.size, 0 <= carcass < load.carcasses.size
  claim never panics
  claim (result == :clear)
    == (counts_as_scanned(load, animal, carcass)
      and fits(load.animals[animal], load.carcasses[carcass].carcass, load.dressing))

  found = reading(load.animals[animal], load.carcasses[carcass].carcass, load.dressing)
  if found == :absent { return :absent }
  if load.agreed.is_set_aside[animal] or load.agreed.animal_of[carcass] is not none {
    return :overruled
  }

  found
}

fn strength(load: Load, animal: Int, carcass: Int) -> Int {
  reading_in(load, animal, carcass).strength
}

// Whether no other reading of that animal, or of that carcass, is as good.
fn is_best(load: Load, animal: Int, carcass: Int) -> Bool {
  require 0 <= animal < load.animals.size, 0 <= carcass < load.carcasses.size

  best = strength(load, animal, carcass)
  best > 0
    and every other in 0..load.animals.size {
      other == animal or strength(load, other, carcass) < best
    }
    and every other in 0..load.carcasses.size {
      other == carcass or strength(load, animal, other) < best
    }
}

// A carcass is believed to be an animal if the farms agreed on it, if its tag is the best reading,
// or if the scans of its set settle it.
pub spec fn is_believed(load: Load, animal: Int, carcass: Int) -> Bool {
  0 <= animal < load.animals.size
    and 0 <= carcass < load.carcasses.size
    and (load.agreed.animal_of[carcass] == animal
      or is_best(load, animal, carcass)
      or is_settled(load, animal, carcass))
}

// A corrected scan identifies a carcass just as firmly.
pub spec fn is_certain(load: Load, animal: Int, carcass: Int) -> Bool {
  is_believed(load, animal, carcass) or is_corrected(load, animal, carcass)
}

pub spec fn lists_believed(load: Load, believed: [Int?]) -> Bool {
  believed.size == load.carcasses.size and every carcass, found in believed {
    (if found is some(animal) { 0 <= animal < load.animals.size })
      and every animal in 0..load.animals.size {
        (found == animal) == is_believed(load, animal, carcass)
      }
  }
}

pub spec fn lists_certain(load: Load, identified: [Int?]) -> Bool {
  identified.size == load.carcasses.size and every carcass, found in identified {
    (if found is some(animal) { 0 <= animal < load.animals.size })
      and every animal in 0..load.animals.size {
        (found == animal) == is_certain(load, animal, carcass)
      }
  }
}

// Returns, for each carcass, the animal that it's agreed or shown by its tag to be, if there is
// one. That tag may be a corrected one.
pub fn identify(load: Load) -> List<Int?> {
  claim lists_certain(load, result)

  // No animal is identified as two carcasses.
  claim every first, found in result {
    every second in 0..first { found is none or found != result[second] }
  }

  believed = find_believed(load)
  corrected = corrections.find(load, believed)
  identified: List<Int?> =
    List.filled_by(load.carcasses.size, at => believed[at] else corrected[at])
  prove every first, found in identified {
    every second in 0..first { found is none or found != identified[second] }
  } by {
    if found is some(animal) { certain_is_unique(load, animal, first) }
  }

  identified
}

// Whether the carcass's scan was corrected, given what `identify` returned.
pub fn was_corrected(load: Load, carcass: Int, identified: [Int?]) -> Bool {
  proved require lists_certain(load, identified), 0 <= carcass < load.carcasses.size
  claim result == has_correction(load, carcass)

  prove every animal in 0..load.animals.size {
    is_corrected(load, animal, carcass)
      == (is_certain(load, animal, carcass)
        and load.agreed.animal_of[carcass] is none
        and not is_scanned(load, animal, carcass))
  } by {
    if load.agreed.animal_of[carcass] is some(agreed) { prove is_believed(load, agreed, carcass) }
  }

  identified[carcass] is some(animal)
    and load.agreed.animal_of[carcass] is none
    and not load.carcasses[carcass].carcass.scans.has(load.animals[animal].tag)
}

fn find_believed(load: Load) -> List<Int?> {
  claim lists_believed(load, result)

  settled = ties.settle_sets(load)
  List.filled_by(
    load.carcasses.size,
    carcass => load.agreed.animal_of[carcass]
      else settled.find(carcass)
      else find_best(load, carcass),
  )
}

fn find_best(load: Load, carcass: Int) -> Int? {
  for animal in 0..load.animals.size {
    if is_best(load, animal, carcass) { return animal }
  }

  none
}

spec fn is_scanned(load: Load, animal: Int, carcass: Int) -> Bool {
  load.carcasses[carcass].carcass.scans.has(load.animals[animal].tag)
}

// A scan counts unless its animal or its carcass is set aside.
spec fn counts_as_scanned(load: Load, animal: Int, carcass: Int) -> Bool {
  is_scanned(load, animal, carcass)
    and not load.agreed.is_set_aside[animal]
    and load.agreed.animal_of[carcass] is none
}

// The scan is near the animal's tag and is no other's, and neither is set aside.
spec fn is_slip_of(load: Load, animal: Int, carcass: Int) -> Bool {
  is_near(load, animal, carcass)
    and not load.agreed.is_set_aside[animal]
    and load.agreed.animal_of[carcass] is none
    and every other in 0..load.animals.size { not is_scanned(load, other, carcass) }
}

spec fn is_undisputed(load: Load, animal: Int, carcass: Int) -> Bool {
  sex = load.animals[animal].sex
  (load.carcasses[carcass].carcass.sex else sex) == sex
    and is_heavy_enough(load.animals[animal], load.carcasses[carcass].carcass, load.dressing)
    and every other in 0..load.animals.size {
      counts_as_scanned(load, other, carcass) == (other == animal)
    }
    and every other in 0..load.carcasses.size {
      counts_as_scanned(load, animal, other) == (other == carcass)
    }
}

// A carcass is certainly at most one animal, and an animal at most one carcass.
pub proof fn certain_is_unique(load: Load, animal: Int, carcass: Int) {
  require is_certain(load, animal, carcass)
  claim every other in 0..load.animals.size {
    if is_certain(load, other, carcass) { other == animal }
  }

  claim every other in 0..load.carcasses.size {
    if is_certain(load, animal, other) { other == carcass }
  }
}

// Nothing is identified without an agreement, its tag, or a scan that's one character off from the
// tag of an animal that fits. An agreement is always believed, and so is a tag that nothing
// disputes.
pub proof fn tags_decide(load: Load, animal: Int, carcass: Int) {
  require 0 <= animal < load.animals.size, 0 <= carcass < load.carcasses.size
  claim if is_certain(load, animal, carcass) {
    load.agreed.animal_of[carcass] == animal
      or counts_as_scanned(load, animal, carcass)
      or is_slip_of(load, animal, carcass)
  }

  claim if is_certain(load, animal, carcass) {
    is_heavy_enough(load.animals[animal], load.carcasses[carcass].carcass, load.dressing)
  }

  claim if load.agreed.animal_of[carcass] == animal or is_undisputed(load, animal, carcass) {
    is_certain(load, animal, carcass)
  }

  if load.agreed.animal_of[carcass] is some(agreed) { prove is_believed(load, agreed, carcass) }
}
