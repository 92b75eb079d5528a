// Weighs each scan against the other scans of its animal and of its carcass. Animals and carcasses
// are named by their positions in the Load.
import ./fit { fits, is_too_heavy }
import ./load { Load }
import ./records { Animal, Carcass, Dressing }

// How well the scans of a carcass point to one animal.
pub table Reading | strength: Int {
  absent          | 0  // its tag wasn't read there
  overruled       | 0  // it was, but the animal or the carcass is set aside
  opposite_sex    | 0  // it was, but the carcass is of the opposite sex
  too_heavy       | 0  // it was, but the animal is too light to have made the carcass
  odd             | 1  // it was, but the weight is implausible, or a heifer is called a cow
  clear           | 2
}

pub fn reading(animal: Animal, carcass: Carcass, dressing: Dressing) -> Reading {
  claim (result == :clear) == (carcass.scans.has(animal.tag) and fits(animal, carcass, dressing))

  if not carcass.scans.has(animal.tag) { return :absent }
  if carcass.sex is some(sex) and sex.is_male != animal.sex.is_male { return :opposite_sex }
  if is_too_heavy(animal, carcass, dressing) { return :too_heavy }
  if fits(animal, carcass, dressing) { :clear } else { :odd }
}

// The reading, once what the farms agreed has been set aside.
pub fn reading_in(load: Load, animal: Int, carcass: Int) -> Reading {
  require 0 <= animal < load.animals.size, 0 <= carcass < load.carcasses.size
  claim never panics
  claim (result == :clear)
    == (counts_as_scanned(load, animal, carcass)
      and fits(load.animals[animal], load.carcasses[carcass].carcass, load.dressing))

  found = reading(load.animals[animal], load.carcasses[carcass].carcass, load.dressing)
  if found == :absent { return :absent }
  if load.agreed.is_set_aside[animal] or load.agreed.animal_of[carcass] is not none {
    return :overruled
  }

  found
}

fn strength(load: Load, animal: Int, carcass: Int) -> Int {
  reading_in(load, animal, carcass).strength
}

// Whether no other reading of that animal, or of that carcass, is as good.
pub fn is_best(load: Load, animal: Int, carcass: Int) -> Bool {
  require 0 <= animal < load.animals.size, 0 <= carcass < load.carcasses.size

  best = strength(load, animal, carcass)
  best > 0
    and every other in 0..load.animals.size {
      other == animal or strength(load, other, carcass) < best
    }
    and every other in 0..load.carcasses.size {
      other == carcass or strength(load, animal, other) < best
    }
}

// Returns the animal whose tag is the carcass's best reading, unless that's tied.
pub fn find_best(load: Load, carcass: Int) -> Int? {
  for animal in 0..load.animals.size {
    if is_best(load, animal, carcass) { return animal }
  }

  none
}

pub spec fn is_scanned(load: Load, animal: Int, carcass: Int) -> Bool {
  load.carcasses[carcass].carcass.scans.has(load.animals[animal].tag)
}

// A scan counts unless its animal or its carcass is set aside.
pub spec fn counts_as_scanned(load: Load, animal: Int, carcass: Int) -> Bool {
  is_scanned(load, animal, carcass)
    and not load.agreed.is_set_aside[animal]
    and load.agreed.animal_of[carcass] is none
}
