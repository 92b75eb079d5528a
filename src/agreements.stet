// Checks what the farms have agreed against the load, and finds the animals and carcasses that it
// sets aside.
import ./fit { is_heavy_enough, is_too_heavy }
import ./problem { Problem }
import ./records { Agreement, Animal, Dressing, Carcass, Records, Tag }
import ./spelling

pub data Agreements {
  animal_of: List<Int?>,     // for each carcass, the animal that it's agreed to be
  is_set_aside: List<Bool>,  // for each animal, whether it's agreed to be a carcass or to have none
}

spec fn is_about(pair: Agreement, animal: Animal, carcass: Carcass) -> Bool {
  pair.tag == animal.tag and spelling.is_same(pair.carcass, carcass.id)
}

// Whether this has just what the two lists say.
pub spec fn is_as_written(
  found: Agreements,
  agreed: [Agreement],
  no_carcass: [Tag],
  animals: [Animal],
  carcasses: [Carcass],
) -> Bool {
  found.animal_of.size == carcasses.size
    and found.is_set_aside.size == animals.size
    and every at, carcass in carcasses {
      every number, animal in animals {
        (found.animal_of[at] == number) == any pair in agreed { is_about(pair, animal, carcass) }
      }
    }
    and every number, animal in animals {
      found.is_set_aside[number]
        == (no_carcass.has(animal.tag) or any pair in agreed { pair.tag == animal.tag })
    }
}

// Each agreed animal is set aside, is just one carcass, and is heavy enough to have made it.
pub spec fn is_consistent(
  found: Agreements,
  animals: [Animal],
  carcasses: [Carcass],
  dressing: Dressing,
) -> Bool {
  found.animal_of.size == carcasses.size
    and found.is_set_aside.size == animals.size
    and every at, agreed in found.animal_of {
      if agreed is some(animal) {
        0 <= animal < animals.size
          and found.is_set_aside[animal]
          and is_heavy_enough(animals[animal], carcasses[at], dressing)
          and every earlier in 0..at { found.animal_of[earlier] != agreed }
      }
    }
}

// The positions in the result are those of `animals` and `carcasses`.
pub fn resolve(records: Records, animals: [Animal], carcasses: [Carcass]) -> Agreements {
  proved require animals.all_distinct(animal => animal.tag)
  proved require spelling.are_told_apart(carcasses.map(carcass => carcass.id))
  claim if succeeds {
    is_as_written(result, records.agreed, records.no_carcass, animals, carcasses)
  }

  claim if succeeds { is_consistent(result, animals, carcasses, records.dressing) }

  keys = carcasses.map(carcass => spelling.key(carcass.id))
  var found = Agreements {
    animal_of: List.filled(carcasses.size, none),
    is_set_aside: List.filled(animals.size, false),
  }

  for done, pair in records.agreed {
    invariant is_as_written(found, records.agreed[..done], [], animals, carcasses)
    invariant is_consistent(found, animals, carcasses, records.dressing)

    animal = find_new(animals, found.is_set_aside, pair.tag)
    at = keys.find(spelling.key(pair.carcass)) else fail Problem.unknown_carcass(pair.carcass)
    if found.animal_of[at] is not none { fail Problem.carcass_named_twice(carcasses[at].id) }
    if is_too_heavy(animals[animal], carcasses[at], records.dressing) {
      fail Problem.agreed_too_heavy(pair.tag, carcasses[at].id)
    }

    found.animal_of[at] = animal
    found.is_set_aside[animal] = true
  }

  for done, tag in records.no_carcass {
    // These only set more animals aside, and leave each agreement as it was.
    invariant is_as_written(found, records.agreed, records.no_carcass[..done], animals, carcasses)
    invariant is_consistent(found, animals, carcasses, records.dressing)

    animal = find_new(animals, found.is_set_aside, tag)
    found.is_set_aside[animal] = true
  }

  found
}

// Finds the animal with this tag, which mustn't have been named before.
fn find_new(animals: [Animal], is_set_aside: [Bool], tag: Tag) -> Int {
  animal = animals.find_where(one => one.tag == tag) else fail Problem.unknown_tag(tag)
  if is_set_aside[animal] { fail Problem.tag_named_twice(tag) }
  animal
}
