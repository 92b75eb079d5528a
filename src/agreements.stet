// Checks what the farms have agreed against the load, and finds the animals and carcasses that it
// sets aside.
import ./evidence { is_too_heavy }
import ./problem { Problem }
import ./records { Animal, Carcass, Records, Tag }
import ./spelling

pub data Agreements {
  animal_of: List<Int?>,     // for each carcass, the animal that it's agreed to be
  is_set_aside: List<Bool>,  // for each animal, whether it's agreed to be a carcass or to have none
}

// The positions in the result are those of `animals` and `carcasses`.
pub fn resolve(records: Records, animals: [Animal], carcasses: [Carcass]) -> Agreements {
  keys = carcasses.map(carcass => spelling.key(carcass.id))
  var animal_of: List<Int?> = List.filled(carcasses.size, none)
  var is_set_aside = List.filled(animals.size, false)
  for pair in records.agreed {
    animal = find_new(animals, is_set_aside, pair.tag)
    at = keys.find(spelling.key(pair.carcass)) else fail Problem.unknown_carcass(pair.carcass)
    if animal_of[at] is not none { fail Problem.carcass_named_twice(carcasses[at].id) }
    if is_too_heavy(animals[animal], carcasses[at], records.dressing) {
      fail Problem.agreed_too_heavy(pair.tag, carcasses[at].id)
    }

    animal_of[at] = animal
    is_set_aside[animal] = true
  }

  for tag in records.no_carcass {
    animal = find_new(animals, is_set_aside, tag)
    is_set_aside[animal] = true
  }

  Agreements { animal_of, is_set_aside }
}

// Finds the animal with this tag, which mustn't have been named before.
fn find_new(animals: [Animal], is_set_aside: [Bool], tag: Tag) -> Int {
  animal = animals.find_where(one => one.tag == tag) else fail Problem.unknown_tag(tag)
  if is_set_aside[animal] { fail Problem.tag_named_twice(tag) }
  animal
}
