// What agreements, tags and ties say together. Corrections start from this.
import ./load { Load }
import ./tags { is_best }
import ./ties { is_settled }

// A carcass is believed to be an animal if the farms agreed on it, if its tag is the best reading,
// or if the scans of its set settle it.
pub spec fn is_believed(load: Load, animal: Int, carcass: Int) -> Bool {
  0 <= animal < load.animals.size
    and 0 <= carcass < load.carcasses.size
    and (load.agreed.animal_of[carcass] == animal
      or is_best(load, animal, carcass)
      or is_settled(load, animal, carcass))
}

pub spec fn lists_believed(load: Load, believed: [Int?]) -> Bool {
  lists_matches(load, believed, (animal, carcass) => is_believed(load, animal, carcass))
}

// Whether the list has, for each carcass, the one animal that it matches, or none if it matches
// none.
pub spec fn lists_matches(load: Load, listed: [Int?], matches: fn(Int, Int) -> Bool) -> Bool {
  listed.size == load.carcasses.size and every carcass, found in listed {
    (if found is some(animal) { 0 <= animal < load.animals.size })
      and every animal in 0..load.animals.size { (found == animal) == matches(animal, carcass) }
  }
}
