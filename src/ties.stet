// Reads tied scans together. The scans that fit by sex and weight link carcasses and animals into
// sets, and a set is settled if there's just one way to pair all its carcasses and animals by them.
part ties_proof

import ./load { Load }
import ./tags { reading_in }

pub spec fn is_linked(load: Load, animal: Int, carcass: Int) -> Bool {
  opaque
  0 <= animal < load.animals.size
    and 0 <= carcass < load.carcasses.size
    and reading_in(load, animal, carcass) == :clear
}

// Gives some of the animals a different carcass each, which it's linked to.
spec fn is_pairing_by_animal(load: Load, way: [Int?]) -> Bool {
  way.size == load.animals.size
    and every animal, found in way {
      if found is some(carcass) { is_linked(load, animal, carcass) }
    }
    and every first, found in way {
      every second in 0..first { found is none or found != way[second] }
    }
}

// A way pairs all the animals and carcasses of some sets, and none of the other sets'.
pub spec fn is_way(load: Load, way: [Int?]) -> Bool {
  is_pairing_by_animal(load, way) and every animal, found in way {
    every carcass in 0..load.carcasses.size {
      if is_linked(load, animal, carcass) { (found is not none) == way.has(carcass) }
    }
  }
}

spec fn agree(way: [Int?], other: [Int?]) -> Bool {
  way.size == other.size and every animal, found in way {
    found is none or other[animal] is none or found == other[animal]
  }
}

pub spec fn is_only_way(load: Load, way: [Int?]) -> Bool {
  is_way(load, way) and every other: List<Int?> {
    if is_way(load, other) { agree(way, other) }
  }
}

pub spec fn is_settled(load: Load, animal: Int, carcass: Int) -> Bool {
  any way: List<Int?> {
    is_only_way(load, way) and 0 <= animal < way.size and way[animal] == carcass
  }
}

spec fn is_part_of(way: [Int?], larger: [Int?]) -> Bool {
  way.size == larger.size
    and every animal, found in way { found is none or found == larger[animal] }
}

// Returns, for each animal, its carcass if its set is settled.
pub fn settle_sets(load: Load) -> List<Int?> {
  claim is_only_way(load, result)
  claim every only: List<Int?> {
    if is_only_way(load, only) { is_part_of(only, result) }
  }

  links = list_links(load)
  var way: List<Int?> = List.filled(load.animals.size, none)

  // A carcass that has just one animal left takes it, which may leave another with just one.
  while find_forced(links, way) is some((animal, carcass)) {
    // No way differs from the pairs made so far.
    invariant is_forced(load, way), leaves_no_choice(load, way)

    proof last_animal_is_forced(load, way, animal, carcass)
    way[animal] = carcass
  }

  spec forced = way
  prove every only: List<Int?> {
    if is_only_way(load, only) { is_part_of(only, way) }
  } by {
    only_way_is_found(load, way, only)
  }

  // That finishes each set that has only one way. What was begun in any other is undone.
  while find_unfinished(links, way) is some(animal) {
    // Pairs are only removed.
    invariant is_part_of(way, forced)

    // A set that has one way keeps all of its pairs.
    invariant every only: List<Int?> {
      if is_only_way(load, only) { is_part_of(only, way) }
    }

    proof only_ways_are_kept(load, links, way, animal)
    way[animal] = none
  }

  proof finished_is_only_way(load, links, forced, way)
  way
}

// Returns the animals that each carcass is linked to.
fn list_links(load: Load) -> List<List<Int>> {
  claim lists_links(load, result)

  animals = List.filled_by(load.animals.size, animal => animal)
  List.filled_by(load.carcasses.size, carcass => {
    animals.filter(animal => reading_in(load, animal, carcass) == :clear)
  })
}

// Returns an animal, and a carcass whose other animals are all taken.
fn find_forced(links: [List<Int>], way: [Int?]) -> (Int, Int)? {
  for carcass, animals in links {
    free = animals.first_where(animal => way[animal] is none) else continue
    if animals.all(animal => animal == free or way[animal] is not none) { return (free, carcass) }
  }

  none
}

// Returns an animal that's taken, and is linked to a carcass that isn't finished.
fn find_unfinished(links: [List<Int>], way: [Int?]) -> Int? {
  claim if result is some(taken) { is_unfinished(links, way, taken) }
  claim if result is none { are_finished_or_free(links, way) }

  for carcass, animals in links {
    if is_finished(animals, carcass, way) { continue }
    if animals.first_where(animal => way[animal] is not none) is some(taken) { return taken }
  }

  none
}

// Whether the carcass has one of its animals, and other carcasses have the rest.
fn is_finished(animals: [Int], carcass: Int, way: [Int?]) -> Bool {
  animals.all(animal => way[animal] is not none) and animals.any(animal => way[animal] == carcass)
}
