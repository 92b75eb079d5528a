// Why taking forced animals, and undoing what's unfinished, finds just the sets that have one way.
part of ties

spec fn lists_links(load: Load, links: [List<Int>]) -> Bool {
  links.size == load.carcasses.size
    and every carcass, animals in links {
      every animal in animals {
        0 <= animal < load.animals.size and is_linked(load, animal, carcass)
      }
    }
    and every carcass, animals in links {
      every animal in 0..load.animals.size {
        if is_linked(load, animal, carcass) { animals.has(animal) }
      }
    }
}

// No way differs from these pairs.
spec fn is_forced(load: Load, pairs: [Int?]) -> Bool {
  is_pairing_by_animal(load, pairs) and every other: List<Int?> {
    if is_way(load, other) { agree(pairs, other) }
  }
}

// A carcass that has its animal is linked to none that's free.
spec fn leaves_no_choice(load: Load, pairs: [Int?]) -> Bool {
  every found in pairs {
    every animal, other in pairs {
      if found is some(carcass) and is_linked(load, animal, carcass) { other is not none }
    }
  }
}

spec fn is_last_animal(load: Load, pairs: [Int?], animal: Int, carcass: Int) -> Bool {
  0 <= animal < pairs.size
    and pairs[animal] is none
    and is_linked(load, animal, carcass)
    and every other, found in pairs {
      if is_linked(load, other, carcass) and found is none { other == animal }
    }
}

proof fn last_animal_is_forced(load: Load, pairs: [Int?], animal: Int, carcass: Int) {
  require is_forced(load, pairs), leaves_no_choice(load, pairs)
  require is_last_animal(load, pairs, animal, carcass)
  claim is_forced(load, pairs.with_item_at(animal, carcass))
  claim leaves_no_choice(load, pairs.with_item_at(animal, carcass))
}

// `rival` has, for each of these animals, another of them that could take its carcass.
spec fn have_rivals(load: Load, way: [Int?], animals: [Int], rival: [Int]) -> Bool {
  rival.size == way.size and every animal in animals {
    0 <= animal < way.size
      and way[animal] is some(carcass)
      and rival[animal] != animal
      and animals.has(rival[animal])
      and is_linked(load, rival[animal], carcass)
  }
}

// If each animal is another's rival, they can all move at once. If one isn't, it's left out.
proof fn rivals_make_another_way(load: Load, way: [Int?], animals: [Int], rival: [Int]) {
  require is_way(load, way), animals.size > 0, animals.all_distinct(animal => animal)
  require have_rivals(load, way, animals, rival)
  decreases animals.size
  claim not is_only_way(load, way)

  rivals = animals.map(animal => rival[animal])
  if animals.find_where(animal => not rivals.has(animal)) is some(at) {
    prove every animal in animals { animals.without(at).has(rival[animal]) }
    rivals_make_another_way(load, way, animals.without(at), rival)
  } else {
    source = range_list(0, way.size)
      .map(animal => animals.first_where(other => rival[other] == animal) else animal)
    prove every animal in animals {
      animals.has(source[animal]) and rival[source[animal]] == animal
    }

    moving_makes_another_way(load, way, source, animals[0])
  }
}

// Each animal takes the carcass that its source had.
proof fn moving_makes_another_way(load: Load, way: [Int?], source: [Int], mover: Int) {
  require is_way(load, way), source.size == way.size, source.all_distinct(from => from)
  require every animal, from in source {
    0 <= from < way.size
      and (way[from] is none) == (way[animal] is none)
      and (if way[from] is some(carcass) { is_linked(load, animal, carcass) })
  }

  require 0 <= mover < way.size, way[mover] is not none, source[mover] != mover
  claim not is_only_way(load, way)

  pigeonhole_in_range(source, from => from, 0, way.size)
  moved = source.map(from => way[from])
  prove every found in moved { way.has(found) }
  prove every at, found in way { moved.has(found) } by { prove source.has(at) }

  prove is_pairing_by_animal(load, moved)
  prove is_way(load, moved)
}

spec fn is_rival(load: Load, way: [Int?], other: Int, animal: Int) -> Bool {
  other != animal
    and 0 <= animal < way.size
    and way[animal] is some(carcass)
    and is_linked(load, other, carcass)
}

// If no carcass is down to its last animal, each of a way's animals that's still free has a rival.
proof fn only_way_is_found(load: Load, pairs: [Int?], only: [Int?]) {
  require is_forced(load, pairs), is_only_way(load, only)
  require every animal in 0..pairs.size {
    every carcass in 0..load.carcasses.size { not is_last_animal(load, pairs, animal, carcass) }
  }

  claim is_part_of(only, pairs)

  all = range_list(0, only.size)
  free = all.filter(animal => only[animal] is not none and pairs[animal] is none)
  prove every animal in free {
    any other in free { is_rival(load, only, other, animal) }
  } by {
    if only[animal] is some(carcass) {
      prove not is_last_animal(load, pairs, animal, carcass)
      prove only.has(carcass)
    }
  }

  rival =
    all.map(animal => free.first_where(other => is_rival(load, only, other, animal)) else animal)
  if free.size > 0 { rivals_make_another_way(load, only, free, rival) }
  prove agree(pairs, only)
}

spec fn is_taken(way: [Int?], animal: Int) -> Bool {
  0 <= animal < way.size and way[animal] is not none
}

spec fn has_finished(animals: [Int], carcass: Int, way: [Int?]) -> Bool {
  every animal in animals { is_taken(way, animal) }
    and any animal in animals { 0 <= animal < way.size and way[animal] == carcass }
}

spec fn is_unfinished(links: [List<Int>], way: [Int?], animal: Int) -> Bool {
  any carcass, animals in links {
    animals.has(animal) and not has_finished(animals, carcass, way)
  }
}

spec fn are_finished_or_free(links: [List<Int>], way: [Int?]) -> Bool {
  every carcass, animals in links {
    has_finished(animals, carcass, way) or every animal in animals { not is_taken(way, animal) }
  }
}

// In a set that has only one way, every carcass is finished.
proof fn only_ways_are_kept(load: Load, links: [List<Int>], way: [Int?], animal: Int) {
  require lists_links(load, links), is_unfinished(links, way, animal)
  claim every only: List<Int?> {
    if is_way(load, only) and is_part_of(only, way) { not is_taken(only, animal) }
  }
}

proof fn finished_is_only_way(load: Load, links: [List<Int>], forced: [Int?], way: [Int?]) {
  require lists_links(load, links), is_forced(load, forced), is_part_of(way, forced)
  require are_finished_or_free(links, way)
  claim is_only_way(load, way)

  prove is_pairing_by_animal(load, way)
}
