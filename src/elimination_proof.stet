// Why the checks in `narrow` are enough to show that it finds the shortage, and loses no
// assignment.
part of elimination

// The shortage.

// The holders leave out only carcasses of the shortage, and give those all of its animals.
spec fn is_shortage(candidates: [List<Int>], holders: [Int?], shortage: Shortage) -> Bool {
  is_pairing(candidates, holders)
    and lists_wanted(candidates, shortage)
    and every carcass, found in holders {
      shortage.carcasses.has(carcass) == not is_outside(shortage, found)
    }
    and every animal in shortage.animals { holders.has(animal) }
}

spec fn is_outside(shortage: Shortage, found: Int?) -> Bool {
  found is some(animal) and not shortage.animals.has(animal)
}

spec fn fills_shortage(shortage: Shortage, chosen: [Int?]) -> Bool {
  every carcass, found in chosen {
    shortage.carcasses.has(carcass) == not is_outside(shortage, found)
  } and every animal in shortage.animals { chosen.has(animal) }
}

// If the holders include every animal that has any weight, no pairing weighs more.
proof fn holders_weigh_most(holders: [Int?], chosen: [Int?], count: Int, weight: fn(Int) -> Int) {
  require has_no_repeat(holders), has_no_repeat(chosen)
  require every found in holders {
    if found is some(animal) { 0 <= animal < count }
  }

  require every found in chosen {
    if found is some(animal) { 0 <= animal < count }
  }

  require every animal in 0..count {
    weight(animal) == 0 or (weight(animal) > 0 and holders.has(animal))
  }

  claim chosen.sum(found => term_of(found, weight)) <= holders.sum(found => term_of(found, weight))
  claim if chosen.sum(found => term_of(found, weight))
      == holders.sum(found => term_of(found, weight)) {
    every animal in 0..count { weight(animal) == 0 or chosen.has(animal) }
  }

  sums.sum_of_distinct(chosen, count, weight)
  sums.sum_of_distinct(holders, count, weight)
}

proof fn count_inside_and_outside(shortage: Shortage, chosen: [Int?]) {
  claim paired_count(chosen)
    == chosen.sum(found => term_of(found, animal => if shortage.animals.has(animal) {
      1
    } else {
      0
    })) + chosen.sum(found => if is_outside(shortage, found) { 1 } else { 0 })
}

// A pairing can't use more of the shortage's animals than the holders do, or more of the others.
proof fn no_pairing_is_larger(
  candidates: [List<Int>],
  count: Int,
  holders: [Int?],
  shortage: Shortage,
  chosen: [Int?],
) {
  require are_in_range(candidates, count), is_shortage(candidates, holders, shortage)
  require is_pairing(candidates, chosen)
  claim paired_count(chosen) <= paired_count(holders)
  claim if paired_count(chosen) == paired_count(holders) { fills_shortage(shortage, chosen) }

  count_inside_and_outside(shortage, chosen)
  count_inside_and_outside(shortage, holders)
  holders_weigh_most(holders, chosen, count, animal => if shortage.animals.has(animal) {
    1
  } else {
    0
  })

  sums.terms_agree(
    chosen,
    holders,
    found => if is_outside(shortage, found) { 1 } else { 0 },
    found => if is_outside(shortage, found) { 1 } else { 0 },
  )
}

// An `every` or `any` over Lists only covers those that code could hold. These limits put each
// pairing among them, which a project that imports the library has to be told.
spec fn is_storable(candidates: [List<Int>], count: Int) -> Bool {
  candidates.size <= Size.max_items() and count <= Int.max_value()
}

proof fn holders_are_largest(
  candidates: [List<Int>],
  count: Int,
  holders: [Int?],
  shortage: Shortage,
) {
  require are_in_range(candidates, count), is_shortage(candidates, holders, shortage)
  require is_storable(candidates, count)
  claim is_assignment(candidates, holders)
  claim every chosen: List<Int?> {
    if is_assignment(candidates, chosen) { fills_shortage(shortage, chosen) }
  }

  prove every chosen: List<Int?> {
    if is_pairing(candidates, chosen) {
      paired_count(chosen) < paired_count(holders)
        or (paired_count(chosen) == paired_count(holders) and fills_shortage(shortage, chosen))
    }
  } by {
    no_pairing_is_larger(candidates, count, holders, shortage, chosen)
  }
}

// Each rival that has an animal could give it up to an earlier one.
spec fn are_chained(candidates: [List<Int>], holders: [Int?], rivals: [Int]) -> Bool {
  holders.size == candidates.size
    and rivals.all_distinct(carcass => carcass)
    and every carcass in rivals { 0 <= carcass < holders.size }
    and every at, carcass in rivals {
      if holders[carcass] is some(animal) {
        any earlier in rivals[..at] { candidates[earlier].has(animal) }
      }
    }
}

spec fn are_closed(candidates: [List<Int>], holders: [Int?], rivals: [Int]) -> Bool {
  are_chained(candidates, holders, rivals)
    and every carcass, found in holders { found is not none or rivals.has(carcass) }
    and every carcass in rivals {
      every animal in candidates[carcass] {
        any rival in rivals { holders[rival] == animal }
      }
    }
}

// Passes animals back along the chain, so that this rival is the one that's left out.
spec fn leaving_out(candidates: [List<Int>], holders: [Int?], rivals: [Int], at: Int) -> [Int?] {
  decreases at
  claim result.size == holders.size

  if not (are_chained(candidates, holders, rivals) and 0 <= at < rivals.size) { return holders }
  animal = holders[rivals[at]] else return holders
  earlier = rivals[..at].find_where(rival => candidates[rival].has(animal)) else return holders
  leaving_out(candidates, holders, rivals, earlier)
    .with_item_at(rivals[at], none)
    .with_item_at(rivals[earlier], animal)
}

proof fn rival_is_left_out(candidates: [List<Int>], holders: [Int?], rivals: [Int], at: Int) {
  require is_pairing(candidates, holders), are_chained(candidates, holders, rivals)
  require 0 <= at < rivals.size
  decreases at

  spec moved = leaving_out(candidates, holders, rivals, at)
  claim is_pairing(candidates, moved), paired_count(moved) == paired_count(holders)
  claim moved[rivals[at]] is none
  claim every later in at + 1..rivals.size { moved[rivals[later]] == holders[rivals[later]] }

  if holders[rivals[at]] is some(animal)
      and rivals[..at].find_where(rival => candidates[rival].has(animal)) is some(earlier) {
    rival_is_left_out(candidates, holders, rivals, earlier)
  }
}

proof fn rivals_may_go_without(
  candidates: [List<Int>],
  count: Int,
  holders: [Int?],
  rivals: [Int],
) {
  require are_in_range(candidates, count), is_storable(candidates, count)
  require is_assignment(candidates, holders), are_chained(candidates, holders, rivals)
  claim every at, carcass in rivals { may_go_without(candidates, carcass) } by {
    rival_is_left_out(candidates, holders, rivals, at)

    // This is the assignment that leaves it out.
    prove is_assignment(candidates, leaving_out(candidates, holders, rivals, at))
  }
}

// The circles.

spec fn is_ordering(candidates: [List<Int>], circles: Circles) -> Bool {
  Circles { holders, circle_of, spare } = circles
  is_pairing(candidates, holders)
    and every carcass, animals in candidates {
      every animal in animals {
        if holders[carcass] is some(holder) { depth(circles, animal) >= depth(circles, holder) }
      }
    }
    and every animal, circle in circle_of {
      circle == spare or (circle < spare and holders.has(animal))
    }
}

// How many circles come after an animal's.
spec fn depth(circles: Circles, animal: Int) -> Int {
  circles.spare - (circles.circle_of.get(animal) else circles.spare)
}

spec fn depth_outside(circles: Circles, shortage: Shortage, animal: Int) -> Int {
  if shortage.animals.has(animal) { 0 } else { depth(circles, animal) }
}

spec fn stays_in_circles(circles: Circles, shortage: Shortage, chosen: [Int?]) -> Bool {
  chosen.size == circles.holders.size and every carcass, found in chosen {
    term_of(found, animal => depth_outside(circles, shortage, animal))
      == term_of(circles.holders[carcass], animal => depth_outside(circles, shortage, animal))
  }
}

// Outside the shortage, each carcass's animal is at least as deep as its holder. But the holders
// include every animal that has any depth, so no assignment is deeper in all.
proof fn assignments_stay_in_circles(
  candidates: [List<Int>],
  circles: Circles,
  shortage: Shortage,
  chosen: [Int?],
) {
  require are_in_range(candidates, circles.circle_of.size), is_ordering(candidates, circles)
  require fills_shortage(shortage, circles.holders)
  require is_pairing(candidates, chosen), fills_shortage(shortage, chosen)
  claim stays_in_circles(circles, shortage, chosen)

  holders_weigh_most(
    circles.holders,
    chosen,
    circles.circle_of.size,
    animal => depth_outside(circles, shortage, animal),
  )
  sums.terms_agree(
    circles.holders,
    chosen,
    found => term_of(found, animal => depth_outside(circles, shortage, animal)),
    found => term_of(found, animal => depth_outside(circles, shortage, animal)),
  )
}
