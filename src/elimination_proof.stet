// Why the checks in `narrow` are enough to show that it finds the shortage, and loses no
// assignment.
part of elimination

// The shortage.

// The partners leave out only carcasses of the shortage, and give those all of its animals.
spec fn is_shortage(candidates: [List<Int>], partners: [Int?], shortage: Shortage) -> Bool {
  is_pairing_by_carcass(candidates, partners)
    and lists_wanted(candidates, shortage)
    and every carcass, found in partners {
      shortage.carcasses.has(carcass) == not is_outside(shortage, found)
    }
    and every animal in shortage.animals { partners.has(animal) }
}

spec fn is_outside(shortage: Shortage, found: Int?) -> Bool {
  found is some(animal) and not shortage.animals.has(animal)
}

spec fn fills_shortage(shortage: Shortage, chosen: [Int?]) -> Bool {
  every carcass, found in chosen {
    shortage.carcasses.has(carcass) == not is_outside(shortage, found)
  } and every animal in shortage.animals { chosen.has(animal) }
}

// If the partners include every animal that has any weight, no pairing weighs more.
proof fn partners_weigh_most(partners: [Int?], chosen: [Int?], count: Int, weight: fn(Int) -> Int) {
  require has_no_repeat(partners), has_no_repeat(chosen)
  require every found in partners {
    if found is some(animal) { 0 <= animal < count }
  }

  require every found in chosen {
    if found is some(animal) { 0 <= animal < count }
  }

  require every animal in 0..count {
    weight(animal) == 0 or (weight(animal) > 0 and partners.has(animal))
  }

  claim chosen.sum(found => term_of(found, weight)) <= partners.sum(found => term_of(found, weight))
  claim if chosen.sum(found => term_of(found, weight))
      == partners.sum(found => term_of(found, weight)) {
    every animal in 0..count { weight(animal) == 0 or chosen.has(animal) }
  }

  sums.sum_of_distinct(chosen, count, weight)
  sums.sum_of_distinct(partners, count, weight)
}

proof fn count_inside_and_outside(shortage: Shortage, chosen: [Int?]) {
  claim paired_count(chosen)
    == chosen.sum(found => term_of(found, animal => if shortage.animals.has(animal) {
      1
    } else {
      0
    })) + chosen.sum(found => if is_outside(shortage, found) { 1 } else { 0 })
}

// A pairing can't use more of the shortage's animals than the partners do, or more of the others.
proof fn no_pairing_is_larger(
  candidates: [List<Int>],
  count: Int,
  partners: [Int?],
  shortage: Shortage,
  chosen: [Int?],
) {
  require are_in_range(candidates, count), is_shortage(candidates, partners, shortage)
  require is_pairing_by_carcass(candidates, chosen)
  claim paired_count(chosen) <= paired_count(partners)
  claim if paired_count(chosen) == paired_count(partners) { fills_shortage(shortage, chosen) }

  count_inside_and_outside(shortage, chosen)
  count_inside_and_outside(shortage, partners)
  partners_weigh_most(partners, chosen, count, animal => if shortage.animals.has(animal) {
    1
  } else {
    0
  })

  sums.terms_agree(
    chosen,
    partners,
    found => if is_outside(shortage, found) { 1 } else { 0 },
    found => if is_outside(shortage, found) { 1 } else { 0 },
  )
}

// An `every` or `any` over Lists only covers those that code could hold. These limits put each
// pairing among them, which a project that imports the library has to be told.
spec fn is_storable(candidates: [List<Int>], count: Int) -> Bool {
  candidates.size <= Size.max_items() and count <= Int.max_value()
}

proof fn partners_are_largest(
  candidates: [List<Int>],
  count: Int,
  partners: [Int?],
  shortage: Shortage,
) {
  require are_in_range(candidates, count), is_shortage(candidates, partners, shortage)
  require is_storable(candidates, count)
  claim is_assignment(candidates, partners)
  claim every chosen: List<Int?> {
    if is_assignment(candidates, chosen) { fills_shortage(shortage, chosen) }
  }

  prove every chosen: List<Int?> {
    if is_pairing_by_carcass(candidates, chosen) {
      paired_count(chosen) < paired_count(partners)
        or (paired_count(chosen) == paired_count(partners) and fills_shortage(shortage, chosen))
    }
  } by {
    no_pairing_is_larger(candidates, count, partners, shortage, chosen)
  }
}

// Each rival that has an animal could give it up to an earlier one.
spec fn are_chained(candidates: [List<Int>], partners: [Int?], rivals: [Int]) -> Bool {
  partners.size == candidates.size
    and rivals.all_distinct(carcass => carcass)
    and every carcass in rivals { 0 <= carcass < partners.size }
    and every at, carcass in rivals {
      if partners[carcass] is some(animal) {
        any earlier in rivals[..at] { candidates[earlier].has(animal) }
      }
    }
}

spec fn are_closed(candidates: [List<Int>], partners: [Int?], rivals: [Int]) -> Bool {
  are_chained(candidates, partners, rivals)
    and every carcass, found in partners { found is not none or rivals.has(carcass) }
    and every carcass in rivals {
      every animal in candidates[carcass] {
        any rival in rivals { partners[rival] == animal }
      }
    }
}

// Passes animals back along the chain, so that this rival is the one that's left out.
spec fn leaving_out(candidates: [List<Int>], partners: [Int?], rivals: [Int], at: Int) -> [Int?] {
  decreases at
  claim result.size == partners.size

  if not (are_chained(candidates, partners, rivals) and 0 <= at < rivals.size) { return partners }
  animal = partners[rivals[at]] else return partners
  earlier = rivals[..at].find_where(rival => candidates[rival].has(animal)) else return partners
  leaving_out(candidates, partners, rivals, earlier)
    .with_item_at(rivals[at], none)
    .with_item_at(rivals[earlier], animal)
}

proof fn rival_is_left_out(candidates: [List<Int>], partners: [Int?], rivals: [Int], at: Int) {
  require is_pairing_by_carcass(candidates, partners), are_chained(candidates, partners, rivals)
  require 0 <= at < rivals.size
  decreases at

  spec moved = leaving_out(candidates, partners, rivals, at)
  claim is_pairing_by_carcass(candidates, moved), paired_count(moved) == paired_count(partners)
  claim moved[rivals[at]] is none
  claim every later in at + 1..rivals.size { moved[rivals[later]] == partners[rivals[later]] }

  if partners[rivals[at]] is some(animal)
      and rivals[..at].find_where(rival => candidates[rival].has(animal)) is some(earlier) {
    rival_is_left_out(candidates, partners, rivals, earlier)
  }
}

proof fn rivals_may_go_without(
  candidates: [List<Int>],
  count: Int,
  partners: [Int?],
  rivals: [Int],
) {
  require are_in_range(candidates, count), is_storable(candidates, count)
  require is_assignment(candidates, partners), are_chained(candidates, partners, rivals)
  claim every at, carcass in rivals { may_go_without(candidates, carcass) } by {
    rival_is_left_out(candidates, partners, rivals, at)

    // This is the assignment that leaves it out.
    prove is_assignment(candidates, leaving_out(candidates, partners, rivals, at))
  }
}

// The circles.

spec fn is_ordering(candidates: [List<Int>], circles: Circles) -> Bool {
  Circles { partners, circle_of, spare } = circles
  is_pairing_by_carcass(candidates, partners)
    and every carcass, animals in candidates {
      every animal in animals {
        if partners[carcass] is some(partner) { depth(circles, animal) >= depth(circles, partner) }
      }
    }
    and every animal, circle in circle_of {
      circle == spare or (circle < spare and partners.has(animal))
    }
}

// How many circles come after an animal's.
spec fn depth(circles: Circles, animal: Int) -> Int {
  circles.spare - (circles.circle_of.get(animal) else circles.spare)
}

spec fn depth_outside(circles: Circles, shortage: Shortage, animal: Int) -> Int {
  if shortage.animals.has(animal) { 0 } else { depth(circles, animal) }
}

spec fn stays_in_circles(circles: Circles, shortage: Shortage, chosen: [Int?]) -> Bool {
  chosen.size == circles.partners.size and every carcass, found in chosen {
    term_of(found, animal => depth_outside(circles, shortage, animal))
      == term_of(circles.partners[carcass], animal => depth_outside(circles, shortage, animal))
  }
}

// Outside the shortage, each carcass's animal is at least as deep as its partner. But the partners
// include every animal that has any depth, so no assignment is deeper in all.
proof fn assignments_stay_in_circles(
  candidates: [List<Int>],
  circles: Circles,
  shortage: Shortage,
  chosen: [Int?],
) {
  require are_in_range(candidates, circles.circle_of.size), is_ordering(candidates, circles)
  require fills_shortage(shortage, circles.partners)
  require is_pairing_by_carcass(candidates, chosen), fills_shortage(shortage, chosen)
  claim stays_in_circles(circles, shortage, chosen)

  partners_weigh_most(
    circles.partners,
    chosen,
    circles.circle_of.size,
    animal => depth_outside(circles, shortage, animal),
  )
  sums.terms_agree(
    circles.partners,
    chosen,
    found => term_of(found, animal => depth_outside(circles, shortage, animal)),
    found => term_of(found, animal => depth_outside(circles, shortage, animal)),
  )
}
