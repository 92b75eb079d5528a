// Why the checks in `narrow` are enough to show that it loses no assignment.
part of elimination

proof fn shortage_rules_out(candidates: [List<Int>], shortage: Shortage, chosen: [Int]) {
  require is_short(candidates, shortage)
  claim not is_assignment(candidates, chosen)

  if is_assignment(candidates, chosen) {
    pigeonhole(shortage.carcasses, carcass => chosen.get(carcass) else 0, shortage.animals)
  }
}

spec fn is_ordering(candidates: [List<Int>], circles: Circles) -> Bool {
  Circles { holders, circle_of, spare } = circles
  is_assignment(candidates, holders)
    and every carcass, animals in candidates {
      every animal in animals {
        0 <= animal < circle_of.size and depth(circles, animal) >= depth(circles, holders[carcass])
      }
    }
    and every animal, circle in circle_of {
      circle == spare or (circle < spare and holders.has(animal))
    }
}

// How many circles come after an animal's.
spec fn depth(circles: Circles, animal: Int) -> Int {
  circles.spare - (circles.circle_of.get(animal) else circles.spare)
}

spec fn stays_in_circles(circles: Circles, chosen: [Int]) -> Bool {
  chosen.size == circles.holders.size and every carcass, animal in chosen {
    depth(circles, animal) == depth(circles, circles.holders[carcass])
  }
}

// Each carcass's animal is at least as deep as its holder. But the holders include every animal
// that has any depth, so no assignment is deeper in all.
proof fn assignments_stay_in_circles(candidates: [List<Int>], circles: Circles, chosen: [Int]) {
  require is_ordering(candidates, circles), is_assignment(candidates, chosen)
  claim stays_in_circles(circles, chosen)

  count = circles.circle_of.size
  sums.sum_of_distinct(chosen, count, animal => depth(circles, animal))
  sums.sum_of_distinct(circles.holders, count, animal => depth(circles, animal))

  // Animal by animal, whatever `chosen` counts, the holders count too.
  sum_le(
    range_list(0, count),
    animal => if chosen.has(animal) { depth(circles, animal) } else { 0 },
    animal => if circles.holders.has(animal) { depth(circles, animal) } else { 0 },
  )
  sums.terms_agree(circles.holders, chosen, animal => depth(circles, animal))
}
