// Rules out candidates by reasoning about the whole load. An animal that fits a carcass still can't
// be that one if another carcass would then be left with no animal.
//
// `candidates` lists, for each carcass, the animals that fit it. An assignment gives as many
// carcasses as possible a different one of their candidates, and the animals left over are missing.
part elimination_proof

import graph
import ./sums { term_of }

// Gives some of the carcasses a different candidate each.
pub spec fn is_pairing_by_carcass(candidates: [List<Int>], chosen: [Int?]) -> Bool {
  chosen.size == candidates.size
    and every carcass, found in chosen {
      if found is some(animal) { candidates[carcass].has(animal) }
    }
    and has_no_repeat(chosen)
}

pub spec fn has_no_repeat(chosen: [Int?]) -> Bool {
  every first, found in chosen {
    every second in 0..first { found is none or found != chosen[second] }
  }
}

pub spec fn paired_count(chosen: [Int?]) -> Int { chosen.count(found => found is not none) }

pub spec fn is_assignment(candidates: [List<Int>], chosen: [Int?]) -> Bool {
  is_pairing_by_carcass(candidates, chosen) and every other: List<Int?> {
    if is_pairing_by_carcass(candidates, other) { paired_count(other) <= paired_count(chosen) }
  }
}

pub spec fn may_go_without(candidates: [List<Int>], carcass: Int) -> Bool {
  any chosen: List<Int?> {
    is_assignment(candidates, chosen) and 0 <= carcass < chosen.size and chosen[carcass] is none
  }
}

// These carcasses have too few candidates between them, so any of them may be left without one. If
// every carcass can have an animal, both lists are empty.
pub data Shortage { carcasses: List<Int>, animals: List<Int> }

pub data Narrowed {
  kept: List<List<Int>>,  // for each carcass. One that's in the shortage has none.
  shortage: Shortage,
}

pub spec fn are_in_range(candidates: [List<Int>], animal_count: Int) -> Bool {
  every animals in candidates {
    every animal in animals { 0 <= animal < animal_count }
  }
}

pub spec fn is_in_order(shortage: Shortage) -> Bool {
  shortage.carcasses.strictly_sorted((a, b) => a < b)
    and shortage.animals.strictly_sorted((a, b) => a < b)
}

pub spec fn lists_wanted(candidates: [List<Int>], shortage: Shortage) -> Bool {
  every carcass, animals in candidates {
    every animal in animals {
      if shortage.carcasses.has(carcass) { shortage.animals.has(animal) }
    }
  }
    and every animal in shortage.animals {
      any carcass, animals in candidates { shortage.carcasses.has(carcass) and animals.has(animal) }
    }
}

// Each carcass outside the shortage has a candidate that was kept, and no animal in it is left
// over.
pub spec fn is_within(narrowed: Narrowed, chosen: [Int?]) -> Bool {
  chosen.size == narrowed.kept.size
    and every carcass, found in chosen {
      narrowed.shortage.carcasses.has(carcass)
        or (found is some(animal) and narrowed.kept[carcass].has(animal))
    }
    and every animal in narrowed.shortage.animals { chosen.has(animal) }
}

// Finds the shortage, and keeps each other carcass's candidates that are in some assignment.
pub fn narrow(candidates: [List<Int>], animal_count: Size) -> Narrowed {
  proved require are_in_range(candidates, animal_count)

  claim result.kept.size == candidates.size
  claim every carcass, kept in result.kept {
    every animal in kept {
      candidates[carcass].has(animal)
        and not result.shortage.carcasses.has(carcass)
        and not result.shortage.animals.has(animal)
    }
  }

  // The shortage has just the carcasses that some assignment leaves out, and their candidates.
  claim every carcass in result.shortage.carcasses { 0 <= carcass < candidates.size }
  claim every carcass in 0..candidates.size {
    result.shortage.carcasses.has(carcass) == may_go_without(candidates, carcass)
  }

  claim lists_wanted(candidates, result.shortage), is_in_order(result.shortage)

  // There's an assignment, and none is lost.
  claim any chosen: List<Int?> { is_assignment(candidates, chosen) }
  claim every chosen: List<Int?> {
    if is_assignment(candidates, chosen) { is_within(result, chosen) }
  }

  // The graph library proves nothing about matchings or components, so its answers are checked.
  matching = match_most(candidates, animal_count)
  partners = matching.animal_of

  // Any other assignment is this one with animals passed around in circles. So an animal can take
  // a carcass just when it's on a circle with the one that has it now.
  labels = replacements(candidates, matching).strongly_connected_components().labels
  circles = Circles {
    partners,
    circle_of: labels[..animal_count].map(label => Int(label)),
    spare: labels[animal_count],
  }

  if not are_in_order(candidates, circles) { panic("components are numbered in order") }

  rivals = find_rivals(candidates, matching)
  if not are_rivals(candidates, partners, rivals) { panic("the matching is a largest one") }

  shortage = list_shortage(candidates, partners, rivals)
  proof partners_are_largest(candidates, animal_count, partners, shortage)
  proof rivals_may_go_without(candidates, animal_count, partners, rivals)
  prove every chosen: List<Int?> {
    if is_assignment(candidates, chosen) { stays_in_circles(circles, shortage, chosen) }
  } by {
    assignments_stay_in_circles(candidates, circles, shortage, chosen)
  }

  Narrowed { kept: keep_circles(candidates, circles, shortage), shortage }
}

fn list_shortage(candidates: [List<Int>], partners: [Int?], rivals: [Int]) -> Shortage {
  proved require is_pairing_by_carcass(candidates, partners),
    are_closed(candidates, partners, rivals)
  claim is_permutation(result.carcasses, rivals), is_shortage(candidates, partners, result)
  claim is_in_order(result)

  Shortage {
    carcasses: rivals.sorted(),
    animals: rivals.filter_map(carcass => partners[carcass]).sorted(),
  }
}

fn keep_circles(candidates: [List<Int>], circles: Circles, shortage: Shortage) -> List<List<Int>> {
  short = Set.of(shortage.carcasses)
  wanted = Set.of(shortage.animals)
  List.filled_by(candidates.size, carcass => {
    if short.has(carcass) { return [] }
    circle =
      circles.circle_of[circles.partners[carcass] else panic("the other carcasses were matched")]
    candidates[carcass].filter(
      animal => circles.circle_of[animal] == circle and not wanted.has(animal)
    )
  })
}

data Circles {
  partners: List<Int?>,  // for each carcass, its animal in one assignment
  circle_of: List<Int>,  // for each animal
  spare: Int,            // the circle of the animals that it leaves out
}

// Whether the partners are different candidates, no candidate is in a later circle than its
// carcass's partner, and the spare circle is the last.
fn are_in_order(candidates: [List<Int>], circles: Circles) -> Bool {
  claim if result { is_ordering(candidates, circles) }

  Circles { partners, circle_of, spare } = circles
  if partners.size != candidates.size { return false }
  for carcass, found in partners {
    partner = found else continue
    if not candidates[carcass].has(partner) or partners[..carcass].has(found) { return false }
    if candidates[carcass].any(animal => circle_of[animal] > circle_of[partner]) { return false }
  }

  for animal, circle in circle_of {
    if circle > spare or (circle < spare and not partners.has(animal)) { return false }
  }

  true
}

// Whether these include every carcass that has no animal, each other one has an animal that an
// earlier one wants, and between them they have every animal that they want.
fn are_rivals(candidates: [List<Int>], partners: [Int?], rivals: [Int]) -> Bool {
  proved require partners.size == candidates.size
  claim if result { are_closed(candidates, partners, rivals) }

  var seen = Set<Int>(), wanted = Set<Int>()
  for at, carcass in rivals {
    invariant are_chained(candidates, partners, rivals[..at])
    invariant every one: Int { seen.has(one) == rivals[..at].has(one) }
    invariant every animal: Int {
      wanted.has(animal) == any earlier in rivals[..at] { candidates[earlier].has(animal) }
    }

    if seen.has(carcass) { return false }
    if partners[carcass] is some(partner) and not wanted.has(partner) { return false }
    seen.add(carcass)
    wanted.extend(candidates[carcass])
  }

  taken = Set.of(rivals.filter_map(carcass => partners[carcass]))
  rivals.all(carcass => candidates[carcass].all(animal => taken.has(animal)))
    and every carcass, found in partners { found is not none or seen.has(carcass) }
}

data Matching { animal_of: List<Int?>, carcass_of: List<Int?> }

// Pairs as many carcasses as it can with candidates of their own.
fn match_most(candidates: [List<Int>], animal_count: Size) -> Matching {
  // The animals are the first nodes, and the carcasses follow.
  var edges = List<(Int, Int)>()
  for carcass, animals in candidates {
    for animal in animals { edges.push((animal, animal_count + carcass)) }
  }

  network = graph.Network.undirected(animal_count + candidates.size, edges)
    else panic("a load has fewer than 2^30 pairs")
  mates = network.maximum_matching()
  Matching {
    animal_of: mates[animal_count..].map(mate => mate.map(node => Int(node))),
    carcass_of: mates[..animal_count].map(mate => mate.map(node => Int(node) - animal_count)),
  }
}

// Leads from each animal to those that could take its place. Any animal could take the place of a
// missing one, and those edges go through one extra node so that there are few of them.
fn replacements(candidates: [List<Int>], matching: Matching) -> graph.Graph {
  animal_count = matching.carcass_of.size
  var successors: List<List<Int>> = matching.carcass_of.map(place => {
    if place is some(carcass) { candidates[carcass] } else { [animal_count] }
  })

  successors.push(List.filled_by(animal_count, animal => animal))
  graph.Graph.of_lists(successors)
}

// Finds the carcasses that were left out, and then all those that could be left out in their place.
fn find_rivals(candidates: [List<Int>], matching: Matching) -> List<Int> {
  var left_out = List<Int>()
  for carcass, animal in matching.animal_of {
    if animal is none { left_out.push(carcass) }
  }

  graph
    .reachable(left_out, carcass => {
      candidates[carcass].filter_map(animal => matching.carcass_of[animal])
    })
    .keys()
}
