// Rules out candidates by reasoning about the whole load. An animal that fits a carcass still can't
// be that one if another carcass would then be left with no animal.
//
// `candidates` lists, for each carcass, the animals that fit it. An assignment gives each carcass a
// different one of its candidates, and the animals that are left over are missing.
part elimination_proof

import graph
import ./sums

pub spec fn is_assignment(candidates: [List<Int>], chosen: [Int]) -> Bool {
  chosen.size == candidates.size
    and every carcass, animal in chosen { candidates[carcass].has(animal) }
    and chosen.all_distinct(animal => animal)
}

// These carcasses have too few candidates between them, so there's no assignment.
pub data Shortage { carcasses: List<Int>, animals: List<Int> }

// Keeps the candidates that are in some assignment, or fails with a Shortage.
pub fn narrow(candidates: [List<Int>], animal_count: Size) -> List<List<Int>> {
  claim if succeeds { result.size == candidates.size }
  claim if succeeds {
    every carcass, kept in result {
      every animal in kept { candidates[carcass].has(animal) }
    }
  }

  // No assignment is lost, and it fails just when there's none.
  claim every chosen: List<Int> {
    if is_assignment(candidates, chosen) { succeeds and is_assignment(result, chosen) }
  }

  claim if succeeds {
    any chosen: List<Int> { is_assignment(candidates, chosen) }
  }

  // The graph library proves nothing about matchings or components, so its answers are checked.
  matching = match_most(candidates, animal_count)
  if matching.animal_of.has(none) {
    shortage = find_shortage(candidates, matching)
    if not is_short(candidates, shortage) { panic("a largest matching shows a shortage") }
    prove every chosen: List<Int> { not is_assignment(candidates, chosen) } by {
      shortage_rules_out(candidates, shortage, chosen)
    }

    fail shortage
  }

  // Any other assignment is this one with animals passed around in circles. So an animal can take
  // a carcass just when it's on a circle with the one that has it now.
  labels = replacements(candidates, matching).strongly_connected_components().labels
  circles = Circles {
    holders: matching.animal_of.map(animal => animal else panic("every carcass was matched")),
    circle_of: labels[..animal_count].map(label => Int(label)),
    spare: labels[animal_count],
  }

  if not are_in_order(candidates, circles) { panic("components are numbered in order") }
  prove every chosen: List<Int> {
    if is_assignment(candidates, chosen) { stays_in_circles(circles, chosen) }
  } by {
    assignments_stay_in_circles(candidates, circles, chosen)
  }

  List.filled_by(candidates.size, carcass => {
    circle = circles.circle_of[circles.holders[carcass]]
    candidates[carcass].filter(animal => circles.circle_of[animal] == circle)
  })
}

data Circles {
  holders: List<Int>,    // one assignment
  circle_of: List<Int>,  // for each animal
  spare: Int,            // the circle of the animals that it leaves out
}

// Whether the holders are an assignment, no candidate is in a later circle than its carcass's
// holder, and the spare circle is the last.
fn are_in_order(candidates: [List<Int>], circles: Circles) -> Bool {
  claim if result { is_ordering(candidates, circles) }

  Circles { holders, circle_of, spare } = circles
  if holders.size != candidates.size { return false }
  for carcass, holder in holders {
    if not candidates[carcass].has(holder) or holders[..carcass].has(holder) { return false }
    if candidates[carcass].any(animal => circle_of[animal] > circle_of[holder]) { return false }
  }

  for animal, circle in circle_of {
    if circle > spare or (circle < spare and not holders.has(animal)) { return false }
  }

  true
}

// Whether these are different carcasses, which only those fewer animals fit.
fn is_short(candidates: [List<Int>], shortage: Shortage) -> Bool {
  animals = Set.of(shortage.animals)
  shortage.animals.size < shortage.carcasses.size and every at, carcass in shortage.carcasses {
    0 <= carcass < candidates.size
      and every earlier in 0..at { shortage.carcasses[earlier] != carcass }
      and candidates[carcass].all(animal => animals.has(animal))
  }
}

data Matching { animal_of: List<Int?>, carcass_of: List<Int?> }

// Pairs as many carcasses as it can with candidates of their own.
fn match_most(candidates: [List<Int>], animal_count: Size) -> Matching {
  // The animals are the first nodes, and the carcasses follow.
  var edges = List<(Int, Int)>()
  for carcass, animals in candidates {
    for animal in animals { edges.push((animal, animal_count + carcass)) }
  }

  network = graph.Network.undirected(animal_count + candidates.size, edges)
    else panic("a load has fewer than 2^30 pairs")
  partners = network.maximum_matching()
  Matching {
    animal_of: partners[animal_count..].map(partner => partner.map(node => Int(node))),
    carcass_of: partners[..animal_count].map(
      partner => partner.map(node => Int(node) - animal_count)
    ),
  }
}

// Leads from each animal to those that could take its place. Any animal could take the place of a
// missing one, and those edges go through one extra node so that there are few of them.
fn replacements(candidates: [List<Int>], matching: Matching) -> graph.Graph {
  animal_count = matching.carcass_of.size
  var successors: List<List<Int>> = matching.carcass_of.map(place => {
    if place is some(carcass) { candidates[carcass] } else { [animal_count] }
  })

  successors.push(List.filled_by(animal_count, animal => animal))
  graph.Graph.of_lists(successors)
}

// Finds the carcasses that were left out, and all those that could be left out in their place.
fn find_shortage(candidates: [List<Int>], matching: Matching) -> Shortage {
  var left_out = List<Int>()
  for carcass, animal in matching.animal_of {
    if animal is none { left_out.push(carcass) }
  }

  rivals = graph.reachable(left_out, carcass => {
    candidates[carcass].filter_map(animal => matching.carcass_of[animal])
  })

  carcasses = rivals.keys().sorted()
  Shortage {
    carcasses,
    animals: carcasses.filter_map(carcass => matching.animal_of[carcass]).sorted(),
  }
}
