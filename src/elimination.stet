// Rules out candidates by reasoning about the whole load. An animal that fits a carcass still can't
// be that one if another carcass would then be left with no animal.
//
// `candidates` lists, for each carcass, the animals that fit it. An assignment gives each carcass a
// different one of its candidates, and the animals that are left over are missing.
import graph

// These carcasses have too few candidates between them, so there's no assignment.
pub data Shortage { carcasses: List<Int>, animals: List<Int> }

// Keeps the candidates that are in some assignment, or fails with a Shortage.
pub fn narrow(candidates: [List<Int>], animal_count: Size) -> List<List<Int>> {
  claim if succeeds { result.size == candidates.size }
  claim if succeeds {
    every carcass, kept in result {
      every animal in kept { candidates[carcass].has(animal) }
    }
  }

  matching = match_most(candidates, animal_count)
  if matching.animal_of.has(none) { fail find_shortage(candidates, matching) }

  // Any other assignment is this one with animals passed around in circles. So an animal can take
  // a carcass just when it's on a circle with the one that has it now.
  circle_of = replacements(candidates, matching).strongly_connected_components().labels
  List.filled_by(candidates.size, carcass => {
    holder = matching.animal_of[carcass] else panic("every carcass was matched")
    candidates[carcass].filter(animal => circle_of[animal] == circle_of[holder])
  })
}

data Matching { animal_of: List<Int?>, carcass_of: List<Int?> }

// Pairs as many carcasses as it can with candidates of their own.
fn match_most(candidates: [List<Int>], animal_count: Size) -> Matching {
  // The animals are the first nodes, and the carcasses follow.
  var edges = List<(Int, Int)>()
  for carcass, animals in candidates {
    for animal in animals { edges.push((animal, animal_count + carcass)) }
  }

  network = graph.Network.undirected(animal_count + candidates.size, edges)
    else panic("a load has fewer than 2^30 pairs")
  partners = network.maximum_matching()
  Matching {
    animal_of: partners[animal_count..].map(partner => partner.map(node => Int(node))),
    carcass_of: partners[..animal_count].map(
      partner => partner.map(node => Int(node) - animal_count)
    ),
  }
}

// Leads from each animal to those that could take its place. Any animal could take the place of a
// missing one, and those edges go through one extra node so that there are few of them.
fn replacements(candidates: [List<Int>], matching: Matching) -> graph.Graph {
  animal_count = matching.carcass_of.size
  var successors: List<List<Int>> = matching.carcass_of.map(place => {
    if place is some(carcass) { candidates[carcass] } else { [animal_count] }
  })

  successors.push(List.filled_by(animal_count, animal => animal))
  graph.Graph.of_lists(successors)
}

// Finds the carcasses that were left out, and all those that could be left out in their place.
fn find_shortage(candidates: [List<Int>], matching: Matching) -> Shortage {
  var left_out = List<Int>()
  for carcass, animal in matching.animal_of {
    if animal is none { left_out.push(carcass) }
  }

  rivals = graph.reachable(left_out, carcass => {
    candidates[carcass].filter_map(animal => matching.carcass_of[animal])
  })

  carcasses = rivals.keys().sorted()
  Shortage {
    carcasses,
    animals: carcasses.filter_map(carcass => matching.animal_of[carcass]).sorted(),
  }
}
