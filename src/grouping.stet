// Splits animals and places into groups that have none in common. A place is for one animal to
// fill: it's a carcass, or in balancing it may be a gap. `candidates` has each place's animals.
import graph

// Animals, and the places that they fill. Each animal is in one group, and so is each place that
// has a candidate. An animal that's no place's candidate is a group by itself.
pub data Group { animals: List<Int>, places: List<Int> }

pub fn Group.missing_count(self) -> Int { @animals.size - @places.size }

// Each animal is in a closed group, which it has to itself if it's no place's candidate.
pub spec fn is_grouping(groups: [Group], candidates: [List<Int>], animal_count: Int) -> Bool {
  every animal in 0..animal_count {
    any group in groups { group.animals.has(animal) }
  }
    and every group in groups { is_closed(group, candidates, animal_count) }
    and every group in groups {
      every animal in group.animals {
        is_candidate(candidates, animal) or every other in group.animals { other == animal }
      }
    }
}

spec fn is_candidate(candidates: [List<Int>], animal: Int) -> Bool {
  any animals in candidates { animals.has(animal) }
}

pub fn find_groups(candidates: [List<Int>], animal_count: Size) -> List<Group> {
  proved require every animals in candidates {
    every animal in animals { 0 <= animal < animal_count }
  }

  claim is_grouping(result, candidates, animal_count)

  leader_of = find_leaders(candidates, animal_count)
  place_leaders = candidates.map(animals => animals.first().map(animal => leader_of[animal]))
  groups = Set.of(leader_of).keys().map(leader => Group {
    animals: positions_of(leader, leader_of),
    places: positions_of(some(leader), place_leaders),
  })

  prove every group in groups {
    every animal in group.animals {
      every other in group.animals { leader_of[other] == leader_of[animal] }
    }
  }

  groups
}

fn positions_of<T: Equal>(leader: T, leaders: [T]) -> List<Int> {
  claim result.all_distinct(at => at), every at in result { 0 <= at < leaders.size }
  claim every at, one in leaders { result.has(at) == (one == leader) }

  var positions = List<Int>()
  for at, one in leaders {
    if one == leader { positions.push(at) }
  }

  positions
}

// Returns the first animal of each animal's group. Animals that are candidates for the same place
// are in the same group.
fn find_leaders(candidates: [List<Int>], animal_count: Size) -> List<Size> {
  claim result.size == animal_count
  claim every animals in candidates {
    every animal in animals {
      if 0 <= animal < animal_count and 0 <= animals[0] < animal_count {
        result[animal] == result[animals[0]]
      }
    }
  }

  claim every animal, leader in result {
    is_candidate(candidates, animal)
      or every other, its in result { its != leader or other == animal }
  }

  var linked = graph.UnionFind.new()
  for place, animals in candidates {
    for at, animal in animals {
      invariant every done in candidates[..place] { are_linked(linked, done) }
      invariant are_linked(linked, animals[..at]), leaves_others_alone(linked, candidates)

      _ = linked.union(animals[0], animal)
    }
  }

  linked.labels(animal_count)
}

// A group has all the candidates for its places, and all the places that its animals could fill.
pub spec fn is_closed(group: Group, candidates: [List<Int>], animal_count: Int) -> Bool {
  group.animals.all_distinct(animal => animal)
    and group.places.all_distinct(place => place)
    and every animal in group.animals { 0 <= animal < animal_count }
    and every place in group.places { 0 <= place < candidates.size and candidates[place].size > 0 }
    and every place, animals in candidates {
      every animal in animals { group.animals.has(animal) == group.places.has(place) }
    }
}

spec fn are_linked(linked: graph.UnionFind, animals: [Int]) -> Bool {
  every animal in animals {
    linked.smallest_in_set(animal) == linked.smallest_in_set(animals[0])
  }
}

spec fn leaves_others_alone(linked: graph.UnionFind, candidates: [List<Int>]) -> Bool {
  every animal: Int {
    is_candidate(candidates, animal) or every other: Int {
      linked.smallest_in_set(other) != linked.smallest_in_set(animal) or other == animal
    }
  }
}
