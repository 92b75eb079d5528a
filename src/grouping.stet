// Splits a load into groups that have no animal or carcass in common.
import graph

// Animals, and the carcasses that came from them. Each animal is in one group, and so is each
// carcass that has a candidate. An animal that's known is alone with its carcass, and one that's
// certainly missing has none.
pub data Group { animals: List<Int>, carcasses: List<Int> }

pub fn Group.missing_count(self) -> Int { @animals.size - @carcasses.size }

pub fn Group.without(self, left_out: Set<Int>) -> Group {
  Group { animals: @animals.filter(animal => not left_out.has(animal)), carcasses: @carcasses }
}

pub spec fn covers_all(groups: [Group], animal_count: Int) -> Bool {
  every animal in 0..animal_count {
    any group in groups { group.animals.has(animal) }
  }
}

pub fn find_groups(candidates: [List<Int>], animal_count: Size) -> List<Group> {
  proved require every animals in candidates {
    every animal in animals { 0 <= animal < animal_count }
  }

  claim covers_all(result, animal_count)
  claim every group in result { is_closed(group, candidates, animal_count) }

  leader_of = find_leaders(candidates, animal_count)
  carcass_leaders = candidates.map(animals => animals.first().map(animal => leader_of[animal]))
  Set.of(leader_of).keys().map(leader => Group {
    animals: positions_of(leader, leader_of),
    carcasses: positions_of(some(leader), carcass_leaders),
  })
}

fn positions_of<T: Equal>(leader: T, leaders: [T]) -> List<Int> {
  claim result.all_distinct(at => at), every at in result { 0 <= at < leaders.size }
  claim every at, one in leaders { result.has(at) == (one == leader) }

  var positions = List<Int>()
  for at, one in leaders {
    if one == leader { positions.push(at) }
  }

  positions
}

// Returns the first animal of each animal's group. Animals that are candidates for the same carcass
// are in the same group.
fn find_leaders(candidates: [List<Int>], animal_count: Size) -> List<Size> {
  claim result.size == animal_count
  claim every animals in candidates {
    every animal in animals {
      if 0 <= animal < animal_count and 0 <= animals[0] < animal_count {
        result[animal] == result[animals[0]]
      }
    }
  }

  var linked = graph.UnionFind.new()
  for carcass, animals in candidates {
    for at, animal in animals {
      invariant every done in candidates[..carcass] { are_linked(linked, done) }
      invariant are_linked(linked, animals[..at])

      _ = linked.union(animals[0], animal)
    }
  }

  linked.labels(animal_count)
}

// A group has all the candidates for its carcasses, and all the carcasses that its animals could
// be.
pub spec fn is_closed(group: Group, candidates: [List<Int>], animal_count: Int) -> Bool {
  group.animals.all_distinct(animal => animal)
    and group.carcasses.all_distinct(carcass => carcass)
    and every animal in group.animals { 0 <= animal < animal_count }
    and every carcass in group.carcasses {
      0 <= carcass < candidates.size and candidates[carcass].size > 0
    }
    and every carcass, animals in candidates {
      every animal in animals { group.animals.has(animal) == group.carcasses.has(carcass) }
    }
}

spec fn are_linked(linked: graph.UnionFind, animals: [Int]) -> Bool {
  every animal in animals {
    linked.smallest_in_set(animal) == linked.smallest_in_set(animals[0])
  }
}
