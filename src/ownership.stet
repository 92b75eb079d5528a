// Decides which animals have a stake in each carcass: by agreement or tag first, then by sex and
// weight, then by elimination. Animals and carcasses are named by their positions in the Load.
part ownership_proof

import ./balancing { Stake, is_one_head, parts_of }
import ./elimination { Narrowed, is_assignment }
import ./evidence { fits, is_certain }
import ./grouping { Group, covers_all, find_groups, is_closed }
import ./load { Load }
import ./problem { Problem }

pub data Ownership {
  identified: List<Int?>,     // for each carcass, the animal that it's agreed or scanned to be
  stakes: List<List<Stake>>,  // for each carcass. One that's held has none.
  groups: List<Group>,        // without what's held or waiting
  held: List<Int>,            // the carcasses that there are too few animals for
  waiting: List<Int>,         // the animals that fit those
}

// The rule for who may share in a carcass: the animal that it certainly is, or if there's none, an
// animal that fits it, and isn't set aside or certainly another.
pub spec fn could_be(load: Load, animal: Int, carcass: Int) -> Bool {
  0 <= animal < load.animals.size
    and 0 <= carcass < load.carcasses.size
    and (is_certain(load, animal, carcass)
      or (fits(load.animals[animal], load.carcasses[carcass].carcass, load.dressing)
        and not load.agreed.is_set_aside[animal]
        and every other in 0..load.animals.size { not is_certain(load, other, carcass) }
        and every other in 0..load.carcasses.size { not is_certain(load, animal, other) }))
}

// One way that the trip could really have gone: a different animal for each carcass.
pub spec fn explains(load: Load, chosen: [Int]) -> Bool {
  chosen.size == load.carcasses.size
    and every carcass, animal in chosen { could_be(load, animal, carcass) }
    and chosen.all_distinct(animal => animal)
}

// If tags are only lost, and every sex and weight is plausible, what really happened is one of
// those ways. So `explains` can't shut the true owners out.
pub proof fn truth_explains(load: Load, origins: [Int]) {
  require origins.size == load.carcasses.size, origins.all_distinct(animal => animal)
  require every at, animal in origins {
    0 <= animal < load.animals.size
      and fits(load.animals[animal], load.carcasses[at].carcass, load.dressing)
      and every tag in load.carcasses[at].carcass.scans { tag == load.animals[animal].tag }
  }

  claim explains(load, origins)

  prove every at, origin in origins {
    every animal in 0..load.animals.size {
      if is_certain(load, animal, at) { animal == origin }
    }
  }
}

pub spec fn has_stakes(chosen: [Int], stakes: [List<Stake>]) -> Bool {
  chosen.size == stakes.size and every carcass, animal in chosen {
    any stake in stakes[carcass] { stake.animal == animal }
  }
}

// Whether the group's missing count is right, if the trip went this way.
pub spec fn counts_missing(load: Load, group: Group, chosen: [Int]) -> Bool {
  every animal in group.animals { 0 <= animal < load.animals.size }
    and group.animals.count(animal => not chosen.has(animal))
      == group.animals.size - group.carcasses.size
}

pub spec fn parts_earning(stakes: [List<Stake>], animal: Int) -> Int {
  stakes.sum(of_carcass => parts_of(of_carcass, animal))
}

// Each carcass is one head, made of animals that it could be, and no animal is more than one.
pub spec fn counts_heads(load: Load, stakes: [List<Stake>]) -> Bool {
  stakes.size == load.carcasses.size
    and every carcass, of_carcass in stakes {
      is_one_head(of_carcass.sum(stake => stake.parts), load.animals.size)
        and every stake in of_carcass { could_be(load, stake.animal, carcass) }
    }
    and every animal in 0..load.animals.size {
      parts_earning(stakes, animal) <= 1_000_000_000 + load.animals.size + 1
    }
}

pub spec fn may_be_missing(groups: [Group], animal: Int) -> Bool {
  any group in groups {
    group.animals.has(animal) and group.animals.size != group.carcasses.size
  }
}

// Unless it `may_hold` them, carcasses that there are too few animals for refuse the load.
pub fn find(load: Load, may_hold: Bool = false) -> Ownership {
  claim if succeeds { counts_heads(load, result.stakes) }
  claim if succeeds {
    every animal in 0..load.animals.size {
      may_be_missing(result.groups, animal)
        or is_one_head(parts_earning(result.stakes, animal), load.animals.size)
    }
  }

  claim if succeeds {
    any chosen: List<Int> { explains(load, chosen) }
  }

  claim every chosen: List<Int> {
    if explains(load, chosen) {
      if succeeds { has_stakes(chosen, result.stakes) } else { fails Problem.unbalanced }
    }
  }

  claim if succeeds { covers_all(result.groups, load.animals.size) }
  claim if succeeds {
    every chosen: List<Int> {
      if explains(load, chosen) {
        every group in result.groups { counts_missing(load, group, chosen) }
      }
    }
  }

  identified = evidence.identify(load)
  fitting = list_candidates(load, identified)
  prove every chosen: List<Int> { explains(load, chosen) == is_assignment(fitting, chosen) }
  Narrowed { kept: candidates, shortage } = elimination.narrow(fitting, load.animals.size)
  if not (may_hold or shortage.carcasses.is_empty()) {
    fail Problem.unexplained(
      shortage.carcasses.map(at => load.carcasses[at].carcass.id),
      shortage.animals.map(at => load.animals[at].tag),
    )
  }

  // An animal that's waiting is nobody's candidate now, but it isn't missing.
  waiting = Set.of(shortage.animals)
  groups = find_groups(candidates, load.animals.size).map(group => group.without(waiting))
  prove every group in groups {
    every chosen: List<Int> {
      if explains(load, chosen) { counts_missing(load, group, chosen) }
    }
  } by {
    closed_group_counts_missing(load, candidates, group, chosen)
  }

  stakes = find_stakes(candidates, groups, shortage.animals, load.animals.size)

  Ownership { identified, stakes, groups, held: shortage.carcasses, waiting: shortage.animals }
}

fn find_stakes(
  candidates: [List<Int>],
  groups: [Group],
  waiting: [Int],
  animal_count: Size,
) -> List<List<Stake>> {
  claim succeeds or fails Problem.unbalanced
  claim if succeeds { result.size == candidates.size }
  claim if succeeds {
    every carcass, stakes in result {
      stakes.map(stake => stake.animal) == candidates[carcass]
        and is_one_head(stakes.sum(stake => stake.parts), animal_count)
    }
  }

  claim if succeeds {
    every animal in 0..animal_count {
      parts_earning(result, animal) <= 1_000_000_000 + animal_count + 1
        and (may_be_missing(groups, animal)
          or is_one_head(parts_earning(result, animal), animal_count))
    }
  }

  // Any animal of a group may be one that's missing from it, and that part of its head earns
  // nothing. Nor does any of an animal that's waiting.
  var gaps = groups.flat_map(group => List.filled(group.missing_count(), group.animals))
  for animal in waiting { gaps.push([animal]) }
  if candidates.count(animals => not animals.is_empty()) + gaps.size != animal_count {
    panic("each animal is a carcass or a gap")
  }

  prove every gap in gaps {
    every animal in gap { may_be_missing(groups, animal) }
  }

  spec all_gaps = gaps
  var stakes = balancing.balance(candidates + gaps, animal_count) catch _ {
    fail Problem.unbalanced
  }

  prove every animal in 0..animal_count {
    parts_earning(stakes[..candidates.size], animal) <= parts_earning(stakes, animal)
      and (may_be_missing(groups, animal)
        or parts_earning(stakes[..candidates.size], animal) == parts_earning(stakes, animal))
  } by {
    only_gaps_are_dropped(stakes, candidates.size, all_gaps, animal)
  }

  stakes.truncate(candidates.size)
  stakes
}

fn list_candidates(load: Load, identified: [Int?]) -> List<List<Int>> {
  proved require identified.size == load.carcasses.size
  proved require every carcass, found in identified {
    (if found is some(animal) { 0 <= animal < load.animals.size })
      and every animal in 0..load.animals.size {
        (found == animal) == is_certain(load, animal, carcass)
      }
  }

  claim result.size == load.carcasses.size
  claim every carcass, animals in result {
    every animal in animals { could_be(load, animal, carcass) }
  }

  claim every carcass, animals in result {
    every animal in 0..load.animals.size {
      if could_be(load, animal, carcass) { animals.has(animal) }
    }
  }

  unmatched = List
    .filled_by(load.animals.size, animal => animal)
    .filter(animal => not load.agreed.is_set_aside[animal] and not identified.has(animal))
  List.filled_by(load.carcasses.size, at => {
    if identified[at] is some(animal) { return [animal] }
    unmatched.filter(
      animal => fits(load.animals[animal], load.carcasses[at].carcass, load.dressing)
    )
  })
}
