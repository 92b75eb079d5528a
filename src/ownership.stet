// Decides which animals have a stake in each carcass: by agreement or tag first, then by sex and
// weight, then by elimination. Animals and carcasses are named by their positions in the Load.
part ownership_proof

import ./balancing { Stake, is_one_head, parts_of }
import ./elimination { Narrowed, Shortage, has_no_repeat, is_assignment, is_within, paired_count }
import ./fit { fits }
import ./grouping { Group, find_groups, is_closed, is_grouping }
import ./identification { Identity, animals_of, is_identified, lists_identified, marks_corrections }
import ./load { Load }
import ./problem { Problem }

pub data Ownership {
  identities: List<Identity?>,  // for each carcass
  stakes: List<List<Stake>>,    // for each carcass. One that's held has none.
  groups: List<Group>,          // of animals and carcasses, without what's waiting or held
  held: List<Int>,              // the carcasses that there are too few animals for
  waiting: List<Int>,           // the animals that fit those
}

// The rule for who may share in a carcass: the animal that it's identified as, or if there's none,
// an animal that fits it, and isn't set aside or identified as another.
pub spec fn could_be(load: Load, animal: Int, carcass: Int) -> Bool {
  0 <= animal < load.animals.size
    and 0 <= carcass < load.carcasses.size
    and (is_identified(load, animal, carcass)
      or (fits(load.animals[animal], load.carcasses[carcass].carcass, load.dressing)
        and not load.agreed.is_set_aside[animal]
        and every other in 0..load.animals.size { not is_identified(load, other, carcass) }
        and every other in 0..load.carcasses.size { not is_identified(load, animal, other) }))
}

// Gives some of the carcasses a different animal each, which it could be.
pub spec fn explains_some(load: Load, chosen: [Int?]) -> Bool {
  chosen.size == load.carcasses.size
    and every carcass, found in chosen {
      if found is some(animal) { could_be(load, animal, carcass) }
    }
    and has_no_repeat(chosen)
}

pub spec fn explains_all(load: Load, chosen: [Int?]) -> Bool {
  explains_some(load, chosen) and not chosen.has(none)
}

// One way that the trip could really have gone: an animal for as many carcasses as can have one.
pub spec fn explains(load: Load, chosen: [Int?]) -> Bool {
  explains_some(load, chosen) and is_unbeaten(load, paired_count(chosen))
}

pub spec fn is_unbeaten(load: Load, count: Int) -> Bool {
  opaque
  every other: List<Int?> {
    if explains_some(load, other) { paired_count(other) <= count }
  }
}

// The rule for what's held: a carcass that any of those ways leaves without an animal.
pub spec fn is_held(load: Load, carcass: Int) -> Bool {
  opaque
  any chosen: List<Int?> {
    explains(load, chosen) and 0 <= carcass < chosen.size and chosen[carcass] is none
  }
}

pub spec fn is_waiting(load: Load, animal: Int) -> Bool {
  opaque
  any carcass in 0..load.carcasses.size {
    is_held(load, carcass) and could_be(load, animal, carcass)
  }
}

pub spec fn held_carcasses(load: Load) -> [Int] {
  range_list(0, load.carcasses.size).filter(carcass => is_held(load, carcass))
}

pub spec fn waiting_animals(load: Load) -> [Int] {
  range_list(0, load.animals.size).filter(animal => is_waiting(load, animal))
}

// Nothing is held if every carcass can have an animal, and those are then the only ways.
pub proof fn explained_is_not_held(load: Load, full: [Int?]) {
  require explains_all(load, full)
  claim every carcass in 0..load.carcasses.size { not is_held(load, carcass) }
  claim every animal in 0..load.animals.size { not is_waiting(load, animal) }
  claim every chosen: List<Int?> { explains(load, chosen) == explains_all(load, chosen) }

  prove every chosen: List<Int?> { explains(load, chosen) == explains_all(load, chosen) } by {
    prove (paired_count(chosen) == chosen.size) == not chosen.has(none)
  }
}

// A way that left an identified carcass out could give it its animal, which is no other's.
pub proof fn identified_is_not_held(load: Load, animal: Int, carcass: Int) {
  require is_identified(load, animal, carcass)
  claim not is_held(load, carcass)

  identification.identified_is_unique(load, animal, carcass)
  prove every chosen: List<Int?> {
    if explains_some(load, chosen) and chosen[carcass] is none { not explains(load, chosen) }
  } by {
    prove explains_some(load, chosen.with_item_at(carcass, animal))
  }
}

// An unidentified carcass could be any animal that fits it and whose exact tag it bears, unless
// that animal is set aside. So no correction takes the animal away from it.
pub proof fn exact_tag_keeps_its_chance(load: Load, animal: Int, carcass: Int) {
  require 0 <= animal < load.animals.size, 0 <= carcass < load.carcasses.size
  require not load.agreed.is_set_aside[animal]
  require load.carcasses[carcass].carcass.scans.has(load.animals[animal].tag)
  require fits(load.animals[animal], load.carcasses[carcass].carcass, load.dressing)
  require every other in 0..load.animals.size { not is_identified(load, other, carcass) }
  claim could_be(load, animal, carcass)
}

// If tags are only lost, every sex and weight is plausible, and the farms agreed only on what's
// true, what really happened is one of those ways. So `explains` can't shut the true owners out.
pub proof fn truth_explains(load: Load, origins: [Int?]) {
  require origins.size == load.carcasses.size, has_no_repeat(origins)
  require every at, origin in origins {
    origin is some(animal)
      and 0 <= animal < load.animals.size
      and if load.agreed.animal_of[at] is some(agreed) {
        agreed == animal
      } else {
        not load.agreed.is_set_aside[animal]
          and fits(load.animals[animal], load.carcasses[at].carcass, load.dressing)
          and every tag in load.carcasses[at].carcass.scans { tag == load.animals[animal].tag }
      }
  }

  claim explains_all(load, origins), explains(load, origins)

  prove every at, origin in origins {
    every animal in 0..load.animals.size {
      if is_identified(load, animal, at) { origin == animal }
    }
  } by {
    identification.tags_decide(load, animal, at)
  }
}

pub spec fn has_stakes(load: Load, chosen: [Int?], stakes: [List<Stake>]) -> Bool {
  chosen.size == stakes.size and every carcass, found in chosen {
    is_held(load, carcass) or any stake in stakes[carcass] { found == stake.animal }
  }
}

// Whether the group's missing count is right, if the trip went this way.
pub spec fn counts_missing(load: Load, group: Group, chosen: [Int?]) -> Bool {
  every animal in group.animals { 0 <= animal < load.animals.size }
    and group.animals.count(animal => not chosen.has(animal))
      == group.animals.size - group.places.size
}

pub spec fn finds_missing(load: Load, groups: [Group], chosen: [Int?]) -> Bool {
  every group in groups { counts_missing(load, group, chosen) }
    and every animal in 0..load.animals.size {
      chosen.has(animal) or any group in groups { group.animals.has(animal) }
    }
}

pub spec fn parts_earning(stakes: [List<Stake>], animal: Int) -> Int {
  stakes.sum(of_carcass => parts_of(of_carcass, animal))
}

// Each carcass that isn't held is one head, made of animals that it could be and that aren't
// waiting. No animal is more than one.
pub spec fn counts_heads(load: Load, stakes: [List<Stake>]) -> Bool {
  stakes.size == load.carcasses.size
    and every carcass, of_carcass in stakes {
      (of_carcass.size == 0) == is_held(load, carcass)
        and (is_held(load, carcass)
          or is_one_head(of_carcass.sum(stake => stake.parts), load.animals.size))
        and every stake in of_carcass {
          could_be(load, stake.animal, carcass) and not is_waiting(load, stake.animal)
        }
    }
    and every animal in 0..load.animals.size {
      parts_earning(stakes, animal) <= 1_000_000_000 + load.animals.size + 1
    }
}

pub spec fn may_be_missing(groups: [Group], animal: Int) -> Bool {
  any group in groups {
    group.animals.has(animal) and group.animals.size != group.places.size
  }
}

// Unless it `may_hold` them, carcasses that there are too few animals for refuse the load.
pub fn find(load: Load, may_hold: Bool = false) -> Ownership {
  claim if succeeds { lists_identified(load, animals_of(result.identities)) }
  claim if succeeds { marks_corrections(load, result.identities) }
  claim if succeeds { counts_heads(load, result.stakes) }
  claim if succeeds {
    every animal in 0..load.animals.size {
      may_be_missing(result.groups, animal)
        or is_waiting(load, animal)
        or is_one_head(parts_earning(result.stakes, animal), load.animals.size)
    }
  }

  claim if succeeds {
    result.held == held_carcasses(load) and result.waiting == waiting_animals(load)
  }

  claim if succeeds {
    any chosen: List<Int?> { explains(load, chosen) }
  }

  claim if succeeds and not may_hold {
    any chosen: List<Int?> { explains_all(load, chosen) }
  }

  claim if may_hold { succeeds or fails Problem.unbalanced }
  claim every chosen: List<Int?> {
    if explains_all(load, chosen) { succeeds or fails Problem.unbalanced }
  }

  claim if succeeds {
    every chosen: List<Int?> {
      if explains(load, chosen) { has_stakes(load, chosen, result.stakes) }
    }
  }

  claim if succeeds {
    every chosen: List<Int?> {
      if explains(load, chosen) { finds_missing(load, result.groups, chosen) }
    }
  }

  identities = identification.identify(load)
  fitting = list_candidates(load, animals_of(identities))
  narrowed = elimination.narrow(fitting, load.animals.size)
  proof shortage_is_held(load, fitting, narrowed.shortage)
  Shortage { carcasses: held, animals: waiting } = narrowed.shortage
  prove every chosen: List<Int?> {
    if explains_all(load, chosen) { held.size == 0 }
  } by {
    explained_is_not_held(load, chosen)
  }

  if not (may_hold or held.is_empty()) {
    fail Problem.unexplained(
      held.map(at => load.carcasses[at].carcass.id),
      waiting.map(at => load.animals[at].tag),
    )
  }

  groups = find_groups(narrowed.kept, load.animals.size)
  stakes = find_stakes(narrowed.kept, groups, load.animals.size)
  proof stakes_count_heads(load, narrowed, stakes)

  Ownership { identities, stakes, groups: without_waiting(load, narrowed, groups), held, waiting }
}

// Elimination leaves a waiting animal as no carcass's candidate. So like one that's certainly
// missing, it's a group by itself, and earns nothing. But it may yet prove to be a held carcass, so
// its group is left out of those that report what's missing.
fn without_waiting(load: Load, narrowed: Narrowed, groups: [Group]) -> List<Group> {
  proved require is_narrowing(load, narrowed), is_grouping(groups, narrowed.kept, load.animals.size)
  claim every chosen: List<Int?> {
    if explains(load, chosen) { finds_missing(load, result, chosen) }
  }

  claim every animal in 0..load.animals.size {
    if may_be_missing(groups, animal) { may_be_missing(result, animal) or is_waiting(load, animal) }
  }

  waiting = Set.of(narrowed.shortage.animals)
  rest = groups.filter(group => not group.animals.any(animal => waiting.has(animal)))
  prove every group in groups {
    rest.has(group) or every animal in group.animals { narrowed.shortage.animals.has(animal) }
  }

  prove every group in rest {
    every chosen: List<Int?> {
      if explains(load, chosen) { counts_missing(load, group, chosen) }
    }
  } by {
    closed_group_counts_missing(load, narrowed, group, chosen)
  }

  rest
}

fn find_stakes(candidates: [List<Int>], groups: [Group], animal_count: Size) -> List<List<Stake>> {
  claim succeeds or fails Problem.unbalanced
  claim if succeeds { result.size == candidates.size }
  claim if succeeds {
    every carcass, stakes in result {
      stakes.map(stake => stake.animal) == candidates[carcass]
        and (stakes.size == 0 or is_one_head(stakes.sum(stake => stake.parts), animal_count))
    }
  }

  claim if succeeds {
    every animal in 0..animal_count {
      parts_earning(result, animal) <= 1_000_000_000 + animal_count + 1
        and (may_be_missing(groups, animal)
          or is_one_head(parts_earning(result, animal), animal_count))
    }
  }

  // A group has a gap for each carcass that it lacks. Any of its animals may fill one, and that
  // part of its head earns nothing.
  gaps = groups.flat_map(group => List.filled(group.missing_count(), group.animals))
  prove every gap in gaps {
    every animal in gap { may_be_missing(groups, animal) }
  }

  spec all_gaps = gaps
  var stakes = balancing.balance(candidates + gaps, animal_count) catch _ {
    fail Problem.unbalanced
  }

  prove every animal in 0..animal_count {
    parts_earning(stakes[..candidates.size], animal) <= parts_earning(stakes, animal)
      and (may_be_missing(groups, animal)
        or parts_earning(stakes[..candidates.size], animal) == parts_earning(stakes, animal))
  } by {
    only_gaps_are_dropped(stakes, candidates.size, all_gaps, animal)
  }

  stakes.truncate(candidates.size)
  stakes
}

fn list_candidates(load: Load, identified: [Int?]) -> List<List<Int>> {
  proved require lists_identified(load, identified)
  claim are_candidates(load, result)

  unmatched = List
    .filled_by(load.animals.size, animal => animal)
    .filter(animal => not load.agreed.is_set_aside[animal] and not identified.has(animal))
  List.filled_by(load.carcasses.size, at => {
    if identified[at] is some(animal) { return [animal] }
    unmatched.filter(
      animal => fits(load.animals[animal], load.carcasses[at].carcass, load.dressing)
    )
  })
}
