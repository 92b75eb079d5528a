// Why elimination's shortage is what has to be held, why a group's missing count is right however
// the trip really went, and why only an animal that's waiting or may be missing earns less than a
// head.
part of ownership

spec fn are_candidates(load: Load, fitting: [List<Int>]) -> Bool {
  fitting.size == load.carcasses.size
    and every carcass, animals in fitting {
      every animal in animals { could_be(load, animal, carcass) }
    }
    and every carcass, animals in fitting {
      every animal in 0..load.animals.size {
        if could_be(load, animal, carcass) { animals.has(animal) }
      }
    }
}

spec fn is_what_waits(load: Load, shortage: Shortage) -> Bool {
  every carcass in 0..load.carcasses.size {
    shortage.carcasses.has(carcass) == is_held(load, carcass)
  }
    and every animal in 0..load.animals.size {
      shortage.animals.has(animal) == is_waiting(load, animal)
    }
}

proof fn shortage_is_held(load: Load, fitting: [List<Int>], shortage: Shortage) {
  require are_candidates(load, fitting)
  require elimination.lists_wanted(fitting, shortage), elimination.is_in_order(shortage)
  require every carcass in shortage.carcasses { 0 <= carcass < fitting.size }
  require every carcass in 0..fitting.size {
    shortage.carcasses.has(carcass) == elimination.may_go_without(fitting, carcass)
  }

  claim every chosen: List<Int?> { explains(load, chosen) == is_assignment(fitting, chosen) }
  claim is_what_waits(load, shortage)
  claim shortage.carcasses == held_carcasses(load), shortage.animals == waiting_animals(load)

  prove every chosen: List<Int?> {
    explains_some(load, chosen) == elimination.is_pairing_by_carcass(fitting, chosen)
  }

  prove every carcass in 0..load.carcasses.size {
    shortage.carcasses.has(carcass) == is_held(load, carcass)
  }

  prove is_what_waits(load, shortage)

  sorted_is_filter(shortage.carcasses, load.carcasses.size, carcass => is_held(load, carcass))
  sorted_is_filter(shortage.animals, load.animals.size, animal => is_waiting(load, animal))
}

proof fn sorted_is_filter(positions: [Int], count: Int, is_kept: fn(Int) -> Bool) {
  require positions.strictly_sorted((a, b) => a < b), every at in positions { 0 <= at < count }
  require every at in 0..count { positions.has(at) == is_kept(at) }
  claim positions == range_list(0, count).filter(is_kept)

  kept = range_list(0, count).filter(is_kept)
  prove every at in positions { kept.has(at) } by { prove range_list(0, count)[at] == at }
  prove every at in kept { positions.has(at) }
  same_members_sorted(positions, kept, (a, b) => a < b)
}

// What elimination leaves, in terms of the load.
spec fn is_narrowing(load: Load, narrowed: Narrowed) -> Bool {
  narrowed.kept.size == load.carcasses.size
    and is_what_waits(load, narrowed.shortage)
    and every carcass, kept in narrowed.kept { (kept.size == 0) == is_held(load, carcass) }
    and every carcass, kept in narrowed.kept {
      every animal in kept {
        could_be(load, animal, carcass) and not is_waiting(load, animal)
      }
    }
    and every chosen: List<Int?> {
      if explains(load, chosen) { is_within(narrowed, chosen) }
    }
}

proof fn stakes_count_heads(load: Load, narrowed: Narrowed, stakes: [List<Stake>]) {
  require is_narrowing(load, narrowed), stakes.size == narrowed.kept.size
  require every carcass, of_carcass in stakes {
    of_carcass.map(stake => stake.animal) == narrowed.kept[carcass]
      and (of_carcass.size == 0
        or is_one_head(of_carcass.sum(stake => stake.parts), load.animals.size))
  }

  require every animal in 0..load.animals.size {
    parts_earning(stakes, animal) <= 1_000_000_000 + load.animals.size + 1
  }

  claim counts_heads(load, stakes)
  claim every chosen: List<Int?> {
    if explains(load, chosen) { has_stakes(load, chosen, stakes) }
  }
}

// An assignment pairs the group's carcasses with those of its animals that were delivered.
proof fn closed_group_counts_missing(load: Load, narrowed: Narrowed, group: Group, chosen: [Int?]) {
  require is_narrowing(load, narrowed), is_closed(group, narrowed.kept, load.animals.size)
  require every animal in group.animals { not narrowed.shortage.animals.has(animal) }
  require explains(load, chosen)
  claim counts_missing(load, group, chosen)

  prove is_within(narrowed, chosen)

  delivered = group.animals.filter(animal => chosen.has(animal))
  paired = group.places.map(carcass => chosen[carcass] else 0)
  prove every at, carcass in group.places {
    chosen[carcass] == paired[at] and group.animals.has(paired[at])
  }

  prove every carcass, found in chosen {
    if found is some(animal) and group.animals.has(animal) { group.places.has(carcass) }
  }

  pigeonhole(paired, animal => animal, delivered)
  pigeonhole(delivered, animal => animal, paired)
}

proof fn only_gaps_are_dropped(stakes: [List<Stake>], kept: Int, gaps: [List<Int>], animal: Int) {
  require 0 <= kept, kept + gaps.size == stakes.size
  require every at, gap in gaps { stakes[kept + at].map(stake => stake.animal) == gap }
  claim parts_earning(stakes[..kept], animal) <= parts_earning(stakes, animal)
  claim if every gap in gaps { not gap.has(animal) } {
    parts_earning(stakes[..kept], animal) == parts_earning(stakes, animal)
  }

  prove parts_earning(stakes, animal)
    == parts_earning(stakes[..kept], animal) + parts_earning(stakes[kept..], animal)
}
