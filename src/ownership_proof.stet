// Why a group's missing count is right however the trip really went, and why only an animal that
// may be missing earns less than a head.
part of ownership

// An assignment pairs the group's carcasses with those of its animals that were delivered.
proof fn closed_group_counts_missing(
  load: Load,
  candidates: [List<Int>],
  group: Group,
  chosen: [Int],
) {
  require is_closed(group, candidates, load.animals.size), is_assignment(candidates, chosen)
  claim counts_missing(load, group, chosen)

  delivered = group.animals.filter(animal => chosen.has(animal))
  paired = group.carcasses.map(carcass => chosen.get(carcass) else 0)
  pigeonhole(paired, animal => animal, delivered)
  pigeonhole(delivered, animal => animal, paired)
}

proof fn only_gaps_are_dropped(stakes: [List<Stake>], kept: Int, gaps: [List<Int>], animal: Int) {
  require 0 <= kept, kept + gaps.size == stakes.size
  require every at, gap in gaps { stakes[kept + at].map(stake => stake.animal) == gap }
  claim parts_earning(stakes[..kept], animal) <= parts_earning(stakes, animal)
  claim if every gap in gaps { not gap.has(animal) } {
    parts_earning(stakes[..kept], animal) == parts_earning(stakes, animal)
  }

  prove parts_earning(stakes, animal)
    == parts_earning(stakes[..kept], animal) + parts_earning(stakes[kept..], animal)
}
