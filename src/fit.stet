// What sex and weight alone say about whether a carcass came from an animal.
import ./records { Animal, Carcass, Dressing }

// Whether this could be the animal's carcass, going by sex and weight alone.
pub fn fits(animal: Animal, carcass: Carcass, dressing: Dressing) -> Bool {
  claim result
    == ((carcass.sex is none or carcass.sex == animal.sex)
      and animal.live_weight.units * dressing.lowest.units <= carcass.weight.units * 10_000
      and carcass.weight.units * 10_000 <= animal.live_weight.units * dressing.highest.units)

  if carcass.sex is some(sex) and sex != animal.sex { return false }

  // A Percent's units are ten-thousandths of the whole.
  live = i128(animal.live_weight.units)
  dressed = i128(carcass.weight.units) * 10_000
  live * dressing.lowest.units <= dressed <= live * dressing.highest.units
}

// The animal can have made a carcass that's no heavier than itself, and at most 10 points above the
// highest plausible percentage.
pub spec fn is_heavy_enough(animal: Animal, carcass: Carcass, dressing: Dressing) -> Bool {
  carcass.weight.units <= animal.live_weight.units
    and carcass.weight.units * 10_000 <= animal.live_weight.units * (dressing.highest.units + 1_000)
}

pub fn is_too_heavy(animal: Animal, carcass: Carcass, dressing: Dressing) -> Bool {
  claim result == not is_heavy_enough(animal, carcass, dressing)

  most = min(dressing.highest + 10, 100)
  i128(carcass.weight.units) * 10_000 > i128(animal.live_weight.units) * most.units
}
