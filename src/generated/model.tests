// A slow model of how a generated load is settled. It tries every way to assign animals to
// carcasses, and calls none of the library's matching.
import ../helpers { agreement, records_of }
import ../records { Animal, Carcass, Records, Tag }

// What the generated loads' grid pays for a carcass, in cents.
pub fn value_of(carcass: Carcass) -> Int {
  price = match (carcass.grade, carcass.sex) {
    ("R", _) => 50_000
    ("U", _) if carcass.weight < 290 => 53_333
    ("U", _) if carcass.weight < 324 => 61_250
    ("U", _) => 57_501
    (_, some(:steer)) => 52_550
    (_, some(:bull)) => 51_500
    (_, some(:heifer)) => 52_050
    else => 50_625
  }

  (carcass.weight.units * price + 5_000) / 10_000
}

pub fn is_too_heavy(animal: Animal, carcass: Carcass) -> Bool {
  carcass.weight * 10 > animal.live_weight * 7
}

pub fn is_plausible(animal: Animal, carcass: Carcass) -> Bool {
  (carcass.sex else animal.sex) == animal.sex
    and animal.live_weight * 5 <= carcass.weight * 10 <= animal.live_weight * 6
}

fn tag_score(animal: Animal, carcass: Carcass) -> Int {
  is_same_sex = ((carcass.sex else animal.sex) is :steer | :bull) == (animal.sex is :steer | :bull)
  if not (carcass.scans.has(animal.tag) and is_same_sex) { return 0 }
  if is_too_heavy(animal, carcass) { return 0 }
  if is_plausible(animal, carcass) { 2 } else { 1 }
}

fn beats_its_rivals(records: Records, animal: Animal, carcass: Carcass) -> Bool {
  score = tag_score(animal, carcass)
  score > 0
    and records.animals.count(other => tag_score(other, carcass) >= score) == 1
    and records.carcasses.count(other => tag_score(animal, other) >= score) == 1
}

pub fn is_linked(animal: Animal, carcass: Carcass) -> Bool { tag_score(animal, carcass) == 2 }

// Grows the carcass's set, and then tries every way to give its carcasses their scanned animals.
fn is_settled_by_set(records: Records, animal: Animal, carcass: Carcass) -> Bool {
  if not is_linked(animal, carcass) { return false }

  var animals: List<Animal> = [animal], others = List<Carcass>()
  for _ in records.carcasses {
    others = records.carcasses.filter(other => animals.any(one => is_linked(one, other)))
    animals = records.animals.filter(one => others.any(other => is_linked(one, other)))
  }

  ways = all_ways(others.map(other => animals.filter(one => is_linked(one, other))))
  animals.size == others.size
    and ways is [only]
    and others.find(carcass) is some(at)
    and only[at] == animal
}

pub fn is_agreed(records: Records, animal: Animal, carcass: Carcass) -> Bool {
  records.agreed.has(agreement(animal.tag.code, carcass.id))
}

// The records without the animals and carcasses that are set aside.
pub fn remaining(records: Records) -> Records {
  named = records.agreed.map(pair => pair.tag) + records.no_carcass
  records_of(
    records.animals.filter(animal => not named.has(animal.tag)),
    records.carcasses.filter(carcass => not records.agreed.any(pair => pair.carcass == carcass.id)),
  )
}

pub fn is_believed(records: Records, animal: Animal, carcass: Carcass) -> Bool {
  if is_agreed(records, animal, carcass) { return true }
  if not carcass.scans.has(animal.tag) { return false }

  rest = remaining(records)
  rest.animals.has(animal)
    and rest.carcasses.has(carcass)
    and (beats_its_rivals(rest, animal, carcass) or is_settled_by_set(rest, animal, carcass))
}

// The generated tags are all ASCII, so a byte is a character.
fn is_one_off(scan: Tag, tag: Tag) -> Bool {
  scan.code.size == tag.code.size
    and List.filled_by(tag.code.size, at => scan.code[at] != tag.code[at]).count(is_slip => is_slip)
      == 1
}

// The animal that the carcass's scan would be corrected to, if no other carcass mattered.
pub fn suggested_for(records: Records, carcass: Carcass) -> Animal? {
  [scan] = Set.of(carcass.scans).keys() else return none
  if scan.code.size == 1 { return none }
  if records.animals.any(one => one.tag == scan or is_believed(records, one, carcass)) {
    return none
  }

  [only] = records.animals.filter(one => is_plausible(one, carcass) and is_one_off(scan, one.tag))
    else return none
  only
}

pub fn is_corrected(records: Records, animal: Animal, carcass: Carcass) -> Bool {
  suggested_for(records, carcass) == animal
    and remaining(records).animals.has(animal)
    and records.carcasses.all(other => {
      other == carcass
        or not (is_believed(records, animal, other) or suggested_for(records, other) == animal)
    })
    and not records.carcasses.any(other => {
      other.scans.has(animal.tag)
        and is_plausible(animal, other)
        and not records.animals.any(one => is_believed(records, one, other))
    })
}

pub fn is_identified(records: Records, animal: Animal, carcass: Carcass) -> Bool {
  is_believed(records, animal, carcass) or is_corrected(records, animal, carcass)
}

// Every way to pick a different animal from each list, passing over at most `skips` of the lists.
fn all_ways(options: [List<Animal>], skips: Int = 0) -> List<List<Animal?>> {
  var found: List<List<Animal?>> = [[]]
  for animals in options {
    found = found.flat_map(begun => {
      var next: List<Animal?> = animals.filter(one => not begun.has(one)).map(one => some(one))
      if begun.count(one => one is none) < skips { next.push(none) }
      next.map(one => begun + [one])
    })
  }

  found
}

// The animals that each carcass could be.
fn options_for(records: Records) -> List<List<Animal>> {
  unmatched = remaining(records).animals.filter(animal => {
    not records.carcasses.any(carcass => is_identified(records, animal, carcass))
  })

  records.carcasses.map(carcass => {
    identified = records.animals.filter(animal => is_identified(records, animal, carcass))
    if not identified.is_empty() { return identified }
    unmatched.filter(animal => is_plausible(animal, carcass))
  })
}

// Each assignment has an animal for as many carcasses as can have one.
pub fn assignments(records: Records) -> List<List<Animal?>> {
  options = options_for(records)
  for skips in 0..=options.size {
    all = all_ways(options, skips)
    if not all.is_empty() { return all }
  }

  panic("every carcass can be passed over")
}

pub fn is_held(all: [List<Animal?>], carcass: Int) -> Bool { all.any(one => one[carcass] is none) }

pub fn waiting_animals(records: Records, all: [List<Animal?>]) -> List<Animal> {
  options = options_for(records)
  records.animals.filter(animal => any at, fitting in options {
    fitting.has(animal) and is_held(all, at)
  })
}

// Returns each animal's share of each carcass. The table has a row for each carcass and for each
// missing animal, and its columns and rows are scaled to 1 in turn, for longer than is needed.
pub fn fair_shares(records: Records, all: [List<Animal?>]) -> List<List<F64>> {
  var shares = List.filled_by(records.animals.size, at => records.animals.map(animal => {
    is_possible =
      all.any(one => if at < one.size { one[at] == animal } else { not one.has(animal) })
    if is_possible { 1.0 } else { 0.0 }
  }))

  for _ in 0..100 {
    for animal in 0..records.animals.size {
      total = shares.sum(row => row[animal])
      for edit row in shares { row[animal] /= total }
    }

    for edit row in shares {
      total = row.sum()
      for edit share in row { share /= total }
    }
  }

  shares
}
