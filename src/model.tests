// Tests whole settlements of generated loads against the rules in NOTES.md. The model tries every
// way to assign animals to carcasses, and calls none of the library's matching.
import json
import random
import ./credit { Credit }
import ./helpers { agreement, payment, records_of }
import ./load { Load }
import ./problem { Problem }
import ./records { Animal, Carcass, GridRow, Money, Penalty, Records, Sex, Tag, Weight }
import ./report
import ./settlement { Held, Settlement, settle }

// A load, and the animal that each carcass really came from.
data Trip { records: Records, origins: List<Int> }

const grid: List<GridRow> = [
  GridRow { grade: "R", price: 5 },
  GridRow { grade: "U", below_weight: 290, price: 5.3333 },
  GridRow { grade: "U", from_weight: 290, below_weight: 324, price: 6.125 },
  GridRow { grade: "U", from_weight: 324, price: 5.7501 },
  GridRow { grade: "O", sex: :steer, price: 5.255 },
  GridRow { grade: "O", sex: :bull, price: 5.15 },
  GridRow { grade: "O", sex: :heifer, price: 5.205 },
  GridRow { grade: "O", sex: :cow, price: 5.0625 },
]

// What that grid pays for a carcass, in cents.
fn value_of(carcass: Carcass) -> Int {
  price = match (carcass.grade, carcass.sex) {
    ("R", _) => 50_000
    ("U", _) if carcass.weight < 290 => 53_333
    ("U", _) if carcass.weight < 324 => 61_250
    ("U", _) => 57_501
    (_, some(:steer)) => 52_550
    (_, some(:bull)) => 51_500
    (_, some(:heifer)) => 52_050
    else => 50_625
  }

  (carcass.weight.units * price + 5_000) / 10_000
}

// There are few farms and the weights are close, so that claims often compete. Tags get lost and
// animals go missing on any trip. On a careless one, tags, sexes and weights are also wrong.
fn make_trip(edit rng: random.Rng, is_careless: Bool) -> Trip {
  head = 1 + rng.below(6)
  var animals = List<Animal>(), carcasses = List<Carcass>(), origins = List<Int>()
  for at in 0..head {
    live = 500 + 40 * rng.below(5)
    sex = [Sex.steer, :steer, :steer, :steer, :heifer, :cow][rng.below(6)]
    animals.push(Animal {
      tag: Tag("T{at}"),
      farm: "F{rng.below(3)}",
      sex,
      live_weight: Weight(live),
    })

    if rng.below(6) == 0 { continue }

    var carcass = Carcass {
      id: "{at}",
      weight: Weight.units(live * (50 + rng.below(11))),
      grade: "R",
    }

    if rng.below(4) > 0 { carcass.sex = sex }
    if rng.below(3) == 0 { carcass.scans.push(Tag("T{at}")) }
    if rng.below(3) == 0 {
      carcass.penalties.push(Penalty { reason: "dirt", amount: 10.01 })
    }

    if rng.below(3) == 0 {
      carcass.penalties.push(Penalty { reason: "bruising", amount: 35 })
    }

    if is_careless {
      if rng.below(3) == 0 { carcass.scans.push(Tag("T{rng.below(head + 1)}")) }
      if rng.below(10) == 0 { carcass.sex = Sex.all[rng.below(4)] }
      if rng.below(10) == 0 { carcass.weight = Weight(200 + rng.below(250)) }
    }

    // The grid only has a price for an O if its sex is known.
    carcass.grade = ["R", "U", "O"][rng.below(if carcass.sex is none { 2 } else { 3 })]
    carcasses.push(carcass)
    origins.push(at)
  }

  Trip { records: Records { ..records_of(animals, carcasses), grid, freight: 100.03 }, origins }
}

// The reader catches most tags, and often other animals' too, so many scans are tied.
fn make_crowded_load(edit rng: random.Rng) -> Records {
  trip = make_trip(edit rng, is_careless: rng.below(3) == 0)
  var records = copy trip.records
  for at, edit carcass in records.carcasses {
    for number, animal in records.animals {
      if rng.below(6) < if number == trip.origins[at] { 5 } else { 2 } {
        carcass.scans.push(animal.tag)
      }
    }
  }

  records
}

// The buyer reports a stranger or two, and the farms have agreed on some animals, not always
// rightly, and had some money.
fn make_troubled_load(edit rng: random.Rng) -> Records {
  var records = if rng.below(4) == 0 {
    make_crowded_load(edit rng)
  } else {
    make_trip(edit rng, is_careless: true).records
  }

  for at in 0..rng.below(3) {
    stranger = Carcass { id: "S{at}", weight: Weight(250 + rng.below(150)), grade: "R" }
    records.carcasses.push(stranger)
  }

  var free = copy records.carcasses
  rng.shuffle(edit free)
  for animal in copy records.animals {
    match rng.below(10) {
      0 => records.no_carcass.push(animal.tag)
      1 | 2 => if free.pop() is some(carcass) and not is_too_heavy(animal, carcass) {
        records.agreed.push(agreement(animal.tag.code, carcass.id))
      }
      3 | 4 => records.paid.push(payment(animal.farm, Money.units(rng.below(300_000) - 50_000)))
      else => {}
    }
  }

  records
}

// Many carcasses have just one scan, with a slip in it. "X3" is one off from T3 alone, "TX" is one
// off from every tag, and "3T" from none.
fn make_smudged_load(edit rng: random.Rng) -> Records {
  var records = if rng.below(2) == 0 {
    make_troubled_load(edit rng)
  } else {
    make_trip(edit rng, is_careless: true).records
  }

  for edit carcass in records.carcasses {
    if rng.below(2) == 0 { continue }
    number = if rng.below(3) == 0 { "{rng.below(records.animals.size)}" } else { carcass.id }
    slip = Tag(["X{number}", "X{number}", "X{number}", "TX", "{number}T"][rng.below(5)])
    if rng.below(5) > 0 { carcass.scans.clear() }
    carcass.scans.grow_by(1 + rng.below(2), slip)
  }

  records
}

// One carcass's scan is a slip of some animal's tag, among scans that are often tied.
fn make_crowded_load_with_slip(edit rng: random.Rng) -> Records {
  var records = make_crowded_load(edit rng)
  if not records.carcasses.is_empty() {
    edit carcass = records.carcasses[rng.below(records.carcasses.size)]
    carcass.scans = [Tag("X{rng.below(records.animals.size)}")]
  }

  records
}

fn is_too_heavy(animal: Animal, carcass: Carcass) -> Bool {
  carcass.weight * 10 > animal.live_weight * 7
}

fn is_plausible(animal: Animal, carcass: Carcass) -> Bool {
  (carcass.sex else animal.sex) == animal.sex
    and animal.live_weight * 5 <= carcass.weight * 10 <= animal.live_weight * 6
}

fn tag_score(animal: Animal, carcass: Carcass) -> Int {
  is_same_sex = ((carcass.sex else animal.sex) is :steer | :bull) == (animal.sex is :steer | :bull)
  if not (carcass.scans.has(animal.tag) and is_same_sex) { return 0 }
  if is_too_heavy(animal, carcass) { return 0 }
  if is_plausible(animal, carcass) { 2 } else { 1 }
}

fn beats_its_rivals(records: Records, animal: Animal, carcass: Carcass) -> Bool {
  score = tag_score(animal, carcass)
  score > 0
    and records.animals.count(other => tag_score(other, carcass) >= score) == 1
    and records.carcasses.count(other => tag_score(animal, other) >= score) == 1
}

fn is_linked(animal: Animal, carcass: Carcass) -> Bool { tag_score(animal, carcass) == 2 }

// Grows the carcass's set, and then tries every way to give its carcasses their scanned animals.
fn is_settled_by_set(records: Records, animal: Animal, carcass: Carcass) -> Bool {
  if not is_linked(animal, carcass) { return false }

  var animals: List<Animal> = [animal], others = List<Carcass>()
  for _ in records.carcasses {
    others = records.carcasses.filter(other => animals.any(one => is_linked(one, other)))
    animals = records.animals.filter(one => others.any(other => is_linked(one, other)))
  }

  ways = all_ways(others.map(other => animals.filter(one => is_linked(one, other))))
  animals.size == others.size
    and ways is [only]
    and others.find(carcass) is some(at)
    and only[at] == animal
}

fn is_agreed(records: Records, animal: Animal, carcass: Carcass) -> Bool {
  records.agreed.has(agreement(animal.tag.code, carcass.id))
}

// The records without the animals and carcasses that are set aside.
fn remaining(records: Records) -> Records {
  named = records.agreed.map(pair => pair.tag) + records.no_carcass
  records_of(
    records.animals.filter(animal => not named.has(animal.tag)),
    records.carcasses.filter(carcass => not records.agreed.any(pair => pair.carcass == carcass.id)),
  )
}

fn is_believed(records: Records, animal: Animal, carcass: Carcass) -> Bool {
  if is_agreed(records, animal, carcass) { return true }
  if not carcass.scans.has(animal.tag) { return false }

  rest = remaining(records)
  rest.animals.has(animal)
    and rest.carcasses.has(carcass)
    and (beats_its_rivals(rest, animal, carcass) or is_settled_by_set(rest, animal, carcass))
}

// The generated tags are all ASCII, so a byte is a character.
fn is_one_off(scan: Tag, tag: Tag) -> Bool {
  scan.code.size == tag.code.size
    and List.filled_by(tag.code.size, at => scan.code[at] != tag.code[at]).count(is_slip => is_slip)
      == 1
}

// The animal that the carcass's scan would be corrected to, if no other carcass mattered.
fn suggested_for(records: Records, carcass: Carcass) -> Animal? {
  [scan] = Set.of(carcass.scans).keys() else return none
  if scan.code.size == 1 { return none }
  if records.animals.any(one => one.tag == scan or is_believed(records, one, carcass)) {
    return none
  }

  [only] = records.animals.filter(one => is_plausible(one, carcass) and is_one_off(scan, one.tag))
    else return none
  only
}

fn is_corrected(records: Records, animal: Animal, carcass: Carcass) -> Bool {
  suggested_for(records, carcass) == animal
    and remaining(records).animals.has(animal)
    and records.carcasses.all(other => {
      other == carcass
        or not (is_believed(records, animal, other) or suggested_for(records, other) == animal)
    })
    and not records.carcasses.any(other => {
      other.scans.has(animal.tag)
        and is_plausible(animal, other)
        and not records.animals.any(one => is_believed(records, one, other))
    })
}

fn is_identified(records: Records, animal: Animal, carcass: Carcass) -> Bool {
  is_believed(records, animal, carcass) or is_corrected(records, animal, carcass)
}

// Every way to pick a different animal from each list, passing over at most `skips` of the lists.
fn all_ways(options: [List<Animal>], skips: Int = 0) -> List<List<Animal?>> {
  var found: List<List<Animal?>> = [[]]
  for animals in options {
    found = found.flat_map(begun => {
      var next: List<Animal?> = animals.filter(one => not begun.has(one)).map(one => some(one))
      if begun.count(one => one is none) < skips { next.push(none) }
      next.map(one => begun + [one])
    })
  }

  found
}

// The animals that each carcass could be.
fn options_for(records: Records) -> List<List<Animal>> {
  unmatched = remaining(records).animals.filter(animal => {
    not records.carcasses.any(carcass => is_identified(records, animal, carcass))
  })

  records.carcasses.map(carcass => {
    identified = records.animals.filter(animal => is_identified(records, animal, carcass))
    if not identified.is_empty() { return identified }
    unmatched.filter(animal => is_plausible(animal, carcass))
  })
}

// Each assignment has an animal for as many carcasses as can have one.
fn assignments(records: Records) -> List<List<Animal?>> {
  options = options_for(records)
  for skips in 0..=options.size {
    all = all_ways(options, skips)
    if not all.is_empty() { return all }
  }

  panic("every carcass can be passed over")
}

fn is_held(all: [List<Animal?>], carcass: Int) -> Bool { all.any(one => one[carcass] is none) }

fn waiting_animals(records: Records, all: [List<Animal?>]) -> List<Animal> {
  options = options_for(records)
  records.animals.filter(animal => any at, fitting in options {
    fitting.has(animal) and is_held(all, at)
  })
}

fn credits_for(settled: Settlement, carcass: Carcass) -> List<Credit> {
  settled.statements.flat_map(one => one.credits.filter(credit => credit.whole.carcass == carcass))
}

fn expect_money_adds_up(records: Records, settled: Settlement, all: [List<Animal?>]) {
  var total = 0, held = List<Held>()
  for at, carcass in records.carcasses {
    credits = credits_for(settled, carcass)
    penalties = carcass.penalties.sum(penalty => penalty.amount.units)
    if is_held(all, at) {
      expect credits.is_empty()
      held.push(Held { carcass: carcass.id, amount: Money.units(value_of(carcass) - penalties) })
    } else {
      expect credits.sum(credit => credit.gross.units) == value_of(carcass)
      expect credits.sum(credit => credit.penalties.units) == penalties
    }

    total += value_of(carcass) - penalties
  }

  expect settled.buyer_total.units == total
  expect settled.held == held
  expect settled.statements.sum(one => one.payout.units) + records.freight.units
    == total - held.sum(one => one.amount.units)
  for statement in settled.statements {
    paid = records.paid.filter(one => one.farm == statement.farm).sum(one => one.amount)
    expect (statement.paid, statement.due) == (paid, statement.payout - paid)
  }
}

fn expect_only_possible_owners(records: Records, settled: Settlement, all: [List<Animal?>]) {
  for statement in settled.statements {
    for at, carcass in records.carcasses {
      if is_held(all, at) { continue }
      possible = records.animals.filter(animal => all.any(one => one[at] == animal))
      own = possible.filter(animal => animal.farm == statement.farm)
      credits = statement.credits.filter(credit => credit.whole.carcass == carcass)
      expect credits.size == min(own.size, 1)
      [credit] = credits else continue
      expect credit.animals == own.map(animal => animal.tag)
      expect (credit.basis is :agreed) == is_agreed(records, own[0], carcass)
      expect (credit.basis is :agreed | :tag) == is_believed(records, own[0], carcass)
      expect (credit.basis is :corrected) == is_corrected(records, own[0], carcass)
      expect (credit.basis is :pooled) == (own != possible)
    }
  }
}

fn expect_heads_are_accounted_for(records: Records, settled: Settlement, all: [List<Animal?>]) {
  waiting = waiting_animals(records, all)
  var losses = Map<List<Tag>, Int>()
  for statement in settled.statements {
    own = records.animals.filter(animal => animal.farm == statement.farm)
    maybe_missing = own.filter(animal => all.any(one => not one.has(animal)))
    expect Set.of(statement.missing.flat_map(missing => missing.own))
      == Set.of(maybe_missing.map(animal => animal.tag))
    for animal in own.filter(one => records.no_carcass.has(one.tag)) {
      expect statement.missing.any(missing => missing.own + missing.others == [animal.tag])
    }

    expect statement.waiting == own.filter(animal => waiting.has(animal)).map(animal => animal.tag)
    is_open = not statement.waiting.is_empty()
      or maybe_missing.any(animal => not records.no_carcass.has(animal.tag))
    expect statement.held == if is_open { settled.held } else { [] }

    for missing in statement.missing {
      losses[(missing.own + missing.others).sorted_by(tag => tag.code[..])] = missing.count
    }

    // A farm is paid for no more head than it can have delivered, and no fewer than it must have.
    // Each credit is rounded to a cent, of a carcass that's worth at least 1,000.
    delivered = all.map(one => own.count(animal => one.has(animal) and not waiting.has(animal)))
    paid = statement.credits.sum(credit => F64(credit.gross) / F64(credit.whole.gross))
    expect delivered.any(head => paid <= F64(head) + 0.0001)
    expect delivered.any(head => paid >= F64(head) - 0.0001)
  }

  expect losses.values().sum()
    == (records.animals.size - waiting.size) - (records.carcasses.size - settled.held.size)
}

fn expect_doubtful_scans_are_listed(records: Records, settled: Settlement) {
  var expected = Set<(Text, Tag)>()
  for carcass in records.carcasses {
    for tag in carcass.scans {
      is_clear = records.animals.any(animal => {
        animal.tag == tag
          and is_identified(records, animal, carcass)
          and (is_agreed(records, animal, carcass) or is_plausible(animal, carcass))
      })

      if not is_clear { expected.add((carcass.id, tag)) }
    }
  }

  expect Set.of(settled.doubts.map(doubt => (doubt.carcass, doubt.scanned))) == expected
  expect settled.doubts.size == expected.size

  rest = remaining(records)
  for doubt in settled.doubts {
    is_in_rest = rest.animals.any(animal => animal.tag == doubt.scanned)
      and rest.carcasses.any(carcass => carcass.id == doubt.carcass)
    expect (doubt.reason is :overruled)
      == (records.animals.any(animal => animal.tag == doubt.scanned) and not is_in_rest)
    expect (doubt.reason is :corrected) == records.carcasses.any(carcass => {
      carcass.id == doubt.carcass
        and records.animals.any(one => is_corrected(records, one, carcass))
    })
  }
}

// Returns each animal's share of each carcass. The table has a row for each carcass and for each
// missing animal, and its columns and rows are scaled to 1 in turn, for longer than is needed.
fn fair_shares(records: Records, all: [List<Animal?>]) -> List<List<F64>> {
  var shares = List.filled_by(records.animals.size, at => records.animals.map(animal => {
    is_possible =
      all.any(one => if at < one.size { one[at] == animal } else { not one.has(animal) })
    if is_possible { 1.0 } else { 0.0 }
  }))

  for _ in 0..100 {
    for animal in 0..records.animals.size {
      total = shares.sum(row => row[animal])
      for edit row in shares { row[animal] /= total }
    }

    for edit row in shares {
      total = row.sum()
      for edit share in row { share /= total }
    }
  }

  shares
}

// Whether an amount is within a cent of a share of the whole. The parts are rounded a little too.
fn is_share_of(amount: Money, share: F64, whole: Money) -> Bool {
  (F64(amount) - share * F64(whole)).abs() < 0.0101
}

test "each farm's value, penalties and percentage of a carcass are the model's share" {
  var rng = random.new(3), uneven = 0
  for _ in 0..1000 {
    records = make_trip(edit rng, is_careless: false).records
    shares = fair_shares(records, assignments(records))
    settled = settle(Load(records))
    for at, carcass in records.carcasses {
      for credit in credits_for(settled, carcass) {
        var share = 0.0
        for animal, one in records.animals {
          if credit.animals.has(one.tag) { share += shares[at][animal] }
        }

        expect is_share_of(credit.gross, share, credit.whole.gross)
        expect is_share_of(credit.penalties, share, credit.whole.penalties)
        expect (F64(credit.percent) - 100.0 * share).abs() < 0.0051
        if (60.0 * share - (60.0 * share).round()).abs() > 0.01 { uneven += 1 }
      }
    }
  }

  // The generator has to keep reaching shares that aren't a plain fraction.
  expect uneven > 100
}

// Returns the settlement, or none if the load is rightly refused.
fn expect_as_modeled(records: Records, may_hold: Bool = false) -> Settlement? {
  all = assignments(records)
  settled = settle(Load(records), may_hold) catch problem {
    expect problem is :unexplained(_, _) and all[0].has(none) and not may_hold
    return none
  }

  expect may_hold or settled.held.is_empty()
  expect_money_adds_up(records, settled, all)
  expect_only_possible_owners(records, settled, all)
  expect_heads_are_accounted_for(records, settled, all)
  expect_doubtful_scans_are_listed(records, settled)
  settled
}

test "a load is settled as the model says, and refused only if nothing explains it" {
  var rng = random.new(1), refused = 0, pooled = 0
  for _ in 0..3000 {
    settled = expect_as_modeled(make_trip(edit rng, is_careless: true).records) else {
      refused += 1
      continue
    }

    if settled.statements.any(one => one.credits.any(credit => credit.basis is :pooled)) {
      pooled += 1
    }
  }

  // The generator has to keep reaching both.
  expect refused > 300 and pooled > 300
}

test "tied scans are believed just when the model finds one way to read their set" {
  var rng = random.new(4), believed = 0, ignored = 0
  for _ in 0..1500 {
    records = make_crowded_load(edit rng)
    if expect_as_modeled(records) is none { continue }
    for carcass in records.carcasses {
      linked = records.animals.filter(animal => is_linked(animal, carcass))
      if linked.size < 2 { continue }
      if linked.any(one => is_identified(records, one, carcass)) {
        believed += 1
      } else {
        ignored += 1
      }
    }
  }

  // The generator has to keep reaching both.
  expect believed > 150 and ignored > 150
}

test "loads are held, agreed on and paid as the model says, and holding changes nothing else" {
  var rng = random.new(5), all = List<Settlement>()
  for _ in 0..2000 {
    records = make_troubled_load(edit rng)
    settled = expect_as_modeled(records, may_hold: true) else panic("holding refused a load")
    expect expect_as_modeled(records) == if settled.held.is_empty() { some(settled) } else { none }
    all.push(settled)
  }

  // The generator has to keep reaching each of these.
  expect all.count(settled => settled.held.is_empty()) > 300
  expect all.count(settled => settled.doubts.any(doubt => doubt.reason is :overruled)) > 300
  expect all.count(settled => settled.statements.any(one => not one.waiting.is_empty())) > 300
  expect all.count(settled => {
    not settled.held.is_empty()
      and settled.statements.any(one => one.credits.any(credit => credit.basis is :pooled))
  }) > 50
}

test "scans are corrected just when the model says, with or without holding" {
  var rng = random.new(7), corrected = 0, blocked = 0
  for _ in 0..1500 {
    records = make_smudged_load(edit rng)
    settled = expect_as_modeled(records, may_hold: true) else panic("holding refused a load")
    expect expect_as_modeled(records) == if settled.held.is_empty() { some(settled) } else { none }
    for carcass in records.carcasses {
      animal = suggested_for(records, carcass) else continue
      if is_corrected(records, animal, carcass) { corrected += 1 } else { blocked += 1 }
    }
  }

  // The generator has to keep reaching both.
  expect corrected > 500 and blocked > 150
}

test "no animal is corrected away from an unidentified carcass that fits it and bears its tag" {
  var rng = random.new(9), at_stake = 0
  for _ in 0..2000 {
    records = make_crowded_load_with_slip(edit rng)
    settled = expect_as_modeled(records, may_hold: true) else panic("holding refused a load")
    corrected = settled.statements
      .flat_map(one => one.credits.filter(credit => credit.basis is :corrected))
      .flat_map(credit => credit.animals)
    for carcass in records.carcasses {
      if credits_for(settled, carcass).any(one => one.basis is :agreed | :tag | :corrected) {
        continue
      }

      for animal in records.animals.filter(one => is_linked(one, carcass)) {
        expect not corrected.has(animal.tag)
        if records.carcasses.any(other => suggested_for(records, other) == animal) { at_stake += 1 }
      }
    }
  }

  // The generator has to keep reaching slips that point to such an animal.
  expect at_stake > 100
}

test "a corrected scan pays each farm just what its animal's own tag would" {
  var rng = random.new(8)
  for _ in 0..1000 {
    var records = make_trip(edit rng, is_careless: false).records
    exact = settle(Load(records))
    for edit carcass in records.carcasses {
      carcass.scans = carcass.scans.map(tag => Tag(tag.code.replace("T", "X")))
    }

    misread = settle(Load(records))
    expect misread.statements.map(one => one.payout) == exact.statements.map(one => one.payout)
    expect misread.doubts.count(doubt => doubt.reason is :corrected)
      == records.carcasses.sum(carcass => carcass.scans.size)
  }
}

test "the rest of a load is credited as it would be without what's held, waiting and paid" {
  var rng = random.new(6)
  for _ in 0..1000 {
    // Taking a carcass away would change how the other scans are read.
    var records = make_troubled_load(edit rng)
    for edit carcass in records.carcasses { carcass.scans.clear() }

    settled = settle(Load(records), may_hold: true)
    records.carcasses.retain(carcass => not settled.held.any(one => one.carcass == carcass.id))
    records.paid.clear()
    records.no_carcass.extend(settled.statements.flat_map(one => one.waiting))
    expect settle(Load(records)).statements.map(one => (one.credits, one.payout))
      == settled.statements.map(one => (one.credits, one.payout))
  }
}

test "after a first payment, what's still due comes to what was held" (seed: u64) {
  var rng = random.new(seed)
  trip = make_trip(edit rng, is_careless: false)
  var records = copy trip.records
  for edit carcass in records.carcasses {
    if rng.below(3) == 0 { carcass.sex = :bull }
  }

  first = settle(Load(records), may_hold: true)
  records.paid = first.statements.map(one => payment(one.farm, one.payout))
  for origin in trip.origins { records.agreed.push(agreement("T{origin}", "{origin}")) }

  last = settle(Load(records))
  expect last.statements.sum(one => one.due) == first.held.sum(one => one.amount)
}

test "if tags are only lost, the true owner always has a share" (seed: u64) {
  var rng = random.new(seed)
  trip = make_trip(edit rng, is_careless: false)
  settled = settle(Load(trip.records))
  for at, carcass in trip.records.carcasses {
    origin = trip.records.animals[trip.origins[at]]
    expect credits_for(settled, carcass)
      .any(credit => credit.animals.has(origin.tag) and credit.gross > 0)
  }
}

type Outcome = settled(Settlement) | refused(Problem)

fn shuffled(edit rng: random.Rng, take records: Records) -> Records {
  rng.shuffle(edit records.animals)
  rng.shuffle(edit records.carcasses)
  rng.shuffle(edit records.grid)
  rng.shuffle(edit records.agreed)
  rng.shuffle(edit records.no_carcass)
  rng.shuffle(edit records.paid)
  records
}

fn outcome(records: Records, may_hold: Bool = false) -> Outcome {
  :settled(settle(Load(records), may_hold) catch problem { return :refused(problem) })
}

test "the order of the animals, carcasses and grid changes nothing, even in a refusal" (seed: u64) {
  var rng = random.new(seed)
  records = make_trip(edit rng, is_careless: each(false, true)).records
  expect outcome(shuffled(edit rng, records)) == outcome(records)
}

test "nor does the order of what's agreed and paid, or of a load that's held" (
  seed: u64,
  may_hold: Bool,
) {
  var rng = random.new(seed)
  records = make_troubled_load(edit rng)
  expect outcome(shuffled(edit rng, records), may_hold) == outcome(records, may_hold)
}

test "nor does the order of a load with misread tags" (seed: u64, may_hold: Bool) {
  var rng = random.new(seed)
  records = make_smudged_load(edit rng)
  var retyped = shuffled(edit rng, records)
  for edit carcass in retyped.carcasses { carcass.scans.reverse() }

  expect outcome(retyped, may_hold).with_sorted_lists()
    == outcome(records, may_hold).with_sorted_lists()
}

// A settlement repeats each carcass's scans and penalties as they were typed, so this sorts them.
fn Outcome.with_sorted_lists(take self) -> Outcome {
  :settled(found) = self else return self
  var settled = copy found
  settled.doubts.sort_by(doubt => (doubt.carcass[..], doubt.scanned.code[..]))
  for edit statement in settled.statements {
    for edit credit in statement.credits {
      credit.whole.carcass.scans.sort_by(tag => tag.code[..])
      credit.whole.carcass.penalties.sort_by(penalty => penalty.reason[..])
    }
  }

  :settled(settled)
}

test "nor does the order of a carcass's scans or penalties, even if the scans are disputed" {
  var rng = random.new(2), disputed = 0
  is_crowded = each(false, true)
  for _ in 0..1500 {
    records = if is_crowded {
      make_crowded_load(edit rng)
    } else {
      make_trip(edit rng, is_careless: true).records
    }

    var retyped = shuffled(edit rng, records)
    for edit carcass in retyped.carcasses {
      carcass.scans.reverse()
      carcass.penalties.reverse()
    }

    expected = outcome(records).with_sorted_lists()
    expect outcome(retyped).with_sorted_lists() == expected
    if expected is :settled(_) and records.carcasses.any(one => Set.of(one.scans).size > 1) {
      disputed += 1
    }
  }

  // The generator has to keep reaching carcasses with two different scans.
  expect disputed > 100
}

// Reads the amounts back from the lines that begin with this word, in the given column.
fn amounts_in(text: Str, first_word: Str, column: Int) -> List<Money> {
  text.lines()
    .map(line => line.words().list())
    .filter(words => words.first() == first_word)
    .map(words => {
      Money.read(words[column].replace(",", "")) else panic("{words[column]} isn't an amount")
    })
}

test "the text and the JSON say what was settled" (seed: u64) {
  var rng = random.new(seed)
  records = if each(false, true) {
    make_troubled_load(edit rng)
  } else {
    make_trip(edit rng, is_careless: false).records
  }

  settled = settle(Load(records), may_hold: true)
  expect json.decode<Settlement>(json.encode(settled)) == settled

  whole_text = report.settlement_text(settled)
  summary = whole_text.cut_text("== The whole load ==").1 else panic("there's no summary")
  expect amounts_in(summary, "Payout", 3) == settled.statements.map(statement => statement.payout)
  expect amounts_in(summary, "Freight", 1) == [settled.freight]
  expect amounts_in(summary, "Total", 4) == [settled.buyer_total]
  expect amounts_in(summary, "Held", 4) == settled.held.map(one => one.amount)

  balances = if records.paid.is_empty() { [] } else { settled.statements }
  expect amounts_in(summary, "Still", 4) == balances.map(statement => statement.due)

  for statement in settled.statements {
    text = report.statement_text(statement)
    expect whole_text.count(text) == 1
    expect amounts_in(text, "Carcasses", 1) == [statement.gross]
    expect amounts_in(text, "Penalties", 1) == [-statement.penalties]
    expect amounts_in(text, "Freight", 1) == [-statement.freight]
    expect amounts_in(text, "Payout", if statement.payout < 0 { 5 } else { 1 })
      == [statement.payout]
    expect amounts_in(text, "Held:", 3) == statement.held.map(one => one.amount)
    if not records.paid.is_empty() {
      expect amounts_in(text, "Paid", 2) == [-statement.paid]
      expect amounts_in(text, "Still", if statement.due < 0 { 6 } else { 2 }) == [statement.due]
    }

    for credit in statement.credits {
      expect amounts_in(text, credit.whole.carcass.id, 5) == [credit.gross]
      expect amounts_in(text, credit.whole.carcass.id, 6) == [credit.penalties]
    }

    expect text.count("Penalty on ")
      == statement.credits.sum(one => one.whole.carcass.penalties.size)
    reports = text.lines().filter(line => line.starts_with("Missing: "))
    expect reports.size == statement.missing.size
    for at, missing in statement.missing {
      expect (missing.own + missing.others).all(tag => reports[at].contains(tag.code))
    }
  }
}

test "a total is called the buyer's just when the records state it" (seed: u64) {
  var rng = random.new(seed), records = make_trip(edit rng, is_careless: false).records
  total = settle(Load(records)).buyer_total
  is_stated = each(false, true)
  if is_stated { records.buyer_total = total }

  settled = settle(Load(records))
  text = report.settlement_text(settled)
  expect text.lower_ascii().contains("buyer") == is_stated
  expect text.contains("Total by the grid") != is_stated
  expect amounts_in(text, "Buyer's", 2) + amounts_in(text, "Total", 4) == [total]
  expect json.encode(settled).starts_with("\{\"buyer_total\":{total},\"total_stated\":{is_stated},")
}
