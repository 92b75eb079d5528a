// Tests whole settlements of generated loads against the model, and the rules in NOTES.md.
import random
import ../helpers { credits_for }
import ../load { Load }
import ../records { Animal, Money, Records, Tag }
import ../settlement { Held, Settlement, settle }
import ./loads {
  make_crowded_load, make_crowded_load_with_slip, make_smudged_load, make_trip, make_troubled_load,
}
import ./model {
  assignments, fair_shares, is_agreed, is_believed, is_corrected, is_held, is_identified, is_linked,
  is_plausible, remaining, suggested_for, value_of, waiting_animals,
}

test "a load is settled as the model says, and refused only if nothing explains it" {
  var rng = random.new(1), refused = 0, pooled = 0
  for _ in 0..3000 {
    settled = expect_as_modeled(make_trip(edit rng, is_careless: true).records) else {
      refused += 1
      continue
    }

    if settled.statements.any(one => one.credits.any(credit => credit.basis is :pooled)) {
      pooled += 1
    }
  }

  // The generator has to keep reaching both.
  expect refused > 300 and pooled > 300
}

test "tied scans are believed just when the model finds one way to read their set" {
  var rng = random.new(4), believed = 0, ignored = 0
  for _ in 0..1500 {
    records = make_crowded_load(edit rng)
    if expect_as_modeled(records) is none { continue }
    for carcass in records.carcasses {
      linked = records.animals.filter(animal => is_linked(animal, carcass))
      if linked.size < 2 { continue }
      if linked.any(one => is_identified(records, one, carcass)) {
        believed += 1
      } else {
        ignored += 1
      }
    }
  }

  // The generator has to keep reaching both.
  expect believed > 150 and ignored > 150
}

test "loads are held, agreed on and paid as the model says, and holding changes nothing else" {
  var rng = random.new(5), all = List<Settlement>()
  for _ in 0..2000 {
    records = make_troubled_load(edit rng)
    settled = expect_as_modeled(records, may_hold: true) else panic("holding refused a load")
    expect expect_as_modeled(records) == if settled.held.is_empty() { some(settled) } else { none }
    all.push(settled)
  }

  // The generator has to keep reaching each of these.
  expect all.count(settled => settled.held.is_empty()) > 300
  expect all.count(settled => settled.doubts.any(doubt => doubt.reason is :overruled)) > 300
  expect all.count(settled => settled.statements.any(one => not one.waiting.is_empty())) > 300
  expect all.count(settled => {
    not settled.held.is_empty()
      and settled.statements.any(one => one.credits.any(credit => credit.basis is :pooled))
  }) > 50
}

test "scans are corrected just when the model says, with or without holding" {
  var rng = random.new(7), corrected = 0, blocked = 0
  for _ in 0..1500 {
    records = make_smudged_load(edit rng)
    settled = expect_as_modeled(records, may_hold: true) else panic("holding refused a load")
    expect expect_as_modeled(records) == if settled.held.is_empty() { some(settled) } else { none }
    for carcass in records.carcasses {
      animal = suggested_for(records, carcass) else continue
      if is_corrected(records, animal, carcass) { corrected += 1 } else { blocked += 1 }
    }
  }

  // The generator has to keep reaching both.
  expect corrected > 500 and blocked > 150
}

test "no animal is corrected away from an unidentified carcass that fits it and bears its tag" {
  var rng = random.new(9), at_stake = 0
  for _ in 0..2000 {
    records = make_crowded_load_with_slip(edit rng)
    settled = expect_as_modeled(records, may_hold: true) else panic("holding refused a load")
    corrected = settled.statements
      .flat_map(one => one.credits.filter(credit => credit.basis is :corrected))
      .flat_map(credit => credit.animals)
    for carcass in records.carcasses {
      if credits_for(settled, carcass).any(one => one.basis is :agreed | :tag | :corrected) {
        continue
      }

      for animal in records.animals.filter(one => is_linked(one, carcass)) {
        expect not corrected.has(animal.tag)
        if records.carcasses.any(other => suggested_for(records, other) == animal) { at_stake += 1 }
      }
    }
  }

  // The generator has to keep reaching slips that point to such an animal.
  expect at_stake > 100
}

test "each farm's value, penalties and percentage of a carcass are the model's share" {
  var rng = random.new(3), uneven = 0
  for _ in 0..1000 {
    records = make_trip(edit rng, is_careless: false).records
    shares = fair_shares(records, assignments(records))
    settled = settle(Load(records))
    for at, carcass in records.carcasses {
      for credit in credits_for(settled, carcass) {
        var share = 0.0
        for animal, one in records.animals {
          if credit.animals.has(one.tag) { share += shares[at][animal] }
        }

        expect is_share_of(credit.gross, share, credit.whole.gross)
        expect is_share_of(credit.penalties, share, credit.whole.penalties)
        expect (F64(credit.percent) - 100.0 * share).abs() < 0.0051
        if (60.0 * share - (60.0 * share).round()).abs() > 0.01 { uneven += 1 }
      }
    }
  }

  // The generator has to keep reaching shares that aren't a plain fraction.
  expect uneven > 100
}

// Returns the settlement, or none if the load is rightly refused.
fn expect_as_modeled(records: Records, may_hold: Bool = false) -> Settlement? {
  all = assignments(records)
  settled = settle(Load(records), may_hold) catch problem {
    expect problem is :unexplained(_, _) and all[0].has(none) and not may_hold
    return none
  }

  expect may_hold or settled.held.is_empty()
  expect_money_adds_up(records, settled, all)
  expect_only_possible_owners(records, settled, all)
  expect_heads_are_accounted_for(records, settled, all)
  expect_doubtful_scans_are_listed(records, settled)
  settled
}

fn expect_money_adds_up(records: Records, settled: Settlement, all: [List<Animal?>]) {
  var total = 0, held = List<Held>()
  for at, carcass in records.carcasses {
    credits = credits_for(settled, carcass)
    penalties = carcass.penalties.sum(penalty => penalty.amount.units)
    if is_held(all, at) {
      expect credits.is_empty()
      held.push(Held { carcass: carcass.id, amount: Money.units(value_of(carcass) - penalties) })
    } else {
      expect credits.sum(credit => credit.gross.units) == value_of(carcass)
      expect credits.sum(credit => credit.penalties.units) == penalties
    }

    total += value_of(carcass) - penalties
  }

  expect settled.buyer_total.units == total
  expect settled.held == held
  expect settled.statements.sum(one => one.payout.units) + records.freight.units
    == total - held.sum(one => one.amount.units)
  for statement in settled.statements {
    paid = records.paid.filter(one => one.farm == statement.farm).sum(one => one.amount)
    expect (statement.paid, statement.due) == (paid, statement.payout - paid)
  }
}

fn expect_only_possible_owners(records: Records, settled: Settlement, all: [List<Animal?>]) {
  for statement in settled.statements {
    for at, carcass in records.carcasses {
      if is_held(all, at) { continue }
      possible = records.animals.filter(animal => all.any(one => one[at] == animal))
      own = possible.filter(animal => animal.farm == statement.farm)
      credits = statement.credits.filter(credit => credit.whole.carcass == carcass)
      expect credits.size == min(own.size, 1)
      [credit] = credits else continue
      expect credit.animals == own.map(animal => animal.tag)
      expect (credit.basis is :agreed) == is_agreed(records, own[0], carcass)
      expect (credit.basis is :agreed | :tag) == is_believed(records, own[0], carcass)
      expect (credit.basis is :corrected) == is_corrected(records, own[0], carcass)
      expect (credit.basis is :pooled) == (own != possible)
    }
  }
}

fn expect_heads_are_accounted_for(records: Records, settled: Settlement, all: [List<Animal?>]) {
  waiting = waiting_animals(records, all)
  var losses = Map<List<Tag>, Int>()
  for statement in settled.statements {
    own = records.animals.filter(animal => animal.farm == statement.farm)
    maybe_missing = own.filter(animal => all.any(one => not one.has(animal)))
    expect Set.of(statement.missing.flat_map(missing => missing.own))
      == Set.of(maybe_missing.map(animal => animal.tag))
    for animal in own.filter(one => records.no_carcass.has(one.tag)) {
      expect statement.missing.any(missing => missing.own + missing.others == [animal.tag])
    }

    expect statement.waiting == own.filter(animal => waiting.has(animal)).map(animal => animal.tag)
    is_open = not statement.waiting.is_empty()
      or maybe_missing.any(animal => not records.no_carcass.has(animal.tag))
    expect statement.held == if is_open { settled.held } else { [] }

    for missing in statement.missing {
      losses[(missing.own + missing.others).sorted_by(tag => tag.code[..])] = missing.count
    }

    // A farm is paid for no more head than it can have delivered, and no fewer than it must have.
    // Each credit is rounded to a cent, of a carcass that's worth at least 1,000.
    delivered = all.map(one => own.count(animal => one.has(animal) and not waiting.has(animal)))
    paid = statement.credits.sum(credit => F64(credit.gross) / F64(credit.whole.gross))
    expect delivered.any(head => paid <= F64(head) + 0.0001)
    expect delivered.any(head => paid >= F64(head) - 0.0001)
  }

  expect losses.values().sum()
    == (records.animals.size - waiting.size) - (records.carcasses.size - settled.held.size)
}

fn expect_doubtful_scans_are_listed(records: Records, settled: Settlement) {
  var expected = Set<(Text, Tag)>()
  for carcass in records.carcasses {
    for tag in carcass.scans {
      is_clear = records.animals.any(animal => {
        animal.tag == tag
          and is_identified(records, animal, carcass)
          and (is_agreed(records, animal, carcass) or is_plausible(animal, carcass))
      })

      if not is_clear { expected.add((carcass.id, tag)) }
    }
  }

  expect Set.of(settled.doubts.map(doubt => (doubt.carcass, doubt.scanned))) == expected
  expect settled.doubts.size == expected.size

  rest = remaining(records)
  for doubt in settled.doubts {
    is_in_rest = rest.animals.any(animal => animal.tag == doubt.scanned)
      and rest.carcasses.any(carcass => carcass.id == doubt.carcass)
    expect (doubt.reason is :overruled)
      == (records.animals.any(animal => animal.tag == doubt.scanned) and not is_in_rest)
    expect (doubt.reason is :corrected) == records.carcasses.any(carcass => {
      carcass.id == doubt.carcass
        and records.animals.any(one => is_corrected(records, one, carcass))
    })
  }
}

// Whether an amount is within a cent of a share of the whole. The parts are rounded a little too.
fn is_share_of(amount: Money, share: F64, whole: Money) -> Bool {
  (F64(amount) - share * F64(whole)).abs() < 0.0101
}
