// Tests that the order in which a generated load was typed changes nothing.
import random
import ../load { Load }
import ../problem { Problem }
import ../records { Records }
import ../settlement { Settlement, settle }
import ./loads { make_crowded_load, make_smudged_load, make_trip, make_troubled_load }

type Outcome = settled(Settlement) | refused(Problem)

fn shuffled(edit rng: random.Rng, take records: Records) -> Records {
  rng.shuffle(edit records.animals)
  rng.shuffle(edit records.carcasses)
  rng.shuffle(edit records.grid)
  rng.shuffle(edit records.agreed)
  rng.shuffle(edit records.no_carcass)
  rng.shuffle(edit records.paid)
  records
}

fn outcome(records: Records, may_hold: Bool = false) -> Outcome {
  :settled(settle(Load(records), may_hold) catch problem { return :refused(problem) })
}

// A settlement repeats each carcass's scans and penalties as they were typed, so this sorts them.
fn Outcome.with_sorted_lists(take self) -> Outcome {
  :settled(found) = self else return self
  var settled = copy found
  settled.doubts.sort_by(doubt => (doubt.carcass[..], doubt.scanned.code[..]))
  for edit statement in settled.statements {
    for edit credit in statement.credits {
      credit.whole.carcass.scans.sort_by(tag => tag.code[..])
      credit.whole.carcass.penalties.sort_by(penalty => penalty.reason[..])
    }
  }

  :settled(settled)
}

test "the order of the animals, carcasses and grid changes nothing, even in a refusal" (seed: u64) {
  var rng = random.new(seed)
  records = make_trip(edit rng, is_careless: each(false, true)).records
  expect outcome(shuffled(edit rng, records)) == outcome(records)
}

test "the order of what's agreed and paid changes nothing, even in a load that's held" (
  seed: u64,
  may_hold: Bool,
) {
  var rng = random.new(seed)
  records = make_troubled_load(edit rng)
  expect outcome(shuffled(edit rng, records), may_hold) == outcome(records, may_hold)
}

test "the order of a load with misread tags changes nothing" (seed: u64, may_hold: Bool) {
  var rng = random.new(seed)
  records = make_smudged_load(edit rng)
  var retyped = shuffled(edit rng, records)
  for edit carcass in retyped.carcasses { carcass.scans.reverse() }

  expect outcome(retyped, may_hold).with_sorted_lists()
    == outcome(records, may_hold).with_sorted_lists()
}

test "the order of a carcass's scans or penalties changes no amount, even if they're disputed" {
  var rng = random.new(2), disputed = 0
  is_crowded = each(false, true)
  for _ in 0..1500 {
    records = if is_crowded {
      make_crowded_load(edit rng)
    } else {
      make_trip(edit rng, is_careless: true).records
    }

    var retyped = shuffled(edit rng, records)
    for edit carcass in retyped.carcasses {
      carcass.scans.reverse()
      carcass.penalties.reverse()
    }

    expected = outcome(records).with_sorted_lists()
    expect outcome(retyped).with_sorted_lists() == expected
    if expected is :settled(_) and records.carcasses.any(one => Set.of(one.scans).size > 1) {
      disputed += 1
    }
  }

  // The generator has to keep reaching carcasses with two different scans.
  expect disputed > 100
}
