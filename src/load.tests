import random
import ./helpers { animal, carcass, records_of }
import ./records { Carcass, Penalty, Tag }
import ./typing

fn two_farms() -> Records {
  bruised = Carcass {
    ..carcass("9", :steer, 300),
    penalties: [Penalty { reason: "bruising", amount: 20 }],
  }

  records_of(
    [
      animal("B", "Ash", :steer, 600),
      animal("A", "Elm", :steer, 600),
      animal("C", "Ash", :cow, 500),
    ],
    [carcass("10", :steer, 320), bruised],
  )
}

test "a load is sorted, and totaled after penalties" {
  load = Load(two_farms())
  expect load.farms == ["Ash", "Elm"]
  expect load.animals.map(each => each.tag.code) == ["A", "B", "C"]
  expect load.carcasses.map(each => each.carcass.id) == ["9", "10"]
  expect load.buyer_total == 3080
}

test "a stated total has to agree to the cent" {
  expect Load(Records { ..two_farms(), buyer_total: 3080 }).buyer_total == 3080
  expect Load(Records { ..two_farms(), buyer_total: 3080.01 }) fails :total_differs(3080.01, 3080)
}

test "loading records that can't be told apart are refused" {
  (added, expected) = each(
    (animal("a", "Oak", :cow, 500), Problem.repeated_tag(Tag("A"))),
    (animal(" ", "Oak", :cow, 500), Problem.blank_tag("Oak")),
    (animal("\u{2}\u{3}", "Oak", :cow, 500), Problem.blank_tag("Oak")),
    (animal("D", "ash ", :cow, 500), Problem.farm_spelled_twice("Ash", "ash ")),
  )
  var records = two_farms()
  records.animals.push(added)
  _ = Load(records) catch problem {
    expect problem == expected
    return
  }

  panic("the records were accepted")
}

test "a carcass can't be listed twice" {
  var records = two_farms()
  records.carcasses.push(carcass("10", :cow, 250))
  expect Load(records) fails :repeated_carcass("10")
}

test "a load needs an animal" { expect Load(records_of([], [])) fails :no_animals }

test "totals that overflow are refused" {
  heavy = ["A", "B"].map(tag => animal(tag, "Ash", :steer, 90_000_000_000_000_000))
  expect Load(records_of(heavy, [])) fails :too_large

  dear = ["1", "2"].map(id => carcass(id, :steer, 10_000_000_000_000_000))
  expect Load(Records { ..two_farms(), carcasses: dear }) fails :too_large
}

test "a stray space doesn't let a carcass be listed twice" {
  var records = two_farms()
  records.carcasses.push(carcass("10 ", :steer, 320))
  expect Load(records) fails :repeated_carcass(_)
}

test "a space of another kind doesn't make one farm two" {
  animals = [animal("A", "Brook End", :cow, 500), animal("B", "Brook\u{a0}End", :cow, 500)]
  expect Load(records_of(animals, [])) fails :farm_spelled_twice(_, _)
}

test "two carcasses or farms are refused just when their names read the same" (seed: u64) {
  var rng = random.new(seed)
  name = List.filled_by(1 + rng.below(2), _ => typing.word(edit rng))

  // Where the words break counts, since carcass "1 12" isn't "11 2".
  other = each(name, [name.flat_map(word => word)], [typing.word(edit rng)])
  (first, second) = (typing.typed(edit rng, name), typing.typed(edit rng, other))

  carcasses = [first, "X", second].map(id => carcass(id, :steer, 300))
  by_id = Records { ..two_farms(), carcasses }
  if name == other {
    expect Load(by_id) fails :repeated_carcass(_)
  } else {
    expect Load(by_id).carcasses.size == 3
  }

  by_farm = records_of([animal("A", first, :cow, 500), animal("B", second, :cow, 500)], [])
  if name == other and first != second {
    expect Load(by_farm) fails :farm_spelled_twice(_, _)
  } else {
    expect Load(by_farm).farms.size == if name == other { 1 } else { 2 }
  }
}
