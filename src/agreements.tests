import random
import ./helpers { agreement, animal, carcass, doubted, records_of }
import ./load { Load }
import ./records { Agreement, GridRow, Weight }
import ./settlement { Settlement, settle }
import ./typing

// Ash, Elm and Oak each load a steer of 600, tagged A, B and C.
fn records_with(
  carcasses: List<Carcass>,
  agreed: List<Agreement>,
  no_carcass: Str = "",
) -> Records {
  animals =
    [("A", "Ash"), ("B", "Elm"), ("C", "Oak")].map(((tag, farm)) => animal(tag, farm, :steer, 600))
  Records {
    ..records_of(animals, carcasses),
    agreed,
    no_carcass: no_carcass.words().map(word => Tag(word)),
  }
}

fn Settlement.matches(self) -> List<Text> {
  @statements
    .flat_map(statement => statement.credits)
    .map(credit => "{credit.whole.carcass.id} {credit.animals[0]} {credit.basis.name}")
}

test "an agreement outranks the sex and the dressing range, and the reported sex sets the price" {
  var records = records_with([carcass("1", :cow, 200)], [agreement("b", " 1")])
  records.grid = [
    GridRow { grade: "R", sex: :cow, price: 4 },
    GridRow { grade: "R", sex: :steer, price: 5 },
  ]
  settled = settle(Load(records))
  expect settled.matches() == ["1 B agreed"]
  expect settled.statements.map(statement => statement.payout) == [0, 800, 0]
}

test "scans that are set aside no longer dispute the others" {
  carcasses = [carcass("1", :steer, 330, "A B X"), carcass("2", :steer, 330, "A B C")]
  settled = settle(Load(records_with(carcasses, [agreement("A", "1")], no_carcass: "C")))
  expect settled.matches() == ["1 A agreed", "2 B tag"]
  expect doubted(settled.doubts)
    == ["1 B overruled", "1 X not_loaded", "2 A overruled", "2 C overruled"]
}

test "a scan that's set aside gives no other reason, and one that confirms gives none at all" {
  settled = settle(Load(records_with([carcass("1", :cow, 200, "A B")], [agreement("A", "1")])))
  expect doubted(settled.doubts) == ["1 B overruled"]
}

test "an animal with no carcass is missing by itself, and no look-alike shares its loss" {
  carcasses = [carcass("1", :steer, 330), carcass("2", :steer, 330)]
  settled = settle(Load(Records { ..records_with(carcasses, [], no_carcass: "B"), freight: 30 }))
  expect settled.statements.map(statement => statement.payout) == [1640, -10, 1640]
  expect settled.statements.map(statement => statement.missing.map(one => (one.own, one.others)))
    == [[], [([Tag("B")], [])], []]
}

test "lists that name something unknown, or name it twice, are refused" {
  (agreed, no_carcass, expected) = each<(List<Agreement>, Str, Problem)>(
    ([agreement("X", "1")], "", :unknown_tag(Tag("X"))),
    ([], "A X", :unknown_tag(Tag("X"))),
    ([agreement("A", "01")], "", :unknown_carcass("01")),
    ([agreement("A", "1"), agreement("a", "k2")], "", :tag_named_twice(Tag("A"))),
    ([agreement("A", "1"), agreement("A", "1")], "", :tag_named_twice(Tag("A"))),
    ([agreement("A", "1")], "a", :tag_named_twice(Tag("A"))),
    ([], "B b", :tag_named_twice(Tag("B"))),
    ([agreement("A", "K2"), agreement("B", "k2 ")], "", :carcass_named_twice("K2")),
  )
  carcasses = [carcass("1", :steer, 330), carcass("K2", :steer, 330)]
  _ = Load(records_with(carcasses, agreed, no_carcass)) catch problem {
    expect problem == expected
    return
  }

  panic("the records were accepted")
}

fn agreed_at(weight: Weight) -> Load {
  Load(records_with([carcass("1", each(:steer, :cow), weight)], [agreement("A", "1")]))
}

test "an agreed carcass may be as heavy as a scanned one, whatever its sex" {
  expect agreed_at(420) succeeds
  expect agreed_at(420.01) fails :agreed_too_heavy(_, "1")
}

test "an agreement finds its animal and its carcass however they're typed" (seed: u64) {
  var rng = random.new(seed)
  name = List.filled_by(1 + rng.below(2), _ => typing.word(edit rng))
  typed = List.filled_by(4, _ => typing.typed(edit rng, name))
  records = records_of([animal(typed[0], "Ash", :cow, 600)], [carcass(typed[1], :steer, 330)])
  expect settle(Load(Records { ..records, agreed: [agreement(typed[2], typed[3])] })).matches()
    == ["{typed[1]} {typing.in_capitals(name)} agreed"]
}
