import ./helpers { agreement, animal, carcass, identified_tags, records_of }
import ./records { Carcass, Records }

// Returns the tag that each carcass is identified by, or "?".
fn identified(carcasses: List<Carcass>) -> Text {
  animals = [
    animal("A", "Ash", :steer, 600),
    animal("B", "Elm", :steer, 610),
    animal("C", "Oak", :heifer, 400),
  ]
  identified_tags(Load(records_of(animals, carcasses)))
}

test "an identity says whether it rests on an agreement, a tag or a correction" {
  animals = ["A1", "B2", "C3", "D4", "E5"].map(tag => animal(tag, "Ash", :steer, 600))
  carcasses = [
    carcass("1", :steer, 330, "A1"),
    carcass("2", :steer, 330, "B2"),
    carcass("3", :steer, 330, "B2 C3"),
    carcass("4", :steer, 330, "DX"),
    carcass("5", :steer, 330),
  ]
  load = Load(Records { ..records_of(animals, carcasses), agreed: [agreement("A1", "1")] })
  expect animals_of(identify(load)) == [0, 1, 2, 3, none]
  expect identify(load).map(found => found?.evidence) == [:agreement, :tag, :tag, :correction, none]
}

test "a tag that's read once identifies its animal" {
  expect identified([carcass("1", :steer, 330, "B"), carcass("2", :steer, 330)]) == "B ?"
  expect identified([carcass("1", :steer, 330, "b B X9")]) == "B"
  expect identified([carcass("1", :steer, 330, "X9")]) == "?"
}

test "an odd weight or class doesn't overrule a tag, but the opposite sex does" {
  expect identified([carcass("1", :steer, 200, "A"), carcass("2", :cow, 220, "C")]) == "A C"
  expect identified([carcass("1", :heifer, 330, "A")]) == "?"
}

test "a tag that's read on two carcasses goes to the only one that fits" {
  expect identified([carcass("1", :steer, 330, "A"), carcass("2", :steer, 200, "A")]) == "A ?"
  expect identified([carcass("1", :steer, 330, "A"), carcass("2", :steer, 331, "A")]) == "? ?"
}

test "tied scans are believed if they can be read only one way, from either end of a chain" {
  expect identified([carcass("1", :steer, 330, "A"), carcass("2", :steer, 330, "A B")]) == "A B"
  expect identified([carcass("1", :steer, 330, "B A"), carcass("2", :steer, 330, "A")]) == "B A"
  expect identified([carcass("1", :steer, 330, "A B"), carcass("2", :steer, 330, "A B")]) == "? ?"
}

test "a scan that doesn't fit neither links a set nor settles one" {
  expect identified([
    carcass("1", :steer, 330, "A"),
    carcass("2", :steer, 330, "A B"),
    carcass("3", :steer, 200, "B"),
  ]) == "A B ?"
  expect identified([carcass("1", :steer, 200, "A"), carcass("2", :steer, 200, "A B")]) == "? ?"
}

test "a carcass with two tags goes to the only animal that fits" {
  expect identified([carcass("1", none, 330, "A C")]) == "A"
  expect identified([carcass("1", none, 330, "A B")]) == "?"
}
