import ./doubts
import ./helpers { agreement, animal, carcass, identified_tags, records_of }
import ./identification
import ./records { Carcass, Records, Sex, Weight }

fn records_with(carcasses: List<Carcass>) -> Records {
  animals = [
    animal("A10", "Ash", :steer, 600),
    animal("B20", "Elm", :steer, 600),
    animal("B21", "Elm", :steer, 700),
  ]
  records_of(animals, carcasses)
}

// Returns the tag that each carcass is identified by, or "?", and then why each scan is listed.
fn outcome(records: Records) -> Text {
  load = Load(records)
  reasons = doubts.list(load, identification.identify(load)).map(doubt => doubt.reason.name)
  "{identified_tags(load)}: {reasons.join(" ")}"
}

test "a carcass's only scan is corrected, however often it was read" {
  scans = each("A1O", "A1O a1o")
  expect outcome(records_with([carcass("1", each<Sex?>(:steer, none), 330, scans)]))
    == "A10: corrected"
}

test "a scan beside another isn't corrected" {
  expect outcome(records_with([carcass("1", :steer, 330, "A1O A1X")])) == "?: not_loaded not_loaded"
  expect outcome(records_with([carcass("1", :steer, 330, "A1O B20")])) == "B20: not_loaded"
}

test "a scan of one character is never corrected, but is believed if it's a tag" {
  animals = [animal("9", "Ash", :steer, 600)]
  slip = carcass("1", :steer, 330, each("?", "8", "q\u{308}", "\u{2}8\u{3}"))
  expect outcome(records_of(animals, [slip])) == "?: not_loaded"
  expect outcome(records_of(animals, [carcass("1", :steer, 330, "9")])) == "9: "
}

test "a tag that was loaded isn't corrected, even if it's ignored" {
  var records = records_with([carcass("1", :steer, 330, "B21")])
  records.no_carcass = [records.animals[2].tag]
  expect outcome(records) == "?: overruled"
}

test "the animal has to fit, with none of the leeway that its exact tag gets" {
  (sex, weight) =
    each<(Sex, Weight)>((:bull, 330), (:heifer, 330), (:steer, 299.99), (:steer, 360.01))
  expect outcome(records_with([carcass("1", sex, weight, "A1O")])) == "?: not_loaded"
}

test "a scan that's one off from two tags is corrected if just one of those animals fits" {
  expect outcome(records_with([carcass("1", :steer, 349.99, "B2X")])) == "B20: corrected"
  expect outcome(records_with([carcass("1", :steer, 350, "B2X")])) == "?: not_loaded"
  expect outcome(records_with([carcass("1", :steer, 360.01, "B2X")])) == "B21: corrected"
}

test "a scan that's one off from two animals that fit isn't corrected, even if one is spoken for" {
  slip = carcass("1", :steer, 355, "B2X")
  expect outcome(records_with([slip, carcass("2", :steer, 400, "B21")])) == "? B21: not_loaded"
  expect outcome(records_with([slip, carcass("2", :steer, 400, "X21")]))
    == "? B21: not_loaded corrected"

  var records = records_with([slip])
  records.no_carcass = [records.animals[2].tag]
  expect outcome(records) == "?: not_loaded"
}

test "a scan isn't corrected to an animal that's identified as another carcass" {
  slip = carcass("1", :steer, 330, "A1O")
  expect outcome(records_with([slip, carcass("2", :steer, 330, "A10")])) == "? A10: not_loaded"
  expect outcome(records_with([slip, carcass("2", :steer, 200, "A10")]))
    == "? A10: not_loaded odd_fit"

  settled = [carcass("2", :steer, 330, "A10 B20"), carcass("3", :steer, 330, "B20")]
  expect outcome(records_with([slip] + settled)) == "? A10 B20: not_loaded contested"
}

test "a scan isn't corrected to an animal that's set aside" {
  records = records_with([carcass("1", :steer, 330, "A1O"), carcass("2", :steer, 330)])
  expect outcome(Records { ..records, agreed: [agreement("A10", "2")] }) == "? A10: not_loaded"
  expect outcome(Records { ..records, no_carcass: [records.animals[0].tag] }) == "? ?: not_loaded"
}

test "of two scans that would be corrected to the same animal, neither is" {
  carcasses = [carcass("1", :steer, 330, "A1O"), carcass("2", :steer, 330, each("A1O", "410"))]
  expect outcome(records_with(carcasses)) == "? ?: not_loaded not_loaded"
}

test "a scan on an agreed carcass isn't corrected, and doesn't stop another" {
  records = records_with([carcass("1", :steer, 330, "A1O"), carcass("2", :steer, 330, "410")])
  expect outcome(Records { ..records, agreed: [agreement("B20", "1")] })
    == "B20 A10: not_loaded corrected"
  expect outcome(Records { ..records, agreed: [agreement("A10", "1")] })
    == "A10 ?: not_loaded not_loaded"
}

test "a scan isn't corrected to an animal whose exact tag is in a tie that isn't settled" {
  carcasses = [carcass("1", :steer, 330, "A1O"), carcass("2", :steer, each(300, 360), "A10 B20")]
  expect outcome(records_with(carcasses)) == "? ?: not_loaded contested contested"
}

test "a tie that the animal doesn't fit doesn't stop a correction, and isn't settled by it" {
  (sex, weight) = each<(Sex, Weight)>((:bull, 330), (:steer, 299.99), (:steer, 360.01))
  carcasses = [carcass("1", :steer, 330, "A1O"), carcass("2", sex, weight, "A10 B20")]
  expect outcome(records_with(carcasses)) == "A10 ?: corrected contested contested"
}

test "a scan that's one off from two animals isn't corrected, even if one's exact tag is tied" {
  tied = ["2", "3"].map(id => carcass(id, :steer, 400, "B21"))
  expect outcome(records_with([carcass("1", :steer, 355, "B2X")] + tied))
    == "? ? ?: not_loaded contested contested"
}
