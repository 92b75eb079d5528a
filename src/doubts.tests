import ./helpers { animal, carcass, doubted, records_of }
import ./records { Carcass }

fn listed_for(carcasses: List<Carcass>) -> List<Text> {
  load =
    Load(records_of([animal("A", "Ash", :steer, 600), animal("B", "Elm", :steer, 600)], carcasses))
  doubted(list(load, identification.identify(load)))
}

test "a clear scan, or none, raises no doubt" {
  expect listed_for([carcass("1", :steer, 330, "A A"), carcass("2", :steer, 330)]).is_empty()
}

test "a scan that's ignored is listed once" {
  expect listed_for([carcass("1", :steer, 330, "X X"), carcass("2", :cow, 330, "B")])
    == ["1 X not_loaded", "2 B opposite_sex"]
  expect listed_for([carcass("1", :steer, 330, "A"), carcass("2", :steer, 330, "A")])
    == ["1 A contested", "2 A contested"]
}

test "a scan that's believed despite the weight is listed" {
  expect listed_for([carcass("1", :steer, 200, "A")]) == ["1 A odd_fit"]
}
