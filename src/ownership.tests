import ./helpers { animal, carcass, records_of }
import ./records { Animal, Carcass, Tag }

fn find_among(animals: List<Animal>, carcasses: List<Carcass>) -> Ownership {
  find(Load(records_of(animals, carcasses)))
}

// Lists each carcass's stakes as (animal, percent).
fn Ownership.percents(self) -> List<List<(Int, Int)>> {
  @stakes.map(stakes => stakes.map(stake => (stake.animal, (stake.parts + 5_000_000) / 10_000_000)))
}

fn steers_with_one_heavy() -> List<Animal> {
  [
    animal("A", "Ash", :steer, 600),
    animal("B", "Elm", :steer, 600),
    animal("C", "Oak", :steer, 650),
  ]
}

test "an identified animal stays out of the pool of its look-alikes" {
  found = find_among(steers_with_one_heavy(), [
    carcass("1", :steer, 330),
    carcass("2", :steer, 330, "B"),
    carcass("3", :steer, 340),
  ])
  expect found.identities == [none, Identity { animal: 1, evidence: :tag }, none]
  expect found.percents() == [[(0, 50), (2, 50)], [(1, 100)], [(0, 50), (2, 50)]]
  expect found.groups
    == [Group { animals: [0, 2], places: [0, 2] }, Group { animals: [1], places: [1] }]
}

test "the only animal that fits a heavy carcass has no stake in the lighter ones" {
  found =
    find_among(steers_with_one_heavy(), [carcass("1", :steer, 330), carcass("2", :steer, 380)])
  expect found.percents() == [[(0, 50), (1, 50)], [(2, 100)]]
  expect found.groups.map(group => group.missing_count()) == [1, 0]
}

test "an animal that fits nothing is missing by itself" {
  found = find_among(steers_with_one_heavy(), [carcass("1", :steer, 310)])
  expect found.groups
    == [Group { animals: [0, 1], places: [0] }, Group { animals: [2], places: [] }]
}

test "a waiting animal has no stake and no group, while one that's missing keeps its group" {
  carcasses = [carcass("1", :steer, 380), carcass("2", :steer, 385), carcass("3", :steer, 330, "A")]
  found = find(Load(records_of(steers_with_one_heavy(), carcasses)), may_hold: true)
  expect (found.held, found.waiting) == ([0, 1], [2])
  expect found.percents() == [[], [], [(0, 100)]]
  expect found.groups == [Group { animals: [0], places: [2] }, Group { animals: [1], places: [] }]
}

test "a settled set is believed even if that leaves a carcass unexplained" {
  carcasses = [
    carcass("1", :steer, 330, "A"),
    carcass("2", :steer, 330, "A C"),
    carcass("3", :steer, 380),
  ]
  expect find_among(steers_with_one_heavy(), carcasses) fails :unexplained(["3"], [])
}

test "carcasses that the loaded animals can't explain are refused" {
  expect find_among(steers_with_one_heavy(), [carcass("1", :cow, 330)]) fails :unexplained(
    ["1"],
    [],
  )
  _ = find_among(steers_with_one_heavy(), [
    carcass("1", :steer, 380),
    carcass("2", :steer, 385),
  ]) catch problem {
    expect problem.message()
      == "only C could be carcasses 1, 2: check the scans, sexes, weights and dressing range"
    return
  }

  panic("one animal became two carcasses")
}
