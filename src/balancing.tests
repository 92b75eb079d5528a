import ./elimination

fn thousandths(places: [List<Int>]) -> List<List<Int>> {
  balance(places).map(stakes => stakes.map(stake => (stake.parts + 500_000) / 1_000_000))
}

test "a sole candidate has the whole place, and look-alikes have equal parts" {
  expect balance([[0]]) == [[Stake { animal: 0, parts: parts_per_head }]]
  expect thousandths([[0], [1, 2], [1, 2]]) == [[1000], [500, 500], [500, 500]]
}

test "an animal that fits more carcasses has less of each" {
  // With equal parts, animal 1 would be paid for a head and a third.
  expect thousandths([[0, 1], [0, 1, 2], [1, 2]]) == [[618, 382], [382, 236, 382], [382, 618]]
}

test "every animal and every place adds up to one head" (fitting: [[Bool; 6]; 6]) {
  // Each place fits the animal with its own number, so there's always an assignment.
  animals = List.filled_by(6, animal => animal)
  candidates = List.filled_by(6, place => {
    animals.filter(animal => animal == place or fitting[place][animal])
  })

  stakes = balance(elimination.narrow(candidates, 6))

  // Each of six stakes is rounded by at most a part, and the tolerance is one more.
  for at in 0..6 {
    of_animal = stakes.sum(place => place.filter(one => one.animal == at).sum(one => one.parts))
    expect (of_animal - parts_per_head).abs() <= 7
    expect (stakes[at].sum(one => one.parts) - parts_per_head).abs() <= 6
  }
}

test "a long chain, which settles slowly, still ends" {
  chain = List.filled_by(60, place => [place - 1, place, place + 1].filter(at => 0 <= at < 60))
  expect thousandths(chain)[30] == [333, 333, 333]
}

// Two herds of 30, in order of weight. One herd's carcasses are heavy for their animals, and the
// other's are light. Only the two carcasses of unknown sex fit animals of both.
fn barely_linked_herds() -> List<List<Int>> {
  List.filled_by(60, place => {
    lightest = if place < 30 { place - 1 } else { place - 34 }
    List.filled_by(60, animal => animal).filter(animal => {
      (animal / 30 == place / 30 or place is 1 | 59) and lightest <= animal % 30 < lightest + 6
    })
  })
}

test "herds that are barely linked, which plain rounds take over a minute to settle, add up" {
  stakes = balance(barely_linked_herds())
  for animal in 0..60 {
    parts = stakes.sum(place => place.filter(one => one.animal == animal).sum(one => one.parts))
    expect (parts - parts_per_head).abs() <= 61
  }
}

test "look-alikes have the same parts after many rounds too" {
  // Animals 2n and 2n + 1 are alike, and the pairs form a chain.
  animals = List.filled_by(120, animal => animal)
  chain = List.filled_by(120, place => animals.filter(one => (one / 2 - place / 2).abs() <= 1))
  for stakes in balance(chain) {
    for at in 0..stakes.size by 2 { expect stakes[at].parts == stakes[at + 1].parts }
  }
}
