import random
import ./elimination

fn thousandths(places: [List<Int>]) -> List<List<Int>> {
  balance(places, places.size)
    .map(stakes => stakes.map(stake => (stake.parts + 500_000) / 1_000_000))
}

test "a sole candidate has the whole place, and look-alikes have equal parts" {
  expect balance([[0]], 1) == [[Stake { animal: 0, parts: parts_per_head }]]
  expect thousandths([[0], [1, 2], [1, 2]]) == [[1000], [500, 500], [500, 500]]
}

test "a place with no candidates has no stakes, and changes no other" {
  [first, second] = balance([[0, 1], [0, 1]], 2) else panic("there are two places")
  expect balance([[], [0, 1], [], [0, 1]], 2) == [[], first, [], second]
}

test "an animal that fits more carcasses has less of each" {
  // With equal parts, animal 1 would be paid for a head and a third.
  expect thousandths([[0, 1], [0, 1, 2], [1, 2]]) == [[618, 382], [382, 236, 382], [382, 618]]
}

test "every animal and every place adds up to one head" (fitting: [[Bool; 6]; 6]) {
  // Each place fits the animal with its own number, so there's always an assignment.
  animals = List.filled_by(6, animal => animal)
  candidates = List.filled_by(6, place => {
    animals.filter(animal => animal == place or fitting[place][animal])
  })

  stakes = balance(elimination.narrow(candidates, 6).kept, 6)

  // Each of six stakes is rounded by at most a part, and the tolerance is one more.
  for at in 0..6 {
    of_animal = stakes.sum(place => place.filter(one => one.animal == at).sum(one => one.parts))
    expect (of_animal - parts_per_head).abs() <= 7
    expect (stakes[at].sum(one => one.parts) - parts_per_head).abs() <= 6
  }
}

test "a long chain, which settles slowly, still ends" {
  chain = List.filled_by(60, place => [place - 1, place, place + 1].filter(at => 0 <= at < 60))
  expect thousandths(chain)[30] == [333, 333, 333]
}

// Two herds of 30, in order of weight. One herd's carcasses are heavy for their animals, and the
// other's are light. Only the two carcasses of unknown sex fit animals of both.
fn barely_linked_herds() -> List<List<Int>> {
  List.filled_by(60, place => {
    lightest = if place < 30 { place - 1 } else { place - 34 }
    List.filled_by(60, animal => animal).filter(animal => {
      (animal / 30 == place / 30 or place is 1 | 59) and lightest <= animal % 30 < lightest + 6
    })
  })
}

// Whether the scaling stops by itself. One that has stalled can still be close enough to pass the
// check.
fn settles_within(places: [List<Int>], rounds: Size) -> Bool {
  heads_by_animal(places, scale(places, rounds)).all(head => (head - 1.0).abs() <= 1e-9)
}

test "herds that are barely linked, which plain rounds take over a minute to settle, add up" {
  expect settles_within(barely_linked_herds(), 30_000)
  stakes = balance(barely_linked_herds(), 60, rounds: 30_000)
  for animal in 0..60 {
    parts = stakes.sum(place => place.filter(one => one.animal == animal).sum(one => one.parts))
    expect (parts - parts_per_head).abs() <= 61
  }
}

test "look-alikes have the same parts after many rounds too" {
  // Animals 2n and 2n + 1 are alike, and the pairs form a chain.
  animals = List.filled_by(120, animal => animal)
  chain = List.filled_by(120, place => animals.filter(one => (one / 2 - place / 2).abs() <= 1))
  for stakes in balance(chain, 120) {
    for at in 0..stakes.size by 2 { expect stakes[at].parts == stakes[at + 1].parts }
  }
}

test "shares that don't add up in time are never returned" {
  expect balance(barely_linked_herds(), 60, rounds: 100) fails Unbalanced {}

  // No assignment exists here, so no number of rounds would do.
  expect balance([[0], [0], [0, 1, 2]], 3, rounds: 2_000) fails Unbalanced {}
  expect balance([[0], [0], [1, 2]], 3) fails Unbalanced {}
}

test "the check allows for rounding, and no more, in both an animal and a place" {
  (parts, is_right) = each(
    ([500_000_003, 500_000_000, 500_000_000, 499_999_997], true),
    ([500_000_002, 500_000_002, 499_999_998, 499_999_998], false),
    ([500_000_002, 499_999_998, 500_000_002, 499_999_998], false),
  )
  places = List.filled_by(2, place => {
    List.filled_by(2, animal => Stake { animal, parts: parts[2 * place + animal] })
  })

  expect adds_up(places, 2) == is_right
}

// Up to four herds like those above, each with a carcass of unknown sex near one of its ends.
test "linked herds of any shape settle in a tenth of the rounds that are allowed" (seed: u64) {
  var rng = random.new(seed), fitting = List<List<Int>>()
  herds = 2 + rng.below(3)
  size = 6 + rng.below(10)
  band = 3 + rng.below(4)
  animals = List.filled_by(herds * size, animal => animal)
  for herd in 0..herds {
    lighter = 1 + rng.below(band - 2)
    unsexed = (size - 3 + rng.below(6)) % size
    for at in 0..size {
      fitting.push(animals.filter(animal => {
        (animal / size == herd or at == unsexed) and 0 <= animal % size - at + lighter < band
      }))
    }
  }

  places = elimination.narrow(fitting, animals.size).kept
  expect settles_within(places, max_rounds / 10)
  expect balance(places, animals.size, rounds: max_rounds / 10) succeeds
}

// A pool that was scaled for as long as another needed would end with slightly different parts. So
// this also shows that it doesn't wait for the other.
test "a pool gets exactly the parts that it would alone" (fitting: [[[Bool; 6]; 6]; 2]) {
  animals = List.filled_by(6, animal => animal)
  pools = fitting.map(fits => {
    candidates = List.filled_by(6, place => {
      animals.filter(animal => animal == place or fits[place][animal])
    })

    elimination.narrow(candidates, 6).kept
  })

  // The first pool has the even animals and places, and the second has the odd ones.
  together =
    balance(List.filled_by(12, at => pools[at % 2][at / 2].map(animal => 2 * animal + at % 2)), 12)
  for which, pool in pools {
    for place, stakes in balance(pool, 6) {
      expect together[2 * place + which]
        == stakes.map(stake => Stake { ..stake, animal: 2 * stake.animal + which })
    }
  }
}
