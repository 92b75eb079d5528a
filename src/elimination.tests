test "an animal that one carcass needs is ruled out for the others" {
  expect narrow([[0], [0, 1], [0, 1, 2]], 3).kept == [[0], [1], [2]]
  expect narrow([[0, 1], [0, 1], [0, 1, 2, 3]], 4).kept == [[0, 1], [0, 1], [2, 3]]
}

test "a spare animal keeps every choice open" {
  expect narrow([[0, 1], [1, 2]], 3).kept == [[0, 1], [1, 2]]
}

test "a shortage names only the carcasses that compete, and the others can't have its animals" {
  expect narrow([[0], []], 2)
    == Narrowed { kept: [[0], []], shortage: Shortage { carcasses: [1], animals: [] } }
  expect narrow([[1], [0, 1, 2], [1]], 3)
    == Narrowed { kept: [[], [0, 2], []], shortage: Shortage { carcasses: [0, 2], animals: [1] } }
}

// Lists every assignment, by trying all pairings and keeping the largest.
fn assignments(candidates: [List<Int>]) -> List<List<Int?>> {
  var found: List<List<Int?>> = [[]]
  for animals in candidates {
    found = found.flat_map(begun => {
      free: List<Int?> = animals.filter(one => not begun.has(one)).map(one => some(one))
      (free + [none]).map(one => begun + [one])
    })
  }

  fewest = found.map(one => one.count(animal => animal is none)).min()
  found.filter(one => one.count(animal => animal is none) == fewest)
}

test "every way that a few carcasses can fit a few animals agrees with trying all assignments" {
  (carcass_count, animal_count) = each((3, 4), (4, 3))
  carcasses = List.filled_by(carcass_count, carcass => carcass)
  animals = List.filled_by(animal_count, animal => animal)
  for bits in 0..4096 {
    candidates = carcasses.map(carcass => {
      animals.filter(animal => (bits >> (animal_count * carcass + animal)) & 1 == 1)
    })

    all = assignments(candidates)
    Narrowed { kept, shortage } = narrow(candidates, animal_count)
    short = carcasses.filter(carcass => all.any(one => one[carcass] is none))
    expect shortage.carcasses == short
    expect shortage.animals == animals.filter(animal => short.any(at => candidates[at].has(animal)))
    expect short.is_empty() or shortage.animals.size < short.size
    for carcass in carcasses {
      possible = animals.filter(animal => all.any(one => one[carcass] == animal))
      expect kept[carcass] == if short.has(carcass) { [] } else { possible }
    }
  }
}

test "the check of the circles refuses each way that they could be wrong" {
  candidates: List<List<Int>> = [[0], [0, 1, 2]]
  right = Circles { partners: [0, 1], circle_of: [0, 1, 1], spare: 1 }
  expect are_in_order(candidates, right)
  expect not are_in_order(
    candidates,
    each(
      Circles { ..right, partners: [0, 0] },
      Circles { ..right, partners: [1, 0] },
      Circles { ..right, circle_of: [1, 0, 1] },
      Circles { ..right, circle_of: [0, 1, 0] },
    ),
  )
}

test "the check of the rivals refuses each way that they could be wrong" {
  candidates: List<List<Int>> = [[0], [0], [0, 1]]
  expect are_rivals(candidates, [0, none, 1], [1, 0])
  expect not are_rivals(
    candidates,
    [0, none, 1],
    each<List<Int>>([], [1], [0, 1], [1, 0, 0], [1, 0, 2]),
  )

  // Carcass 2 could have had an animal too.
  expect not are_rivals(candidates, [0, none, none], [1, 2, 0])
}
