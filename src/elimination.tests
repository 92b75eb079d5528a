test "an animal that one carcass needs is ruled out for the others" {
  expect narrow([[0], [0, 1], [0, 1, 2]], 3) == [[0], [1], [2]]
  expect narrow([[0, 1], [0, 1], [0, 1, 2, 3]], 4) == [[0, 1], [0, 1], [2, 3]]
}

test "a spare animal keeps every choice open" {
  expect narrow([[0, 1], [1, 2]], 3) == [[0, 1], [1, 2]]
}

test "a shortage names only the carcasses that compete" {
  expect narrow([[0], []], 2) fails Shortage { carcasses: [1], animals: [] }
  expect narrow([[1], [0, 1, 2], [1]], 3) fails Shortage { carcasses: [0, 2], animals: [1] }
}

// Lists every assignment, by trying them all.
fn assignments(candidates: [List<Int>]) -> List<List<Int>> {
  var found: List<List<Int>> = [[]]
  for animals in candidates {
    found =
      found.flat_map(begun => animals.filter(one => not begun.has(one)).map(one => begun + [one]))
  }

  found
}

test "every way that three carcasses can fit four animals agrees with trying all assignments" {
  animals: List<Int> = [0, 1, 2, 3]
  for bits in 0..4096 {
    candidates = List.filled_by(3, carcass => {
      animals.filter(animal => (bits >> (4 * carcass + animal)) & 1 == 1)
    })

    all = assignments(candidates)
    kept = narrow(candidates, 4) catch shortage {
      expect all.is_empty()
      expect shortage.animals.size < shortage.carcasses.size
      expect Set.of(shortage.carcasses.flat_map(at => candidates[at])) == Set.of(shortage.animals)
      continue
    }

    expect not all.is_empty()
    for carcass in 0..3 {
      expect kept[carcass] == animals.filter(animal => all.any(one => one[carcass] == animal))
    }
  }
}

test "the check of the circles refuses each way that they could be wrong" {
  candidates: List<List<Int>> = [[0], [0, 1, 2]]
  right = Circles { holders: [0, 1], circle_of: [0, 1, 1], spare: 1 }
  expect are_in_order(candidates, right)
  expect not are_in_order(
    candidates,
    each(
      Circles { ..right, holders: [0, 0] },
      Circles { ..right, holders: [1, 0] },
      Circles { ..right, circle_of: [1, 0, 1] },
      Circles { ..right, circle_of: [0, 1, 0] },
    ),
  )
}

test "the check of a shortage refuses each way that it could be wrong" {
  candidates: List<List<Int>> = [[0], [0], [0, 1]]
  expect is_short(candidates, Shortage { carcasses: [0, 1], animals: [0] })
  expect not is_short(
    candidates,
    each(
      Shortage { carcasses: [0, 0], animals: [0] },
      Shortage { carcasses: [0, 2], animals: [0] },
      Shortage { carcasses: [0, 2], animals: [0, 1] },
    ),
  )
}
