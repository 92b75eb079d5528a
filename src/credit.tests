import ./helpers { animal, carcass, records_of }
import ./records { Charge }

// Divides a carcass among the animals A and B of Ash, C of Elm and D of Oak, by their parts.
fn divided(
  gross: Charge,
  penalties: Charge,
  stakes: List<Stake>,
  known_by: Evidence? = none,
) -> List<Credit?> {
  animals = [("A", "Ash"), ("B", "Ash"), ("C", "Elm"), ("D", "Oak")].map(
    ((tag, farm)) => animal(tag, farm, :steer, 600)
  )
  whole = PricedCarcass { carcass: carcass("1", :steer, 330), price: 5, gross, penalties }
  divide(Load(records_of(animals, [])), whole, stakes, known_by)
}

fn equal_stakes(animals: List<Int>) -> List<Stake> {
  animals.map(at => Stake { animal: at, parts: 1 })
}

test "a pooled carcass's value and penalties follow the stakes" {
  [some(ash), none, some(oak)] =
    divided(1000, 10, equal_stakes([0, 1, 3])) else panic("Elm has no stake")
  expect (ash.basis, ash.percent, ash.gross, ash.penalties) == (:pooled, 66.67, 666.67, 6.67)
  expect (oak.basis, oak.percent, oak.gross, oak.penalties) == (:pooled, 33.33, 333.33, 3.33)
  expect ash.animals == [Tag("A"), Tag("B")]
}

test "a cent that's tied goes to the first farm by name" {
  expect divided(100, 0, equal_stakes([0, 2, 3])).map(credit => credit?.gross)
    == [33.34, 33.33, 33.33]
}

test "a carcass that only one farm's animals can be is that farm's" {
  [some(ash), none, none] = divided(1000, 10, equal_stakes([0, 1])) else panic("it's all Ash's")
  expect (ash.basis, ash.percent, ash.gross, ash.penalties) == (:elimination, 100, 1000, 10)
}

test "a tagged carcass says so" {
  expect divided(1000, 0, equal_stakes([2]), known_by: :tag).map(credit => credit?.basis)
    == [none, :tag, none]
}
