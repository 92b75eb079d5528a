import ./helpers { animal, carcass }
import ./records { Percent, Weight }

test "a scanned carcass may be 10 points over the range, but never heavier than the animal" {
  (highest, most) = each<(Percent, Weight)>((60, 420), (89.99, 599.94), (95, 600), (100, 600))
  steer = animal("A", "Ash", :steer, 600)
  dressing = Dressing { lowest: 50, highest }
  expect reading(steer, carcass("1", :steer, most, "A"), dressing).strength > 0
  expect reading(steer, carcass("1", :steer, most + 0.01, "A"), dressing) == :too_heavy
}
