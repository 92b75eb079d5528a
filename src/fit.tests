import ./helpers { animal, carcass }

const usual = Dressing { lowest: 50, highest: 60 }

test "a plausible weight includes both ends of the range" {
  steer = animal("A", "Ash", :steer, 600)
  expect fits(steer, carcass("1", :steer, each(300, 360)), usual)
  expect not fits(steer, carcass("1", :steer, each(299.99, 360.01)), usual)
}

test "a carcass fits its own sex, or any if the report gives none" {
  steer = animal("A", "Ash", :steer, 600)
  expect fits(steer, carcass("1", none, 330), usual)
  expect not fits(steer, carcass("1", each(:bull, :heifer, :cow), 330), usual)
}
