// Whole loads with no tag read, and what's printed for them.
import ../../proceeds { Sex, Weight }
import ../helpers { animal, carcass, penalized, printed, records_of }

test "look-alikes share their carcasses, their penalties and the loss of a missing animal" {
  records = records_of(
    [
      animal("A1", "Ash", :steer, 600),
      animal("A2", "Ash", :steer, 600),
      animal("B1", "Birch", :steer, 600),
      animal("B2", "Birch", :heifer, 500),
      animal("B3", "Birch", :heifer, 500),
    ],
    [
      penalized(carcass("10", :steer, 360), 30, "dirt"),
      carcass("9", :steer, 330),
      carcass("11", :heifer, 280),
    ],
    highest_percent: 62,
    freight: 280,
  )
  expect printed(records) == """
    == Ash: 2 head loaded, live weight 1200 ==
    Carcass  Grade  Weight   Price   Share     Value  Penalties  Matched
    9        R      330.00  5.0000  66.67%  1,100.00       0.00  pooled, could be A1 or A2
    10       R      360.00  5.0000  66.67%  1,200.00      20.00  pooled, could be A1 or A2
    Penalty on carcass 10: dirt, 30.00 in all
    Missing: 1 of your A1, A2 and other farms' B1
    Carcasses  2,300.00
    Penalties    -20.00
    Freight     -120.00
    Payout     2,160.00

    == Birch: 3 head loaded, live weight 1600 ==
    Carcass  Grade  Weight   Price   Share     Value  Penalties  Matched
    9        R      330.00  5.0000  33.33%    550.00       0.00  pooled, could be B1
    10       R      360.00  5.0000  33.33%    600.00      10.00  pooled, could be B1
    11       R      280.00  5.0000    100%  1,400.00       0.00  B2 or B3, by elimination
    Penalty on carcass 10: dirt, 30.00 in all
    Missing: 1 of your B1 and other farms' A1, A2
    Missing: 1 of B2, B3
    Carcasses  2,550.00
    Penalties    -10.00
    Freight     -160.00
    Payout     2,380.00

    == The whole load ==
    Payout to Ash      2,160.00
    Payout to Birch    2,380.00
    Freight              280.00
    Total by the grid  4,820.00

    """
}

// README.md warns of this.
test "a carcass just outside its animal's range or class goes to another farm, with no doubt listed" {
  (sex, weight) = each<(Sex, Weight)>((:steer, 295), (:bull, 340))
  animals = [animal("A1", "Ash", :steer, 600), animal("B1", "Birch", sex, 560)]
  settled = proceeds.settle(records_of(animals, [carcass("1", sex, weight)], highest_percent: 62))
  expect settled.statements.map(one => one.credits.map(credit => credit.basis))
    == [[], [:elimination]]
  expect settled.doubts.is_empty()
}
