// Whole loads with a carcass that's too heavy for its scan, and exactly what's printed for them.
import ../helpers { animal, carcass, printed, records_of }

test "a carcass that outweighs its scanned animal goes to the one that fits" {
  records = records_of(
    [animal("A1", "Ash", :steer, 400), animal("B1", "Birch", :steer, 800)],
    [carcass("1", :steer, 450, "A1")],
    highest_percent: 62,
    freight: 120,
    buyer_total: 2250,
  )
  expect printed(records) == """
    == Ash: 1 head loaded, live weight 400 ==
    Missing: A1
    Carcasses                      0.00
    Penalties                      0.00
    Freight                      -40.00
    Payout (the farm owes this)  -40.00

    == Birch: 1 head loaded, live weight 800 ==
    Carcass  Grade  Weight   Price  Share     Value  Penalties  Matched
    1        R      450.00  5.0000   100%  2,250.00       0.00  B1, by elimination
    Carcasses  2,250.00
    Penalties      0.00
    Freight      -80.00
    Payout     2,170.00

    == The whole load ==
    Payout to Ash      -40.00
    Payout to Birch  2,170.00
    Freight            120.00
    Buyer's total    2,250.00
    Check carcass 1: scan "A1" was ignored, since the carcass is too heavy to be that animal

    """
}

test "a tag is believed up to 10 points over the range, and on any light carcass" {
  records = records_of(
    [
      animal("A1", "Ash", :steer, 500),
      animal("A2", "Ash", :steer, 600),
      animal("B1", "Birch", :steer, 500),
      animal("C1", "Cedar", :steer, 620),
    ],
    [
      carcass("1", :steer, 360, "A1"),
      carcass("2", :steer, 360.01, "B1"),
      carcass("3", :steer, 200, "A2"),
    ],
    highest_percent: 62,
    freight: 222,
    buyer_total: 4600.05,
  )
  expect printed(records) == """
    == Ash: 2 head loaded, live weight 1100 ==
    Carcass  Grade  Weight   Price  Share     Value  Penalties  Matched
    1        R      360.00  5.0000   100%  1,800.00       0.00  A1, by tag
    3        R      200.00  5.0000   100%  1,000.00       0.00  A2, by tag
    Carcasses  2,800.00
    Penalties      0.00
    Freight     -110.00
    Payout     2,690.00

    == Birch: 1 head loaded, live weight 500 ==
    Missing: B1
    Carcasses                      0.00
    Penalties                      0.00
    Freight                      -50.00
    Payout (the farm owes this)  -50.00

    == Cedar: 1 head loaded, live weight 620 ==
    Carcass  Grade  Weight   Price  Share     Value  Penalties  Matched
    2        R      360.01  5.0000   100%  1,800.05       0.00  C1, by elimination
    Carcasses  1,800.05
    Penalties      0.00
    Freight      -62.00
    Payout     1,738.05

    == The whole load ==
    Payout to Ash    2,690.00
    Payout to Birch    -50.00
    Payout to Cedar  1,738.05
    Freight            222.00
    Buyer's total    4,600.05
    Check carcass 1: scan "A1" was accepted, though the weight or class doesn't fit that animal
    Check carcass 2: scan "B1" was ignored, since the carcass is too heavy to be that animal
    Check carcass 3: scan "A2" was accepted, though the weight or class doesn't fit that animal

    """
}

test "a scan that's too heavy disputes no other, and the opposite sex is named first" {
  records = records_of(
    [
      animal("A1", "Ash", :steer, 400),
      animal("A2", "Ash", :heifer, 400),
      animal("B1", "Birch", :steer, 700),
    ],
    [carcass("1", :steer, 450, "A1 A2 B1")],
    highest_percent: 62,
    freight: 150,
    buyer_total: 2250,
  )
  expect printed(records) == """
    == Ash: 2 head loaded, live weight 800 ==
    Missing: A1
    Missing: A2
    Carcasses                      0.00
    Penalties                      0.00
    Freight                      -80.00
    Payout (the farm owes this)  -80.00

    == Birch: 1 head loaded, live weight 700 ==
    Carcass  Grade  Weight   Price  Share     Value  Penalties  Matched
    1        R      450.00  5.0000   100%  2,250.00       0.00  B1, by tag
    Carcasses  2,250.00
    Penalties      0.00
    Freight      -70.00
    Payout     2,180.00

    == The whole load ==
    Payout to Ash      -80.00
    Payout to Birch  2,180.00
    Freight            150.00
    Buyer's total    2,250.00
    Check carcass 1: scan "A1" was ignored, since the carcass is too heavy to be that animal
    Check carcass 1: scan "A2" was ignored, since that animal is of the opposite sex
    Check carcass 1: scan "B1" was accepted, though the weight or class doesn't fit that animal

    """
}

test "a carcass that's too heavy for every animal is refused, whatever its tag" {
  records = records_of(
    [animal("A1", "Ash", :steer, 400)],
    [carcass("1", :steer, 450, "A1")],
    highest_percent: 62,
    freight: 40,
    buyer_total: 2250,
  )
  expect printed(records) fails :unexplained(["1"], [])
}
