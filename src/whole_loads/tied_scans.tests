// Whole loads whose scans are tied, and exactly what's printed for them.
import ../helpers { animal, carcass, condemned, printed, records_of }

test "animals whose tied scans can be read only one way don't share a stranger's loss" {
  records = records_of(
    [
      animal("A1", "Ash", :steer, 600),
      animal("B1", "Birch", :steer, 600),
      animal("C1", "Cedar", :steer, 600),
    ],
    [
      carcass("1", :steer, 340, "A1"),
      carcass("2", :steer, 350, "A1 B1"),
      condemned(carcass("3", :steer, 330)),
    ],
    highest_percent: 62,
    freight: 180,
    buyer_total: 3450,
  )
  expect printed(records) == """
    == Ash: 1 head loaded, live weight 600 ==
    Carcass  Grade  Weight   Price  Share     Value  Penalties  Matched
    1        R      340.00  5.0000   100%  1,700.00       0.00  A1, by tag
    Carcasses  1,700.00
    Penalties      0.00
    Freight      -60.00
    Payout     1,640.00

    == Birch: 1 head loaded, live weight 600 ==
    Carcass  Grade  Weight   Price  Share     Value  Penalties  Matched
    2        R      350.00  5.0000   100%  1,750.00       0.00  B1, by tag
    Carcasses  1,750.00
    Penalties      0.00
    Freight      -60.00
    Payout     1,690.00

    == Cedar: 1 head loaded, live weight 600 ==
    Carcass  Grade  Weight   Price  Share  Value  Penalties  Matched
    3        X      330.00  0.0000   100%   0.00       0.00  C1, by elimination
    Carcasses                      0.00
    Penalties                      0.00
    Freight                      -60.00
    Payout (the farm owes this)  -60.00

    == The whole load ==
    Payout to Ash    1,640.00
    Payout to Birch  1,690.00
    Payout to Cedar    -60.00
    Freight            180.00
    Buyer's total    3,450.00
    Check carcass 2: scan "A1" was ignored, since another scan of that animal or this carcass is at least as good

    """
}

test "scans that can be read two ways, or that leave a carcass over, are still pooled" {
  records = records_of(
    [
      animal("A1", "Ash", :steer, 600),
      animal("B1", "Birch", :steer, 600),
      animal("C1", "Cedar", :steer, 600),
      animal("D1", "Damson", :steer, 600),
    ],
    [
      carcass("1", :steer, 340, "A1 B1"),
      carcass("2", :steer, 350, "A1 B1"),
      carcass("3", :steer, 330, "C1"),
      condemned(carcass("4", :steer, 320, "C1")),
    ],
    highest_percent: 62,
    freight: 240,
    buyer_total: 5100,
  )
  expect printed(records) == """
    == Ash: 1 head loaded, live weight 600 ==
    Carcass  Grade  Weight   Price  Share   Value  Penalties  Matched
    1        R      340.00  5.0000    25%  425.00       0.00  pooled, could be A1
    2        R      350.00  5.0000    25%  437.50       0.00  pooled, could be A1
    3        R      330.00  5.0000    25%  412.50       0.00  pooled, could be A1
    4        X      320.00  0.0000    25%    0.00       0.00  pooled, could be A1
    Carcasses  1,275.00
    Penalties      0.00
    Freight      -60.00
    Payout     1,215.00

    == Birch: 1 head loaded, live weight 600 ==
    Carcass  Grade  Weight   Price  Share   Value  Penalties  Matched
    1        R      340.00  5.0000    25%  425.00       0.00  pooled, could be B1
    2        R      350.00  5.0000    25%  437.50       0.00  pooled, could be B1
    3        R      330.00  5.0000    25%  412.50       0.00  pooled, could be B1
    4        X      320.00  0.0000    25%    0.00       0.00  pooled, could be B1
    Carcasses  1,275.00
    Penalties      0.00
    Freight      -60.00
    Payout     1,215.00

    == Cedar: 1 head loaded, live weight 600 ==
    Carcass  Grade  Weight   Price  Share   Value  Penalties  Matched
    1        R      340.00  5.0000    25%  425.00       0.00  pooled, could be C1
    2        R      350.00  5.0000    25%  437.50       0.00  pooled, could be C1
    3        R      330.00  5.0000    25%  412.50       0.00  pooled, could be C1
    4        X      320.00  0.0000    25%    0.00       0.00  pooled, could be C1
    Carcasses  1,275.00
    Penalties      0.00
    Freight      -60.00
    Payout     1,215.00

    == Damson: 1 head loaded, live weight 600 ==
    Carcass  Grade  Weight   Price  Share   Value  Penalties  Matched
    1        R      340.00  5.0000    25%  425.00       0.00  pooled, could be D1
    2        R      350.00  5.0000    25%  437.50       0.00  pooled, could be D1
    3        R      330.00  5.0000    25%  412.50       0.00  pooled, could be D1
    4        X      320.00  0.0000    25%    0.00       0.00  pooled, could be D1
    Carcasses  1,275.00
    Penalties      0.00
    Freight      -60.00
    Payout     1,215.00

    == The whole load ==
    Payout to Ash     1,215.00
    Payout to Birch   1,215.00
    Payout to Cedar   1,215.00
    Payout to Damson  1,215.00
    Freight             240.00
    Buyer's total     5,100.00
    Check carcass 1: scan "A1" was ignored, since another scan of that animal or this carcass is at least as good
    Check carcass 1: scan "B1" was ignored, since another scan of that animal or this carcass is at least as good
    Check carcass 2: scan "A1" was ignored, since another scan of that animal or this carcass is at least as good
    Check carcass 2: scan "B1" was ignored, since another scan of that animal or this carcass is at least as good
    Check carcass 3: scan "C1" was ignored, since another scan of that animal or this carcass is at least as good
    Check carcass 4: scan "C1" was ignored, since another scan of that animal or this carcass is at least as good

    """
}
