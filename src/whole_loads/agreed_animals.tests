// Whole loads in which the farms have agreed on some animals, and exactly what's printed for them.
import ../../proceeds { Tag }
import ../helpers { agreement, animal, carcass, condemned, payment, printed, records_of, refusal }

test "once the farms agree, each is shown what's still due" {
  var records = records_of(
    [
      animal("A1", "Ash", :steer, 600),
      animal("B1", "Birch", :steer, 600),
      animal("C1", "Cedar", :steer, 600),
    ],
    [carcass("1", :steer, 350, "C1"), carcass("2", :steer, 340), carcass("3", :steer, 380)],
    highest_percent: 62,
    freight: 180,
    buyer_total: 5350,
  )
  records.agreed = [agreement("a 1", "3")]
  records.paid = [
    payment("ash", 500),
    payment("Birch", 790),
    payment("Ash", 290),
    payment("Cedar", 1700),
  ]
  expect printed(records) == """
    == Ash: 1 head loaded, live weight 600 ==
    Carcass  Grade  Weight   Price  Share     Value  Penalties  Matched
    3        R      380.00  5.0000   100%  1,900.00       0.00  A1, by agreement
    Carcasses     1,900.00
    Penalties         0.00
    Freight         -60.00
    Payout        1,840.00
    Paid already   -790.00
    Still due     1,050.00

    == Birch: 1 head loaded, live weight 600 ==
    Carcass  Grade  Weight   Price  Share     Value  Penalties  Matched
    2        R      340.00  5.0000   100%  1,700.00       0.00  B1, by elimination
    Carcasses     1,700.00
    Penalties         0.00
    Freight         -60.00
    Payout        1,640.00
    Paid already   -790.00
    Still due       850.00

    == Cedar: 1 head loaded, live weight 600 ==
    Carcass  Grade  Weight   Price  Share     Value  Penalties  Matched
    1        R      350.00  5.0000   100%  1,750.00       0.00  C1, by tag
    Carcasses                        1,750.00
    Penalties                            0.00
    Freight                            -60.00
    Payout                           1,690.00
    Paid already                    -1,700.00
    Still due (the farm owes this)     -10.00

    == The whole load ==
    Payout to Ash       1,840.00
    Payout to Birch     1,640.00
    Payout to Cedar     1,690.00
    Freight               180.00
    Buyer's total       5,350.00
    Still due to Ash    1,050.00
    Still due to Birch    850.00
    Still due to Cedar    -10.00

    """
}

test "agreements outrank scans and sex, and the other scans are read without them" {
  var records = records_of(
    [
      animal("A1", "Ash", :steer, 600),
      animal("B1", "Birch", :steer, 600),
      animal("C1", "Cedar", :steer, 600),
      animal("D1", "Damson", :heifer, 520),
    ],
    [
      carcass("1", :steer, 340, "B1"),
      carcass("2", :steer, 350, "A1 C1"),
      condemned(carcass("3", :steer, 330, "Z9")),
      carcass("4", :steer, 290, "D1"),
    ],
    highest_percent: 62,
    freight: 232,
    buyer_total: 4900,
  )
  records.agreed = [agreement("A1", "1"), agreement("D1", "4")]
  expect printed(records) == """
    == Ash: 1 head loaded, live weight 600 ==
    Carcass  Grade  Weight   Price  Share     Value  Penalties  Matched
    1        R      340.00  5.0000   100%  1,700.00       0.00  A1, by agreement
    Carcasses  1,700.00
    Penalties      0.00
    Freight      -60.00
    Payout     1,640.00

    == Birch: 1 head loaded, live weight 600 ==
    Carcass  Grade  Weight   Price  Share  Value  Penalties  Matched
    3        X      330.00  0.0000   100%   0.00       0.00  B1, by elimination
    Carcasses                      0.00
    Penalties                      0.00
    Freight                      -60.00
    Payout (the farm owes this)  -60.00

    == Cedar: 1 head loaded, live weight 600 ==
    Carcass  Grade  Weight   Price  Share     Value  Penalties  Matched
    2        R      350.00  5.0000   100%  1,750.00       0.00  C1, by tag
    Carcasses  1,750.00
    Penalties      0.00
    Freight      -60.00
    Payout     1,690.00

    == Damson: 1 head loaded, live weight 520 ==
    Carcass  Grade  Weight   Price  Share     Value  Penalties  Matched
    4        R      290.00  5.0000   100%  1,450.00       0.00  D1, by agreement
    Carcasses  1,450.00
    Penalties      0.00
    Freight      -52.00
    Payout     1,398.00

    == The whole load ==
    Payout to Ash     1,640.00
    Payout to Birch     -60.00
    Payout to Cedar   1,690.00
    Payout to Damson  1,398.00
    Freight             232.00
    Buyer's total     4,900.00
    Check carcass 1: scan "B1" was ignored, since the farms agreed otherwise
    Check carcass 2: scan "A1" was ignored, since the farms agreed otherwise
    Check carcass 3: scan "Z9" was ignored, since no animal was loaded with that tag

    """
}

test "animals that are known to have no carcass wait for nothing" {
  var records = records_of(
    [
      animal("A1", "Ash", :steer, 600),
      animal("B1", "Birch", :steer, 600),
      animal("C1", "Cedar", :steer, 600),
    ],
    [carcass("1", :steer, 340, "A1"), carcass("2", :steer, 380)],
    highest_percent: 62,
    freight: 180,
  )
  records.no_carcass = [Tag("a1"), Tag("C1")]
  expect printed(records, hold: true) == """
    == Ash: 1 head loaded, live weight 600 ==
    Missing: A1
    Carcasses                      0.00
    Penalties                      0.00
    Freight                      -60.00
    Payout (the farm owes this)  -60.00

    == Birch: 1 head loaded, live weight 600 ==
    Carcass  Grade  Weight   Price  Share     Value  Penalties  Matched
    1        R      340.00  5.0000   100%  1,700.00       0.00  B1, by elimination
    Carcasses  1,700.00
    Penalties      0.00
    Freight      -60.00
    Payout     1,640.00

    == Cedar: 1 head loaded, live weight 600 ==
    Missing: C1
    Carcasses                      0.00
    Penalties                      0.00
    Freight                      -60.00
    Payout (the farm owes this)  -60.00

    == The whole load ==
    Payout to Ash         -60.00
    Payout to Birch     1,640.00
    Payout to Cedar       -60.00
    Held for carcass 2  1,900.00
    Freight               180.00
    Total by the grid   3,600.00
    Check carcass 1: scan "A1" was ignored, since the farms agreed otherwise

    """
}

test "an agreement on a carcass that's too heavy is refused, even when holding" {
  var records = records_of(
    [animal("A1", "Ash", :steer, 500), animal("B1", "Birch", :steer, 600)],
    [carcass("K7", :steer, 361)],
    highest_percent: 62,
    freight: 110,
    buyer_total: 1805,
  )
  records.agreed = [agreement("A1", "K7")]
  expect refusal(records, hold: true)
    == "carcass K7 is agreed to be A1, but is too heavy to be that animal"
}

test "an animal can't both be a carcass and have none" {
  var records = records_of(
    [
      animal("A1", "Ash", :steer, 600),
      animal("B1", "Birch", :steer, 600),
      animal("C1", "Cedar", :steer, 600),
    ],
    [carcass("1", :steer, 340)],
    highest_percent: 62,
    freight: 180,
    buyer_total: 1700,
  )
  records.agreed = [agreement("B1", "1")]
  records.no_carcass = [Tag("B1")]
  expect refusal(records) == "agreed and no_carcass name the tag B1 more than once"
}
