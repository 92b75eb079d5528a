// Whole loads of which a part is held, and exactly what's printed for them.
import ../../proceeds
import ../helpers { animal, carcass, condemned, payment, penalized, printed, records_of }

test "a carcass that no animal fits is held, and farms that may be missing one are told" {
  records = records_of(
    [
      animal("A1", "Ash", :steer, 600),
      animal("B1", "Birch", :steer, 600),
      animal("C1", "Cedar", :steer, 600),
    ],
    [carcass("1", :steer, 350, "C1"), carcass("2", :steer, 340), carcass("3", :steer, 380)],
    highest_percent: 62,
    freight: 180,
    buyer_total: 5350,
  )
  expect printed(records, hold: true) == """
    == Ash: 1 head loaded, live weight 600 ==
    Carcass  Grade  Weight   Price  Share   Value  Penalties  Matched
    2        R      340.00  5.0000    50%  850.00       0.00  pooled, could be A1
    Missing: 1 of your A1 and other farms' B1
    Held: carcass 3, 1,900.00
    Carcasses  850.00
    Penalties    0.00
    Freight    -60.00
    Payout     790.00

    == Birch: 1 head loaded, live weight 600 ==
    Carcass  Grade  Weight   Price  Share   Value  Penalties  Matched
    2        R      340.00  5.0000    50%  850.00       0.00  pooled, could be B1
    Missing: 1 of your B1 and other farms' A1
    Held: carcass 3, 1,900.00
    Carcasses  850.00
    Penalties    0.00
    Freight    -60.00
    Payout     790.00

    == Cedar: 1 head loaded, live weight 600 ==
    Carcass  Grade  Weight   Price  Share     Value  Penalties  Matched
    1        R      350.00  5.0000   100%  1,750.00       0.00  C1, by tag
    Carcasses  1,750.00
    Penalties      0.00
    Freight      -60.00
    Payout     1,690.00

    == The whole load ==
    Payout to Ash         790.00
    Payout to Birch       790.00
    Payout to Cedar     1,690.00
    Held for carcass 3  1,900.00
    Freight               180.00
    Buyer's total       5,350.00

    """
}

test "three carcasses that only two animals fit are all held, and those animals wait" {
  var records = records_of(
    [
      animal("A1", "Ash", :steer, 600),
      animal("A2", "Ash", :steer, 600),
      animal("B1", "Birch", :steer, 700),
      animal("C1", "Cedar", :heifer, 520),
      animal("D1", "Damson", :steer, 600),
    ],
    [
      carcass("1", :steer, 320),
      penalized(carcass("2", :steer, 330), 35, "bruising"),
      penalized(condemned(carcass("3", :steer, 310)), 40, "disposal"),
      carcass("4", :steer, 360),
      carcass("5", :steer, 340, "D1"),
    ],
    highest_percent: 62,
    freight: 302,
    buyer_total: 6675,
  )
  records.paid = [payment("Cedar", -52)]
  expect printed(records, hold: true) == """
    == Ash: 2 head loaded, live weight 1200 ==
    Waiting: A1, A2
    Held: carcass 1, 1,600.00
    Held: carcass 2, 1,615.00
    Held: carcass 3, -40.00
    Carcasses                          0.00
    Penalties                          0.00
    Freight                         -120.00
    Payout (the farm owes this)     -120.00
    Paid already                       0.00
    Still due (the farm owes this)  -120.00

    == Birch: 1 head loaded, live weight 700 ==
    Carcass  Grade  Weight   Price  Share     Value  Penalties  Matched
    4        R      360.00  5.0000   100%  1,800.00       0.00  B1, by elimination
    Carcasses     1,800.00
    Penalties         0.00
    Freight         -70.00
    Payout        1,730.00
    Paid already      0.00
    Still due     1,730.00

    == Cedar: 1 head loaded, live weight 520 ==
    Missing: C1
    Held: carcass 1, 1,600.00
    Held: carcass 2, 1,615.00
    Held: carcass 3, -40.00
    Carcasses                      0.00
    Penalties                      0.00
    Freight                      -52.00
    Payout (the farm owes this)  -52.00
    Paid already                  52.00
    Still due                      0.00

    == Damson: 1 head loaded, live weight 600 ==
    Carcass  Grade  Weight   Price  Share     Value  Penalties  Matched
    5        R      340.00  5.0000   100%  1,700.00       0.00  D1, by tag
    Carcasses     1,700.00
    Penalties         0.00
    Freight         -60.00
    Payout        1,640.00
    Paid already      0.00
    Still due     1,640.00

    == The whole load ==
    Payout to Ash         -120.00
    Payout to Birch      1,730.00
    Payout to Cedar        -52.00
    Payout to Damson     1,640.00
    Held for carcass 1   1,600.00
    Held for carcass 2   1,615.00
    Held for carcass 3     -40.00
    Freight                302.00
    Buyer's total        6,675.00
    Still due to Ash      -120.00
    Still due to Birch   1,730.00
    Still due to Cedar       0.00
    Still due to Damson  1,640.00

    """
}

test "a stranger's carcass is held, until it's taken out of the records and the total" {
  var records = records_of(
    [animal("A1", "Ash", :steer, 600), animal("B1", "Birch", :steer, 600)],
    [
      carcass("1", none, 340, "A1"),
      carcass("2", none, 350, "B1"),
      carcass("3", none, 330, "ZZ999"),
    ],
    highest_percent: 62,
    freight: 120,
    buyer_total: 5100,
  )
  expect printed(records, hold: true) == """
    == Ash: 1 head loaded, live weight 600 ==
    Carcass  Grade  Weight   Price  Share     Value  Penalties  Matched
    1        R      340.00  5.0000   100%  1,700.00       0.00  A1, by tag
    Carcasses  1,700.00
    Penalties      0.00
    Freight      -60.00
    Payout     1,640.00

    == Birch: 1 head loaded, live weight 600 ==
    Carcass  Grade  Weight   Price  Share     Value  Penalties  Matched
    2        R      350.00  5.0000   100%  1,750.00       0.00  B1, by tag
    Carcasses  1,750.00
    Penalties      0.00
    Freight      -60.00
    Payout     1,690.00

    == The whole load ==
    Payout to Ash       1,640.00
    Payout to Birch     1,690.00
    Held for carcass 3  1,650.00
    Freight               120.00
    Buyer's total       5,100.00
    Check carcass 3: scan "ZZ999" was ignored, since no animal was loaded with that tag

    """

  records.carcasses.truncate(2)
  expect printed(records) fails :total_differs(5100, 3450)
  records.buyer_total = 3450
  expect proceeds.settle(records).statements.map(one => one.payout) == [1640, 1690]
}
