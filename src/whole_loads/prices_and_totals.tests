// How a whole load is priced, and what its total is checked against and called.
import ../../proceeds { Carcass, GridRow, Records }
import ../helpers { animal, carcass, printed, records_of, refusal }

// Two carcasses are on either side of a weight band's edge, and the third is priced by its sex.
fn banded_load() -> Records {
  var records = records_of(
    [
      animal("A1", "Ash", :steer, 600),
      animal("B1", "Birch", :steer, 600),
      animal("C1", "Cedar", :heifer, 600),
    ],
    [
      Carcass { ..carcass("1", none, 339.99, "A1"), grade: "U" },
      Carcass { ..carcass("2", none, 340, "B1"), grade: "U" },
      Carcass { ..carcass("3", :heifer, 301, "C1"), grade: "O" },
    ],
    highest_percent: 62,
    freight: 100,
    buyer_total: 4799.71,
  )
  records.grid = [
    GridRow { grade: "U", below_weight: 340, price: 5.3 },
    GridRow { grade: "U", from_weight: 340, price: 5.05 },
    GridRow { grade: "O", sex: :heifer, price: 4.255 },
    GridRow { grade: "O", sex: :cow, price: 3 },
  ]
  records
}

test "each carcass is priced by its own row of the grid, to the nearest cent" {
  expect printed(banded_load()) == """
    == Ash: 1 head loaded, live weight 600 ==
    Carcass  Grade  Weight   Price  Share     Value  Penalties  Matched
    1        U      339.99  5.3000   100%  1,801.95       0.00  A1, by tag
    Carcasses  1,801.95
    Penalties      0.00
    Freight      -33.34
    Payout     1,768.61

    == Birch: 1 head loaded, live weight 600 ==
    Carcass  Grade  Weight   Price  Share     Value  Penalties  Matched
    2        U      340.00  5.0500   100%  1,717.00       0.00  B1, by tag
    Carcasses  1,717.00
    Penalties      0.00
    Freight      -33.33
    Payout     1,683.67

    == Cedar: 1 head loaded, live weight 600 ==
    Carcass  Grade  Weight   Price  Share     Value  Penalties  Matched
    3        O      301.00  4.2550   100%  1,280.76       0.00  C1, by tag
    Carcasses  1,280.76
    Penalties      0.00
    Freight      -33.33
    Payout     1,247.43

    == The whole load ==
    Payout to Ash    1,768.61
    Payout to Birch  1,683.67
    Payout to Cedar  1,247.43
    Freight            100.00
    Buyer's total    4,799.71

    """
}

test "a total that's a cent out is refused, even when holding" {
  expect refusal(Records { ..banded_load(), buyer_total: 4799.70 }, hold: true)
    == "the buyer's total is 4799.70, but the carcasses come to 4799.71 after penalties"
}

test "a row for any sex beside a row for the carcass's own is refused" {
  var records = banded_load()
  records.grid.push(GridRow { grade: "O", price: 4 })
  expect refusal(records) == "more than one row of the grid prices carcass 3"
}

test "a total that the buyer didn't give isn't called the buyer's" {
  records = records_of(
    [
      animal("A1", "Ash", :steer, 600),
      animal("B1", "Birch", :steer, 600),
      animal("C1", "Cedar", :steer, 600),
    ],
    [
      carcass("1", :steer, 340, "A1"),
      carcass("2", :steer, 350, "A1 B1"),
      carcass("3", :steer, 330, "B1 C1"),
    ],
    highest_percent: 62,
    freight: 180,
  )
  expect printed(records) == """
    == Ash: 1 head loaded, live weight 600 ==
    Carcass  Grade  Weight   Price  Share     Value  Penalties  Matched
    1        R      340.00  5.0000   100%  1,700.00       0.00  A1, by tag
    Carcasses  1,700.00
    Penalties      0.00
    Freight      -60.00
    Payout     1,640.00

    == Birch: 1 head loaded, live weight 600 ==
    Carcass  Grade  Weight   Price  Share     Value  Penalties  Matched
    2        R      350.00  5.0000   100%  1,750.00       0.00  B1, by tag
    Carcasses  1,750.00
    Penalties      0.00
    Freight      -60.00
    Payout     1,690.00

    == Cedar: 1 head loaded, live weight 600 ==
    Carcass  Grade  Weight   Price  Share     Value  Penalties  Matched
    3        R      330.00  5.0000   100%  1,650.00       0.00  C1, by tag
    Carcasses  1,650.00
    Penalties      0.00
    Freight      -60.00
    Payout     1,590.00

    == The whole load ==
    Payout to Ash      1,640.00
    Payout to Birch    1,690.00
    Payout to Cedar    1,590.00
    Freight              180.00
    Total by the grid  5,100.00
    Check carcass 2: scan "A1" was ignored, since another scan of that animal or this carcass is at least as good
    Check carcass 3: scan "B1" was ignored, since another scan of that animal or this carcass is at least as good

    """
}
