// How a whole load is priced, and what its total is checked against and called.
import ../helpers { animal, carcass, printed, records_of }

test "a total that the buyer didn't give isn't called the buyer's" {
  records = records_of(
    [
      animal("A1", "Ash", :steer, 600),
      animal("B1", "Birch", :steer, 600),
      animal("C1", "Cedar", :steer, 600),
    ],
    [
      carcass("1", :steer, 340, "A1"),
      carcass("2", :steer, 350, "A1 B1"),
      carcass("3", :steer, 330, "B1 C1"),
    ],
    highest_percent: 62,
    freight: 180,
  )
  expect printed(records) == """
    == Ash: 1 head loaded, live weight 600 ==
    Carcass  Grade  Weight   Price  Share     Value  Penalties  Matched
    1        R      340.00  5.0000   100%  1,700.00       0.00  A1, by tag
    Carcasses  1,700.00
    Penalties      0.00
    Freight      -60.00
    Payout     1,640.00

    == Birch: 1 head loaded, live weight 600 ==
    Carcass  Grade  Weight   Price  Share     Value  Penalties  Matched
    2        R      350.00  5.0000   100%  1,750.00       0.00  B1, by tag
    Carcasses  1,750.00
    Penalties      0.00
    Freight      -60.00
    Payout     1,690.00

    == Cedar: 1 head loaded, live weight 600 ==
    Carcass  Grade  Weight   Price  Share     Value  Penalties  Matched
    3        R      330.00  5.0000   100%  1,650.00       0.00  C1, by tag
    Carcasses  1,650.00
    Penalties      0.00
    Freight      -60.00
    Payout     1,590.00

    == The whole load ==
    Payout to Ash      1,640.00
    Payout to Birch    1,690.00
    Payout to Cedar    1,590.00
    Freight              180.00
    Total by the grid  5,100.00
    Check carcass 2: scan "A1" was ignored, since another scan of that animal or this carcass is at least as good
    Check carcass 3: scan "B1" was ignored, since another scan of that animal or this carcass is at least as good

    """
}
