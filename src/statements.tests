// Whole loads, and exactly what's printed for them.
import json
import ./helpers { animal, carcass, condemned, printed, records_of }
import ./load { Load }
import ./settlement { settle }

test "a carcass that outweighs its scanned animal goes to the one that fits" {
  records = records_of(
    [animal("A1", "Ash", :steer, 400), animal("B1", "Birch", :steer, 800)],
    [carcass("1", :steer, 450, "A1")],
    highest_percent: 62,
    freight: 120,
    buyer_total: 2250,
  )
  expect printed(records) == """
    == Ash: 1 head loaded, live weight 400 ==
    Missing: A1
    Carcasses                      0.00
    Penalties                      0.00
    Freight                      -40.00
    Payout (the farm owes this)  -40.00

    == Birch: 1 head loaded, live weight 800 ==
    Carcass  Grade  Weight   Price  Share     Value  Penalties  Matched
    1        R      450.00  5.0000   100%  2,250.00       0.00  B1, by elimination
    Carcasses  2,250.00
    Penalties      0.00
    Freight      -80.00
    Payout     2,170.00

    == The whole load ==
    Payout to Ash      -40.00
    Payout to Birch  2,170.00
    Freight            120.00
    Buyer's total    2,250.00
    Check carcass 1: scan "A1" was ignored, since the carcass is too heavy to be that animal

    """
}

test "a tag is believed up to 10 points over the range, and on any light carcass" {
  records = records_of(
    [
      animal("A1", "Ash", :steer, 500),
      animal("A2", "Ash", :steer, 600),
      animal("B1", "Birch", :steer, 500),
      animal("C1", "Cedar", :steer, 620),
    ],
    [
      carcass("1", :steer, 360, "A1"),
      carcass("2", :steer, 360.01, "B1"),
      carcass("3", :steer, 200, "A2"),
    ],
    highest_percent: 62,
    freight: 222,
    buyer_total: 4600.05,
  )
  expect printed(records) == """
    == Ash: 2 head loaded, live weight 1100 ==
    Carcass  Grade  Weight   Price  Share     Value  Penalties  Matched
    1        R      360.00  5.0000   100%  1,800.00       0.00  A1, by tag
    3        R      200.00  5.0000   100%  1,000.00       0.00  A2, by tag
    Carcasses  2,800.00
    Penalties      0.00
    Freight     -110.00
    Payout     2,690.00

    == Birch: 1 head loaded, live weight 500 ==
    Missing: B1
    Carcasses                      0.00
    Penalties                      0.00
    Freight                      -50.00
    Payout (the farm owes this)  -50.00

    == Cedar: 1 head loaded, live weight 620 ==
    Carcass  Grade  Weight   Price  Share     Value  Penalties  Matched
    2        R      360.01  5.0000   100%  1,800.05       0.00  C1, by elimination
    Carcasses  1,800.05
    Penalties      0.00
    Freight      -62.00
    Payout     1,738.05

    == The whole load ==
    Payout to Ash    2,690.00
    Payout to Birch    -50.00
    Payout to Cedar  1,738.05
    Freight            222.00
    Buyer's total    4,600.05
    Check carcass 1: scan "A1" was accepted, though the weight or class doesn't fit that animal
    Check carcass 2: scan "B1" was ignored, since the carcass is too heavy to be that animal
    Check carcass 3: scan "A2" was accepted, though the weight or class doesn't fit that animal

    """
}

test "a scan that's too heavy disputes no other, and the opposite sex is named first" {
  records = records_of(
    [
      animal("A1", "Ash", :steer, 400),
      animal("A2", "Ash", :heifer, 400),
      animal("B1", "Birch", :steer, 700),
    ],
    [carcass("1", :steer, 450, "A1 A2 B1")],
    highest_percent: 62,
    freight: 150,
    buyer_total: 2250,
  )
  expect printed(records) == """
    == Ash: 2 head loaded, live weight 800 ==
    Missing: A1
    Missing: A2
    Carcasses                      0.00
    Penalties                      0.00
    Freight                      -80.00
    Payout (the farm owes this)  -80.00

    == Birch: 1 head loaded, live weight 700 ==
    Carcass  Grade  Weight   Price  Share     Value  Penalties  Matched
    1        R      450.00  5.0000   100%  2,250.00       0.00  B1, by tag
    Carcasses  2,250.00
    Penalties      0.00
    Freight      -70.00
    Payout     2,180.00

    == The whole load ==
    Payout to Ash      -80.00
    Payout to Birch  2,180.00
    Freight            150.00
    Buyer's total    2,250.00
    Check carcass 1: scan "A1" was ignored, since the carcass is too heavy to be that animal
    Check carcass 1: scan "A2" was ignored, since that animal is of the opposite sex
    Check carcass 1: scan "B1" was accepted, though the weight or class doesn't fit that animal

    """
}

test "a carcass that's too heavy for every animal is refused, whatever its tag" {
  records = records_of(
    [animal("A1", "Ash", :steer, 400)],
    [carcass("1", :steer, 450, "A1")],
    highest_percent: 62,
    freight: 40,
    buyer_total: 2250,
  )
  expect printed(records) fails :unexplained(["1"], [])
}

test "animals whose tied scans can be read only one way don't share a stranger's loss" {
  records = records_of(
    [
      animal("A1", "Ash", :steer, 600),
      animal("B1", "Birch", :steer, 600),
      animal("C1", "Cedar", :steer, 600),
    ],
    [
      carcass("1", :steer, 340, "A1"),
      carcass("2", :steer, 350, "A1 B1"),
      condemned(carcass("3", :steer, 330)),
    ],
    highest_percent: 62,
    freight: 180,
    buyer_total: 3450,
  )
  expect printed(records) == """
    == Ash: 1 head loaded, live weight 600 ==
    Carcass  Grade  Weight   Price  Share     Value  Penalties  Matched
    1        R      340.00  5.0000   100%  1,700.00       0.00  A1, by tag
    Carcasses  1,700.00
    Penalties      0.00
    Freight      -60.00
    Payout     1,640.00

    == Birch: 1 head loaded, live weight 600 ==
    Carcass  Grade  Weight   Price  Share     Value  Penalties  Matched
    2        R      350.00  5.0000   100%  1,750.00       0.00  B1, by tag
    Carcasses  1,750.00
    Penalties      0.00
    Freight      -60.00
    Payout     1,690.00

    == Cedar: 1 head loaded, live weight 600 ==
    Carcass  Grade  Weight   Price  Share  Value  Penalties  Matched
    3        X      330.00  0.0000   100%   0.00       0.00  C1, by elimination
    Carcasses                      0.00
    Penalties                      0.00
    Freight                      -60.00
    Payout (the farm owes this)  -60.00

    == The whole load ==
    Payout to Ash    1,640.00
    Payout to Birch  1,690.00
    Payout to Cedar    -60.00
    Freight            180.00
    Buyer's total    3,450.00
    Check carcass 2: scan "A1" was ignored, since another scan of that animal or this carcass is at least as good

    """
}

test "scans that can be read two ways, or that leave a carcass over, are still pooled" {
  records = records_of(
    [
      animal("A1", "Ash", :steer, 600),
      animal("B1", "Birch", :steer, 600),
      animal("C1", "Cedar", :steer, 600),
      animal("D1", "Damson", :steer, 600),
    ],
    [
      carcass("1", :steer, 340, "A1 B1"),
      carcass("2", :steer, 350, "A1 B1"),
      carcass("3", :steer, 330, "C1"),
      condemned(carcass("4", :steer, 320, "C1")),
    ],
    highest_percent: 62,
    freight: 240,
    buyer_total: 5100,
  )
  expect printed(records) == """
    == Ash: 1 head loaded, live weight 600 ==
    Carcass  Grade  Weight   Price  Share   Value  Penalties  Matched
    1        R      340.00  5.0000    25%  425.00       0.00  pooled, could be A1
    2        R      350.00  5.0000    25%  437.50       0.00  pooled, could be A1
    3        R      330.00  5.0000    25%  412.50       0.00  pooled, could be A1
    4        X      320.00  0.0000    25%    0.00       0.00  pooled, could be A1
    Carcasses  1,275.00
    Penalties      0.00
    Freight      -60.00
    Payout     1,215.00

    == Birch: 1 head loaded, live weight 600 ==
    Carcass  Grade  Weight   Price  Share   Value  Penalties  Matched
    1        R      340.00  5.0000    25%  425.00       0.00  pooled, could be B1
    2        R      350.00  5.0000    25%  437.50       0.00  pooled, could be B1
    3        R      330.00  5.0000    25%  412.50       0.00  pooled, could be B1
    4        X      320.00  0.0000    25%    0.00       0.00  pooled, could be B1
    Carcasses  1,275.00
    Penalties      0.00
    Freight      -60.00
    Payout     1,215.00

    == Cedar: 1 head loaded, live weight 600 ==
    Carcass  Grade  Weight   Price  Share   Value  Penalties  Matched
    1        R      340.00  5.0000    25%  425.00       0.00  pooled, could be C1
    2        R      350.00  5.0000    25%  437.50       0.00  pooled, could be C1
    3        R      330.00  5.0000    25%  412.50       0.00  pooled, could be C1
    4        X      320.00  0.0000    25%    0.00       0.00  pooled, could be C1
    Carcasses  1,275.00
    Penalties      0.00
    Freight      -60.00
    Payout     1,215.00

    == Damson: 1 head loaded, live weight 600 ==
    Carcass  Grade  Weight   Price  Share   Value  Penalties  Matched
    1        R      340.00  5.0000    25%  425.00       0.00  pooled, could be D1
    2        R      350.00  5.0000    25%  437.50       0.00  pooled, could be D1
    3        R      330.00  5.0000    25%  412.50       0.00  pooled, could be D1
    4        X      320.00  0.0000    25%    0.00       0.00  pooled, could be D1
    Carcasses  1,275.00
    Penalties      0.00
    Freight      -60.00
    Payout     1,215.00

    == The whole load ==
    Payout to Ash     1,215.00
    Payout to Birch   1,215.00
    Payout to Cedar   1,215.00
    Payout to Damson  1,215.00
    Freight             240.00
    Buyer's total     5,100.00
    Check carcass 1: scan "A1" was ignored, since another scan of that animal or this carcass is at least as good
    Check carcass 1: scan "B1" was ignored, since another scan of that animal or this carcass is at least as good
    Check carcass 2: scan "A1" was ignored, since another scan of that animal or this carcass is at least as good
    Check carcass 2: scan "B1" was ignored, since another scan of that animal or this carcass is at least as good
    Check carcass 3: scan "C1" was ignored, since another scan of that animal or this carcass is at least as good
    Check carcass 4: scan "C1" was ignored, since another scan of that animal or this carcass is at least as good

    """
}

test "a total that the buyer didn't give isn't called the buyer's" {
  records = records_of(
    [
      animal("A1", "Ash", :steer, 600),
      animal("B1", "Birch", :steer, 600),
      animal("C1", "Cedar", :steer, 600),
    ],
    [
      carcass("1", :steer, 340, "A1"),
      carcass("2", :steer, 350, "A1 B1"),
      carcass("3", :steer, 330, "B1 C1"),
    ],
    highest_percent: 62,
    freight: 180,
  )
  expect printed(records) == """
    == Ash: 1 head loaded, live weight 600 ==
    Carcass  Grade  Weight   Price  Share     Value  Penalties  Matched
    1        R      340.00  5.0000   100%  1,700.00       0.00  A1, by tag
    Carcasses  1,700.00
    Penalties      0.00
    Freight      -60.00
    Payout     1,640.00

    == Birch: 1 head loaded, live weight 600 ==
    Carcass  Grade  Weight   Price  Share     Value  Penalties  Matched
    2        R      350.00  5.0000   100%  1,750.00       0.00  B1, by tag
    Carcasses  1,750.00
    Penalties      0.00
    Freight      -60.00
    Payout     1,690.00

    == Cedar: 1 head loaded, live weight 600 ==
    Carcass  Grade  Weight   Price  Share     Value  Penalties  Matched
    3        R      330.00  5.0000   100%  1,650.00       0.00  C1, by tag
    Carcasses  1,650.00
    Penalties      0.00
    Freight      -60.00
    Payout     1,590.00

    == The whole load ==
    Payout to Ash      1,640.00
    Payout to Birch    1,690.00
    Payout to Cedar    1,590.00
    Freight              180.00
    Total by the grid  5,100.00
    Check carcass 2: scan "A1" was ignored, since another scan of that animal or this carcass is at least as good
    Check carcass 3: scan "B1" was ignored, since another scan of that animal or this carcass is at least as good

    """
}

test "the JSON says that a total wasn't stated, and that a carcass was too heavy" {
  records = records_of(
    [animal("A1", "Ash", :steer, 400), animal("B1", "Birch", :steer, 800)],
    [carcass("1", :steer, 450, "A1")],
    highest_percent: 62,
    freight: 120,
  )
  expect json.pretty(json.encode(settle(Load(records)))) == """
    \{
      "buyer_total": 2250.00,
      "total_stated": false,
      "freight": 120.00,
      "held": [],
      "statements": [
        \{
          "farm": "Ash",
          "head_loaded": 1,
          "live_weight": 400.00,
          "credits": [],
          "missing": [
            \{
              "count": 1,
              "own": [
                "A1"
              ],
              "others": []
            }
          ],
          "gross": 0.00,
          "penalties": 0.00,
          "freight": 40.00,
          "payout": -40.00,
          "waiting": [],
          "held": [],
          "paid": 0.00,
          "due": -40.00
        },
        \{
          "farm": "Birch",
          "head_loaded": 1,
          "live_weight": 800.00,
          "credits": [
            \{
              "whole": \{
                "carcass": \{
                  "id": "1",
                  "scans": [
                    "A1"
                  ],
                  "sex": "steer",
                  "weight": 450.00,
                  "grade": "R",
                  "penalties": []
                },
                "price": 5.0000,
                "gross": 2250.00,
                "penalties": 0.00
              },
              "basis": "elimination",
              "animals": [
                "B1"
              ],
              "percent": 100.00,
              "gross": 2250.00,
              "penalties": 0.00
            }
          ],
          "missing": [],
          "gross": 2250.00,
          "penalties": 0.00,
          "freight": 80.00,
          "payout": 2170.00,
          "waiting": [],
          "held": [],
          "paid": 0.00,
          "due": 2170.00
        }
      ],
      "doubts": [
        \{
          "carcass": "1",
          "scanned": "A1",
          "reason": "too_heavy"
        }
      ]
    }
    """
}
