// Exactly what the JSON says of a whole load.
import json
import ../../proceeds { Settlement }
import ../helpers { agreement, animal, carcass, payment, records_of }

test "the JSON says that a total wasn't stated, and that a carcass was too heavy" {
  records = records_of(
    [animal("A1", "Ash", :steer, 400), animal("B1", "Birch", :steer, 800)],
    [carcass("1", :steer, 450, "A1")],
    highest_percent: 62,
    freight: 120,
  )
  expect json.pretty(json.encode(proceeds.settle(records))) == """
    \{
      "buyer_total": 2250.00,
      "total_stated": false,
      "freight": 120.00,
      "held": [],
      "statements": [
        \{
          "farm": "Ash",
          "head_loaded": 1,
          "live_weight": 400.00,
          "credits": [],
          "missing": [
            \{
              "count": 1,
              "own": [
                "A1"
              ],
              "others": []
            }
          ],
          "gross": 0.00,
          "penalties": 0.00,
          "freight": 40.00,
          "payout": -40.00,
          "waiting": [],
          "held": [],
          "paid": 0.00,
          "due": -40.00
        },
        \{
          "farm": "Birch",
          "head_loaded": 1,
          "live_weight": 800.00,
          "credits": [
            \{
              "whole": \{
                "carcass": \{
                  "id": "1",
                  "scans": [
                    "A1"
                  ],
                  "sex": "steer",
                  "weight": 450.00,
                  "grade": "R",
                  "penalties": []
                },
                "price": 5.0000,
                "gross": 2250.00,
                "penalties": 0.00
              },
              "basis": "elimination",
              "animals": [
                "B1"
              ],
              "percent": 100.00,
              "gross": 2250.00,
              "penalties": 0.00
            }
          ],
          "missing": [],
          "gross": 2250.00,
          "penalties": 0.00,
          "freight": 80.00,
          "payout": 2170.00,
          "waiting": [],
          "held": [],
          "paid": 0.00,
          "due": 2170.00
        }
      ],
      "doubts": [
        \{
          "carcass": "1",
          "scanned": "A1",
          "reason": "too_heavy"
        }
      ]
    }
    """
}

test "the JSON has what's held, waiting, paid and due" {
  var records = records_of(
    [animal("A1", "Ash", :steer, 600), animal("B1", "Birch", :steer, 600)],
    [carcass("1", :steer, 340, "B1"), carcass("2", :steer, 330), carcass("3", :steer, 350)],
    highest_percent: 62,
    freight: 120,
    buyer_total: 5100,
  )
  records.agreed = [agreement("A1", "1")]
  records.paid = [payment("Ash", 1000)]
  expect json.pretty(json.encode(proceeds.settle(records, hold: true))) == """
    \{
      "buyer_total": 5100.00,
      "total_stated": true,
      "freight": 120.00,
      "held": [
        \{
          "carcass": "2",
          "amount": 1650.00
        },
        \{
          "carcass": "3",
          "amount": 1750.00
        }
      ],
      "statements": [
        \{
          "farm": "Ash",
          "head_loaded": 1,
          "live_weight": 600.00,
          "credits": [
            \{
              "whole": \{
                "carcass": \{
                  "id": "1",
                  "scans": [
                    "B1"
                  ],
                  "sex": "steer",
                  "weight": 340.00,
                  "grade": "R",
                  "penalties": []
                },
                "price": 5.0000,
                "gross": 1700.00,
                "penalties": 0.00
              },
              "basis": "agreed",
              "animals": [
                "A1"
              ],
              "percent": 100.00,
              "gross": 1700.00,
              "penalties": 0.00
            }
          ],
          "missing": [],
          "gross": 1700.00,
          "penalties": 0.00,
          "freight": 60.00,
          "payout": 1640.00,
          "waiting": [],
          "held": [],
          "paid": 1000.00,
          "due": 640.00
        },
        \{
          "farm": "Birch",
          "head_loaded": 1,
          "live_weight": 600.00,
          "credits": [],
          "missing": [],
          "gross": 0.00,
          "penalties": 0.00,
          "freight": 60.00,
          "payout": -60.00,
          "waiting": [
            "B1"
          ],
          "held": [
            "2",
            "3"
          ],
          "paid": 0.00,
          "due": -60.00
        }
      ],
      "doubts": [
        \{
          "carcass": "1",
          "scanned": "B1",
          "reason": "overruled"
        }
      ]
    }
    """
}

test "the JSON gives `corrected` as the basis and the reason, and the scan as it was read" {
  records = records_of(
    [animal("UK4417", "Ash", :steer, 600), animal("UK5290", "Birch", :steer, 600)],
    [carcass("1", :steer, 360, "UK4477"), carcass("2", :steer, 340)],
    highest_percent: 62,
    freight: 120,
  )
  settled = proceeds.settle(records)
  expect json.decode<Settlement>(json.encode(settled)) == settled
  expect json.pretty(json.encode(settled)) == """
    \{
      "buyer_total": 3500.00,
      "total_stated": false,
      "freight": 120.00,
      "held": [],
      "statements": [
        \{
          "farm": "Ash",
          "head_loaded": 1,
          "live_weight": 600.00,
          "credits": [
            \{
              "whole": \{
                "carcass": \{
                  "id": "1",
                  "scans": [
                    "UK4477"
                  ],
                  "sex": "steer",
                  "weight": 360.00,
                  "grade": "R",
                  "penalties": []
                },
                "price": 5.0000,
                "gross": 1800.00,
                "penalties": 0.00
              },
              "basis": "corrected",
              "animals": [
                "UK4417"
              ],
              "percent": 100.00,
              "gross": 1800.00,
              "penalties": 0.00
            }
          ],
          "missing": [],
          "gross": 1800.00,
          "penalties": 0.00,
          "freight": 60.00,
          "payout": 1740.00,
          "waiting": [],
          "held": [],
          "paid": 0.00,
          "due": 1740.00
        },
        \{
          "farm": "Birch",
          "head_loaded": 1,
          "live_weight": 600.00,
          "credits": [
            \{
              "whole": \{
                "carcass": \{
                  "id": "2",
                  "scans": [],
                  "sex": "steer",
                  "weight": 340.00,
                  "grade": "R",
                  "penalties": []
                },
                "price": 5.0000,
                "gross": 1700.00,
                "penalties": 0.00
              },
              "basis": "elimination",
              "animals": [
                "UK5290"
              ],
              "percent": 100.00,
              "gross": 1700.00,
              "penalties": 0.00
            }
          ],
          "missing": [],
          "gross": 1700.00,
          "penalties": 0.00,
          "freight": 60.00,
          "payout": 1640.00,
          "waiting": [],
          "held": [],
          "paid": 0.00,
          "due": 1640.00
        }
      ],
      "doubts": [
        \{
          "carcass": "1",
          "scanned": "UK4477",
          "reason": "corrected"
        }
      ]
    }
    """
}
