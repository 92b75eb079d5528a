{
  "animals": [
    {"tag": "A1", "farm": "Ash", "sex": "steer", "live_weight": 600},
    {"tag": "A2", "farm": "Ash", "sex": "steer", "live_weight": 600},
    {"tag": "B1", "farm": "Birch", "sex": "steer", "live_weight": 600},
    {"tag": "B2", "farm": "Birch", "sex": "heifer", "live_weight": 500}
  ],
  "carcasses": [
    {"id": "1", "scans": ["A1"], "sex": "steer", "weight": 350, "grade": "R"},
    {"id": "2", "sex": "steer", "weight": 340, "grade": "R"},
    {"id": "3", "sex": "steer", "weight": 320, "grade": "R",
     "penalties": [{"reason": "bruising", "amount": 30}]}
  ],
  "grid": [{"grade": "R", "price": 5}],
  "dressing": {"lowest": 50, "highest": 62},
  "freight": 230,
  "buyer_total": 5020
}
