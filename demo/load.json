{
  "animals": [
    {"tag": "A101", "farm": "Ashgrove", "sex": "steer", "live_weight": 620},
    {"tag": "A102", "farm": "Ashgrove", "sex": "steer", "live_weight": 600},
    {"tag": "A103", "farm": "Ashgrove", "sex": "heifer", "live_weight": 520},
    {"tag": "B201", "farm": "Brook End", "sex": "steer", "live_weight": 610},
    {"tag": "B202", "farm": "Brook End", "sex": "cow", "live_weight": 680},
    {"tag": "C301", "farm": "Cold Hill", "sex": "steer", "live_weight": 760},
    {"tag": "C302", "farm": "Cold Hill", "sex": "heifer", "live_weight": 540}
  ],
  "carcasses": [
    {"id": "1", "scans": ["A101"], "sex": "steer", "weight": 352.5, "grade": "R"},
    {"id": "2", "sex": "steer", "weight": 341, "grade": "R"},
    {"id": "3", "scans": ["B2O1"], "sex": "steer", "weight": 348, "grade": "U",
     "penalties": [{"reason": "bruising", "amount": 35}]},
    {"id": "4", "sex": "steer", "weight": 441, "grade": "U"},
    {"id": "5", "scans": ["c 302"], "sex": "heifer", "weight": 296, "grade": "R"},
    {"id": "6", "scans": ["B202"], "sex": "cow", "weight": 334, "grade": "O"}
  ],
  "grid": [
    {"grade": "U", "below_weight": 420, "price": 5.30},
    {"grade": "U", "from_weight": 420, "price": 5.05},
    {"grade": "R", "price": 5.12},
    {"grade": "O", "sex": "cow", "price": 3.90}
  ],
  "dressing": {"lowest": 48, "highest": 62},
  "freight": 480,
  "buyer_total": 10405.29
}
