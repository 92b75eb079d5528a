{
  "animals": [
    {"tag": "A1", "farm": "Ash", "sex": "steer", "live_weight": 600},
    {"tag": "B1", "farm": "Birch", "sex": "steer", "live_weight": 600},
    {"tag": "C1", "farm": "Cedar", "sex": "steer", "live_weight": 600}
  ],
  "carcasses": [
    {"id": "1", "scans": ["C1"], "sex": "steer", "weight": 350, "grade": "R"},
    {"id": "2", "sex": "steer", "weight": 340, "grade": "R"},
    {"id": "3", "sex": "steer", "weight": 380, "grade": "R"}
  ],
  "grid": [{"grade": "R", "price": 5}],
  "dressing": {"lowest": 50, "highest": 62},
  "freight": 180,
  "buyer_total": 5350
}
