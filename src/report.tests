import ./helpers { animal, carcass, records_of }
import ./load { Load }
import ./records { Records }

test "a missing animal is named as closely as the records allow" {
  (a, b) = (Tag("A"), Tag("B"))
  expect describe_missing(Missing { count: 1, own: [a], others: [] }) == "A"
  expect describe_missing(Missing { count: 1, own: [a, b], others: [] }) == "1 of A, B"
  expect describe_missing(Missing { count: 1, own: [a], others: [b] })
    == "1 of your A and other farms' B"
}

test "a farm with no carcass is told what it owes, and its name can't forge a line" {
  records = Records { ..records_of([animal("A", "Ash\nPayout 9", :cow, 500)], []), freight: 1200 }
  expect statement_text(settlement.settle(Load(records)).statements[0]).lines() == [
    "== Ash\u{fffd}Payout 9: 1 head loaded, live weight 500 ==",
    "Missing: A",
    "Carcasses                         0.00",
    "Penalties                         0.00",
    "Freight                      -1,200.00",
    "Payout (the farm owes this)  -1,200.00",
  ]
}

test "a held carcass's id can't forge a line" {
  records = records_of([animal("A", "Ash", :cow, 500)], [carcass("1\nPayout 9", :bull, 300)])
  text = settlement_text(settlement.settle(Load(records), may_hold: true))
  expect text.count("carcass 1\u{fffd}Payout 9") == 2
}
