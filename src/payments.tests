import random
import ./helpers { animal, carcass, payment, records_of }
import ./load { Load }
import ./records { Records }
import ./report
import ./settlement { Settlement, settle }
import ./typing

// Ash's payout is 1,500 and Elm's is 0.
fn settled_after(paid: List<Payment>) -> Settlement {
  animals = [animal("A", "Ash", :steer, 600), animal("B", "Elm", :steer, 600)]
  settle(Load(Records { ..records_of(animals, [carcass("1", :steer, 300, "A")]), paid }))
}

test "a farm's payments add up, and come off what's due but not off its payout" {
  settled = settled_after([payment("Ash", 1000), payment("Elm", -20), payment("ash ", 600.01)])
  expect settled.statements.map(one => (one.payout, one.paid, one.due))
    == [(1500, 1600.01, -100.01), (0, -20, 20)]
}

test "a payment to an unknown farm is refused by name" {
  expect settled_after([payment("Ash", 1), payment("A sh", 0)]) fails :unknown_farm("A sh")
}

test "a payment finds its farm however the name is typed" (seed: u64) {
  var rng = random.new(seed)
  name = List.filled_by(1 + rng.below(2), _ => typing.word(edit rng))
  farms: List<Text> = ["Elm", typing.typed(edit rng, name)]
  expect add_up([payment(typing.typed(edit rng, name), 5)], farms) == [0, 5]
}

test "payments are refused if a balance would overflow, but not if they cancel out" {
  most = Money.units(Int.max_value())
  expect settled_after([payment("Ash", most), payment("Ash", most)]) fails :too_large
  expect settled_after([payment("Ash", -most)]) fails :too_large
  expect settled_after([payment("Elm", Money.units(Int.min_value()))]) fails :too_large

  settled = settled_after([most, most, -most, -most].map(amount => payment("Ash", amount)))
  expect settled.statements[0].due == 1500
}

test "every farm is shown its balance if any payment is listed, even one of nothing" {
  expect not report.settlement_text(settled_after([])).contains("Still due")

  settled = settled_after([payment("Ash", 0)])
  expect report.statement_text(settled.statements[1])
    .ends_with("Payout        0.00\nPaid already  0.00\nStill due     0.00\n")
  expect report.settlement_text(settled)
    .ends_with("Still due to Ash   1,500.00\nStill due to Elm       0.00\n")
}

test "a farm that was paid too much is told that it owes" {
  expect report.statement_text(settled_after([payment("Ash", 1510)]).statements[0])
      .lines()
      .last_items(2)
    == ["Paid already                    -1,510.00", "Still due (the farm owes this)     -10.00"]
}
