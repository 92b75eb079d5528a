import ./helpers { animal, carcass, condemned, penalized, records_of }
import ./records { Animal, Carcass, Charge, Records }

fn settled(animals: List<Animal>, carcasses: List<Carcass>, freight: Charge = 0) -> Settlement {
  settle(Load(records_of(animals, carcasses, freight: freight)))
}

fn Settlement.payouts(self) -> List<Money> { @statements.map(statement => statement.payout) }

fn three_farms() -> List<Animal> {
  [
    animal("A", "Ash", :steer, 600),
    animal("B", "Elm", :steer, 600),
    animal("C", "Oak", :heifer, 400),
  ]
}

test "a farm gets its own carcass, less its penalties and its part of the freight" {
  settlement = settled(
    three_farms(),
    [
      carcass("1", :steer, 300, "A"),
      penalized(carcass("2", :steer, 360, "B"), 25),
      carcass("3", :heifer, 220, "C"),
    ],
    freight: 160,
  )
  elm = settlement.statements[1]
  expect (elm.farm, elm.head_loaded, elm.live_weight) == ("Elm", 1, 600)
  expect (elm.gross, elm.penalties, elm.freight) == (1800, 25, 60)
  expect settlement.payouts() == [1440, 1715, 1060]
  expect settlement.buyer_total == 4375
}

test "with no tags, the steers are pooled and the heifer isn't" {
  settlement = settled(three_farms(), [
    carcass("1", :steer, 300),
    penalized(carcass("2", :steer, 360), 25),
    carcass("3", :heifer, 220),
  ])
  expect settlement.payouts() == [1637.5, 1637.5, 1100]
}

test "a farm whose only animal is missing owes its freight" {
  settlement = settled(three_farms(), [carcass("1", :steer, 300)], freight: 160)
  expect settlement.payouts() == [690, 690, -40]
}

test "an odd cent of freight goes to the farm that rounding cost the most, or else the first" {
  (freight, shares) = each<(Charge, List<Money>)>(
    (0.01, [0.01, 0, 0]),
    (0.02, [0.01, 0.01, 0]),
    (0.03, [0.01, 0.01, 0.01]),
  )
  expect settled(three_farms(), [], freight).statements.map(one => one.freight) == shares
}

test "a penalty can be more than the carcass is worth" {
  expect settled(three_farms(), [penalized(carcass("1", :heifer, 200), 1100)]).payouts()
    == [0, 0, -100]
}

test "a condemned carcass earns nothing, and its look-alikes share that loss" {
  var records = records_of(three_farms(), [carcass("1", :steer, 300), carcass("2", :steer, 300)])
  records.carcasses[1] = penalized(condemned(records.carcasses[1]), 80)
  expect settle(Load(records)).payouts() == [710, 710, 0]
}

test "the largest amounts are divided without overflow" {
  heavy = ["Ash", "Elm"].map(farm => animal(farm, farm, :steer, 30_000_000_000_000_000))
  settlement =
    settled(heavy, [carcass("1", :steer, 16_000_000_000_000_000)], freight: 12_000_000_000_000_000)
  expect settlement.payouts() == [34_000_000_000_000_000, 34_000_000_000_000_000]
}

test "a missing animal is reported to each farm that it may belong to" {
  settlement = settled(three_farms(), [carcass("1", :steer, 300)])
  expect settlement.statements.map(statement => statement.missing) == [
    [Missing { count: 1, own: [Tag("A")], others: [Tag("B")] }],
    [Missing { count: 1, own: [Tag("B")], others: [Tag("A")] }],
    [Missing { count: 1, own: [Tag("C")], others: [] }],
  ]
}

test "an animal that's found, by tag or otherwise, isn't missing" {
  settlement = settled(three_farms(), [carcass("1", :steer, 300, "A"), carcass("2", :heifer, 220)])
  expect settlement.statements.map(statement => statement.missing.size) == [0, 1, 0]
}

// Two carcasses that only the heifer fits, and one for the two steers.
fn held_load() -> Records {
  records_of(three_farms(), [
    carcass("1", :steer, 300),
    carcass("2", :heifer, 200),
    penalized(carcass("3", :heifer, 220), 1110),
  ])
}

test "carcasses that too few animals fit are all held, and those animals wait" {
  expect settle(Load(held_load())) fails :unexplained(["2", "3"], _)

  settlement = settle(Load(Records { ..held_load(), freight: 160 }), may_hold: true)
  expect settlement.held
    == [Held { carcass: "2", amount: 1000 }, Held { carcass: "3", amount: -10 }]
  expect settlement.payouts() == [690, 690, -40]
  expect settlement.statements.map(one => (one.waiting, one.missing.size))
    == [([], 1), ([], 1), ([Tag("C")], 0)]
  expect settlement.statements.all(one => one.held == settlement.held)
}

test "a farm isn't shown what's held if its animals are found, or known to have no carcass" {
  settlement = settle(Load(Records { ..held_load(), no_carcass: [Tag("A")] }), may_hold: true)
  expect settlement.statements.map(one => one.held.size) == [0, 0, 2]
}

test "a settlement is read back with its held amounts, and refused if it lacks one" {
  settlement = settle(Load(held_load()), may_hold: true)
  saved = json.encode(settlement)
  expect json.decode<Settlement>(saved) == settlement
  expect json.try_decode<Settlement>(saved.replace(`"carcass":"3"`, `"carcass":"4"`)) is none
}

test "a settlement that was saved with no total_stated is read as unchecked" {
  saved = `{"buyer_total": 0, "freight": 0, "statements": [], "doubts": []}`
  expect not json.decode<Settlement>(saved).total_stated
}

test "a settlement that was saved with no balances has each payout still due" {
  statement = """
    \{"farm": "Ash", "head_loaded": 1, "live_weight": 600, "credits": [], "missing": [],
     "gross": 0, "penalties": 0, "freight": 40, "payout": -40}
    """
  saved = `{"buyer_total": 0, "freight": 40, "doubts": [], "statements": [` + statement + "]}"
  [ash] = json.decode<Settlement>(saved).statements else panic("there's one statement")
  expect (ash.paid, ash.due, ash.lists_payments) == (0, -40, false)
}

test "a tag with an accent or an unseen character still keeps its animal out of the pool" {
  (loaded, scanned) = each(("RØD7", "rød7"), ("É7", "E\u{301}7"), ("UK101", "\u{feff}UK101"))
  settlement = settled(
    [animal(loaded, "Ash", :steer, 600), animal("B", "Elm", :steer, 600)],
    [carcass("1", :steer, 360, scanned), carcass("2", :steer, 300)],
  )
  expect settlement.payouts() == [1800, 1500]
}
