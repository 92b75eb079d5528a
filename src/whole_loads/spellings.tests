// Whole loads in which a tag, an id or a name is written in more than one way.
import ../../proceeds { Records }
import ../helpers { agreement, animal, carcass, condemned, payment, printed, records_of }

// Each farm loads a steer, and each carcass could be any of them.
fn untagged(farms: [Text], ids: [Text]) -> Records {
  records_of(
    List.filled_by(farms.size, at => animal("A{at + 1}", farms[at], :steer, 600)),
    ids.map(id => carcass(id, none, 340)),
    highest_percent: 62,
    freight: 0,
  )
}

test "a control character doesn't hide a tag, or stand in for a digit that was dropped" {
  records = records_of(
    [
      animal("UK4417", "Ash", :steer, 600),
      animal("UK9902\u{1d}", "Birch", :steer, 600),
      animal("UK5550", "Cedar", :steer, 600),
      animal("UK7036", "Dale", :steer, 600),
    ],
    [
      carcass("1", none, 340, "\u{2}UK4417\u{3}"),
      carcass("2", none, 320, "UK\u{7f}9902"),
      carcass("3", none, 360, "UK555\u{3}"),
      condemned(carcass("4", none, 340)),
    ],
    highest_percent: 62,
    freight: 0,
  )
  expect printed(records) == """
    == Ash: 1 head loaded, live weight 600 ==
    Carcass  Grade  Weight   Price  Share     Value  Penalties  Matched
    1        R      340.00  5.0000   100%  1,700.00       0.00  UK4417, by tag
    Carcasses  1,700.00
    Penalties      0.00
    Freight        0.00
    Payout     1,700.00

    == Birch: 1 head loaded, live weight 600 ==
    Carcass  Grade  Weight   Price  Share     Value  Penalties  Matched
    2        R      320.00  5.0000   100%  1,600.00       0.00  UK9902, by tag
    Carcasses  1,600.00
    Penalties      0.00
    Freight        0.00
    Payout     1,600.00

    == Cedar: 1 head loaded, live weight 600 ==
    Carcass  Grade  Weight   Price  Share   Value  Penalties  Matched
    3        R      360.00  5.0000    50%  900.00       0.00  pooled, could be UK5550
    4        X      340.00  0.0000    50%    0.00       0.00  pooled, could be UK5550
    Carcasses  900.00
    Penalties    0.00
    Freight      0.00
    Payout     900.00

    == Dale: 1 head loaded, live weight 600 ==
    Carcass  Grade  Weight   Price  Share   Value  Penalties  Matched
    3        R      360.00  5.0000    50%  900.00       0.00  pooled, could be UK7036
    4        X      340.00  0.0000    50%    0.00       0.00  pooled, could be UK7036
    Carcasses  900.00
    Penalties    0.00
    Freight      0.00
    Payout     900.00

    == The whole load ==
    Payout to Ash      1,700.00
    Payout to Birch    1,600.00
    Payout to Cedar      900.00
    Payout to Dale       900.00
    Freight                0.00
    Total by the grid  5,100.00
    Check carcass 3: scan "UK555" was ignored, since no animal was loaded with that tag

    """
}

test "a control character doesn't make a second carcass or farm" {
  expect printed(untagged(["Ash", "Birch"], ["1", "1\u{0}"])) fails :repeated_carcass("1")
  expect printed(untagged(["Ash", "Ash\u{0}"], ["1", "2"])) fails :farm_spelled_twice(_, _)
}

test "a curly apostrophe doesn't make a second farm, or hide a payment" {
  expect printed(untagged(["O'Neill", "O’Neill"], ["1", "2"])) fails :farm_spelled_twice(
    "O'Neill",
    "O’Neill",
  )

  records = Records { ..untagged(["O'Neill"], ["1"]), paid: [payment("O’Neill", 1700)] }
  expect proceeds.settle(records).statements.map(one => (one.farm, one.due)) == [("O'Neill", 0)]
}

test "Turkish capitals don't make a second farm or carcass" {
  farms = each<List<Text>>(["Yıldız", "YILDIZ"], ["Şahin", "ŞAHİN"])
  expect printed(untagged(farms, ["1", "2"])) fails :farm_spelled_twice(_, _)
  expect printed(untagged(["Ash", "Birch"], ["Sıra 1", "SIRA 1"])) fails :repeated_carcass(_)
}

test "agreements and payments count in those spellings, and names are printed as they were loaded" {
  var records = records_of(
    [
      animal("A1", "O'Neill", :steer, 600),
      animal("B1", "Yıldız", :steer, 600),
      animal("C1", "Şahin", :steer, 600),
    ],
    [
      carcass("Sıra 1", none, 340, "A1"),
      carcass("Sıra 2", none, 320),
      carcass("Sıra 3", none, 360),
    ],
    highest_percent: 62,
    freight: 0,
  )
  records.agreed = [agreement("B1", "SIRA 2")]
  records.paid = [payment("O’Neill\u{0}", 1000), payment("YILDIZ", 1600), payment("ŞAHİN", 500)]
  expect printed(records) == """
    == O'Neill: 1 head loaded, live weight 600 ==
    Carcass  Grade  Weight   Price  Share     Value  Penalties  Matched
    Sıra 1   R      340.00  5.0000   100%  1,700.00       0.00  A1, by tag
    Carcasses      1,700.00
    Penalties          0.00
    Freight            0.00
    Payout         1,700.00
    Paid already  -1,000.00
    Still due        700.00

    == Yıldız: 1 head loaded, live weight 600 ==
    Carcass  Grade  Weight   Price  Share     Value  Penalties  Matched
    Sıra 2   R      320.00  5.0000   100%  1,600.00       0.00  B1, by agreement
    Carcasses      1,600.00
    Penalties          0.00
    Freight            0.00
    Payout         1,600.00
    Paid already  -1,600.00
    Still due          0.00

    == Şahin: 1 head loaded, live weight 600 ==
    Carcass  Grade  Weight   Price  Share     Value  Penalties  Matched
    Sıra 3   R      360.00  5.0000   100%  1,800.00       0.00  C1, by elimination
    Carcasses     1,800.00
    Penalties         0.00
    Freight           0.00
    Payout        1,800.00
    Paid already   -500.00
    Still due     1,300.00

    == The whole load ==
    Payout to O'Neill     1,700.00
    Payout to Yıldız      1,600.00
    Payout to Şahin       1,800.00
    Freight                   0.00
    Total by the grid     5,100.00
    Still due to O'Neill    700.00
    Still due to Yıldız       0.00
    Still due to Şahin    1,300.00

    """
}
