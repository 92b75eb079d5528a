// Whole loads with a misread tag, and exactly what's printed for them.
import ../../proceeds { Tag }
import ../helpers { agreement, animal, carcass, condemned, penalized, printed, records_of }

test "a misread tag is corrected, and the rest of the load is pooled without its animal" {
  records = records_of(
    [
      animal("UK4417", "Ash", :steer, 600),
      animal("UK5290", "Birch", :steer, 600),
      animal("UK6835", "Cedar", :steer, 600),
    ],
    [
      penalized(carcass("1", :steer, 360, "UK4477"), 30),
      carcass("2", :steer, 340),
      carcass("3", :steer, 320),
    ],
    highest_percent: 62,
    freight: 180,
  )
  expect printed(records) == """
    == Ash: 1 head loaded, live weight 600 ==
    Carcass  Grade  Weight   Price  Share     Value  Penalties  Matched
    1        R      360.00  5.0000   100%  1,800.00      30.00  UK4417, by corrected tag
    Penalty on carcass 1: bruising, 30.00 in all
    Carcasses  1,800.00
    Penalties    -30.00
    Freight      -60.00
    Payout     1,710.00

    == Birch: 1 head loaded, live weight 600 ==
    Carcass  Grade  Weight   Price  Share   Value  Penalties  Matched
    2        R      340.00  5.0000    50%  850.00       0.00  pooled, could be UK5290
    3        R      320.00  5.0000    50%  800.00       0.00  pooled, could be UK5290
    Carcasses  1,650.00
    Penalties      0.00
    Freight      -60.00
    Payout     1,590.00

    == Cedar: 1 head loaded, live weight 600 ==
    Carcass  Grade  Weight   Price  Share   Value  Penalties  Matched
    2        R      340.00  5.0000    50%  850.00       0.00  pooled, could be UK6835
    3        R      320.00  5.0000    50%  800.00       0.00  pooled, could be UK6835
    Carcasses  1,650.00
    Penalties      0.00
    Freight      -60.00
    Payout     1,590.00

    == The whole load ==
    Payout to Ash      1,710.00
    Payout to Birch    1,590.00
    Payout to Cedar    1,590.00
    Freight              180.00
    Total by the grid  5,070.00
    Check carcass 1: scan "UK4477" was accepted, though one character was misread

    """
}

test "a repeated scan counts once, an accented letter is one character, and both ends of the range fit" {
  var records = records_of(
    [
      animal("UK4417", "Ash", :steer, 600),
      animal("UK5290", "Birch", :steer, 600),
      animal("UK6835", "Cedar", :steer, 600),
    ],
    [carcass("1", :steer, 372), carcass("2", :steer, 300, "UK529Ö"), carcass("3", :steer, 320)],
    highest_percent: 62,
    freight: 180,
  )
  records.carcasses[0].scans = [Tag("uk 44i7"), Tag("UK44I7")]
  expect printed(records) == """
    == Ash: 1 head loaded, live weight 600 ==
    Carcass  Grade  Weight   Price  Share     Value  Penalties  Matched
    1        R      372.00  5.0000   100%  1,860.00       0.00  UK4417, by corrected tag
    Carcasses  1,860.00
    Penalties      0.00
    Freight      -60.00
    Payout     1,800.00

    == Birch: 1 head loaded, live weight 600 ==
    Carcass  Grade  Weight   Price  Share     Value  Penalties  Matched
    2        R      300.00  5.0000   100%  1,500.00       0.00  UK5290, by corrected tag
    Carcasses  1,500.00
    Penalties      0.00
    Freight      -60.00
    Payout     1,440.00

    == Cedar: 1 head loaded, live weight 600 ==
    Carcass  Grade  Weight   Price  Share     Value  Penalties  Matched
    3        R      320.00  5.0000   100%  1,600.00       0.00  UK6835, by elimination
    Carcasses  1,600.00
    Penalties      0.00
    Freight      -60.00
    Payout     1,540.00

    == The whole load ==
    Payout to Ash      1,800.00
    Payout to Birch    1,440.00
    Payout to Cedar    1,540.00
    Freight              180.00
    Total by the grid  4,960.00
    Check carcass 1: scan "UK44I7" was accepted, though one character was misread
    Check carcass 2: scan "UK529Ö" was accepted, though one character was misread

    """
}

test "a scan that's one off from two animals that fit is ignored" {
  records = records_of(
    [animal("UK4417", "Ash", :steer, 600), animal("UK4418", "Birch", :steer, 600)],
    [carcass("1", :steer, 360, "UK4419"), carcass("2", :steer, 340)],
    highest_percent: 62,
    freight: 120,
  )
  expect printed(records) == """
    == Ash: 1 head loaded, live weight 600 ==
    Carcass  Grade  Weight   Price  Share   Value  Penalties  Matched
    1        R      360.00  5.0000    50%  900.00       0.00  pooled, could be UK4417
    2        R      340.00  5.0000    50%  850.00       0.00  pooled, could be UK4417
    Carcasses  1,750.00
    Penalties      0.00
    Freight      -60.00
    Payout     1,690.00

    == Birch: 1 head loaded, live weight 600 ==
    Carcass  Grade  Weight   Price  Share   Value  Penalties  Matched
    1        R      360.00  5.0000    50%  900.00       0.00  pooled, could be UK4418
    2        R      340.00  5.0000    50%  850.00       0.00  pooled, could be UK4418
    Carcasses  1,750.00
    Penalties      0.00
    Freight      -60.00
    Payout     1,690.00

    == The whole load ==
    Payout to Ash      1,690.00
    Payout to Birch    1,690.00
    Freight              120.00
    Total by the grid  3,500.00
    Check carcass 1: scan "UK4419" was ignored, since no animal was loaded with that tag

    """
}

test "an animal of another sex doesn't stand in the way of a correction" {
  records = records_of(
    [
      animal("UK4417", "Ash", :steer, 600),
      animal("UK4418", "Birch", :heifer, 600),
      animal("UK6835", "Cedar", :steer, 600),
    ],
    [carcass("1", :steer, 360, "UK4419"), carcass("2", :heifer, 340), carcass("3", :steer, 320)],
    highest_percent: 62,
    freight: 180,
  )
  expect printed(records) == """
    == Ash: 1 head loaded, live weight 600 ==
    Carcass  Grade  Weight   Price  Share     Value  Penalties  Matched
    1        R      360.00  5.0000   100%  1,800.00       0.00  UK4417, by corrected tag
    Carcasses  1,800.00
    Penalties      0.00
    Freight      -60.00
    Payout     1,740.00

    == Birch: 1 head loaded, live weight 600 ==
    Carcass  Grade  Weight   Price  Share     Value  Penalties  Matched
    2        R      340.00  5.0000   100%  1,700.00       0.00  UK4418, by elimination
    Carcasses  1,700.00
    Penalties      0.00
    Freight      -60.00
    Payout     1,640.00

    == Cedar: 1 head loaded, live weight 600 ==
    Carcass  Grade  Weight   Price  Share     Value  Penalties  Matched
    3        R      320.00  5.0000   100%  1,600.00       0.00  UK6835, by elimination
    Carcasses  1,600.00
    Penalties      0.00
    Freight      -60.00
    Payout     1,540.00

    == The whole load ==
    Payout to Ash      1,740.00
    Payout to Birch    1,640.00
    Payout to Cedar    1,540.00
    Freight              180.00
    Total by the grid  5,100.00
    Check carcass 1: scan "UK4419" was accepted, though one character was misread

    """
}

test "a dropped character, a swap and a scan beside another aren't corrected" {
  records = records_of(
    [
      animal("UK4417", "Ash", :steer, 600),
      animal("UK5290", "Birch", :steer, 600),
      animal("UK6835", "Cedar", :steer, 600),
    ],
    [
      carcass("1", :steer, 360, "UK417"),
      carcass("2", :steer, 330, "UK2590"),
      carcass("3", :steer, 300, "UK6885 XX0000"),
    ],
    highest_percent: 62,
    freight: 180,
  )
  expect printed(records) == """
    == Ash: 1 head loaded, live weight 600 ==
    Carcass  Grade  Weight   Price   Share   Value  Penalties  Matched
    1        R      360.00  5.0000  33.33%  600.00       0.00  pooled, could be UK4417
    2        R      330.00  5.0000  33.33%  550.00       0.00  pooled, could be UK4417
    3        R      300.00  5.0000  33.33%  500.00       0.00  pooled, could be UK4417
    Carcasses  1,650.00
    Penalties      0.00
    Freight      -60.00
    Payout     1,590.00

    == Birch: 1 head loaded, live weight 600 ==
    Carcass  Grade  Weight   Price   Share   Value  Penalties  Matched
    1        R      360.00  5.0000  33.33%  600.00       0.00  pooled, could be UK5290
    2        R      330.00  5.0000  33.33%  550.00       0.00  pooled, could be UK5290
    3        R      300.00  5.0000  33.33%  500.00       0.00  pooled, could be UK5290
    Carcasses  1,650.00
    Penalties      0.00
    Freight      -60.00
    Payout     1,590.00

    == Cedar: 1 head loaded, live weight 600 ==
    Carcass  Grade  Weight   Price   Share   Value  Penalties  Matched
    1        R      360.00  5.0000  33.33%  600.00       0.00  pooled, could be UK6835
    2        R      330.00  5.0000  33.33%  550.00       0.00  pooled, could be UK6835
    3        R      300.00  5.0000  33.33%  500.00       0.00  pooled, could be UK6835
    Carcasses  1,650.00
    Penalties      0.00
    Freight      -60.00
    Payout     1,590.00

    == The whole load ==
    Payout to Ash      1,590.00
    Payout to Birch    1,590.00
    Payout to Cedar    1,590.00
    Freight              180.00
    Total by the grid  4,950.00
    Check carcass 1: scan "UK417" was ignored, since no animal was loaded with that tag
    Check carcass 2: scan "UK2590" was ignored, since no animal was loaded with that tag
    Check carcass 3: scan "UK6885" was ignored, since no animal was loaded with that tag
    Check carcass 3: scan "XX0000" was ignored, since no animal was loaded with that tag

    """
}

test "a scan isn't corrected to an animal that the carcass is too light for" {
  records = records_of(
    [animal("UK4417", "Ash", :steer, 600), animal("UK5290", "Birch", :steer, 600)],
    [carcass("1", :steer, 299.99, "UK4477"), carcass("2", :steer, 340, "UK5290")],
    highest_percent: 62,
    freight: 120,
  )
  expect printed(records, hold: true) == """
    == Ash: 1 head loaded, live weight 600 ==
    Missing: UK4417
    Held: carcass 1, 1,499.95
    Carcasses                      0.00
    Penalties                      0.00
    Freight                      -60.00
    Payout (the farm owes this)  -60.00

    == Birch: 1 head loaded, live weight 600 ==
    Carcass  Grade  Weight   Price  Share     Value  Penalties  Matched
    2        R      340.00  5.0000   100%  1,700.00       0.00  UK5290, by tag
    Carcasses  1,700.00
    Penalties      0.00
    Freight      -60.00
    Payout     1,640.00

    == The whole load ==
    Payout to Ash         -60.00
    Payout to Birch     1,640.00
    Held for carcass 1  1,499.95
    Freight               120.00
    Total by the grid   3,199.95
    Check carcass 1: scan "UK4477" was ignored, since no animal was loaded with that tag

    """
}

test "a correction stands even if it leaves another carcass with no animal" {
  records = records_of(
    [animal("UK4417", "Ash", :steer, 600), animal("UK5290", "Birch", :steer, 500)],
    [carcass("1", :steer, 305, "UK4477"), carcass("2", :steer, 360)],
    highest_percent: 62,
    freight: 120,
  )
  expect proceeds.settle(records) fails :unexplained(["2"], [])
  expect printed(records, hold: true) == """
    == Ash: 1 head loaded, live weight 600 ==
    Carcass  Grade  Weight   Price  Share     Value  Penalties  Matched
    1        R      305.00  5.0000   100%  1,525.00       0.00  UK4417, by corrected tag
    Carcasses  1,525.00
    Penalties      0.00
    Freight      -65.45
    Payout     1,459.55

    == Birch: 1 head loaded, live weight 500 ==
    Missing: UK5290
    Held: carcass 2, 1,800.00
    Carcasses                      0.00
    Penalties                      0.00
    Freight                      -54.55
    Payout (the farm owes this)  -54.55

    == The whole load ==
    Payout to Ash       1,459.55
    Payout to Birch       -54.55
    Held for carcass 2  1,800.00
    Freight               120.00
    Total by the grid   3,325.00
    Check carcass 1: scan "UK4477" was accepted, though one character was misread

    """
}

test "no scan is corrected to an animal that two slips point to, or that has its carcass" {
  records = records_of(
    [
      animal("UK4417", "Ash", :steer, 600),
      animal("UK9902", "Birch", :steer, 600),
      animal("UK5550", "Cedar", :steer, 600),
      animal("UK7036", "Dale", :steer, 600),
    ],
    [
      carcass("1", none, 360, "UK4477"),
      carcass("2", none, 330, "UK4411"),
      carcass("3", none, 340, "UK9902"),
      carcass("4", none, 300, "UK9992"),
    ],
    highest_percent: 62,
    freight: 0,
  )
  expect printed(records) == """
    == Ash: 1 head loaded, live weight 600 ==
    Carcass  Grade  Weight   Price   Share   Value  Penalties  Matched
    1        R      360.00  5.0000  33.33%  600.00       0.00  pooled, could be UK4417
    2        R      330.00  5.0000  33.33%  550.00       0.00  pooled, could be UK4417
    4        R      300.00  5.0000  33.33%  500.00       0.00  pooled, could be UK4417
    Carcasses  1,650.00
    Penalties      0.00
    Freight        0.00
    Payout     1,650.00

    == Birch: 1 head loaded, live weight 600 ==
    Carcass  Grade  Weight   Price  Share     Value  Penalties  Matched
    3        R      340.00  5.0000   100%  1,700.00       0.00  UK9902, by tag
    Carcasses  1,700.00
    Penalties      0.00
    Freight        0.00
    Payout     1,700.00

    == Cedar: 1 head loaded, live weight 600 ==
    Carcass  Grade  Weight   Price   Share   Value  Penalties  Matched
    1        R      360.00  5.0000  33.33%  600.00       0.00  pooled, could be UK5550
    2        R      330.00  5.0000  33.33%  550.00       0.00  pooled, could be UK5550
    4        R      300.00  5.0000  33.33%  500.00       0.00  pooled, could be UK5550
    Carcasses  1,650.00
    Penalties      0.00
    Freight        0.00
    Payout     1,650.00

    == Dale: 1 head loaded, live weight 600 ==
    Carcass  Grade  Weight   Price   Share   Value  Penalties  Matched
    1        R      360.00  5.0000  33.33%  600.00       0.00  pooled, could be UK7036
    2        R      330.00  5.0000  33.33%  550.00       0.00  pooled, could be UK7036
    4        R      300.00  5.0000  33.33%  500.00       0.00  pooled, could be UK7036
    Carcasses  1,650.00
    Penalties      0.00
    Freight        0.00
    Payout     1,650.00

    == The whole load ==
    Payout to Ash      1,650.00
    Payout to Birch    1,700.00
    Payout to Cedar    1,650.00
    Payout to Dale     1,650.00
    Freight                0.00
    Total by the grid  6,650.00
    Check carcass 1: scan "UK4477" was ignored, since no animal was loaded with that tag
    Check carcass 2: scan "UK4411" was ignored, since no animal was loaded with that tag
    Check carcass 4: scan "UK9992" was ignored, since no animal was loaded with that tag

    """
}

test "a slip doesn't outrank its animal's exact tag, though that was read twice" {
  records = records_of(
    [
      animal("UK4417", "Ash", :steer, 600),
      animal("UK9902", "Birch", :steer, 600),
      animal("UK5550", "Cedar", :steer, 600),
    ],
    [
      carcass("1", none, 330, "UK4417"),
      carcass("2", none, 330, "UK4417"),
      condemned(carcass("3", none, 330, "UK4477")),
    ],
    highest_percent: 62,
    freight: 0,
  )
  expect printed(records) == """
    == Ash: 1 head loaded, live weight 600 ==
    Carcass  Grade  Weight   Price   Share   Value  Penalties  Matched
    1        R      330.00  5.0000  33.33%  550.00       0.00  pooled, could be UK4417
    2        R      330.00  5.0000  33.33%  550.00       0.00  pooled, could be UK4417
    3        X      330.00  0.0000  33.33%    0.00       0.00  pooled, could be UK4417
    Carcasses  1,100.00
    Penalties      0.00
    Freight        0.00
    Payout     1,100.00

    == Birch: 1 head loaded, live weight 600 ==
    Carcass  Grade  Weight   Price   Share   Value  Penalties  Matched
    1        R      330.00  5.0000  33.33%  550.00       0.00  pooled, could be UK9902
    2        R      330.00  5.0000  33.33%  550.00       0.00  pooled, could be UK9902
    3        X      330.00  0.0000  33.33%    0.00       0.00  pooled, could be UK9902
    Carcasses  1,100.00
    Penalties      0.00
    Freight        0.00
    Payout     1,100.00

    == Cedar: 1 head loaded, live weight 600 ==
    Carcass  Grade  Weight   Price   Share   Value  Penalties  Matched
    1        R      330.00  5.0000  33.33%  550.00       0.00  pooled, could be UK5550
    2        R      330.00  5.0000  33.33%  550.00       0.00  pooled, could be UK5550
    3        X      330.00  0.0000  33.33%    0.00       0.00  pooled, could be UK5550
    Carcasses  1,100.00
    Penalties      0.00
    Freight        0.00
    Payout     1,100.00

    == The whole load ==
    Payout to Ash      1,100.00
    Payout to Birch    1,100.00
    Payout to Cedar    1,100.00
    Freight                0.00
    Total by the grid  3,300.00
    Check carcass 1: scan "UK4417" was ignored, since another scan of that animal or this carcass is at least as good
    Check carcass 2: scan "UK4417" was ignored, since another scan of that animal or this carcass is at least as good
    Check carcass 3: scan "UK4477" was ignored, since no animal was loaded with that tag

    """
}

test "the exact tag stops no correction if its carcass is identified, or doesn't fit" {
  var records = records_of(
    [
      animal("UK4417", "Ash", :steer, 600),
      animal("UK9902", "Birch", :steer, 500),
      animal("UK5550", "Cedar", :steer, 500),
      animal("UK7036", "Dale", :steer, 600),
    ],
    [
      carcass("1", none, 270, "UK4417"),
      carcass("2", none, 280, "UK4417"),
      carcass("3", none, 350, "UK4477"),
      carcass("4", none, 330, "UK4417"),
    ],
    highest_percent: 62,
    freight: 0,
  )
  records.agreed = [agreement("UK7036", "4")]
  expect printed(records) == """
    == Ash: 1 head loaded, live weight 600 ==
    Carcass  Grade  Weight   Price  Share     Value  Penalties  Matched
    3        R      350.00  5.0000   100%  1,750.00       0.00  UK4417, by corrected tag
    Carcasses  1,750.00
    Penalties      0.00
    Freight        0.00
    Payout     1,750.00

    == Birch: 1 head loaded, live weight 500 ==
    Carcass  Grade  Weight   Price  Share   Value  Penalties  Matched
    1        R      270.00  5.0000    50%  675.00       0.00  pooled, could be UK9902
    2        R      280.00  5.0000    50%  700.00       0.00  pooled, could be UK9902
    Carcasses  1,375.00
    Penalties      0.00
    Freight        0.00
    Payout     1,375.00

    == Cedar: 1 head loaded, live weight 500 ==
    Carcass  Grade  Weight   Price  Share   Value  Penalties  Matched
    1        R      270.00  5.0000    50%  675.00       0.00  pooled, could be UK5550
    2        R      280.00  5.0000    50%  700.00       0.00  pooled, could be UK5550
    Carcasses  1,375.00
    Penalties      0.00
    Freight        0.00
    Payout     1,375.00

    == Dale: 1 head loaded, live weight 600 ==
    Carcass  Grade  Weight   Price  Share     Value  Penalties  Matched
    4        R      330.00  5.0000   100%  1,650.00       0.00  UK7036, by agreement
    Carcasses  1,650.00
    Penalties      0.00
    Freight        0.00
    Payout     1,650.00

    == The whole load ==
    Payout to Ash      1,750.00
    Payout to Birch    1,375.00
    Payout to Cedar    1,375.00
    Payout to Dale     1,650.00
    Freight                0.00
    Total by the grid  6,150.00
    Check carcass 1: scan "UK4417" was ignored, since another scan of that animal or this carcass is at least as good
    Check carcass 2: scan "UK4417" was ignored, since another scan of that animal or this carcass is at least as good
    Check carcass 3: scan "UK4477" was accepted, though one character was misread
    Check carcass 4: scan "UK4417" was ignored, since the farms agreed otherwise

    """
}

test "elimination can still rule an animal out, once another animal's scan is corrected" {
  records = records_of(
    [
      animal("UK4417", "Ash", :steer, 600),
      animal("UK9902", "Birch", :steer, 620),
      animal("UK5550", "Cedar", :steer, 550),
      animal("UK7036", "Dale", :steer, 550),
    ],
    [
      carcass("1", none, 330, "UK4417"),
      carcass("2", none, 330, "UK4417"),
      carcass("3", none, 360),
      carcass("4", none, 330, "UK9992"),
    ],
    highest_percent: 62,
    freight: 0,
  )
  expect printed(records) == """
    == Ash: 1 head loaded, live weight 600 ==
    Carcass  Grade  Weight   Price  Share     Value  Penalties  Matched
    3        R      360.00  5.0000   100%  1,800.00       0.00  UK4417, by elimination
    Carcasses  1,800.00
    Penalties      0.00
    Freight        0.00
    Payout     1,800.00

    == Birch: 1 head loaded, live weight 620 ==
    Carcass  Grade  Weight   Price  Share     Value  Penalties  Matched
    4        R      330.00  5.0000   100%  1,650.00       0.00  UK9902, by corrected tag
    Carcasses  1,650.00
    Penalties      0.00
    Freight        0.00
    Payout     1,650.00

    == Cedar: 1 head loaded, live weight 550 ==
    Carcass  Grade  Weight   Price  Share   Value  Penalties  Matched
    1        R      330.00  5.0000    50%  825.00       0.00  pooled, could be UK5550
    2        R      330.00  5.0000    50%  825.00       0.00  pooled, could be UK5550
    Carcasses  1,650.00
    Penalties      0.00
    Freight        0.00
    Payout     1,650.00

    == Dale: 1 head loaded, live weight 550 ==
    Carcass  Grade  Weight   Price  Share   Value  Penalties  Matched
    1        R      330.00  5.0000    50%  825.00       0.00  pooled, could be UK7036
    2        R      330.00  5.0000    50%  825.00       0.00  pooled, could be UK7036
    Carcasses  1,650.00
    Penalties      0.00
    Freight        0.00
    Payout     1,650.00

    == The whole load ==
    Payout to Ash      1,800.00
    Payout to Birch    1,650.00
    Payout to Cedar    1,650.00
    Payout to Dale     1,650.00
    Freight                0.00
    Total by the grid  6,750.00
    Check carcass 1: scan "UK4417" was ignored, since another scan of that animal or this carcass is at least as good
    Check carcass 2: scan "UK4417" was ignored, since another scan of that animal or this carcass is at least as good
    Check carcass 4: scan "UK9992" was accepted, though one character was misread

    """
}

test "a scan of one character isn't corrected, and one of two is" {
  records = records_of(
    [
      animal("9", "Ash", :steer, 600),
      animal("10", "Birch", :steer, 600),
      animal("25", "Cedar", :steer, 600),
    ],
    [carcass("1", none, 355, "?"), carcass("2", none, 305), carcass("3", none, 340, "2?")],
    highest_percent: 62,
    freight: 0,
  )
  expect printed(records) == """
    == Ash: 1 head loaded, live weight 600 ==
    Carcass  Grade  Weight   Price  Share   Value  Penalties  Matched
    1        R      355.00  5.0000    50%  887.50       0.00  pooled, could be 9
    2        R      305.00  5.0000    50%  762.50       0.00  pooled, could be 9
    Carcasses  1,650.00
    Penalties      0.00
    Freight        0.00
    Payout     1,650.00

    == Birch: 1 head loaded, live weight 600 ==
    Carcass  Grade  Weight   Price  Share   Value  Penalties  Matched
    1        R      355.00  5.0000    50%  887.50       0.00  pooled, could be 10
    2        R      305.00  5.0000    50%  762.50       0.00  pooled, could be 10
    Carcasses  1,650.00
    Penalties      0.00
    Freight        0.00
    Payout     1,650.00

    == Cedar: 1 head loaded, live weight 600 ==
    Carcass  Grade  Weight   Price  Share     Value  Penalties  Matched
    3        R      340.00  5.0000   100%  1,700.00       0.00  25, by corrected tag
    Carcasses  1,700.00
    Penalties      0.00
    Freight        0.00
    Payout     1,700.00

    == The whole load ==
    Payout to Ash      1,650.00
    Payout to Birch    1,650.00
    Payout to Cedar    1,700.00
    Freight                0.00
    Total by the grid  5,000.00
    Check carcass 1: scan "?" was ignored, since no animal was loaded with that tag
    Check carcass 3: scan "2?" was accepted, though one character was misread

    """
}
