import random
import ./typing

const small_load = """
  \{
    "animals": [\{"tag": "uk 101", "farm": "Ash", "sex": "steer", "live_weight": 600}],
    "carcasses": [\{"id": "1", "scans": ["UK101"], "weight": 350.5, "grade": "R"}],
    "grid": [\{"grade": "R", "price": 5.125}],
    "dressing": \{"lowest": 50, "highest": 65},
    "freight": 80
  }
  """

test "a tag is the same whatever its spaces and case" {
  expect Tag(" uk 10\t1") == Tag("UK101")
  expect Tag("UK101") != Tag("UK0101")
}

test "however a tag is typed, it's kept as just its letters, in capitals" (seed: u64) {
  var rng = random.new(seed)
  words = List.filled_by(rng.below(4), _ => typing.word(edit rng))
  written = typing.typed(edit rng, words)
  expect Tag(written).code == typing.in_capitals(words)
  expect json.decode<List<Tag>>(json.encode([written])) == [Tag(written)]
}

test "a tag that's copied from a statement is the same tag" (written: Text) {
  expect Tag(Tag(written).code) == Tag(written)
}

test "a space changes no tag, even between a letter and its accent" {
  for form in typing.letters.flat_map(forms => forms) {
    expect Tag(form.char_list().map(part => "{part}").join(" ")) == Tag(form)
  }
}

test "a name is blank just when it has nothing to see" (seed: u64) {
  var rng = random.new(seed)
  expect Name.of(typing.typed(edit rng, [])) is none
  expect Name.of(typing.typed(edit rng, [typing.word(edit rng)])) is not none
}

test "a grade or a reason is blank if it has nothing to see, unless it has a control character" {
  expect Label.of(each("", " \t", "\u{a0}\u{200b}")) is none
  expect Label.of(each("R", "\u{0}")) is not none
}

test "records are read from JSON" {
  records = json.decode_strict<Records>(small_load)
  expect records.carcasses[0].scans == [records.animals[0].tag]
  expect records.carcasses[0].weight == 350.5
  expect records.grid[0].price == 5.125
}

test "a value that makes no sense is refused, with its place" {
  (good, bad, place) = each(
    ("600", "0", "animals[0].live_weight"),
    (`"Ash"`, `" "`, "animals[0].farm"),
    (`"Ash"`, `"\u0000"`, "animals[0].farm"),
    (`"1"`, `"\u0002\u0003"`, "carcasses[0].id"),
    (`"R"}`, `" "}`, "carcasses[0].grade"),
    ("steer", "ram", "animals[0].sex"),
    ("5.125", "-1", "grid[0].price"),
    ("65", "101", "dressing.highest"),
    ("65", "49", "dressing"),
    ("80", "-1", "freight"),
    ("80", "80.001", "freight"),
  )
  _ = json.decode_strict<Records>(small_load.replace(good, bad)) catch e {
    expect e.path == place
    return
  }

  panic("{bad} was accepted")
}
