// Tests that what's printed for a generated load says what was settled.
import json
import random
import ../load { Load }
import ../records { Money }
import ../report
import ../settlement { Settlement, settle }
import ./loads { make_trip, make_troubled_load }

// Reads the amounts back from the lines that begin with this word, in the given column.
fn amounts_in(text: Str, first_word: Str, column: Int) -> List<Money> {
  text.lines()
    .map(line => line.words().list())
    .filter(words => words.first() == first_word)
    .map(words => {
      Money.read(words[column].replace(",", "")) else panic("{words[column]} isn't an amount")
    })
}

test "the text and the JSON say what was settled" (seed: u64) {
  var rng = random.new(seed)
  records = if each(false, true) {
    make_troubled_load(edit rng)
  } else {
    make_trip(edit rng, is_careless: false).records
  }

  settled = settle(Load(records), may_hold: true)
  expect json.decode<Settlement>(json.encode(settled)) == settled

  whole_text = report.settlement_text(settled)
  summary = whole_text.cut_text("== The whole load ==").1 else panic("there's no summary")
  expect amounts_in(summary, "Payout", 3) == settled.statements.map(statement => statement.payout)
  expect amounts_in(summary, "Freight", 1) == [settled.freight]
  expect amounts_in(summary, "Total", 4) == [settled.buyer_total]
  expect amounts_in(summary, "Held", 4) == settled.held.map(one => one.amount)

  balances = if records.paid.is_empty() { [] } else { settled.statements }
  expect amounts_in(summary, "Still", 4) == balances.map(statement => statement.due)

  for statement in settled.statements {
    text = report.statement_text(statement)
    expect whole_text.count(text) == 1
    expect amounts_in(text, "Carcasses", 1) == [statement.gross]
    expect amounts_in(text, "Penalties", 1) == [-statement.penalties]
    expect amounts_in(text, "Freight", 1) == [-statement.freight]
    expect amounts_in(text, "Payout", if statement.payout < 0 { 5 } else { 1 })
      == [statement.payout]
    expect amounts_in(text, "Held:", 3) == statement.held.map(one => one.amount)
    if not records.paid.is_empty() {
      expect amounts_in(text, "Paid", 2) == [-statement.paid]
      expect amounts_in(text, "Still", if statement.due < 0 { 6 } else { 2 }) == [statement.due]
    }

    for credit in statement.credits {
      expect amounts_in(text, credit.whole.carcass.id, 5) == [credit.gross]
      expect amounts_in(text, credit.whole.carcass.id, 6) == [credit.penalties]
    }

    expect text.count("Penalty on ")
      == statement.credits.sum(one => one.whole.carcass.penalties.size)
    reports = text.lines().filter(line => line.starts_with("Missing: "))
    expect reports.size == statement.missing.size
    for at, missing in statement.missing {
      expect (missing.own + missing.others).all(tag => reports[at].contains(tag.code))
    }
  }
}

test "a total is called the buyer's just when the records state it" (seed: u64) {
  var rng = random.new(seed), records = make_trip(edit rng, is_careless: false).records
  total = settle(Load(records)).buyer_total
  is_stated = each(false, true)
  if is_stated { records.buyer_total = total }

  settled = settle(Load(records))
  text = report.settlement_text(settled)
  expect text.lower_ascii().contains("buyer") == is_stated
  expect text.contains("Total by the grid") != is_stated
  expect amounts_in(text, "Buyer's", 2) + amounts_in(text, "Total", 4) == [total]
  expect json.encode(settled).starts_with("\{\"buyer_total\":{total},\"total_stated\":{is_stated},")
}
