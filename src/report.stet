// Writes a settlement as text for people.
import printf
import unicode
import ./credit { Credit }
import ./records { Money, Tag }
import ./settlement { Missing, Settlement, Statement }

// Every farm's statement, and then a summary of the load.
pub fn settlement_text(settlement: Settlement) -> Text {
  sections = settlement.statements.map(statement => statement_text(statement))
  (sections + [summary_text(settlement)]).join("\n")
}

pub fn statement_text(statement: Statement) -> Text {
  var text = line(
    "== {statement.farm}: {statement.head_loaded} head loaded, live weight {statement.live_weight.text().without_trailing_zeros()} =="
  )
  if not statement.credits.is_empty() { text += credits_table(statement.credits) }

  for credit in statement.credits {
    for penalty in credit.whole.carcass.penalties {
      text += line(
        "Penalty on carcass {credit.whole.carcass.id}: {penalty.reason}, {amount(penalty.amount)} in all"
      )
    }
  }

  for missing in statement.missing { text += line("Missing: {describe_missing(missing)}") }
  if not statement.waiting.is_empty() {
    text += line("Waiting: {list_tags(statement.waiting, ", ")}")
  }

  for held in statement.held {
    text += line("Held: carcass {held.carcass}, {amount(held.amount)}")
  }

  var rows: List<(Text, Money)> = [
    ("Carcasses", statement.gross),
    ("Penalties", -statement.penalties),
    ("Freight", -statement.freight),
    balance_row("Payout", statement.payout),
  ]
  if statement.lists_payments {
    rows.push(("Paid already", -statement.paid))
    rows.push(balance_row("Still due", statement.due))
  }

  text + amounts_table(rows)
}

fn balance_row(label: Str, money: Money) -> (Text, Money) {
  (if money < 0 { "{label} (the farm owes this)" } else { label }, money)
}

fn credits_table(credits: [Credit]) -> Text {
  var rows: List<List<Text>> = [
    ["Carcass", "Grade", "Weight", "Price", "Share", "Value", "Penalties", "Matched"],
  ]
  for credit in credits {
    rows.push([
      credit.whole.carcass.id,
      credit.whole.carcass.grade,
      "{credit.whole.carcass.weight}",
      "{credit.whole.price}",
      "{credit.percent.text().without_trailing_zeros()}%",
      amount(credit.gross),
      amount(credit.penalties),
      describe_match(credit),
    ])
  }

  unicode.format_table(rows, [:left, :left, :right, :right, :right, :right, :right])
}

fn describe_match(credit: Credit) -> Text {
  animals = list_tags(credit.animals, " or ")
  match credit.basis {
    :agreed => "{animals}, by agreement"
    :tag => "{animals}, by tag"
    :corrected => "{animals}, by corrected tag"
    :elimination => "{animals}, by elimination"
    :pooled => "pooled, could be {animals}"
  }
}

fn describe_missing(missing: Missing) -> Text {
  own = list_tags(missing.own, ", ")
  if not missing.others.is_empty() {
    "{missing.count} of your {own} and other farms' {list_tags(missing.others, ", ")}"
  } else if missing.count < missing.own.size {
    "{missing.count} of {own}"
  } else {
    own
  }
}

fn summary_text(settlement: Settlement) -> Text {
  var rows = settlement.statements.map(one => ("Payout to {one.farm}", one.payout))
  for held in settlement.held { rows.push(("Held for carcass {held.carcass}", held.amount)) }
  rows.push(("Freight", settlement.freight))
  label = if settlement.total_stated { "Buyer's total" } else { "Total by the grid" }
  rows.push((label, settlement.buyer_total))
  for one in settlement.statements {
    if one.lists_payments { rows.push(("Still due to {one.farm}", one.due)) }
  }

  var text = line("== The whole load ==") + amounts_table(rows)
  for doubt in settlement.doubts {
    text += line(
      "Check carcass {doubt.carcass}: scan \"{doubt.scanned}\" was {doubt.reason.explanation}"
    )
  }

  text
}

fn amounts_table(rows: [(Text, Money)]) -> Text {
  unicode.format_table(rows.map(((label, money)) => [label, amount(money)]), [:left, :right])
}

fn amount(money: Money) -> Text { money.text().with_commas() }

fn list_tags(tags: [Tag], separator: Str) -> Text { tags.map(tag => tag.code).join(separator) }

// Names come from the records, so one mustn't be able to forge a line of a statement.
fn line(text: Str) -> Text { "{printf.replace_control_chars(text)}\n" }
