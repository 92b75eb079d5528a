// Divides the proceeds of a shared cattle load among its farms. This is all that another project
// sees: build or `decode` the Records, `settle` them, and read the Settlement or print its text.
pub module

import json
import ./src/credit
import ./src/doubts
import ./src/load { Load }
import ./src/pricing
import ./src/problem
import ./src/records
import ./src/report
import ./src/settlement

// What the farms and the buyer wrote down.
pub type Records = records.Records
pub type Animal = records.Animal
pub type Carcass = records.Carcass
pub type Penalty = records.Penalty
pub type GridRow = records.GridRow
pub type Dressing = records.Dressing
pub type Agreement = records.Agreement
pub type Payment = records.Payment
pub type Sex = records.Sex
pub type Tag = records.Tag
pub type Name = records.Name
pub type Label = records.Label

// Amounts.
pub type Money = records.Money
pub type Charge = records.Charge
pub type Quantity = records.Quantity
pub type Weight = records.Weight
pub type Percent = records.Percent
pub type Rate = records.Rate
pub type Price = records.Price

// What comes back.
pub type Settlement = settlement.Settlement
pub type Statement = settlement.Statement
pub type Missing = settlement.Missing
pub type Held = settlement.Held
pub type Credit = credit.Credit
pub type Basis = credit.Basis
pub type PricedCarcass = pricing.PricedCarcass
pub type Doubt = doubts.Doubt
pub type Reason = doubts.Reason
pub type Problem = problem.Problem

// Reads records from JSON. An unknown field is refused, since it may be a misspelled penalty or
// total.
pub fn decode(input: [u8]) -> Records fails json.Error { json.decode_strict<Records>(input) }

// Gives each farm's statement, or fails with a Problem, whose `message()` says what to mend. With
// `hold`, carcasses that the loaded animals can't account for are held, and the rest are paid.
pub fn settle(written: Records, hold: Bool = false) -> Settlement fails Problem {
  settlement.settle(Load(written), may_hold: hold)
}

// Every farm's statement, and then a summary of the load.
pub fn settlement_text(settled: Settlement) -> Text { report.settlement_text(settled) }

// One farm's statement.
pub fn statement_text(statement: Statement) -> Text { report.statement_text(statement) }
