// A settlement's JSON. It leaves out what a statement carries only so that it can be printed alone,
// which is worked out again when it's read. A field with a default is one that older JSON lacks.
part of settlement

pub Settlement is Json

pub Settlement is StandIn {
  fn stand_in(self) -> SavedSettlement {
    SavedSettlement {
      buyer_total: @buyer_total,
      total_stated: @total_stated,
      freight: @freight,
      held: @held,
      statements: @statements.map(statement => save(statement)),
      doubts: @doubts,
    }
  }

  rejection = "has a statement that names a carcass which isn't held"

  fn from_stand_in(take saved: SavedSettlement) -> Settlement? {
    amounts = Map.of(saved.held, one => (one.carcass, one.amount))
    if not saved.statements.all(statement => statement.held.all(id => amounts.has(id))) {
      return none
    }

    lists_payments = saved.statements.any(statement => statement.paid != 0)
    Settlement {
      buyer_total: saved.buyer_total,
      total_stated: saved.total_stated,
      freight: saved.freight,
      held: saved.held,
      statements: saved.statements.map(statement => restore(statement, amounts, lists_payments)),
      doubts: saved.doubts,
    }
  }
}

pub data SavedSettlement {
  buyer_total: Money,
  total_stated: Bool = false,
  freight: Money,
  held: List<Held> = [],
  statements: List<SavedStatement>,
  doubts: List<Doubt>,
}

pub data SavedStatement {
  farm: Text,
  head_loaded: Int,
  live_weight: Quantity,
  credits: List<Credit>,
  missing: List<Missing>,
  gross: Money,
  penalties: Money,
  freight: Money,
  payout: Money,
  waiting: List<Tag> = [],
  held: List<Text> = [],
  paid: Money = 0,
  due: Money? = none,
}

fn save(statement: Statement) -> SavedStatement {
  SavedStatement {
    farm: statement.farm,
    head_loaded: statement.head_loaded,
    live_weight: statement.live_weight,
    credits: statement.credits,
    missing: statement.missing,
    gross: statement.gross,
    penalties: statement.penalties,
    freight: statement.freight,
    payout: statement.payout,
    waiting: statement.waiting,
    held: statement.held.map(one => one.carcass),
    paid: statement.paid,
    due: statement.due,
  }
}

fn restore(saved: SavedStatement, amounts: Map<Text, Money>, lists_payments: Bool) -> Statement {
  Statement {
    farm: saved.farm,
    head_loaded: saved.head_loaded,
    live_weight: saved.live_weight,
    credits: saved.credits,
    missing: saved.missing,
    gross: saved.gross,
    penalties: saved.penalties,
    freight: saved.freight,
    payout: saved.payout,
    waiting: saved.waiting,
    held: saved.held.map(id => Held {
      carcass: id,
      amount: amounts.get(id) else panic("it's held"),
    }),
    paid: saved.paid,
    due: saved.due else saved.payout,
    lists_payments,
  }
}
