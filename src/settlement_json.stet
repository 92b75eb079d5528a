// A settlement's JSON. It leaves out what a statement carries only so that it can be printed alone,
// which is worked out again when it's read. A field with a default is one that older JSON lacks.
part of settlement

pub Settlement is Json

pub Settlement is StandIn {
  fn stand_in(self) -> SavedSettlement {
    SavedSettlement {
      buyer_total: @buyer_total,
      total_stated: @total_stated,
      freight: @freight,
      statements: @statements.map(statement => save(statement)),
      doubts: @doubts,
    }
  }

  fn from_stand_in(take saved: SavedSettlement) -> Settlement? {
    lists_payments = saved.statements.any(statement => statement.paid != 0)
    Settlement {
      buyer_total: saved.buyer_total,
      total_stated: saved.total_stated,
      freight: saved.freight,
      statements: saved.statements.map(statement => restore(statement, lists_payments)),
      doubts: saved.doubts,
    }
  }
}

pub data SavedSettlement {
  buyer_total: Money,
  total_stated: Bool = false,
  freight: Money,
  statements: List<SavedStatement>,
  doubts: List<Doubt>,
}

pub data SavedStatement {
  farm: Text,
  head_loaded: Int,
  live_weight: Quantity,
  credits: List<Credit>,
  missing: List<Missing>,
  gross: Money,
  penalties: Money,
  freight: Money,
  payout: Money,
  paid: Money = 0,
  due: Money? = none,
}

fn save(statement: Statement) -> SavedStatement {
  SavedStatement {
    farm: statement.farm,
    head_loaded: statement.head_loaded,
    live_weight: statement.live_weight,
    credits: statement.credits,
    missing: statement.missing,
    gross: statement.gross,
    penalties: statement.penalties,
    freight: statement.freight,
    payout: statement.payout,
    paid: statement.paid,
    due: statement.due,
  }
}

fn restore(saved: SavedStatement, lists_payments: Bool) -> Statement {
  Statement {
    farm: saved.farm,
    head_loaded: saved.head_loaded,
    live_weight: saved.live_weight,
    credits: saved.credits,
    missing: saved.missing,
    gross: saved.gross,
    penalties: saved.penalties,
    freight: saved.freight,
    payout: saved.payout,
    paid: saved.paid,
    due: saved.due else saved.payout,
    lists_payments,
  }
}
