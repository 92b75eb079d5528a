// The reasons why a load can't be settled. Each is a fault in its records, for a person to mend.

pub type Problem = no_price(carcass: Text) | several_prices(carcass: Text) | too_large

pub fn Problem.message(self) -> Text {
  match self {
    :no_price(carcass) => "the grid has no price for carcass {carcass}"
    :several_prices(carcass) => "more than one row of the grid prices carcass {carcass}"
    :too_large => "the weights or amounts are too large to add up"
  }
}
