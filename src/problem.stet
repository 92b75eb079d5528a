// The reasons why a load can't be settled. Each is for a person to mend in its records.
import ./records { Money, Tag }

pub type Problem =
  | no_animals
  | blank_tag(farm: Text)
  | repeated_tag(Tag)
  | repeated_carcass(id: Text)
  | farm_spelled_twice(first: Text, second: Text)
  | no_price(carcass: Text)
  | several_prices(carcass: Text)
  | too_large
  | total_differs(stated: Money, by_grid: Money)
  | unknown_tag(Tag)
  | unknown_carcass(id: Text)
  | tag_named_twice(Tag)
  | carcass_named_twice(id: Text)
  | agreed_too_heavy(tag: Tag, carcass: Text)
  | unknown_farm(name: Text)
  | unexplained(carcasses: List<Text>, animals: List<Tag>)
  | unbalanced

// So a caller that doesn't catch a refusal still logs its reason.
pub Problem is Shown {
  fn text(self) -> Text { @message() }
}

pub fn Problem.message(self) -> Text {
  match self {
    :no_animals => "no animals were loaded"
    :blank_tag(farm) => "an animal of {farm} has a blank tag"
    :repeated_tag(tag) => "two animals were loaded with the tag {tag}"
    :repeated_carcass(id) => "carcass {id} is listed twice"
    :farm_spelled_twice(first, second) => "\"{first}\" and \"{second}\" look like the same farm"
    :no_price(carcass) => "the grid has no price for carcass {carcass}"
    :several_prices(carcass) => "more than one row of the grid prices carcass {carcass}"
    :too_large => "the weights or amounts are too large to add up"
    :total_differs(stated, by_grid) =>
      "the buyer's total is {stated}, but the carcasses come to {by_grid} after penalties"
    :unknown_tag(tag) => "agreed or no_carcass names the tag \"{tag}\", which wasn't loaded"
    :unknown_carcass(id) => "agreed names carcass \"{id}\", which the buyer didn't report"
    :tag_named_twice(tag) => "agreed and no_carcass name the tag {tag} more than once"
    :carcass_named_twice(id) => "agreed names carcass {id} more than once"
    :agreed_too_heavy(tag, carcass) =>
      "carcass {carcass} is agreed to be {tag}, but is too heavy to be that animal"
    :unknown_farm(name) => "a payment names the farm \"{name}\", which loaded no animal"
    :unexplained(carcasses, animals) => {
      noun = if carcasses.size == 1 { "carcass" } else { "carcasses" }
      fitting = animals.map(tag => tag.code).join(", ")
      reason = if animals.is_empty() { "no unmatched animal" } else { "only {fitting}" }
      "{reason} could be {noun} {carcasses.join(", ")}: check the scans, sexes, weights and dressing range"
    }
    :unbalanced =>
      "the pooled shares couldn't be made to add up: identify more carcasses, or give their sexes"
  }
}
