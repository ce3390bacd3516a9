// The things that staff type, as opposed to tick.
import ./amounts { Price, parse_price, parse_volume }
import ./catalog { Kind }
import ./plan { Plan }

pub type Field =
  | new_market
  | market_name(market: Size)
  | volume(market: Size)
  | new_part(Kind)
  | part_name(kind: Kind, part: Size)
  | price(kind: Kind, part: Size)
  | setup_cost

pub fn Field.title(self, plan: Plan) -> Text {
  match self {
    :new_market => "Name of the new market"
    :market_name(_) => "Rename the market"
    :volume(market) => "Kettles for {plan.markets[market].name}"
    :new_part(kind) => "Name of the new {kind.name}"
    :part_name(kind, _) => "Rename the {kind.name}"
    :price(kind, part) => "Yuan per kettle for {kind.name} {plan.catalog.parts.at(kind)[part].name}"
    :setup_cost => "Yuan to set up one build"
  }
}

pub fn Field.may_be_blank(self) -> Bool { self is :volume(_) | :price(_, _) | :setup_cost }

pub fn Field.current_text(self, plan: Plan) -> Text {
  match self {
    :new_market | :new_part(_) => ""
    :market_name(market) => plan.markets[market].name
    :volume(market) => plan.markets[market].volume.map(known => "{known}") else ""
    :part_name(kind, part) => plan.catalog.parts.at(kind)[part].name
    :price(kind, part) => editable(plan.catalog.parts.at(kind)[part].price)
    :setup_cost => editable(plan.catalog.setup_cost)
  }
}

fn editable(price: Price?) -> Text {
  if price is some(known) { known.text().without_trailing_zeros() } else { "" }
}

pub fn Field.enter(self, edit plan: Plan, typed: Str) {
  match self {
    :new_market => plan.add_market(typed)
    :market_name(market) => plan.rename_market(market, typed)
    :volume(market) => plan.set_volume(market, parse_volume(typed))
    :new_part(kind) => plan.add_part(kind, typed)
    :part_name(kind, part) => plan.rename_part(kind, part, typed)
    :price(kind, part) => plan.set_price(kind, part, parse_price(typed))
    :setup_cost => plan.set_setup_cost(parse_price(typed))
  }
}
