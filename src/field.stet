// The things that staff type, as opposed to tick.
import ./amounts { Price, parse_price }
import ./catalog { Kind }
import ./plan { Plan }

pub type Field =
  | new_part(Kind)
  | part_name(kind: Kind, part: Size)
  | price(kind: Kind, part: Size)
  | setup_cost

pub fn Field.title(self, plan: Plan) -> Text {
  match self {
    :new_part(kind) => "Name of the new {kind.name}"
    :part_name(kind, _) => "Rename the {kind.name}"
    :price(kind, part) => "Yuan per kettle for {kind.name} {plan.catalog.parts.at(kind)[part].name}"
    :setup_cost => "Yuan to set up one build"
  }
}

pub fn Field.may_be_blank(self) -> Bool { self is :price(_, _) | :setup_cost }

pub fn Field.current_text(self, plan: Plan) -> Text {
  match self {
    :new_part(_) => ""
    :part_name(kind, part) => plan.catalog.parts.at(kind)[part].name
    :price(kind, part) => editable(plan.catalog.parts.at(kind)[part].price)
    :setup_cost => editable(plan.catalog.setup_cost)
  }
}

fn editable(price: Price?) -> Text {
  if price is some(known) { known.text().without_trailing_zeros() } else { "" }
}

pub fn Field.enter(self, edit plan: Plan, typed: Str) {
  match self {
    :new_part(kind) => plan.add_part(kind, typed)
    :part_name(kind, part) => plan.rename_part(kind, part, typed)
    :price(kind, part) => plan.set_price(kind, part, parse_price(typed))
    :setup_cost => plan.set_setup_cost(parse_price(typed))
  }
}
