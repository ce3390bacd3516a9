// Explains why a group of markets has no specification.
import ./catalog { Catalog, Kind, hardware }
import ./market { Market }
import ./specification { can_be_built, is_common }

pub type Obstacle =
  // These markets have no part in common, and would have one without any one of them.
  | conflict(kind: Kind, markets: List<Market>)
  | blank_requirement(kind: Kind, market: Text)
  | blank_volume(market: Text)
  | blank_price(kind: Kind, part: Text)
  | blank_setup_cost

// Conflicts come first, since filling in the blanks can't mend those.
pub fn find(catalog: Catalog, markets: [Market]) -> List<Obstacle> {
  var found = conflicting_kinds(catalog, markets)
    .map(kind => Obstacle.conflict(kind, culprits(catalog, markets, kind)))
  for market in markets {
    for kind in Kind.all {
      if market.is_blank(kind) { found.push(:blank_requirement(kind, market.name)) }
    }

    if market.volume is none { found.push(:blank_volume(market.name)) }
  }

  for kind in Kind.all {
    for part in catalog.parts.at(kind) {
      if part.price is not none { continue }
      is_needed = if kind is :language {
        markets.any(market => market.lists(kind, part.name))
      } else {
        is_common(markets, kind, part)
      }

      if is_needed { found.push(:blank_price(kind, part.name)) }
    }
  }

  if catalog.setup_cost is none { found.push(:blank_setup_cost) }
  found
}

// Some market has answered, and each part of this kind is missing from somebody's answer.
pub spec fn is_in_conflict(catalog: Catalog, markets: [Market], kind: Kind) -> Bool {
  kind is not :language
    and (any market in markets { market.requirements.at(kind) is not none })
    and every part in catalog.parts.at(kind) {
      any market in markets {
        market.requirements.at(kind) is some(names) and not names.has(part.name)
      }
    }
}

pub fn conflicting_kinds(catalog: Catalog, markets: [Market]) -> List<Kind> {
  claim every kind: Kind { result.has(kind) == is_in_conflict(catalog, markets, kind) }

  // No kettle is ruled out by a conflict that isn't there.
  claim if can_be_built(catalog, markets) { result.is_empty() }

  hardware.filter(kind => has_conflict(catalog, markets, kind))
}

// A blank rules nothing out yet, so it's never part of a conflict.
fn has_conflict(catalog: Catalog, markets: [Market], kind: Kind) -> Bool {
  markets.any(market => not market.is_blank(kind)) and catalog.parts.at(kind).all(part => {
    markets.any(market => not market.is_blank(kind) and not market.lists(kind, part.name))
  })
}

// Leaves out each market that the conflict doesn't need. Three can conflict when no two of them do.
fn culprits(catalog: Catalog, markets: [Market], kind: Kind) -> List<Market> {
  var kept = copy markets
  for index in reverse 0..markets.size {
    kept.remove(index)
    if not has_conflict(catalog, kept, kind) { kept.insert(index, markets[index]) }
  }

  kept
}

pub fn Obstacle.describe(self) -> Text {
  match self {
    :conflict(kind, markets) => {
      "No common {kind.name}: {markets.map(market => what_it_takes(market, kind)).join("; ")}."
    }
    :blank_requirement(kind, market) => "The {kind.name} for {market} is unknown."
    :blank_volume(market) => "The volume for {market} is unknown."
    :blank_price(kind, part) => "The price of {kind.name} {part} is unknown."
    :blank_setup_cost => "The setup cost is unknown."
  }
}

fn what_it_takes(market: Market, kind: Kind) -> Text {
  names = market.requirements.at(kind) else panic("a blank is never part of a conflict")
  if names.is_empty() { return "{market.name} takes none of those listed" }
  "{market.name} takes {names.join(" or ")}"
}
