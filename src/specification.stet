// Chooses the one kettle that a group of markets can share, and works out what it costs.
import ./amounts { Cost, Price, Volume, Yuan }
import ./catalog { Catalog, Kind, Part }
import ./market { Market, Requirement }

pub data Choice { name: Text, price: Price }
pub data Order { market: Text, volume: Volume }

// Everything that the factory needs to know about a build. It has no room for a blank.
pub data Specification {
  orders: List<Order>,
  plug: Choice,
  heater: Choice,
  label: Choice,
  languages: List<Choice>,
  setup_cost: Price,
}

pub spec fn is_listed(requirement: Requirement, name: Text) -> Bool {
  requirement is some(names) and names.has(name)
}

// The market accepts the kettle's parts, and finds each of its languages in the manual.
pub spec fn suits(kettle: Specification, market: Market) -> Bool {
  is_listed(market.requirements.plug, kettle.plug.name)
    and is_listed(market.requirements.heater, kettle.heater.name)
    and is_listed(market.requirements.label, kettle.label.name)
    and covers(kettle.languages, market)
}

pub spec fn covers(languages: [Choice], market: Market) -> Bool {
  market.requirements.language is some(required)
    and every name in required { languages.any(language => language.name == name) }
}

pub spec fn is_required(markets: [Market], language: Text) -> Bool {
  any market in markets { is_listed(market.requirements.language, language) }
}

// It has each language that's required, just once and at its entered price, and it has no other.
pub spec fn is_manual_for(languages: [Choice], catalog: Catalog, markets: [Market]) -> Bool {
  (every market in markets { covers(languages, market) })
    and languages.all_distinct(language => language.name)
    and every language in languages {
      is_required(markets, language.name)
        and catalog.price_of(:language, language.name) == language.price
        and any part in catalog.parts.language {
          part.name == language.name and part.price == language.price
        }
    }
}

pub spec fn is_in_name_order(languages: [Choice]) -> Bool {
  every later, language in languages {
    every earlier in 0..later { languages[earlier].name <= language.name }
  }
}

pub spec fn has_blank(market: Market) -> Bool {
  market.volume is none
    or market.requirements.plug is none
    or market.requirements.heater is none
    or market.requirements.label is none
    or market.requirements.language is none
}

pub spec fn all_accept(markets: [Market], kind: Kind, part: Part) -> Bool {
  every market in markets { is_listed(market.requirements.at(kind), part.name) }
}

// It's in the catalog at that price, they all accept it, and they don't all accept a cheaper one.
pub spec fn is_cheapest(chosen: Choice, catalog: Catalog, markets: [Market], kind: Kind) -> Bool {
  (any part in catalog.parts.at(kind) {
    part.name == chosen.name and part.price == chosen.price and all_accept(markets, kind, part)
  })
    and every part in catalog.parts.at(kind) {
      if all_accept(markets, kind, part) { part.price is some(price) and chosen.price <= price }
    }
}

pub spec fn are_orders_of(listed: [Order], markets: [Market]) -> Bool {
  listed.size == markets.size and every index, order in listed {
    order.market == markets[index].name and markets[index].volume == order.volume
  }
}

// It has the cheapest parts that the markets can share, and the figures that were entered.
pub spec fn is_kettle_for(kettle: Specification, catalog: Catalog, markets: [Market]) -> Bool {
  is_cheapest(kettle.plug, catalog, markets, :plug)
    and is_cheapest(kettle.heater, catalog, markets, :heater)
    and is_cheapest(kettle.label, catalog, markets, :label)
    and is_manual_for(kettle.languages, catalog, markets)
    and are_orders_of(kettle.orders, markets)
    and catalog.setup_cost == kettle.setup_cost
}

// Some part of this kind suits them all, and each one that does has a price.
pub spec fn can_choose(catalog: Catalog, markets: [Market], kind: Kind) -> Bool {
  (any part in catalog.parts.at(kind) { all_accept(markets, kind, part) })
    and every part in catalog.parts.at(kind) {
      if all_accept(markets, kind, part) { part.price is not none }
    }
}

pub spec fn has_priced_languages(catalog: Catalog, market: Market) -> Bool {
  market.requirements.language is some(required)
    and every name in required { catalog.price_of(:language, name) is not none }
}

// There are markets, they have no conflict, and nothing that their kettle depends on is blank.
pub spec fn can_be_built(catalog: Catalog, markets: [Market]) -> Bool {
  markets.size > 0
    and catalog.setup_cost is not none
    and can_choose(catalog, markets, :plug)
    and can_choose(catalog, markets, :heater)
    and can_choose(catalog, markets, :label)
    and every market in markets {
      not has_blank(market) and has_priced_languages(catalog, market)
    }
}

// Returns none if the markets conflict, or if anything that matters to them is unknown.
pub fn specify(catalog: Catalog, markets: [Market]) -> Specification? {
  claim (result is not none) == can_be_built(catalog, markets)
  claim if result is some(kettle) {
    every market in markets { suits(kettle, market) }
  }

  claim if result is some(kettle) { is_kettle_for(kettle, catalog, markets) }
  claim if result is some(kettle) { is_in_name_order(kettle.languages) }
  claim if result is some(kettle) {
    cheapest_common(catalog, markets, :plug) == kettle.plug
      and cheapest_common(catalog, markets, :heater) == kettle.heater
      and cheapest_common(catalog, markets, :label) == kettle.label
  }

  // A build that has no markets doesn't exist, so it has no setup to pay for or to save.
  if markets.is_empty() { return none }

  Specification {
    plug: try cheapest_common(catalog, markets, :plug),
    heater: try cheapest_common(catalog, markets, :heater),
    label: try cheapest_common(catalog, markets, :label),
    languages: try manual(catalog, markets),
    orders: try orders(markets),
    setup_cost: try catalog.setup_cost,
  }
}

pub fn is_common(markets: [Market], kind: Kind, part: Part) -> Bool {
  claim result == all_accept(markets, kind, part)

  markets.all(market => market.lists(kind, part.name))
}

// A tie goes to the part that's listed first. A common part with no price might be the cheapest, so
// then there's no answer.
pub fn cheapest_common(catalog: Catalog, markets: [Market], kind: Kind) -> Choice? {
  claim (result is not none) == can_choose(catalog, markets, kind)
  claim if result is some(chosen) { is_cheapest(chosen, catalog, markets, kind) }
  claim if result is some(chosen) {
    every index, part in catalog.parts.at(kind) {
      if all_accept(markets, kind, part) and part.price == chosen.price {
        any earlier in 0..=index {
          catalog.parts.at(kind)[earlier] == Part { name: chosen.name, price: chosen.price }
        }
      }
    }
  }

  var cheapest: Choice? = none
  for part in catalog.parts.at(kind) {
    if not is_common(markets, kind, part) { continue }
    price = try part.price
    if cheapest is some(best) and best.price <= price { continue }
    cheapest = Choice { name: part.name, price }
  }

  cheapest
}

fn manual(catalog: Catalog, markets: [Market]) -> List<Choice>? {
  claim (result is not none) == every market in markets { has_priced_languages(catalog, market) }
  claim if result is some(pages) { is_manual_for(pages, catalog, markets) }
  claim if result is some(pages) { is_in_name_order(pages) }

  var languages = List<Choice>()
  for market in markets {
    for name in try market.requirements.language {
      if languages.any(language => language.name == name) { continue }
      languages.push(Choice { name, price: try catalog.price_of(:language, name) })
    }
  }

  // The order in which they were ticked mustn't make two specifications differ.
  languages.sort_by(language => language.name[..])
  languages
}

fn orders(markets: [Market]) -> List<Order>? {
  claim (result is not none) == every market in markets { market.volume is not none }
  claim if result is some(all) { are_orders_of(all, markets) }

  var found = List<Order>()
  for market in markets {
    found.push(Order { market: market.name, volume: try market.volume })
  }

  found
}

pub fn Specification.choices(self, kind: Kind) -> List<Choice> {
  match kind {
    :plug => [@plug]
    :heater => [@heater]
    :label => [@label]
    :language => @languages
  }
}

pub fn Specification.describe(self) -> Text {
  names = @languages.map(language => language.name)
  pages = if names.is_empty() { "no manual language" } else { "manual in {names.join(", ")}" }
  "Plug {@plug.name}, heater {@heater.name}, label {@label.name}, {pages}."
}

pub fn Specification.volume(self) -> Int { @orders.sum(order => order.volume) }

pub fn Specification.unit_cost(self) -> Yuan {
  @plug.price + @heater.price + @label.price + @languages.sum(language => language.price)
}

pub fn Specification.parts_cost(self) -> Cost { i128(@volume()) * @unit_cost().units }

// What a build costs, in arithmetic that has no limits.
pub spec fn exact_cost(kettle: Specification) -> Int {
  parts = kettle.plug.price.units + kettle.heater.price.units + kettle.label.price.units
  pages = kettle.languages.sum(language => language.price.units)
  kettle.setup_cost.units + (parts + pages) * kettle.orders.sum(order => order.volume)
}

pub fn Specification.total_cost(self) -> Cost {
  claim result == exact_cost(self)

  @parts_cost() + @setup_cost.units
}
