// Markets and catalogs for the tests of several modules.
import random
import ./amounts { Price, Yuan }
import ./catalog { Catalog, Kind, Part }
import ./market { Market }
import ./plan { Plan }
import ./sample

pub fn countries(names: Str) -> List<Market> {
  names.words().map(name => {
    copy (sample.markets.first_where(market => market.name == name) else panic("not in the sample"))
  })
}

// Generated plans have three parts of each kind and tiny figures, so that ties are common.
pub type Small = Int where 0 <= it <= 7

// Each tick is a mask of the parts of one kind.
pub data DrawnMarket { ticks: [Small; 4], volume: Small, build: Small }
pub data DrawnCatalog { prices: [Small; 12], setup_cost: Small }
pub type DrawnMarkets = List<DrawnMarket> where 1 <= it.size <= 6

pub const part_names: List<Text> = ["a", "b", "c"]

pub fn catalog_from(drawn: DrawnCatalog) -> Catalog {
  var catalog = Catalog { setup_cost: Price.of(Yuan.units(drawn.setup_cost * 4)) }
  for row, kind in Kind.all {
    for column, name in part_names {
      price = Price.of(Yuan.units(drawn.prices[row * 3 + column]))
      catalog.parts.at(kind).push(Part { name, price })
    }
  }

  catalog
}

// A set bit leaves a part out, so that the small numbers that are drawn most often can share.
pub fn markets_from(drawn: [DrawnMarket]) -> List<Market> {
  var markets = List<Market>()
  for index, one in drawn {
    var market = Market { name: "m{index}", build: one.build + 1, volume: one.volume }
    for row, kind in Kind.all {
      for bit, name in part_names {
        if ((one.ticks[row] >> bit) & 1) == 0 { market.toggle(kind, name) }
      }
    }

    markets.push(market)
  }

  markets
}

// A plain model: prices every kettle that could be made, and returns the lowest total of those that
// every market could sell.
pub fn lowest_total(catalog: Catalog, markets: [Market]) -> Int? {
  var totals = List<Int>()
  for plug in catalog.parts.plug {
    for heater in catalog.parts.heater {
      for label in catalog.parts.label {
        for manual in subsets(catalog.parts.language) {
          if not markets.all(market => can_sell(market, plug, heater, label, manual)) { continue }
          var total = (try catalog.setup_cost).units
          for market in markets {
            for part in manual + [plug, heater, label] {
              total += (try part.price).units * (try market.volume)
            }
          }

          totals.push(total)
        }
      }
    }
  }

  totals.min()
}

fn subsets(parts: [Part]) -> List<List<Part>> {
  var found: List<List<Part>> = [[]]
  for part in parts { found += found.map(subset => subset + [part]) }
  found
}

fn can_sell(market: Market, plug: Part, heater: Part, label: Part, manual: [Part]) -> Bool {
  needs = market.requirements
  (needs.plug else return false).has(plug.name)
    and (needs.heater else return false).has(heater.name)
    and (needs.label else return false).has(label.name)
    and (needs.language else return false).all(name => manual.any(page => page.name == name))
}

pub fn plan_from(prices: DrawnCatalog, drawn: [DrawnMarket]) -> Plan {
  catalog = catalog_from(prices)
  var plan = Plan.new()
  plan.set_setup_cost(catalog.setup_cost)
  for kind in Kind.all {
    for index, part in catalog.parts.at(kind) {
      plan.add_part(kind, part.name)
      plan.set_price(kind, index, part.price)
    }
  }

  for index, market in markets_from(drawn) {
    plan.add_market(market.name)
    plan.set_volume(index, market.volume)

    // Most markets keep their own build, and some join the one before.
    if index > 0 and market.build > 6 { plan.assign(index, plan.markets[index - 1].build) }
    for kind in Kind.all {
      for part, name in part_names {
        if market.lists(kind, name) { plan.toggle(index, kind, part) }
      }
    }
  }

  plan
}

// Markets M1 and on, which can all share, each in a build of its own. Market Mn has n × 5,000
// kettles, and requires a language Ln that no other does.
pub fn graded_markets(count: Size) -> Plan {
  var plan = Plan.new()
  plan.set_setup_cost(60_000)
  prices: [(Kind, Price); 3] = [(:plug, 3), (:heater, 11), (:label, 1)]
  for (kind, price) in prices {
    plan.add_part(kind, "{kind.title}-1")
    plan.set_price(kind, 0, price)
  }

  for index in 0..count {
    plan.add_part(:language, "L{index + 1}")
    plan.set_price(:language, index, 0.2)
    plan.add_market("M{index + 1}")
    plan.set_volume(index, (index + 1) * 5000)
    plan.toggle(index, :language, index)
    for (kind, _) in prices { plan.toggle(index, kind, 0) }
  }

  plan
}

// Markets with no blanks, some of which share a build. The seed also settles how many parts they
// accept, whether a price is blank, and whether the figures are so small that ties are common.
pub fn random_plan(seed: u32, count: Size, parts: Size = 3) -> Plan {
  var rng = random.new(seed), plan = Plan.new()
  spread = if rng.below(3) == 0 { 3 } else { 100 }
  odds_of_accepting = 1 + rng.below(8)
  plan.set_setup_cost(Price.of(Yuan.units(rng.below(spread * spread))))
  for kind in Kind.all {
    for part in 0..parts {
      plan.add_part(kind, "p{part}")
      if rng.below(10 * parts) > 0 {
        plan.set_price(kind, part, Price.of(Yuan.units(rng.below(spread))))
      }
    }
  }

  for index in 0..count {
    plan.add_market("m{index}")
    plan.set_volume(index, rng.below(spread))
    if rng.below(3) == 0 { plan.assign(index, plan.markets[rng.below(index + 1)].build) }
    for kind in Kind.all {
      plan.set_none(index, kind)
      odds = if kind is :language { 1 } else { odds_of_accepting }
      for part in 0..parts {
        if rng.below(odds + 1) > 0 { plan.toggle(index, kind, part) }
      }
    }
  }

  plan
}
