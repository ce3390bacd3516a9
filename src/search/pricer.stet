// Prices groups of markets as `specify` would, but fast enough to try millions of them.
import bitset { BitSet }
import /src/amounts { Cost, Price }
import /src/catalog { Catalog, hardware }
import /src/market { Market }

// The positions of some markets, in the list that the Pricer was given.
pub type Group = List<Size>

// A way to divide some markets into builds, none of them blocked.
pub data Grouping { groups: List<Group>, cost: Cost }

// A tie goes to fewer builds.
pub fn cheapest_of(groupings: [Grouping]) -> Grouping {
  groupings.min_by(grouping => (grouping.cost, grouping.groups.size))
    else panic("free markets can always stay as they are")
}

// What one or more markets ask of a kettle. The sets hold positions in the Pricer's lists of
// prices.
pub type Needs { accepted: BitSet, languages: BitSet, volume: Int }

pub fn Needs.joined(self, other: Needs) -> Needs {
  var both = copy self
  both.accepted.retain_all(other.accepted)
  both.languages.add_all(other.languages)
  both.volume += other.volume
  both
}

pub type Pricer {
  setup_cost: Price?,
  // The plugs, the heaters and then the labels. Each kind has its blank prices first and then its
  // cheapest, so the first part that a group accepts either blocks it or is the one that it uses.
  part_prices: List<Price?> = [],
  // Where each kind starts and ends in that list.
  kinds: List<(Size, Size)> = [],
  language_prices: List<Price?>,
  pub readonly markets: List<Needs>,
}

pub fn Pricer.new(catalog: Catalog, free: [Market]) -> Pricer {
  var pricer = Pricer {
    setup_cost: catalog.setup_cost,
    language_prices: catalog.parts.language.map(language => language.price),
    markets: free.map(market => Needs {
      accepted: BitSet.new(),
      languages: BitSet.new(),
      volume: market.volume else panic("a free market has no blank"),
    }),
  }

  for kind in hardware {
    start = pricer.part_prices.size
    for part in catalog.parts.at(kind).sorted_by(listed => listed.price?.units else -1) {
      for index, market in free {
        if market.lists(kind, part.name) {
          pricer.markets[index].accepted.add(pricer.part_prices.size)
        }
      }

      pricer.part_prices.push(part.price)
    }

    pricer.kinds.push((start, pricer.part_prices.size))
  }

  for position, language in catalog.parts.language {
    for index, market in free {
      if market.lists(:language, language.name) { pricer.markets[index].languages.add(position) }
    }
  }

  pricer
}

pub fn Pricer.needs_of(self, group: [Size]) -> Needs {
  require not group.is_empty()

  var needs = copy @markets[group[0]]
  for market in group[1..] { needs = needs.joined(@markets[market]) }
  needs
}

pub fn Pricer.has_common_parts(self, needs: Needs) -> Bool {
  @kinds.all(((start, end)) => needs.accepted.count_in(start, end) > 0)
}

// This is none if their build would be blocked. A blank price can block a few markets and not a
// larger group that has them all, since another market may rule that part out.
pub fn Pricer.cost(self, needs: Needs) -> Cost? {
  var unit_cost = 0
  for (start, end) in @kinds {
    part = try needs.accepted.first_from(start)
    if part >= end { return none }
    unit_cost += (try @part_prices[part]).units
  }

  for language in needs.languages.iter() { unit_cost += (try @language_prices[language]).units }
  i128(needs.volume) * unit_cost + (try @setup_cost).units
}
