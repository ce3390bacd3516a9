// Why deleting a part spares each build whose markets didn't have it ticked. They had the same
// parts to choose from, and the rules leave only one choice. `other_builds_stay` is the result.
part of plan

proof fn members_stay(before: [Market], after: [Market], number: BuildNumber) {
  require after.size == before.size
  require every at, market in before {
    after[at].build == market.build and if market.build == number { after[at] == market }
  }

  claim after.filter(market => market.build == number)
    == before.filter(market => market.build == number)

  if before.size > 0 {
    members_stay(before[..before.size - 1], after[..after.size - 1], number)
  }
}

// The only part that's gone, if any, is at `index`, and none of the markets has it ticked.
spec fn lost_unticked(
  before: Catalog,
  after: Catalog,
  markets: [Market],
  kind: Kind,
  index: Size,
) -> Bool {
  parts = before.parts.at(kind)
  after.parts.at(kind) == parts
    or (index < parts.size
      and after.parts.at(kind) == parts.without(index)
      and every market in markets { not market.lists(kind, parts[index].name) })
}

proof fn choice_stays(
  before: Catalog,
  after: Catalog,
  markets: List<Market>,
  kind: Kind,
  index: Size,
) {
  require markets.size > 0, lost_unticked(before, after, markets, kind, index)
  claim cheapest_common(after, markets, kind) == cheapest_common(before, markets, kind)

  was = cheapest_common(before, markets, kind) else return
  now = cheapest_common(after, markets, kind) else return
  prove was.price == now.price

  // Each is the first part that they all accept at that price, which may have moved up a place.
  (listed, left) = (before.parts.at(kind), after.parts.at(kind))
  first = listed.find_where(part => all_accept(markets, kind, part) and part.price == was.price)
    else return
  moved = if left != listed and index < first { first - 1 } else { first }
  prove listed[first].name == was.name
  prove left[moved] == listed[first]
  prove left[moved].name == now.name
}

proof fn same_pages(first: [Choice], second: [Choice]) {
  require is_in_name_order(first), is_in_name_order(second)
  require first.all_distinct(page => page.name), second.all_distinct(page => page.name)
  require every page in first { second.has(page) }
  require every page in second { first.has(page) }
  claim first == second
  decreases first.size

  if first.size > 0 and second.size > 0 { same_pages(first[1..], second[1..]) }
}

proof fn kettle_stays(before: Catalog, after: Catalog, markets: List<Market>, index: Size) {
  require after.setup_cost == before.setup_cost
  require every kind: Kind { lost_unticked(before, after, markets, kind, index) }
  claim specify(after, markets) == specify(before, markets)

  if markets.size == 0 { return }
  choice_stays(before, after, markets, :plug, index)
  choice_stays(before, after, markets, :heater, index)
  choice_stays(before, after, markets, :label, index)
  prove every name: Text {
    if is_required(markets, name) {
      after.price_of(:language, name) == before.price_of(:language, name)
    }
  }

  prove can_be_built(after, markets) == can_be_built(before, markets)
  if specify(before, markets) is some(was) and specify(after, markets) is some(now) {
    same_pages(was.languages, now.languages)
  }
}

pub proof fn other_builds_stay(
  before: Plan,
  after: Plan,
  kind: Kind,
  index: Size,
  number: BuildNumber,
) {
  require is_removed(before, after, kind, index)
  require every market in before.markets {
    market.build != number or not market.lists(kind, before.catalog.parts.at(kind)[index].name)
  }

  claim after.build(number).kettle == before.build(number).kettle
  claim (after.build(number).status is :approved) == (before.build(number).status is :approved)

  members_stay(before.markets, after.markets, number)
  kettle_stays(before.catalog, after.catalog, before.build(number).markets, index)
}
