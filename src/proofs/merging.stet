// Why making a merger saves what it says. The total is a sum over build numbers, and a merger
// changes only its own builds' terms. `total_falls`, at the end, puts the pieces together.
part of mergers

spec fn members(markets: [Market], number: BuildNumber) -> [Market] {
  markets.filter(market => market.build == number)
}

spec fn is_renumbered(
  before: [Market],
  after: [Market],
  builds: [BuildNumber],
  kept: BuildNumber,
) -> Bool {
  builds.has(kept) and after.size == before.size and every index, market in before {
    after[index] == if builds.has(market.build) { Market { ..market, build: kept } } else { market }
  }
}

proof fn others_stay(
  before: [Market],
  after: [Market],
  builds: [BuildNumber],
  kept: BuildNumber,
  number: BuildNumber,
) {
  require is_renumbered(before, after, builds, kept), not builds.has(number)
  claim members(after, number) == members(before, number)

  if before.size > 0 {
    others_stay(before[..before.size - 1], after[..after.size - 1], builds, kept, number)
  }
}

// The same markets, in whatever builds.
spec fn are_alike(first: [Market], second: [Market]) -> Bool {
  first.size == second.size and every index, market in first {
    market.volume == second[index].volume and market.requirements == second[index].requirements
  }
}

proof fn the_rest_join(
  before: [Market],
  after: [Market],
  builds: [BuildNumber],
  kept: BuildNumber,
) {
  require is_renumbered(before, after, builds, kept)
  claim are_alike(before.filter(market => builds.has(market.build)), members(after, kept))

  if before.size > 0 {
    the_rest_join(before[..before.size - 1], after[..after.size - 1], builds, kept)
  }
}

// Two lists with no repeats have the same sum, if they only differ in items that add nothing.
proof fn same_sum<T: Exact>(first: [T], second: [T], term: fn(T) -> Int) {
  require first.all_distinct(item => item), second.all_distinct(item => item)
  require every item in first { term(item) == 0 or second.has(item) }
  require every item in second { term(item) == 0 or first.has(item) }
  claim first.sum(term) == second.sum(term)
  decreases first.size

  last = first.last() else return
  if second.find(last) is some(at) {
    same_sum(first[..first.size - 1], second.without(at), term)
  } else {
    same_sum(first[..first.size - 1], second, term)
  }
}

proof fn alike_can_be_built(catalog: Catalog, first: [Market], second: [Market]) {
  require are_alike(first, second), can_be_built(catalog, first)
  claim can_be_built(catalog, second)
}

proof fn alike_cost_the_same(
  catalog: Catalog,
  first: [Market],
  second: [Market],
  one: Specification,
  other: Specification,
) {
  require are_alike(first, second)
  require is_kettle_for(one, catalog, first), is_kettle_for(other, catalog, second)
  claim exact_cost(one) == exact_cost(other)

  // Each plug is no dearer than the other kettle's.
  prove one.plug.price == other.plug.price

  // The same goes for the heaters and the labels.
  prove one.heater.price == other.heater.price and one.label.price == other.label.price

  // The manuals have the same languages, each once.
  same_sum(one.languages, other.languages, language => language.price.units)
  prove one.orders.map(order => order.volume) == other.orders.map(order => order.volume)
}

// This is 0 for a build that's blocked, and for a number that no market has.
spec fn cost_of(plan: Plan, number: BuildNumber) -> Int {
  opaque
  cost_if_known(specify(plan.catalog, members(plan.markets, number)))
}

// The total can be added up over any numbers that include those in use.
proof fn total_by_number(plan: Plan, builds: [Build], numbers: [BuildNumber]) {
  require are_builds_of(builds, plan), numbers.all_distinct(number => number)
  require every market in plan.markets { numbers.has(market.build) }
  claim builds.sum(build => cost_if_known(build.kettle))
    == numbers.sum(number => cost_of(plan, number))

  own = builds.map(build => build.number)
  prove every market in plan.markets { own.has(market.build) }

  // A number that costs anything is in use, so both lists have it.
  prove every number: BuildNumber {
    cost_of(plan, number) == 0 or (own.has(number) and numbers.has(number))
  }

  same_sum(own, numbers, number => cost_of(plan, number))
}

// Of the merged builds, only the one that's kept has any markets left.
proof fn cost_after(before: Plan, after: Plan, builds: [BuildNumber], kept: BuildNumber) {
  require is_renumbered(before.markets, after.markets, builds, kept)
  require builds.all_distinct(number => number)
  claim builds.sum(number => cost_of(after, number)) == cost_of(after, kept)

  prove every number in builds { number == kept or cost_of(after, number) == 0 }
}

// The kettle that was shown was chosen for the same markets, while they had their old numbers.
proof fn kept_costs_as_shown(
  catalog: Catalog,
  joined: [Market],
  together: Specification,
  after: Plan,
  now: [Build],
  kept: BuildNumber,
) {
  require can_be_built(catalog, joined), is_kettle_for(together, catalog, joined)
  require after.catalog == catalog, are_alike(joined, members(after.markets, kept))
  require are_builds_of(now, after)
  claim cost_of(after, kept) == exact_cost(together)

  alike_can_be_built(catalog, joined, members(after.markets, kept))
  prove after.markets.has(members(after.markets, kept)[0])
  if now.first_where(build => build.number == kept) is some(build) {
    prove is_build_of(build, after)
    if build.kettle is some(kettle) {
      alike_cost_the_same(catalog, joined, members(after.markets, kept), together, kettle)
    }
  }
}

// Only the merged builds' costs change.
proof fn only_merged_change(
  before: Plan,
  after: Plan,
  builds: [BuildNumber],
  kept: BuildNumber,
  numbers: [BuildNumber],
) {
  require is_renumbered(before.markets, after.markets, builds, kept),
    after.catalog == before.catalog
  require builds.all_distinct(number => number), numbers.all_distinct(number => number)
  require every number in builds { numbers.has(number) }
  claim numbers.sum(number => cost_of(before, number))
      - numbers.sum(number => cost_of(after, number))
    == builds.sum(number => cost_of(before, number)) - builds.sum(number => cost_of(after, number))

  prove every number in numbers {
    if not builds.has(number) { cost_of(after, number) == cost_of(before, number) }
  } by {
    others_stay(before.markets, after.markets, builds, kept, number)
  }

  same_sum(numbers, builds, number => cost_of(before, number) - cost_of(after, number))
}

proof fn merged_builds_exist(plan: Plan, merger: Merger) {
  require is_true_of(merger, plan)
  claim every index, number in merger.builds {
    cost_of(plan, number) == exact_cost(merger.apart[index])
  }

  claim every number in merger.builds {
    any market in plan.markets { market.build == number }
  }
}

proof fn total_falls(
  before: Plan,
  after: Plan,
  merger: Merger,
  kept: BuildNumber,
  was: [Build],
  now: [Build],
) {
  require is_true_of(merger, before), after.catalog == before.catalog
  require is_renumbered(before.markets, after.markets, merger.builds, kept)
  require are_builds_of(was, before), are_builds_of(now, after)
  claim now.sum(build => cost_if_known(build.kettle))
    == was.sum(build => cost_if_known(build.kettle))
      - merger.apart.sum(kettle => exact_cost(kettle))
      + exact_cost(merger.together)

  numbers = was.map(build => build.number)
  merged_builds_exist(before, merger)
  total_by_number(before, was, numbers)
  total_by_number(after, now, numbers)
  only_merged_change(before, after, merger.builds, kept, numbers)
  cost_after(before, after, merger.builds, kept)
  the_rest_join(before.markets, after.markets, merger.builds, kept)
  joined = before.markets.filter(market => merger.builds.has(market.build))
  kept_costs_as_shown(before.catalog, joined, merger.together, after, now, kept)
}
