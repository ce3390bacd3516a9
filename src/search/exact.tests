import /src/fixtures
import /src/model { Model }

test "each number of builds gets the cheapest of all its groupings" (seed: u32) {
  plan = fixtures.random_plan(seed, 1 + seed % 6)
  pricer = Pricer.new(plan.catalog, plan.markets)
  everyone = List<Size>.filled_by(plan.markets.size, market => market)
  found = groupings(pricer, everyone)
  expect Map.of(found, grouping => (Int(grouping.groups.size), grouping.cost))
    == Model.of(plan.catalog, plan.markets).lowest_totals(everyone)
  for grouping in found {
    expect grouping.groups.flatten().sorted() == everyone
    expect grouping.groups.filter_map(group => pricer.cost(pricer.needs_of(group))).sum()
      == grouping.cost
  }
}
