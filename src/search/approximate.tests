import /src/fixtures
import /src/plan { Plan }

test "it splits a build that's too large, and counts down from there" {
  plan = fixtures.graded_markets(14)
  everyone = List<Size>.filled_by(14, market => market)
  found = groupings(Pricer.new(plan.catalog, plan.markets), [[everyone]])
  expect found.map(grouping => grouping.groups.size) == [4, 3, 2, 1]
  expect found.map(grouping => grouping.cost).is_sorted()
  expect found.all(grouping => grouping.groups.flatten().sorted() == everyone)
}

test "it does without a build even when no two can be merged" {
  var plan = Plan.sample()
  plan.toggle(2, :plug, 2)  // France and Britain now share plug I, and nothing else.
  plan.toggle(4, :plug, 2)
  pricer = Pricer.new(plan.catalog, plan.markets[..6])
  (germany, france, britain, ireland) = (0, 2, 4, 5)
  groups: List<Group> = [[germany], [france, britain], [ireland]]
  draft = Draft { builds: groups.filter_map(group => priced(pricer, group)) }
  expect draft.with_best_merger(pricer) is none

  var found = Map<Size, Grouping>()
  count_down(pricer, draft, edit found)
  expect found.get(2)?.groups == [[germany, france], [ireland, britain]]
}
