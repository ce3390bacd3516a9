import /src/fixtures
import /src/model { Model }
import /src/plan { known_cost }
import /src/specification { specify }

// Some markets, by their positions in the plan.
type Positions = List<Size>

// This is none if a group is blocked.
fn cost_of(plan: Plan, groups: [Positions]) -> Cost? {
  var total: Cost = 0
  for group in groups {
    if group.is_empty() { continue }
    total += (try specify(plan.catalog, group.map(market => plan.markets[market]))).total_cost()
  }

  total
}

fn expect_no_saving(plan: Plan, before: [Positions], after: [Positions]) {
  if cost_of(plan, after) is some(cost) {
    expect cost_of(plan, before) is some(was) and was <= cost
  }
}

fn expect_no_better_step(plan: Plan, groups: [Positions]) {
  for home in groups {
    for host in groups.filter(other => other != home) + [[]] {
      expect_no_saving(plan, [home, host], [home + host])
      for market in home {
        expect_no_saving(
          plan,
          [home, host],
          [home.filter(other => other != market), host + [market]],
        )
      }
    }
  }
}

fn expect_sound_groupings(seed: u32) {
  plan = fixtures.random_plan(seed, 14 + seed % 12)
  found = search(plan)
  model = Model.of(plan.catalog, plan.markets)
  expect found.is_exact == (model.largest_family() <= 14)
  expect_no_better_step(plan, found.groupings[0].builds)
  for index, grouping in found.groupings {
    expect grouping.builds.flatten().sorted() == model.free_markets()
    expect cost_of(plan, grouping.builds) == grouping.cost
    if index == 0 { continue }
    expect grouping.cost > found.groupings[0].cost
    expect grouping.builds.size < found.groupings[index - 1].builds.size
  }
}

test "no one move or merger improves on the first grouping, and only small families are exact" (
  seed: u32,
) {
  expect_sound_groupings(seed)
}

fn expect_no_dearer_than_top_mergers(seed: u32, markets: Size) {
  var plan = fixtures.random_plan(seed, markets)
  free = plan.free_markets()
  for index in reverse 0..plan.markets.size {
    if not free.has(index) { plan.remove_market(index) }
  }

  first = search(plan).groupings[0]
  loop {
    suggested = mergers.suggest(plan)
    mergers.make(edit plan, suggested.first() else break)
  }

  expect first.cost <= known_cost(plan.builds())
}

test "the first grouping costs no more than taking the top merger until none is left" (seed: u32) {
  expect_no_dearer_than_top_mergers(seed, 18)
}

// Generated seeds seldom reach this case.
test "a grouping that turns out cheapest on the way down is improved in its turn" {
  expect_sound_groupings(430)
}

// The other starts nearly always do as well, so the answer alone wouldn't show that this one is
// lost.
test "with 60 markets, one start is where the top mergers lead" {
  set_time_limit(120s)
  plan = fixtures.graded_markets(60)
  everyone = plan.free_markets()
  found = starts(plan, everyone, Pricer.new(plan.catalog, plan.markets), everyone)
  expect found.any(groups => cost_of(plan, groups) == 142_223_000 * 10_000)
}

test "a family is exact up to 14 free markets, and an approved market doesn't count" {
  var plan = fixtures.graded_markets(15)
  expect not search(plan).is_exact
  plan.approve(1)
  expect search(plan).is_exact
}

test "a large family leaves an approved build out, though it's in the top merger" {
  var plan = fixtures.graded_markets(16)
  plan.approve(1)
  for grouping in search(plan).groupings {
    expect grouping.builds.flatten().sorted() == List<Size>.filled_by(15, index => index + 1)
  }
}

test "with no free markets, there's just the grouping of none" {
  expect search(Plan.new())
    == Found { groupings: [PlanGrouping { builds: [], cost: 0 }], is_exact: true }
}
