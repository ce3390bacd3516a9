import ./fixtures { DrawnCatalog, DrawnMarket, DrawnMarkets }

fn summary(plan: Plan) -> List<Text> {
  suggest(plan).map(merger => "{merger.builds} {amounts.cost_text(merger.saving())}")
}

test "the sample's mergers, as worked out by hand" {
  expect summary(Plan.sample()) == [
    "[4, 5] ¥59,190.00",    // 60,000 - 18,000 × 0.045
    "[2, 3] ¥18,000.00",    // 60,000 - 120,000 × 0.35
    "[1, 2, 3] ¥6,250.00",  // 120,000 - 325,000 × 0.35
    "[1, 2] ¥1,500.00",     // 60,000 - 325,000 × 0.18
  ]
}

test "a tie isn't suggested, but the smallest saving is" {
  var plan = Plan.sample()
  plan.set_setup_cost(810)
  expect summary(plan).is_empty()
  plan.set_setup_cost(810.0001)
  expect summary(plan) == ["[4, 5] ¥0.0001"]
}

test "a build whose cost is unknown is in no suggestion" {
  var plan = Plan.sample()
  plan.set_volume(2, none)
  expect summary(plan) == ["[4, 5] ¥59,190.00"]
  plan.set_setup_cost(none)
  expect summary(plan).is_empty() and summary(Plan.new()).is_empty()
}

test "a candidate can't make a saving out of a repeated build, or one that doesn't exist" {
  candidate: List<BuildNumber> = each([4, 4], [4, 10], [4], [])
  expect appraise(Plan.sample(), candidate) is none
  expect appraise(Plan.sample(), [5, 4, 5]) == appraise(Plan.sample(), [4, 5])
}

test "three builds are suggested when no two of them are worth merging" {
  var plan = fixtures.plan_from(
    DrawnCatalog { prices: [0; 12], setup_cost: 0 },
    List.filled(3, DrawnMarket { ticks: [7, 0, 0, 0], volume: 1, build: 0 }),
  )
  plan.set_setup_cost(10)
  plan.add_part(:plug, "universal")
  plan.set_price(:plug, 3, 6)
  for market in 0..3 {
    plan.toggle(market, :plug, market)
    plan.toggle(market, :plug, 3)
  }

  expect summary(plan) == ["[1, 2, 3] ¥2.00"]
}

// What the model says that merging these builds takes off the cost of the whole plan.
fn model_saving(plan: Plan, builds: [BuildNumber]) -> Int? {
  var merged = copy plan, saving = 0
  merged.merge(builds)
  for number in builds {
    saving += try fixtures.lowest_total(plan.catalog, plan.markets_in([number]))
    left = merged.markets_in([number])
    if not left.is_empty() { saving -= try fixtures.lowest_total(plan.catalog, left) }
  }

  saving
}

test "each suggestion saves what it says, and no pair is missed" (
  prices: DrawnCatalog,
  drawn: DrawnMarkets,
) {
  plan = fixtures.plan_from(prices, drawn)
  suggested = suggest(plan)
  for merger in suggested {
    expect Set.of(merger.builds).size == merger.builds.size
    expect model_saving(plan, merger.builds) == Int(merger.saving())
    var merged = copy plan
    make(edit merged, merger)
    expect merged.build(merger.builds[0]).kettle == merger.together
  }

  numbers = plan.build_numbers()
  for index, first in numbers {
    for second in numbers[index + 1..] {
      pays = model_saving(plan, [first, second]) is some(saving) and saving > 0
      expect suggested.any(merger => merger.builds == [first, second]) == pays
    }
  }
}
