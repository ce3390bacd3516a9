import ./fixtures { DrawnCatalog, DrawnMarkets }

// What the model says that these builds cost, or none if one of them is blocked.
fn model_cost(plan: Plan, builds: [BuildNumber]) -> Int? {
  var total = 0
  for number in builds {
    markets = plan.markets.filter(market => market.build == number)
    if not markets.is_empty() { total += try fixtures.lowest_total(plan.catalog, markets) }
  }

  total
}

test "a move's forecast is what the move does to the total" (
  prices: DrawnCatalog,
  drawn: DrawnMarkets,
  pick: u8,
) {
  plan = fixtures.plan_from(prices, drawn)
  market = pick % plan.markets.size
  for destination in destinations(plan, market) {
    var moved = copy plan
    move(edit moved, market, destination)
    affected = [plan.markets[market].build, moved.markets[market].build]
    effect = effect_of_move(plan, market, destination)
    if model_cost(plan, affected) is some(before) and model_cost(moved, affected) is some(after) {
      expect effect == :cost_change(after - before)
    } else {
      expect effect is not :cost_change(_)
    }
  }
}

test "a move has no forecast if it lets a part with a blank price be chosen" {
  var plan = Plan.sample()
  plan.merge([7, 8])
  plan.set_price(:plug, 3, none)
  expect plan.build(7).kettle is not none and effect_of_move(plan, 8, :new_build) == :unknown_cost
}
