import /src/fixtures
import /src/specification { specify }

test "a group costs what its specification does, and is blocked when that is" (seed: u32) {
  // With 70 parts of each kind, the sets take several words.
  plan = fixtures.random_plan(seed, 5, parts: if seed % 8 == 0 { 70 } else { 3 })
  pricer = Pricer.new(plan.catalog, plan.markets)
  for subset in 1..32 {
    group =
      List<Size>.filled_by(5, market => market).filter(market => ((subset >> market) & 1) == 1)
    kettle = specify(plan.catalog, group.map(market => plan.markets[market]))
    expect pricer.cost(pricer.needs_of(group)) == kettle.map(known => known.total_cost())
  }
}
