// Where a market can be moved, and what each move would do to the total.
import ./amounts { Cost }
import ./catalog { Kind }
import ./market { BuildNumber }
import ./obstacles
import ./plan { Plan }

pub type Destination = existing(BuildNumber) | new_build

pub type Effect = cost_change(Cost) | conflict(List<Kind>) | unknown_cost

// A market that's alone already has a build of its own.
pub fn destinations(plan: Plan, market: Size) -> List<Destination> {
  current = plan.markets[market].build
  var found = plan.build_numbers()
    .filter(number => number != current)
    .map(number => Destination.existing(number))
  if plan.markets_in([current]).size > 1 { found.insert(0, :new_build) }
  found
}

pub fn move(edit plan: Plan, market: Size, destination: Destination) {
  match destination {
    :existing(number) => plan.assign(market, number)
    :new_build => plan.split_off(market)
  }
}

pub fn effect_of_move(plan: Plan, market: Size, destination: Destination) -> Effect {
  var moved = copy plan
  move(edit moved, market, destination)
  joined = moved.markets[market].build
  conflicts = obstacles.conflicting_kinds(plan.catalog, moved.markets_in([joined]))
  if not conflicts.is_empty() { return :conflict(conflicts) }

  affected = [plan.markets[market].build, joined]
  before = cost_of(plan, affected) else return :unknown_cost
  after = cost_of(moved, affected) else return :unknown_cost
  :cost_change(after - before)
}

// A build that has no markets isn't set up, so it costs nothing.
fn cost_of(plan: Plan, builds: [BuildNumber]) -> Cost? {
  var total: Cost = 0
  for number in builds {
    build = plan.build(number)
    if not build.markets.is_empty() { total += (try build.kettle).total_cost() }
  }

  total
}
