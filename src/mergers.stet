// Finds builds that would cost less as one. A search finds candidates, and `appraise` decides.
part proofs/merging

import ./amounts { Cost }
import ./catalog { Catalog }
import ./market { BuildNumber, Market, each_once }
import ./plan { Build, Plan, are_builds_of, cost_if_known, is_build_of, is_merged, known_cost }
import ./specification { Choice, Specification, can_be_built, exact_cost, is_kettle_for, specify }

pub type Merger {
  pub readonly builds: List<BuildNumber>,
  pub readonly apart: List<Specification>,
  pub readonly together: Specification,
}
  claim exact_cost(@together) < @apart.sum(kettle => exact_cost(kettle))
  claim @builds.all_distinct(number => number)

pub fn Merger.cost_apart(self) -> Cost { cost_of_all(@apart) }

pub fn Merger.saving(self) -> Cost {
  claim result > 0
  claim result == @apart.sum(kettle => exact_cost(kettle)) - exact_cost(@together)

  @cost_apart() - @together.total_cost()
}

fn cost_of_all(kettles: [Specification]) -> Cost {
  claim result == kettles.sum(kettle => exact_cost(kettle))

  var total: Cost = 0
  for kettle in kettles { total += kettle.total_cost() }
  total
}

// The plan has a build with this number, and this is its kettle.
pub spec fn is_kettle_of(kettle: Specification, plan: Plan, number: BuildNumber) -> Bool {
  markets = plan.markets.filter(market => market.build == number)
  markets.size > 0 and specify(plan.catalog, markets) == kettle
}

// The merger compares the plan's own builds with a kettle that suits all of their markets.
pub spec fn is_true_of(merger: Merger, plan: Plan) -> Bool {
  markets = plan.markets.filter(market => merger.builds.has(market.build))
  specify(plan.catalog, markets) == merger.together
    and can_be_built(plan.catalog, markets)
    and is_kettle_for(merger.together, plan.catalog, markets)
    and merger.apart.size == merger.builds.size
    and (every index, number in merger.builds { is_kettle_of(merger.apart[index], plan, number) })
    and every market in plan.markets {
      if merger.builds.has(market.build) { specification.suits(merger.together, market) }
    }
}

// Returns every pair that's worth merging and some larger groups, with the largest saving first.
// They're alternatives, so one build can be in several.
pub fn suggest(plan: Plan) -> List<Merger> {
  claim every merger in result { is_true_of(merger, plan) }

  var found = candidates(plan).filter_map(builds => appraise(plan, builds))
  found.sort_by(merger => -merger.saving())
  found
}

fn appraise(plan: Plan, candidate: [BuildNumber]) -> Merger? {
  claim if result is some(merger) { is_true_of(merger, plan) }

  builds = each_once(candidate)
  together = try specify(plan.catalog, plan.markets_in(builds))
  var apart = List<Specification>()
  for number in builds { apart.push(try plan.build(number).kettle) }
  if together.total_cost() < cost_of_all(apart) { Merger { builds, apart, together } } else { none }
}

pub fn make(edit plan: Plan, merger: Merger) {
  proved require is_true_of(merger, plan)

  spec kept = merger.builds.min() else 1
  claim is_merged(old plan, plan, merger.builds, kept)

  // The other builds keep their markets, their kettles and their approvals.
  claim every number: BuildNumber {
    if not merger.builds.has(number) { plan.build(number) == (old plan).build(number) }
  }

  claim known_cost(plan.builds()) == known_cost((old plan).builds()) - merger.saving() by {
    total_falls(old plan, plan, merger, kept, (old plan).builds(), plan.builds())
  }

  plan.merge(merger.builds)
}

// One or more builds, and what they cost while they're separate.
data BuildSet { builds: List<BuildNumber>, markets: List<Market>, cost_apart: Cost }

fn candidates(plan: Plan) -> Set<List<BuildNumber>> {
  singles = plan.builds().filter_map(build => BuildSet {
    builds: [build.number],
    markets: build.markets,
    cost_apart: (try build.kettle).total_cost(),
  })

  var found = Set<List<BuildNumber>>()
  for seed in singles {
    var partners = List<(Cost, BuildSet)>()
    for other in singles {
      if other.builds == seed.builds { continue }
      saving = saving_of(plan.catalog, seed, other) else continue
      if saving > 0 { _ = found.add([seed.builds[0], other.builds[0]].sorted()) }
      partners.push((saving, other))
    }

    partners.sort_by(((saving, _)) => -saving)
    if best_set(plan.catalog, seed, partners.map(((_, partner)) => partner)) is some(builds) {
      _ = found.add(builds.sorted())
    }
  }

  found
}

// Adds the partners in turn, and returns the builds at the point where they saved the most. It goes
// on through a loss, since three builds can pay for a dearer common part when no two of them can.
fn best_set(catalog: Catalog, take joined: BuildSet, partners: [BuildSet]) -> List<BuildNumber>? {
  var best: List<BuildNumber>? = none, best_saving: Cost = 0
  for partner in partners {
    saving = saving_of(catalog, joined, partner) else continue
    joined.builds += partner.builds
    joined.markets += partner.markets
    joined.cost_apart += partner.cost_apart
    if saving > best_saving { (best, best_saving) = (joined.builds, saving) }
  }

  best
}

// This is negative for a loss, and none if the two have no specification together.
fn saving_of(catalog: Catalog, first: BuildSet, second: BuildSet) -> Cost? {
  together = try specify(catalog, first.markets + second.markets)
  first.cost_apart + second.cost_apart - together.total_cost()
}
