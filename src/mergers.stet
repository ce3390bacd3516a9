// Finds builds that would cost less as one. A search proposes groups, and `appraise` decides.
import ./amounts { Cost }
import ./catalog { Catalog }
import ./market { BuildNumber, Market, each_once }
import ./plan { Plan }
import ./specification { Specification, exact_cost, specify }

pub type Merger {
  pub readonly builds: List<BuildNumber>,
  pub readonly apart: List<Specification>,
  pub readonly together: Specification,
}
  claim exact_cost(@together) < @apart.sum(kettle => exact_cost(kettle))
  claim @builds.all_distinct(number => number)

pub fn Merger.cost_apart(self) -> Cost { cost_of_all(@apart) }

pub fn Merger.saving(self) -> Cost {
  claim result > 0
  claim result == @apart.sum(kettle => exact_cost(kettle)) - exact_cost(@together)

  @cost_apart() - @together.total_cost()
}

fn cost_of_all(kettles: [Specification]) -> Cost {
  claim result == kettles.sum(kettle => exact_cost(kettle))

  var total: Cost = 0
  for kettle in kettles { total += kettle.total_cost() }
  total
}

// The merger compares the plan's own builds with a kettle that suits all of their markets.
pub spec fn is_true_of(merger: Merger, plan: Plan) -> Bool {
  specify(plan.catalog, plan.markets_in(merger.builds)) == merger.together
    and merger.apart.size == merger.builds.size
    and (every index, number in merger.builds { plan.build(number).kettle == merger.apart[index] })
    and every market in plan.markets {
      if merger.builds.has(market.build) { specification.suits(merger.together, market) }
    }
}

// Returns every pair that's worth merging and some larger groups, with the largest saving first.
// They're alternatives, so one build can be in several.
pub fn suggest(plan: Plan) -> List<Merger> {
  claim every merger in result { is_true_of(merger, plan) }

  var found = proposals(plan).filter_map(builds => appraise(plan, builds))
  found.sort_by(merger => -merger.saving())
  found
}

fn appraise(plan: Plan, proposed: [BuildNumber]) -> Merger? {
  claim if result is some(merger) { is_true_of(merger, plan) }

  builds = each_once(proposed)
  together = try specify(plan.catalog, plan.markets_in(builds))
  var apart = List<Specification>()
  for number in builds { apart.push(try plan.build(number).kettle) }
  if together.total_cost() < cost_of_all(apart) { Merger { builds, apart, together } } else { none }
}

// One or more builds, and what they cost while they're separate.
data Group { builds: List<BuildNumber>, markets: List<Market>, cost_apart: Cost }

fn proposals(plan: Plan) -> Set<List<BuildNumber>> {
  singles = plan.builds().filter_map(build => Group {
    builds: [build.number],
    markets: build.markets,
    cost_apart: (try build.kettle).total_cost(),
  })

  var proposed = Set<List<BuildNumber>>()
  for seed in singles {
    var partners = List<(Cost, Group)>()
    for other in singles {
      if other.builds == seed.builds { continue }
      saving = saving_of(plan.catalog, seed, other) else continue
      if saving > 0 { _ = proposed.add([seed.builds[0], other.builds[0]].sorted()) }
      partners.push((saving, other))
    }

    partners.sort_by(((saving, _)) => -saving)
    if best_group(plan.catalog, seed, partners.map(((_, partner)) => partner)) is some(builds) {
      _ = proposed.add(builds.sorted())
    }
  }

  proposed
}

// Adds the partners in turn, and returns the builds at the point where they saved the most. It goes
// on through a loss, since three builds can pay for a dearer common part when no two of them can.
fn best_group(catalog: Catalog, take group: Group, partners: [Group]) -> List<BuildNumber>? {
  var best: List<BuildNumber>? = none, best_saving: Cost = 0
  for partner in partners {
    saving = saving_of(catalog, group, partner) else continue
    group.builds += partner.builds
    group.markets += partner.markets
    group.cost_apart += partner.cost_apart
    if saving > best_saving { (best, best_saving) = (group.builds, saving) }
  }

  best
}

// This is negative for a loss, and none if the two have no specification together.
fn saving_of(catalog: Catalog, first: Group, second: Group) -> Cost? {
  together = try specify(catalog, first.markets + second.markets)
  first.cost_apart + second.cost_apart - together.total_cost()
}
