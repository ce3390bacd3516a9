// Finds cheap groupings of all the free markets. No build can span two families, so each family is
// searched by itself, and then the answers are combined.
import graph { UnionFind }
import /src/amounts { Cost }
import /src/mergers
import /src/plan { Plan }
import ./approximate
import ./exact
import ./pricer { Group, Grouping, Pricer, cheapest_of }

// With more markets than this, taking the top merger again and again is too slow to wait for.
const max_markets_to_merge = 60

// As a Grouping, but each build has its markets' positions in the plan, and not in the Pricer.
pub data PlanGrouping { builds: List<List<Size>>, cost: Cost }

pub data Found {
  // The cheapest, and then the cheapest for each smaller number of builds.
  groupings: List<PlanGrouping>,
  is_exact: Bool,
}

pub fn search(plan: Plan) -> Found {
  free = plan.free_markets()
  pricer = Pricer.new(plan.catalog, free.map(market => plan.markets[market]))
  var by_family = List<List<Grouping>>(), is_exact = true
  for family in families(pricer) {
    if family.size <= exact.max_markets {
      by_family.push(exact.groupings(pricer, family))
    } else {
      is_exact = false
      by_family.push(approximate.groupings(pricer, starts(plan, free, pricer, family)))
    }
  }

  var groupings = combined(by_family)
  most_builds = cheapest_of(groupings).groups.size
  groupings.retain(grouping => grouping.groups.size <= most_builds)
  groupings.sort_by(grouping => -grouping.groups.size)
  Found { groupings: groupings.map(grouping => in_plan(grouping, free)), is_exact }
}

// `free` has the position in the plan of each of the Pricer's markets.
fn in_plan(grouping: Grouping, free: [Size]) -> PlanGrouping {
  builds = grouping.groups.map(group => group.map(market => free[market]))
  PlanGrouping { builds, cost: grouping.cost }
}

fn families(pricer: Pricer) -> List<Group> {
  var linked = UnionFind.new()
  for market, needs in pricer.markets {
    for earlier, other in pricer.markets[..market] {
      if pricer.has_common_parts(needs.joined(other)) { _ = linked.union(market, earlier) }
    }
  }

  labels = linked.labels(pricer.markets.size)
  List<Size>.filled_by(labels.size, market => market).group_by(market => labels[market]).values()
}

// The groupings to improve on: today's, the one that's split as far as it can be, and the one that
// the top mergers lead to.
fn starts(plan: Plan, free: [Size], pricer: Pricer, family: Group) -> List<List<Group>> {
  today = family.group_by(market => plan.markets[free[market]].build).values()
  var apart = List<Group>()
  for group in today {
    if group.all(market => pricer.cost(pricer.markets[market]) is not none) {
      for market in group { apart.push([market]) }
    } else {
      apart.push(group)
    }
  }

  var found: List<List<Group>> = [today]
  found.push_unique(apart)
  if plan.markets.size <= max_markets_to_merge {
    merged = after_top_mergers(plan)
    found.push_unique(family.group_by(market => merged.markets[free[market]].build).values())
  }

  found
}

fn after_top_mergers(take plan: Plan) -> Plan {
  // This is settled at the start, since a merger can bring an old approval back.
  free = plan.builds().filter(build => build.is_free()).map(build => build.number)
  loop {
    suggested = mergers.suggest(plan)
    top = suggested.first_where(merger => merger.builds.all(number => free.has(number)))
      else return plan
    mergers.make(edit plan, top)
  }
}

// The cheapest way for the families so far to have some number of builds, and which of the latest
// family's groupings that takes.
data Pick { cost: Cost, grouping: Size }

// Returns the cheapest combination for each total number of builds.
fn combined(by_family: [List<Grouping>]) -> List<Grouping> {
  var stages: List<Map<Int, Pick>> = [Map.of_pairs([(0, Pick { cost: 0, grouping: 0 })])]
  for done, groupings in by_family {
    var picks = Map<Int, Pick>()
    for earlier_builds, earlier in stages[done] {
      for index, grouping in groupings {
        (builds, cost) = (earlier_builds + grouping.groups.size, earlier.cost + grouping.cost)
        if picks.get(builds) is some(known) and known.cost <= cost { continue }
        picks[builds] = Pick { cost, grouping: index }
      }
    }

    stages.push(picks)
  }

  stages[by_family.size].map((builds, last) => {
    var groups = List<Group>()
    for family, groupings in reverse by_family {
      pick =
        stages[family + 1].get(builds - groups.size) else panic("a pick follows an earlier one")
      groups += groupings[pick.grouping].groups
    }

    Grouping { groups, cost: last.cost }
  })
}
