// Finds the cheapest groupings of a few markets, by working out those of every subset in turn.
import /src/amounts { Cost }
import ./pricer { Group, Grouping, Pricer }

// Each further market triples the time.
pub const max_markets = 14

// Bit n stands for the family's market n.
type Subset = Size

// The cheapest way to make some number of builds of a subset, and the build of its first market.
data Division { cost: Cost, first_build: Subset }

// Returns the cheapest grouping for each number of builds that's possible.
pub fn groupings(pricer: Pricer, family: Group) -> List<Grouping> {
  require 1 <= family.size <= max_markets

  everyone: Subset = (1 << family.size) - 1
  costs: List<Cost?> = List.filled_by(everyone + 1, subset => {
    if subset == 0 { none } else { pricer.cost(pricer.needs_of(members(family, subset))) }
  })

  // This is indexed by the number of builds, and then by the subset.
  var divisions: List<List<Division?>> = [List<Division?>.filled(costs.size, none)]
  divisions[0][0] = Division { cost: 0, first_build: 0 }
  for fewer in 0..family.size {
    divisions.push(List.filled_by(costs.size, subset => {
      // Market 0 goes in the first build, so it's in no subset that's left over.
      is_needed = subset == everyone or subset % 2 == 0
      if is_needed { divide(subset, costs, divisions[fewer]) } else { none }
    }))
  }

  var found = List<Grouping>()
  for builds in 1..=family.size {
    cost = (divisions[builds][everyone] else continue).cost
    var groups = List<Group>(), left = everyone
    for count in reverse 1..builds + 1 {
      division = divisions[count][left] else panic("a division is made from one with fewer builds")
      groups.push(members(family, division.first_build))
      left -= division.first_build
    }

    found.push(Grouping { groups, cost })
  }

  found
}

// Tries every build that the subset's first market could be in. `fewer` has the cheapest division
// of each subset into one build fewer.
fn divide(subset: Subset, costs: [Cost?], fewer: [Division?]) -> Division? {
  others = subset & (subset - 1)
  var best: Division? = none, left_over = others
  loop {
    first_build = subset - left_over
    if fewer[left_over] is some(rest) and costs[first_build] is some(own) {
      cost = own + rest.cost
      if not (best is some(known) and known.cost <= cost) { best = Division { cost, first_build } }
    }

    if left_over == 0 { return best }
    left_over = (left_over - 1) & others
  }
}

fn members(family: Group, subset: Subset) -> Group {
  var found = List<Size>()
  for bit, market in family {
    if ((subset >> bit) & 1) == 1 { found.push(market) }
  }

  found
}
