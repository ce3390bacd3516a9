// Regroupings of the free markets that would lower the total. A search finds them, and `appraise`
// works out what each would do to the plan.
import ./amounts { Cost }
import ./catalog { ByKind, Kind, Part }
import ./market { BuildNumber }
import ./plan { Build, Plan, cost_if_known, known_cost }
import ./search/families
import ./specification { Specification }

pub data ChangedBuild { number: BuildNumber, kettle: Specification }

pub type Proposal {
  // The build that each market would be in.
  pub readonly numbers: List<BuildNumber>,
  // The builds that would be new or changed.
  pub readonly changed: List<ChangedBuild>,
  pub readonly build_count: Size,
  pub readonly total: Cost,
  pub readonly saving: Cost,
}
  claim @saving > 0

// The rows of the Best plan screen, and the plan that they're for.
pub type Answer {
  pub readonly plan: Plan,
  pub readonly rows: List<Proposal>,
  // Whether the search covered every grouping that can be priced.
  pub readonly is_exact: Bool,
  // The parts whose missing prices may hide a saving.
  pub readonly unpriced: ByKind<List<Part>>,
}
  claim every row in @rows { is_true_of(row, @plan) }
  claim every kind: Kind { lists_unpriced(@unpriced.at(kind), @plan, kind) }

// A free market has ticked it, and its price is blank.
pub spec fn may_hide_saving(plan: Plan, kind: Kind, part: Part) -> Bool {
  part.price is none and any build in plan.builds() {
    build.kettle is not none
      and build.status is not :approved
      and any market in build.markets { market.lists(kind, part.name) }
  }
}

pub spec fn lists_unpriced(listed: [Part], plan: Plan, kind: Kind) -> Bool {
  parts = plan.catalog.parts.at(kind)
  (every part in listed { parts.has(part) and may_hide_saving(plan, kind, part) })
    and every part in parts {
      if may_hide_saving(plan, kind, part) { listed.has(part) }
    }
}

fn unpriced_parts(plan: Plan) -> ByKind<List<Part>> {
  claim every kind: Kind { lists_unpriced(result.at(kind), plan, kind) }

  builds = plan.builds()
  var parts = copy plan.catalog.parts
  for kind in Kind.all {
    parts.at(kind).retain(
      part => part.price is none and builds.any(build => {
        build.is_free() and build.markets.any(market => market.lists(kind, part.name))
      })
    )
  }

  parts
}

pub fn Answer.is_cheapest_possible(self) -> Bool {
  claim result
    == (@is_exact and every kind: Kind {
      every part in @plan.catalog.parts.at(kind) { not may_hide_saving(@plan, kind, part) }
    })

  @is_exact and Kind.all.all(kind => @unpriced.at(kind).is_empty())
}

// Its figures are those of the builds afterward, each of which is either as it was or as it's
// listed.
pub spec fn describes(proposal: Proposal, before: [Build], after: [Build]) -> Bool {
  proposal.build_count == after.size
    and proposal.total == after.sum(build => cost_if_known(build.kettle))
    and proposal.saving == before.sum(build => cost_if_known(build.kettle)) - proposal.total
    and (every listed in proposal.changed {
      any build in after { is_listed_as(build, listed) }
    })
    and every build in after {
      before.has(build) or any listed in proposal.changed { is_listed_as(build, listed) }
    }
}

pub spec fn is_listed_as(build: Build, listed: ChangedBuild) -> Bool {
  build.number == listed.number and build.kettle == listed.kettle
}

// Approved and blocked builds keep their markets, kettles and statuses, and no other build is
// blocked.
pub spec fn does_no_harm(before: [Build], after: [Build]) -> Bool {
  (every build in before {
    if build.status is :approved or build.kettle is none { after.has(build) }
  })
    and every build in after {
      if build.kettle is none { before.has(build) }
    }
}

pub spec fn is_true_of(proposal: Proposal, plan: Plan) -> Bool {
  proposal.numbers.size == plan.markets.size
    and describes(proposal, plan.builds(), plan.regrouped(proposal.numbers).builds())
    and does_no_harm(plan.builds(), plan.regrouped(proposal.numbers).builds())
}

pub fn find(plan: Plan) -> Answer {
  claim result.plan == plan

  found = families.search(plan)
  rows = found.groupings.filter_map(grouping => appraise(plan, plan.numbers_for(grouping.builds)))
  Answer { plan, rows, is_exact: found.is_exact, unpriced: unpriced_parts(plan) }
}

// Returns none unless it lowers the total.
fn appraise(plan: Plan, numbers: [BuildNumber]) -> Proposal? {
  claim if result is some(proposal) { is_true_of(proposal, plan) }

  (before, after) = (plan.builds(), plan.regrouped(numbers).builds())
  if before.any(build => not build.is_free() and not after.has(build)) {
    panic("the search leaves approved and blocked builds alone")
  }

  var changed = List<ChangedBuild>()
  for done, build in after {
    invariant every listed in changed {
      any other in after { is_listed_as(other, listed) }
    }

    invariant every earlier in after[..done] {
      before.has(earlier) or any listed in changed { is_listed_as(earlier, listed) }
    }

    if before.has(build) { continue }
    kettle = build.kettle else panic("the search makes no blocked build")
    changed.push(ChangedBuild { number: build.number, kettle })
  }

  total = known_cost(after)
  saving = known_cost(before) - total
  if saving > 0 {
    Proposal { numbers, changed, build_count: after.size, total, saving }
  } else {
    none
  }
}
