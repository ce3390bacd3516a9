// Regroupings of the free markets that would lower the total. A search finds them, and `appraise`
// works out what each would do to the plan.
import ./amounts { Cost }
import ./market { BuildNumber }
import ./plan { Build, Plan, known_cost }
import ./search/families
import ./specification { Specification }

pub data ChangedBuild { number: BuildNumber, kettle: Specification }

pub type Proposal {
  // The build that each market would be in.
  pub readonly numbers: List<BuildNumber>,
  // The builds that would be new or changed.
  pub readonly changed: List<ChangedBuild>,
  pub readonly build_count: Size,
  pub readonly total: Cost,
  pub readonly saving: Cost,
}
  claim @saving > 0

// The rows of the Best plan screen, and the plan that they're for.
pub type Answer {
  pub readonly plan: Plan,
  pub readonly rows: List<Proposal>,
  pub readonly is_exact: Bool,
}

pub fn find(plan: Plan) -> Answer {
  found = families.search(plan)
  rows = found.groupings.filter_map(grouping => appraise(plan, plan.numbers_for(grouping.groups)))
  Answer { plan, rows, is_exact: found.is_exact }
}

// Returns none unless it lowers the total.
fn appraise(plan: Plan, numbers: [BuildNumber]) -> Proposal? {
  (before, after) = (plan.builds(), plan.regrouped(numbers).builds())
  if before.any(build => not build.is_free() and not after.has(build)) {
    panic("the search leaves approved and blocked builds alone")
  }

  var changed = List<ChangedBuild>()
  for build in after {
    if before.has(build) { continue }
    kettle = build.kettle else panic("the search makes no blocked build")
    changed.push(ChangedBuild { number: build.number, kettle })
  }

  total = known_cost(after)
  saving = known_cost(before) - total
  if saving > 0 {
    Proposal { numbers, changed, build_count: after.size, total, saving }
  } else {
    none
  }
}
