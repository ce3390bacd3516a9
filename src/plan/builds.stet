// The builds that follow from a plan, with their statuses and costs. None of this is stored.
part of plan

pub table Status | title: Str {
  approved       | "approved"
  ready          | "not approved"
  changed        | "changed since approval"
  incomplete     | "blocked by a blank"
  conflict       | "blocked by a conflict"
}

pub data Build {
  number: BuildNumber,
  markets: List<Market>,
  kettle: Specification?,
  status: Status,
}

// Whether a proposal may regroup its markets.
pub fn Build.is_free(self) -> Bool { @kettle is not none and @status is not :approved }

pub fn Plan.build_numbers(self) -> List<BuildNumber> {
  claim result.all_distinct(number => number)
  claim every market in @markets { result.has(market.build) }
  claim every number in result {
    any market in @markets { market.build == number }
  }

  each_once(@markets.map(market => market.build))
}

pub fn Plan.markets_in(self, builds: [BuildNumber]) -> List<Market> {
  claim every market in @markets { result.has(market) == builds.has(market.build) }

  @markets.filter(market => builds.has(market.build))
}

// It has just the markets that have its number, and the cheapest kettle for them if there is one.
pub spec fn is_build_of(build: Build, plan: Plan) -> Bool {
  build.markets == plan.markets.filter(market => market.build == build.number)
    and build.kettle == specify(plan.catalog, build.markets)
    and (build.kettle is not none) == can_be_built(plan.catalog, build.markets)
    and if build.kettle is some(kettle) { is_kettle_for(kettle, plan.catalog, build.markets) }
}

pub fn Plan.build(self, number: BuildNumber) -> Build {
  claim result.number == number and is_build_of(result, self)
  claim every market in @markets {
    if market.build == number and result.kettle is some(kettle) { suits(kettle, market) }
  }

  claim (result.status is :approved)
    == (result.kettle is some(kettle) and @approvals.get(number) == kettle)

  claim (result.status is :conflict)
    == any kind: Kind { obstacles.is_in_conflict(@catalog, result.markets, kind) }

  markets = @markets_in([number])
  kettle = specify(@catalog, markets)
  status: Status = if kettle is some(current) {
    match @approvals.get(number) {
      none => :ready
      some(approved) => if approved == current { :approved } else { :changed }
    }
  } else if obstacles.conflicting_kinds(@catalog, markets).is_empty() {
    :incomplete
  } else {
    :conflict
  }

  Build { number, markets, kettle, status }
}

// Every market is in exactly one of them.
pub spec fn are_builds_of(builds: [Build], plan: Plan) -> Bool {
  builds.all_distinct(build => build.number)
    and (every build in builds { is_build_of(build, plan) })
    and every market in plan.markets {
      any build in builds { build.number == market.build }
    }
}

pub fn Plan.builds(self) -> List<Build> {
  claim are_builds_of(result, self)
  claim result.map(build => build.number) == @build_numbers()
  claim every build in result { build == @build(build.number) }

  @build_numbers().map(number => @build(number))
}

// The positions of the markets that a proposal may regroup.
pub fn Plan.free_markets(self) -> List<Size> {
  free = Set.of(@builds().filter(build => build.is_free()).map(build => build.number))
  List<Size>
    .filled_by(@markets.size, index => index)
    .filter(index => free.has(@markets[index].build))
}

pub spec fn cost_if_known(kettle: Specification?) -> Int {
  if kettle is some(known) { exact_cost(known) } else { 0 }
}

// The cost of those builds that have a specification.
pub fn known_cost(builds: [Build]) -> Cost {
  claim result == builds.sum(build => cost_if_known(build.kettle))

  var total: Cost = 0
  for build in builds {
    if build.kettle is some(kettle) { total += kettle.total_cost() }
  }

  total
}
