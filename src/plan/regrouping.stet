// Changes that regroup many markets at once, and the numbers that their builds get.
part of plan

// The markets of `builds` now have the number `kept`, and nothing else has changed.
pub spec fn is_merged(before: Plan, after: Plan, builds: [BuildNumber], kept: BuildNumber) -> Bool {
  identical(after, Plan { ..before, markets: after.markets })
    and after.markets.size == before.markets.size
    and every index, market in before.markets {
      after.markets[index]
        == if builds.has(market.build) { Market { ..market, build: kept } } else { market }
    }
}

// The merged build takes the lowest of the numbers.
pub fn Plan.merge(edit self, builds: [BuildNumber]) {
  claim builds.min() is some(lowest) and is_merged(old self, self, builds, lowest)

  kept = builds.min() else panic("a merger has builds")
  for edit market in @markets {
    if builds.has(market.build) { market.build = kept }
  }
}

// Returns the number that each market would have, if each of these groups of positions were a
// build. One that's made of whole builds takes the lowest of their numbers. The rest get new
// numbers, in the order of their earliest markets.
pub fn Plan.numbers_for(self, groups: [List<Size>]) -> List<BuildNumber> {
  var numbers = @markets.map(market => market.build), unused = @next_build
  for group in groups.sorted_by(positions => positions.sorted()) {
    sources = each_once(group.map(index => @markets[index].build))
    is_whole = @markets.count(market => sources.has(market.build)) == group.size
    number = if is_whole { sources[0] } else { replace(edit unused, unused + 1) }
    for index in group { numbers[index] = number }
  }

  numbers
}

// Each market has its number from `numbers`, and nothing else that staff entered has changed.
pub spec fn is_regrouped(before: Plan, after: Plan, numbers: [BuildNumber]) -> Bool {
  after.catalog == before.catalog
    and identical(after.approvals, before.approvals)
    and after.markets.size == before.markets.size
    and numbers.size == before.markets.size
    and every index, market in before.markets {
      after.markets[index] == Market { ..market, build: numbers[index] }
    }
}

pub fn Plan.regrouped(self, numbers: [BuildNumber]) -> Plan {
  require numbers.size == @markets.size
  claim is_regrouped(self, result, numbers) and result.next_build >= @next_build
  claim if has_issued_numbers(self) { has_issued_numbers(result) }

  var after = copy self
  for index, number in numbers {
    after.markets[index].build = number
    after.next_build = max(after.next_build, number + 1)
  }

  after
}
