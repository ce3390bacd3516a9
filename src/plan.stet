// Everything that staff enter, and the changes that they can make to it. The rest of the module is
// in plan/.
part plan/builds, plan/damage, plan/regrouping, proofs/deleting

import json { Json }
import ./amounts { Cost, Price, Volume }
import ./catalog { Catalog, Kind, Part }
import ./market { BuildNumber, Market, each_once, is_unticked }
import ./name_rules { distinct_name, valid_name }
import ./obstacles
import ./refusals { Refusal }
import ./sample
import ./specification {
  Choice, Specification, all_accept, can_be_built, cheapest_common, exact_cost, has_blank,
  is_in_name_order, is_kettle_for, is_required, specify, suits,
}

// A build exists for as long as some market has its number.
pub type Plan {
  pub readonly catalog: Catalog = Catalog {},
  pub readonly markets: List<Market> = [],
  // What each build was when it was approved. An approval counts only while the build still matches
  // it, so no edit has to remember to withdraw one.
  pub readonly approvals: Map<BuildNumber, Specification> = Map(),
  // Numbers aren't used again, since an old one may be on a printed specification.
  next_build: BuildNumber = 1,
}
  claim every method except [approve, withdraw_approval] { identical(@approvals, old @approvals) }
  claim every method { @next_build >= old @next_build }
  claim every method {
    if has_issued_numbers(old self) { has_issued_numbers(self) }
  }

// No build or approval has a number that's still to be given out.
pub spec fn has_issued_numbers(plan: Plan) -> Bool {
  (every market in plan.markets { market.build < plan.next_build })
    and every number, _ in plan.approvals { number < plan.next_build }
}

// The market has a number that no build has had before.
pub spec fn is_in_new_build(market: Market, before: Plan, after: Plan) -> Bool {
  before.next_build <= market.build < after.next_build
}

pub Plan is Json { is_saved = true }

pub fn Plan.new() -> Plan {
  claim result.approvals.is_empty() and has_issued_numbers(result)

  Plan {}
}

pub fn Plan.sample() -> Plan {
  claim result.approvals.is_empty() and has_issued_numbers(result)

  Plan { catalog: sample.prices, markets: sample.markets, next_build: sample.next_build }
}

fn Plan.new_build(edit self) -> BuildNumber { replace(edit @next_build, @next_build + 1) }

// The market starts blank, in a build of its own.
pub fn Plan.add_market(edit self, typed: Str) {
  claim if succeeds {
    @markets.last() is some(added) and is_in_new_build(added, old self, self)
  }

  name = distinct_name(typed, @markets.map(market => market.name))
  build = @new_build()
  @markets.push(Market { name, build })
}

pub fn Plan.rename_market(edit self, index: Size, typed: Str) {
  var others = @markets.map(market => market.name)
  others.remove(index)
  @markets[index].name = distinct_name(typed, others)
}

pub fn Plan.remove_market(edit self, index: Size) { @markets.remove(index) }

pub fn Plan.set_volume(edit self, index: Size, volume: Volume?) { @markets[index].volume = volume }

pub fn Plan.toggle(edit self, index: Size, kind: Kind, part: Size) {
  @markets[index].toggle(kind, @catalog.parts.at(kind)[part].name)
}

pub fn Plan.set_blank(edit self, index: Size, kind: Kind) {
  @markets[index].requirements.at(kind) = none
}

// Records that the market accepts no listed part of this kind, or requires no language.
pub fn Plan.set_none(edit self, index: Size, kind: Kind) {
  @markets[index].requirements.at(kind) = []
}

pub fn Plan.add_part(edit self, kind: Kind, typed: Str) {
  edit parts = @catalog.parts.at(kind)
  parts.push(Part { name: distinct_name(typed, parts.map(part => part.name)) })
}

pub fn Plan.rename_part(edit self, kind: Kind, index: Size, typed: Str) {
  edit parts = @catalog.parts.at(kind)
  var others = parts.map(part => part.name)
  others.remove(index)
  new_name = distinct_name(typed, others)
  old_name = replace(edit parts[index].name, new_name)
  for edit market in @markets {
    edit names = market.requirements.at(kind) else continue
    for edit name in names {
      if name == old_name { name = new_name }
    }
  }
}

pub fn Plan.tick_count(self, kind: Kind, part: Str) -> Size {
  @markets.count(market => market.lists(kind, part))
}

// The part and its ticks are gone, and nothing else has changed.
pub spec fn is_removed(before: Plan, after: Plan, kind: Kind, index: Size) -> Bool {
  parts = before.catalog.parts.at(kind)
  index < parts.size
    and identical(after, Plan { ..before, catalog: after.catalog, markets: after.markets })
    and after.catalog.setup_cost == before.catalog.setup_cost
    and after.catalog.parts.at(kind) == parts.without(index)
    and (every other: Kind {
      other == kind or after.catalog.parts.at(other) == before.catalog.parts.at(other)
    })
    and after.markets.size == before.markets.size
    and every at, market in before.markets {
      is_unticked(market, after.markets[at], kind, parts[index].name)
    }
}

// The part's ticks go with it. But a language that's ticked has to stay, or a build could be
// approved with a manual that lacks it.
pub fn Plan.remove_part(edit self, kind: Kind, index: Size) {
  claim fails
    == (kind is :language and is_required(old @markets, (old @catalog).parts.language[index].name))
  claim if fails { identical(self, old self) } else { is_removed(old self, self, kind, index) }
  claim every at, market in old @markets {
    @markets[at].requirements.language == market.requirements.language
  }

  name = @catalog.parts.at(kind)[index].name
  ticks = @tick_count(kind, name)
  if kind is :language and ticks > 0 { fail Refusal.required_language(name, ticks) }

  @catalog.parts.at(kind).remove(index)
  for edit market in @markets {
    if market.lists(kind, name) { market.toggle(kind, name) }
  }
}

pub fn Plan.set_price(edit self, kind: Kind, index: Size, price: Price?) {
  @catalog.parts.at(kind)[index].price = price
}

pub fn Plan.set_setup_cost(edit self, cost: Price?) { @catalog.setup_cost = cost }

pub fn Plan.assign(edit self, index: Size, build: BuildNumber) {
  require build < @next_build

  @markets[index].build = build
}

pub fn Plan.split_off(edit self, index: Size) {
  claim is_in_new_build(@markets[index], old self, self)

  build = @new_build()
  @assign(index, build)
}

pub spec fn changes_only_approval(before: Plan, after: Plan, number: BuildNumber) -> Bool {
  identical(after, Plan { ..before, approvals: after.approvals }) and every other: BuildNumber {
    other == number or after.approvals.get(other) == before.approvals.get(other)
  }
}

pub fn Plan.approve(edit self, number: BuildNumber) {
  // The exact claims below imply this one, but only through `can_be_built`. This is SPEC.md's own
  // rule, so it would still catch an edit that let a blank into both that and `specify`.
  claim if any market in @markets { market.build == number and has_blank(market) } { fails }

  claim if fails { identical(self, old self) }
  claim fails == ((old self).build(number).kettle is none)
  claim if succeeds { @approvals.get(number) == (old self).build(number).kettle }
  claim if succeeds { @build(number).status is :approved }
  claim changes_only_approval(old self, self, number)

  @approvals[number] = @build(number).kettle else fail Refusal.blocked(number)
}

pub fn Plan.withdraw_approval(edit self, number: BuildNumber) {
  claim not @approvals.has(number)
  claim changes_only_approval(old self, self, number)

  _ = @approvals.swap_remove(number)
}
