// Finds cheap groupings of a family that's too large to search exactly, by moves and mergers.
import /src/amounts { Cost }
import ./pricer { Group, Grouping, Needs, Pricer, cheapest_of }

// Markets that would make one build, and what that would cost.
data PricedGroup { markets: Group, needs: Needs, cost: Cost }

// A grouping that's being improved.
data Draft { builds: List<PricedGroup> }

// Returns the cheapest grouping that it finds for each number of builds that it reaches. The
// cheapest of them costs no more than any start, and no one move or merger makes it cheaper.
pub fn groupings(pricer: Pricer, starts: [List<Group>]) -> List<Grouping> {
  var found = Map<Size, Grouping>()
  for start in starts { count_down(pricer, settled(pricer, start), edit found) }

  // Counting down can find a new cheapest grouping, which has to be settled in its turn.
  loop {
    cheapest = cheapest_of(found.values())
    draft = settled(pricer, cheapest.groups)
    if draft.cost() == cheapest.cost { return found.values() }
    count_down(pricer, draft, edit found)
  }
}

// Moves markets and merges builds for as long as either saves anything.
fn settled(pricer: Pricer, groups: [Group]) -> Draft {
  var draft = Draft {
    builds: groups.map(group => priced(pricer, group) else panic("a start has no blocked build")),
  }

  loop {
    draft.make_moves(pricer, keeps_count: false)
    merged = draft.with_best_merger(pricer) else return draft
    if merged.cost() >= draft.cost() { return draft }
    draft = merged
  }
}

// Takes one build away at a time, and keeps each grouping that's the cheapest yet of its size.
fn count_down(pricer: Pricer, take draft: Draft, edit found: Map<Size, Grouping>) {
  loop {
    cost = draft.cost()
    if not (found.get(draft.builds.size) is some(known) and known.cost <= cost) {
      found[draft.builds.size] = Grouping { groups: draft.builds.map(build => build.markets), cost }
    }

    var next = draft.with_best_merger(pricer)
    for index in 0..draft.builds.size {
      other = draft.without_build(pricer, index) else continue
      if not (next is some(best) and best.cost() <= other.cost()) { next = other }
    }

    draft = next else return
    draft.make_moves(pricer, keeps_count: true)
  }
}

fn priced(pricer: Pricer, markets: Group) -> PricedGroup? {
  needs = pricer.needs_of(markets)
  PricedGroup { markets, cost: try pricer.cost(needs), needs }
}

fn Draft.cost(self) -> Cost { @builds.sum(build => build.cost) }

// Returns the other build that can take these needs most cheaply, and what that adds to its cost.
fn Draft.best_host(self, pricer: Pricer, needs: Needs, own: Size) -> (Size, Cost)? {
  var best: (Size, Cost)? = none
  for index, build in @builds {
    if index == own { continue }
    added = (pricer.cost(build.needs.joined(needs)) else continue) - build.cost
    if not (best is some((_, least)) and least <= added) { best = (index, added) }
  }

  best
}

fn Draft.add_to(edit self, pricer: Pricer, host: Size, markets: [Size]) {
  joined = @builds[host].markets + markets
  @builds[host] = priced(pricer, joined) else panic("best_host has priced this build")
}

// This may cost more than before. It's none if no two builds can be merged.
fn Draft.with_best_merger(self, pricer: Pricer) -> Draft? {
  var choices = List<(Cost, Size, Size)>()
  for index, build in @builds {
    (host, added) = @best_host(pricer, build.needs, index) else continue
    choices.push((added - build.cost, index, host))
  }

  (_, index, host) = try choices.min()
  var merged = copy self
  merged.add_to(pricer, host, @builds[index].markets)
  merged.builds.remove(index)
  merged
}

// Shares one build's markets out among the others, which may work when no merger does.
fn Draft.without_build(self, pricer: Pricer, index: Size) -> Draft? {
  var others = copy self
  for market in @builds[index].markets {
    (host, _) = try others.best_host(pricer, pricer.markets[market], index)
    others.add_to(pricer, host, [market])
  }

  others.builds.remove(index)
  others
}

fn Draft.make_moves(edit self, pricer: Pricer, keeps_count: Bool) {
  markets = @builds.flat_map(build => build.markets)
  loop {
    before = @cost()
    for market in markets { @move_if_cheaper(pricer, market, keeps_count) }
    if @cost() == before { return }
  }
}

fn Draft.move_if_cheaper(edit self, pricer: Pricer, market: Size, keeps_count: Bool) {
  home = @builds.find_where(build => build.markets.has(market)) else panic("no market is lost")
  staying = @builds[home].markets.filter(other => other != market)

  // To move a market that's alone is to merge its build, which is tried separately.
  if staying.is_empty() { return }
  rest = priced(pricer, staying) else return
  saved = @builds[home].cost - rest.cost
  if @best_host(pricer, pricer.markets[market], home) is some((host, added)) and added < saved {
    @add_to(pricer, host, [market])
    @builds[home] = rest
  } else if not keeps_count and priced(pricer, [market]) is some(alone) and alone.cost < saved {
    @builds.push(alone)
    @builds[home] = rest
  }
}
