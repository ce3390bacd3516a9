// A plain model of a plan, written from SPEC.md, README.md and NOTES.md. It uses none of the
// program's rules. A tick refers to a part by an id, so it doesn't depend on the part's name or
// position.
import ./amounts { Cost, Price, Volume }
import ./catalog { Catalog, Kind, Part }
import ./market { BuildNumber, Market }
import ./sample

pub data ModelPart { id: Int, kind: Kind, name: Text, price: Price? = none }

pub data ModelMarket {
  name: Text,
  build: BuildNumber,
  volume: Volume? = none,
  answered: Set<Kind> = Set(),
  ticks: List<Int> = [],
}

// All that an approval vouches for.
pub data Sheet { orders: List<(Text, Volume)>, parts: List<(Kind, Text, Price)>, setup_cost: Price }

pub data Model {
  setup_cost: Price?,
  parts: List<ModelPart> = [],
  markets: List<ModelMarket> = [],
  approved: Map<BuildNumber, Sheet> = Map(),
  last_build: BuildNumber,
}

pub fn Model.sample() -> Model { Model.of(sample.prices, sample.markets) }

pub fn Model.of(catalog: Catalog, markets: [Market]) -> Model {
  last_build = markets.map(market => market.build).max() else panic("it has markets")
  var model = Model { setup_cost: catalog.setup_cost, last_build }
  for kind in Kind.all {
    for part in catalog.parts.at(kind) { model.add_part(kind, part.name, part.price) }
  }

  for market in markets {
    var added = ModelMarket { name: market.name, build: market.build, volume: market.volume }
    for part in model.parts {
      names = market.requirements.at(part.kind) else continue
      _ = added.answered.add(part.kind)
      if names.has(part.name) { added.ticks.push(part.id) }
    }

    model.markets.push(added)
  }

  model
}

pub fn Model.add_part(edit self, kind: Kind, name: Str, price: Price?) {
  id = (@parts.map(part => part.id).max() else 0) + 1
  @parts.push(ModelPart { id, kind, name, price })
}

pub fn Model.parts_of(self, kind: Kind) -> List<ModelPart> {
  @parts.filter(part => part.kind == kind)
}

pub fn Model.new_build(edit self) -> BuildNumber {
  @last_build += 1
  @last_build
}

pub fn Model.toggle(edit self, index: Size, part: ModelPart) {
  of_kind = @parts_of(part.kind).map(other => other.id)
  edit market = @markets[index]
  if market.ticks.find(part.id) is some(at) {
    market.ticks.remove(at)
  } else {
    market.ticks.push(part.id)
  }

  _ = market.answered.swap_remove(part.kind)
  if market.ticks.any(id => of_kind.has(id)) { _ = market.answered.add(part.kind) }
}

// Returns false if it has to be refused.
pub fn Model.remove_part(edit self, part: ModelPart) -> Bool {
  if part.kind is :language and @markets.any(market => market.ticks.has(part.id)) { return false }

  @parts.retain(other => other.id != part.id)
  remaining = @parts_of(part.kind).map(other => other.id)
  for edit market in @markets {
    if not market.ticks.has(part.id) { continue }
    market.ticks.retain(id => id != part.id)
    if not market.ticks.any(id => remaining.has(id)) { _ = market.answered.swap_remove(part.kind) }
  }

  true
}

pub fn Model.clear(edit self, index: Size, kind: Kind, is_answer: Bool) {
  of_kind = @parts_of(kind).map(part => part.id)
  edit market = @markets[index]
  market.ticks.retain(id => not of_kind.has(id))
  _ = market.answered.swap_remove(kind)
  if is_answer { _ = market.answered.add(kind) }
}

// This is none if the build is blocked.
pub fn Model.sheet(self, number: BuildNumber) -> Sheet? {
  members = @markets.filter(market => market.build == number)
  if members.is_empty() or members.any(market => market.answered.size < 4) { return none }

  var sheet = Sheet { orders: [], parts: [], setup_cost: try @setup_cost }
  for market in members { sheet.orders.push((market.name, try market.volume)) }
  for kind in [Kind.plug, :heater, :label] {
    var common = List<(Kind, Text, Price)>()
    for part in @parts_of(kind) {
      if members.all(market => market.ticks.has(part.id)) {
        common.push((kind, part.name, try part.price))
      }
    }

    sheet.parts.push(try common.sorted_by(((_, _, price)) => price.units).first())
  }

  for part in @parts_of(:language).sorted_by(language => language.name[..]) {
    if members.any(market => market.ticks.has(part.id)) {
      sheet.parts.push((:language, part.name, try part.price))
    }
  }

  sheet
}

// The markets that have answered for a plug, a heater or a label have none in common.
pub fn Model.has_conflict(self, number: BuildNumber) -> Bool {
  [Kind.plug, :heater, :label].any(kind => {
    answering = @markets.filter(market => market.build == number and market.answered.has(kind))
    not answering.is_empty()
      and not @parts_of(kind).any(part => answering.all(market => market.ticks.has(part.id)))
  })
}

pub fn Model.is_approved(self, number: BuildNumber) -> Bool {
  @sheet(number) is some(sheet) and @approved.get(number) == sheet
}

pub fn Model.catalog(self) -> Catalog {
  var catalog = Catalog { setup_cost: @setup_cost }
  for part in @parts {
    catalog.parts.at(part.kind).push(Part { name: part.name, price: part.price })
  }

  catalog
}

pub fn Model.plan_markets(self) -> List<Market> {
  @markets.map(modeled => {
    var market = Market { name: modeled.name, build: modeled.build, volume: modeled.volume }
    for kind in modeled.answered {
      parts = @parts_of(kind)
      market.requirements.at(kind) =
        modeled.ticks.flat_map(id => { parts.filter(part => part.id == id).map(part => part.name) })
    }

    market
  })
}

pub fn Model.numbers(self) -> List<BuildNumber> {
  Set.of(@markets.map(market => market.build)).keys()
}

pub fn Model.total(self) -> Cost {
  var total: Cost = 0
  for sheet in @numbers().filter_map(number => @sheet(number)) {
    total += sheet.setup_cost.units
    for (_, volume) in sheet.orders {
      for (_, _, price) in sheet.parts { total += i128(volume) * price.units }
    }
  }

  total
}

pub fn Model.have_common_parts(self, group: [Size]) -> Bool {
  [Kind.plug, :heater, :label].all(kind => @parts.any(part => {
    part.kind == kind and group.all(market => @markets[market].ticks.has(part.id))
  }))
}

// Every way to divide these markets that has no conflict.
fn Model.divisions(self, markets: [Size]) -> List<List<List<Size>>> {
  market = markets.first() else return [[]]
  var found = List<List<List<Size>>>()
  for groups in @divisions(markets[1..]) {
    found.push(groups + [[market]])
    for index in 0..groups.size {
      var joined = copy groups
      joined[index].push(market)
      if @have_common_parts(joined[index]) { found.push(joined) }
    }
  }

  found
}

// Regroups these markets in every way that blocks none of them. Returns the whole plan's lowest
// total for each number of builds.
pub fn Model.lowest_totals(self, moving: [Size]) -> Map<Int, Cost> {
  var lowest = Map<Int, Cost>(), tried = copy self
  for groups in @divisions(moving) {
    var is_blocked = false
    for group in groups {
      number = tried.new_build()
      for market in group { tried.markets[market].build = number }
      if tried.sheet(number) is none { is_blocked = true }
    }

    if is_blocked { continue }
    (builds, total) = (tried.numbers().size, tried.total())
    lowest[builds] = min(lowest.get(builds) else total, total)
  }

  lowest
}

pub fn Model.free_markets(self) -> List<Size> {
  List<Size>.filled_by(@markets.size, index => index).filter(index => {
    number = @markets[index].build
    @sheet(number) is not none and not @is_approved(number)
  })
}

pub fn Model.largest_family(self) -> Int {
  var left = @free_markets(), largest = 0
  while left.pop() is some(first) {
    var family: List<Size> = [first]
    while left.find_where(other => family.any(member => @have_common_parts([member, other])))
        is some(at) {
      family.push(left.remove(at))
    }

    largest = max(largest, family.size)
  }

  largest
}

// The number of builds and the total of each row of the Best plan screen.
pub fn Model.best_rows(self) -> List<(Int, Cost)> {
  lowest = @lowest_totals(@free_markets())
  (_, most) = lowest.map((builds, total) => (total, builds)).min() else panic("today's is one")
  var rows = List<(Int, Cost)>()
  for builds in reverse 0..most + 1 {
    if lowest.get(builds) is some(total) and total < @total() { rows.push((builds, total)) }
  }

  rows
}

// Puts the markets that have the same label in one build. It chooses the numbers itself.
pub fn Model.regroup(edit self, labels: [BuildNumber]) {
  was = @markets.map(market => market.build)
  everyone = List<Size>.filled_by(was.size, index => index)
  for label in Set.of(labels) {
    group = everyone.filter(index => labels[index] == label)
    sources = group.map(index => was[index])
    is_whole = everyone.all(index => group.has(index) == sources.has(was[index]))
    number = if is_whole { sources.sorted()[0] } else { @new_build() }
    for index in group { @markets[index].build = number }
  }
}
