// A country that the kettle is sold in, and what it asks for.
import ./amounts { Volume }
import ./catalog { ByKind, Kind }

// The names of the parts that a market accepts, or of the languages that it requires. It's none
// while it's blank. An empty list is an answer: no listed part will do, or no language is needed.
pub type Requirement = List<Text>?

pub type BuildNumber = Int where it >= 1

// Sorts the numbers, and drops the repeats.
pub fn each_once(numbers: [BuildNumber]) -> List<BuildNumber> {
  claim result.all_distinct(number => number)
  claim every number: BuildNumber { result.has(number) == numbers.has(number) }

  var found = List<BuildNumber>()
  for number in numbers { found.push_unique(number) }
  found.sorted()
}

pub data Market {
  name: Text,
  build: BuildNumber,
  volume: Volume? = none,
  requirements: ByKind<Requirement> = ByKind {
    plug: none,
    heater: none,
    label: none,
    language: none,
  },
}

pub fn names_of(markets: [Market]) -> Text { markets.map(market => market.name).join(", ") }

pub fn Market.is_blank(self, kind: Kind) -> Bool { @requirements.at(kind) is none }

// Whether the market accepts this part, or requires this language.
pub fn Market.lists(self, kind: Kind, part: Str) -> Bool {
  claim result == (@requirements.at(kind) is some(ticked) and ticked.has(part))

  @requirements.at(kind) is some(names) and names.any(name => name == part)
}

// Ticks a part, or takes its tick away. Without its last tick a requirement is blank again, since
// "none" is an answer that somebody has to give on purpose.
pub fn Market.toggle(edit self, kind: Kind, part: Str) {
  claim @lists(kind, part) != (old self).lists(kind, part)
  claim every other: Text {
    other == part or @lists(kind, other) == (old self).lists(kind, other)
  }

  claim if @requirements.at(kind) is some(ticked) { not ticked.is_empty() }

  var names: List<Text> = @requirements.at(kind) else []
  if @lists(kind, part) { names.retain(name => name != part) } else { names.push(part) }
  @requirements.at(kind) = if names.is_empty() { none } else { names }
}

// It has lost its tick of this part, if it had one, and nothing else. A last tick leaves a blank.
pub spec fn is_unticked(before: Market, after: Market, kind: Kind, part: Text) -> Bool {
  if not before.lists(kind, part) { return after == before }
  after == Market { ..before, requirements: after.requirements }
    and (every other: Kind {
      other == kind or after.requirements.at(other) == before.requirements.at(other)
    })
    and (every name: Text {
      after.lists(kind, name) == (name != part and before.lists(kind, name))
    })
    and if after.requirements.at(kind) is some(ticked) { not ticked.is_empty() }
}

test "a requirement is blank until its first tick, and after its last" {
  var market = Market { name: "Chile", build: 1 }
  kind = each(Kind.all)
  expect market.is_blank(kind) and not market.lists(kind, "A")
  market.toggle(kind, "A")
  market.toggle(kind, "B")
  expect Kind.all.filter(other => market.lists(other, "A")) == [kind]
  market.toggle(kind, "A")
  expect market.lists(kind, "B") and not market.lists(kind, "A")
  market.toggle(kind, "B")
  expect market.is_blank(kind)
}
