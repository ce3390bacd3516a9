const germany = 0
const austria = 1
const france = 2

test "a new market is blank, and has a build of its own" {
  var plan = Plan.sample()
  plan.add_market("\u{3000}日本 ")
  expect plan.markets_in([10]) == [Market { name: "日本", build: 10 }]
}

test "a renamed part keeps its ticks" {
  var plan = Plan.sample()
  plan.rename_part(:language, 1, "Deutsch")
  expect plan.markets[3].requirements.language == ["Deutsch", "fr", "nl"]
  expect plan.catalog.price_of(:language, "Deutsch") == 0.18
}

test "a language can be removed only once no market requires it" {
  var plan = Plan.sample()
  expect plan.remove_part(:language, 3) fails Refusal.required_language("nl", 1)
  expect plan == Plan.sample()
  plan.toggle(3, :language, 3)
  plan.remove_part(:language, 3)
  expect plan.catalog.parts.language.map(part => part.name) == ["en", "de", "fr", "es"]
}

test "removing a market's only part leaves a blank, and an answer of none stays an answer" {
  var plan = with_first_build_approved()
  plan.set_none(france, :plug)
  plan.remove_part(:plug, 0)
  expect plan.markets[germany].requirements.plug is none and plan.build(1).status == :incomplete
  expect plan.approve(1) fails Refusal.blocked(1)
  expect plan.markets[france].requirements.plug == [] and plan.build(2).status == :conflict
}

test "removing a part leaves the ticks of another kind's part that has the same name" {
  var plan = Plan.sample()
  plan.add_part(:label, each("E/F", "de"))
  plan.toggle(germany, :label, 5)
  plan.remove_part(:label, 5)
  expect plan == Plan.sample()
}

test "a build goes with its last market, and its number isn't used again" {
  var plan = Plan.sample()
  plan.split_off(austria)
  plan.assign(austria, 1)
  plan.split_off(austria)
  plan.remove_market(france)
  expect plan.build_numbers() == [1, 3, 4, 5, 6, 7, 8, 9, 11]
}

test "a number that no market has isn't a build, and has no cost" {
  var plan = Plan.sample()
  plan.remove_market(france)
  number = each(2, 10)
  expect plan.build(number).kettle is none
  expect plan.approve(number) fails Refusal.blocked(number)
}

fn with_first_build_approved() -> Plan {
  var plan = Plan.sample()
  plan.approve(1)
  plan
}

test "an approval can be given and withdrawn" {
  var plan = with_first_build_approved()
  expect plan.build(1).status == :approved and plan.build(2).status == :ready
  plan.withdraw_approval(1)
  expect plan.build(1).status == :ready
}

test "every kind of blank ends an approval, and blocks a new one" {
  var plan = with_first_build_approved()
  match each(0..5) {
    0 => plan.set_blank(austria, each(Kind.all))
    1 => plan.set_volume(austria, none)
    2 => plan.set_price(:label, 1, none)
    3 => plan.set_price(:language, 1, none)
    else => plan.set_setup_cost(none)
  }

  expect plan.build(1).status == :incomplete
  expect plan.approve(1) fails Refusal.blocked(1)
}

test "a conflict ends an approval, and blocks a new one" {
  var plan = with_first_build_approved()
  plan.set_none(austria, :plug)
  expect plan.build(1).status == :conflict
  expect plan.approve(1) fails Refusal.blocked(1)
}

test "a change to the specification needs a new approval" {
  var plan = with_first_build_approved()
  match each(0..6) {
    0 => plan.assign(france, 1)
    1 => plan.remove_market(austria)
    2 => plan.toggle(austria, :language, 0)
    3 => plan.set_price(:plug, 0, 3.21)
    4 => plan.set_setup_cost(1)
    else => plan.set_volume(germany, 1)
  }

  expect plan.build(1).status == :changed
  plan.approve(1)
  expect plan.build(1).status == :approved
}

test "a change that leaves the specification alone keeps its approval" {
  var plan = with_first_build_approved()
  plan.toggle(austria, :plug, 1)
  plan.set_price(:plug, 1, none)
  plan.remove_market(france)
  expect plan.build(1).status == :approved
}
