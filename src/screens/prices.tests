import json
import /src/amounts { cost_text }
import /src/catalog { Part, hardware }
import /src/fixtures { Small }
import /src/model { Model }
import /src/storage
import /src/typist { clear, down, escape, keys_to_delete, on_sample, type_into, wait }

test "a new part is asked for its name, and then its price" {
  after = type_into(Plan.new(), "2\r50,000\r{down}aG\r4.6\raI\r\r")
  expect after.app.plan.catalog.setup_cost == 50_000
  expect after.app.plan.catalog.parts.plug == [Part { name: "G", price: 4.6 }, Part { name: "I" }]
  expect after.screen.contains("¥4.60") and after.screen.contains("unknown")
}

test "a refused price stays to be corrected, and Esc drops it" {
  expect on_sample("2\rx\r").screen.contains("Enter yuan from 0")
  expect on_sample("2\rx\r\x7f0\r").app.plan.catalog.setup_cost == 600_000
  expect on_sample("2\r0{escape}").app.plan == Plan.sample()
}

test "a part can be renamed, and then deleted with its ticks" {
  expect on_sample("2{down}{down}r{clear}Schuko\r").screen.contains("Schuko")
  after = on_sample("2{down}{down}r{clear}Schuko\rd")
  expect after.screen.contains("Deleted Schuko, which 4 markets had ticked. Press u to undo.")
  expect after.screen.contains("The plug for 4 markets is now unknown, which blocks approval.")
  expect after.screen.count("Schuko") == 1 and after.screen.contains("+ 4 unknown")
}

test "a part that no market has ticked is just deleted" {
  after = type_into(Plan.new(), "2{down.repeat(each(1..5))}aG\r\r{down}d")
  expect after.app.plan == Plan.new() and after.app.notice == "Deleted G. Press u to undo."
}

test "the message counts only the blanks that the deletion made" {
  expect on_sample(keys_to_delete(:label, "UL")).app.notice
    == "Deleted UL, which 1 market had ticked. Press u to undo."
  expect on_sample(keys_to_delete(:label, "CE+UK")).app.notice.lines() == [
    "Deleted CE+UK, which 6 markets had ticked. Press u to undo.",
    "The label for 1 market is now unknown, which blocks approval.",
  ]
}

test "a required language isn't deleted, and the message says why" {
  keys = keys_to_delete(:language, "en")
  after = on_sample(keys)
  expect after.screen.contains("Can't delete en: it's a required language in 5 markets.")
  expect after.app.plan == Plan.sample() and not after.app.is_unsaved
  expect on_sample(keys + "u").screen.contains("nothing to undo")
}

test "Enter sets the selected part's price, and a blank makes it unknown" {
  on_plug_g = "2" + typist.down.repeat(3) + "\r" + typist.clear
  expect on_sample(on_plug_g + "4.75\r").app.plan.catalog.price_of(:plug, "G") == 4.75
  expect on_sample(on_plug_g + "\r").screen.contains("+ 3 unknown")
}

test "an exponent is refused as a price and as the setup cost" {
  prompt = each("2", "2{down}{down}") + "\r{clear}"
  refused = on_sample("{prompt}{each("3e2", "1E3", "5e-1")}\r")
  expect refused.screen.contains("Enter yuan from 0") and refused.app.plan == Plan.sample()
  expect on_sample("{prompt}1,000\r").screen.contains("¥1,000.00")
  expect on_sample("{prompt}0.125\r").screen.count("¥0.125") == 2  // The other is a label's.
}

test "Sharing and Best plan follow a deletion" {
  keys = "5{wait}" + keys_to_delete(:plug, "A")
  after = on_sample(keys)
  expect after.screen.contains("Deleted A, which 2 markets had ticked.")
  expect after.screen.contains("9 builds: ¥17,378,490.00")
  usa = after.app.plan.build(7).kettle else panic("it still has a plug")
  expect usa.plug.name == "B" and cost_text(usa.total_cost()) == "¥6,280,000.00"
  expect after.app.plan.markets[9].requirements.plug == ["B"]
  expect on_sample("{keys}3{down.repeat(7)}{typist.right.repeat(7)}").screen.contains("Plug B,")

  expect on_sample("{keys}5").screen.contains("Searching")
  best = on_sample("{keys}5{wait}").screen
  expect best.count("saves") == 3
  for row in ["7 builds: ¥17,301,300.00", "6 builds: ¥17,313,050.00", "5 builds: ¥17,345,050.00"] {
    expect best.contains(row)
  }
}

test "a new part doesn't get the ticks of a deleted one with its name" {
  keys = keys_to_delete(:label, "CE") + "aCE\r0.08\r"
  added = on_sample(keys)
  expect added.app.plan.catalog.price_of(:label, "CE") == 0.08
  expect not added.app.plan.markets.any(market => market.lists(:label, "CE"))
  expect added.screen.contains("9 builds: ¥17,194,825.00")

  again = on_sample(keys + keys_to_delete(:label, "CE", added.app.plan.catalog)).screen
  expect again.contains("Deleted CE. Press u") and again.contains("9 builds: ¥17,194,825.00")
}

fn markets_with_two_plugs(count: Size) -> Plan {
  var plan = fixtures.graded_markets(count)
  plan.rename_part(:plug, 0, "Old")
  plan.add_part(:plug, "New")
  plan.set_price(:plug, 1, 3.25)
  for index in 0..count {
    plan.set_volume(index, 1000)
    plan.toggle(index, :plug, 1)
    plan.set_none(index, :language)
    plan.remove_part(:language, 0)
  }

  plan
}

test "the message for 60 markets can be read at 80 by 24, and one u brings back every tick" {
  plan = markets_with_two_plugs(60)
  keys = keys_to_delete(:plug, "Old", plan.catalog)
  screen = type_into(plan, keys, (80, 24)).screen
  expect screen.contains("Deleted Old, which 60 markets had ticked. Press u to undo.")
  expect screen.contains("60 builds: ¥4,515,000.00")
  undone = type_into(plan, keys + "u")
  expect undone.app.plan == plan and undone.screen.contains("60 builds: ¥4,500,000.00")
}

test "a long name doesn't crowd out the rest of the message" {
  var plan = Plan.sample()
  plan.rename_part(:plug, 3, "插头".repeat(100))
  shown = type_into(plan, keys_to_delete(:plug, "A")).screen.words().list().join(" ")
  expect shown.count("插") == 100 and shown.contains("which 2 markets had ticked. Press u to undo.")
}

test "a deletion spares the builds without that tick, can be saved, and is undone by one u" (
  seed: u32,
  approved: List<Small>,
) {
  var before = fixtures.random_plan(seed, 8)
  for market in approved {
    build = before.build(before.markets[market].build)
    if build.kettle is not none { before.approve(build.number) }
  }

  for kind in Kind.all {
    name = "p{seed % 3}"
    keys = keys_to_delete(kind, name, before.catalog)
    after = type_into(before, keys).app.plan
    if hardware.has(kind) { expect after.catalog.parts.at(kind).size == 2 }
    for build in before.builds() {
      if build.markets.any(market => market.lists(kind, name)) { continue }
      expect after.build(build.number) == build
    }

    expect after.find_damage() is none and json.decode_saved<Plan>(storage.to_json(after)) == after
    expect storage.to_json(type_into(before, keys + "u").app.plan) == storage.to_json(before)
  }
}

// Germany accepts only the labels CE and RCM, and France only CE.
fn relying_on_ce() -> Plan {
  var plan = Plan.sample()
  for (market, label) in [(0, 1), (0, 2), (2, 1)] { plan.toggle(market, :label, label) }
  plan.approve(1)
  plan
}

test "a deletion says that it has left a build with a conflict" {
  keys = keys_to_delete(:label, "CE")
  screen = type_into(relying_on_ce(), keys).screen
  expect screen.contains("""
    Deleted CE, which 5 markets had ticked. Press u to undo.
    The label for 1 market is now unknown, which blocks approval.
    1 build now has a conflict, which blocks approval.
    """)
  expect screen.contains("9 builds: ¥12,198,200.00")
  expect type_into(relying_on_ce(), keys + "u").screen.contains("9 builds: ¥17,178,490.00")
  expect not on_sample(keys).screen.contains("conflict")
}

fn sentence_about_conflicts(count: Size) -> Text {
  if count == 1 { "1 build now has a conflict" } else { "{count} builds now have a conflict" }
}

test "no deletion blocks a build without saying why" (seed: u32, blank: Small) {
  set_time_limit(120s)
  var plan = fixtures.random_plan(seed, 8)
  for market in [1, 3, 5] { plan.assign(market, plan.markets[market - 1].build) }
  plan.set_blank(blank, hardware[seed % 3])
  before = Model.of(plan.catalog, plan.markets)
  for part in before.parts {
    var after = copy before
    if not after.remove_part(part) { continue }

    screen = type_into(plan, keys_to_delete(part.kind, part.name, plan.catalog)).screen
    conflicts = before.numbers()
      .filter(number => after.has_conflict(number) and not before.has_conflict(number))
    expect screen.contains("conflict") != conflicts.is_empty()
    expect conflicts.is_empty() or screen.contains("\n" + sentence_about_conflicts(conflicts.size))
    for number in before.numbers() {
      if before.sheet(number) is none or after.sheet(number) is not none { continue }
      has_blank = after.markets.any(market => market.build == number and market.answered.size < 4)
      expect conflicts.has(number) or (has_blank and screen.contains("is now unknown"))
    }
  }
}

test "the warnings after a deletion can be read at 80 by 24, however long the part's name is" {
  var plan = relying_on_ce()
  name = each("x", "插", "x".repeat(40) + " ").repeat(each(1, 100, 3000)) + "!"
  plan.rename_part(:label, 0, name)
  shown =
    type_into(plan, keys_to_delete(:label, name, plan.catalog)).screen.words().list().join(" ")
  for words in [
    "Deleted",
    "5 markets had ticked",
    "u to undo",
    "for 1 market is now unknown",
    "1 build now has a conflict",
    "q quit",
  ] {
    expect shown.contains(words)
  }
}
