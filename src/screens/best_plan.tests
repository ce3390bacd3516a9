import /src/fixtures
import /src/model { Model }
import /src/proposals
import /src/typist { clear, down, on_sample, right, type_into, wait }

// The screen's lines, without their borders and padding.
fn lines_of(screen: Str) -> List<Text> {
  screen.lines().map(line => line.replace("│", "").replace("┃", "").words().list().join(" "))
}

fn rows_of(screen: Str) -> List<Text> {
  lines_of(screen).filter(line => line.contains(": ¥") and line.contains("saves"))
}

const sample_rows: List<Text> = [
  "7 builds: ¥17,101,300.00 + 1 unknown saves ¥77,190.00",
  "6 builds: ¥17,113,050.00 + 1 unknown saves ¥65,440.00",
]

test "the sample has two rows, and the selected one's builds are shown" {
  screen = on_sample("5{wait}").screen
  expect lines_of(screen)[2..4]
    == ["Cheapest possible", "Left alone, as blocked by a blank: build 9."]
  expect rows_of(screen) == sample_rows and screen.count("Build ") == 2
  expect lines_of(screen).join("\n").contains("""
    Build 2: ¥2,203,400.00
    France, from build 2
    Belgium, from build 3
    Plug E/F, heater 230V, label CE, manual in de, fr, nl.
    Build 4: ¥3,793,500.00
    Britain, from build 4
    Ireland, from build 5
    Plug G, heater 230V, label CE+UK, manual in en.
    """)
  expect on_sample("5{wait}{down}").screen.contains("Germany, from build 1")
}

test "until the answer comes, it says only that it's searching" {
  screen = on_sample("5").screen
  expect screen.contains("Searching") and rows_of(screen).is_empty()
  expect not screen.contains(each("Cheapest possible", "Best found", "No regrouping"))
}

test "builds that are blocked are named, even with no rows" {
  var plan = Plan.sample()
  plan.assign(4, 2)
  screen = type_into(plan, "5{wait}").screen
  expect screen.contains("blocked by a conflict: build 2.")
    and screen.contains("blocked by a blank: build 9.")
  expect rows_of(screen).is_empty() and screen.contains("No regrouping was found")
}

test "a large family gets Best found, even with no rows" {
  var plan = fixtures.graded_markets(15)
  has_rows = each(true, false)
  if not has_rows { plan.set_setup_cost(0) }
  screen = type_into(plan, "5{wait}").screen
  expect screen.contains("Best found") and not screen.contains("Cheapest possible")
  expect rows_of(screen).is_empty() != has_rows
}

// All that scrolling brings into the panel at 80 by 24, as one line.
fn pages(plan: Plan, row: Size) -> Text {
  var seen = ""
  for page in 0..3 {
    screen = type_into(plan, "5{wait}" + down.repeat(row) + right.repeat(page)).screen
    panel = screen.lines().filter(line => line.starts_with("│")).join("\n")
    seen.add(lines_of(panel).join(" ") + " ")
  }

  seen
}

test "every market, part and language of each row can be read" {
  set_time_limit(120s)
  plan = fixtures.graded_markets(14)
  for row, proposal in proposals.find(plan).rows {
    seen = pages(plan, row)
    for build in plan.regrouped(proposal.numbers).builds() {
      kettle = build.kettle else panic("no build is blocked")
      expect seen.contains("Build {build.number}: {cost_text(kettle.total_cost())}")
      expect seen.contains(kettle.describe())
      for market in build.markets {
        expect seen.contains("{market.name}, from build {market.name.trim_prefix("M")} ")
      }
    }
  }
}

test "every approved build can be read, however many there are" {
  var plan = fixtures.graded_markets(each(30, 32))  // without rows, and with
  for number in 1..=30 { plan.approve(number) }
  seen = pages(plan, 0)
  for number in 1..=30 {
    expect seen.contains("Left alone, as approved: build {number} (M{number}).")
  }
}

test "Enter does nothing during a search, and old rows are never shown or taken" {
  expect on_sample("5\r{wait}").app.plan == Plan.sample()
  keys = "5{wait}" + each("\r", "\ru", "\r{wait}u", "1y5", "4\r5", "2\r0\r5")
  after = on_sample(keys)
  expect after.screen.contains("Searching") and rows_of(after.screen).is_empty()
  expect on_sample(keys + "\r").app.plan == after.app.plan
}

test "an answer for an earlier plan is ignored" {
  var app = on_sample("y5").app
  app.record_search(:found(Frozen.of(proposals.find(Plan.sample()))))
  expect app.search is :pending
}

test "an approved build stays alone and approved" {
  approve_france = "{down}{down}y5{wait}"
  screen = on_sample(approve_france).screen
  expect screen.contains("Left alone, as approved: build 2.")
  expect rows_of(screen) == [
    "8 builds: ¥17,119,300.00 + 1 unknown saves ¥59,190.00",
    "7 builds: ¥17,131,050.00 + 1 unknown saves ¥47,440.00",
  ]

  taken = on_sample("{approve_france}{down}\r1")
  expect names_of(taken.app.plan.markets_in([1])) == "Germany, Austria, Belgium"
  expect names_of(taken.app.plan.markets_in([2])) == "France"
  expect taken.screen.contains("Build 1: not approved, ¥3,504,750.00")
  expect taken.screen.contains("Build 2: approved")

  and_ireland = "{approve_france}{down}\ru1{down.repeat(3)}y5{wait}"
  both = on_sample(and_ireland)
  expect both.screen.contains("approved: builds 2, 5.") and rows_of(both.screen).is_empty()
  expect on_sample("{and_ireland}\r").app.plan == both.app.plan
}

// These start from the sample's first screen. The second leaves Canada selected.
const blank_plug_a = "2{down.repeat(5)}\r{clear}\r1"
const canada_to_build_7 = "{down.repeat(8)}m{down.repeat(6)}\r"

fn totals_of(screen: Str) -> List<Text> { rows_of(screen).map(row => "{row.cut_text(" + ").0}") }

const rows_without_plug_a: List<Text> = ["6 builds: ¥17,333,300.00", "5 builds: ¥17,345,050.00"]

test "a blank price that may hide a saving is named, with rows or without" {
  keys = "{canada_to_build_7}{blank_plug_a}5{wait}"
  (before, taken) = (on_sample(keys).screen, on_sample("{keys}\r{wait}").screen)
  expect totals_of(before) == rows_without_plug_a and rows_of(taken).is_empty()
  for screen in [before, taken] {
    expect lines_of(screen)[2..4] == ["Best found", "1 missing price may hide a saving: plug A."]
  }

  priced = on_sample("{keys}\ru2\r2.40\r5{wait}").screen
  expect priced.contains("Cheapest possible") and not priced.contains("missing price")
  expect totals_of(priced)[0] == "7 builds: ¥17,101,300.00"
}

test "a blank price that only blocked or approved builds have ticked hides nothing" {
  blocked = on_sample("{blank_plug_a}5{wait}").screen
  approved = on_sample("{blank_plug_a}{canada_to_build_7}y5{wait}").screen
  expect totals_of(blocked)[0] == "7 builds: ¥11,021,300.00"
  expect totals_of(approved) == rows_without_plug_a
  for screen in [blocked, approved] {
    expect screen.contains("Cheapest possible") and not screen.contains("missing price")
  }
}

test "no quote could beat Cheapest possible, and the prices that might are named" (seed: u32) {
  var plan = fixtures.random_plan(seed, 5)

  // One market can keep a part from blocking another.
  for market in 1..3 { plan.assign(market, 1) }
  kind = each(Kind.all)
  plan.set_price(kind, seed % 3, none)

  var model = Model.of(plan.catalog, plan.markets)
  free = model.free_markets()
  missing = model.parts.filter(part => {
    part.price is none and free.any(market => model.markets[market].ticks.has(part.id))
  })

  screen = type_into(plan, "5{wait}", (200, 24)).screen
  expect screen.contains("Cheapest possible") == missing.is_empty()
  expect screen.contains("Best found") != missing.is_empty()
  for part in model.parts {
    expect lines_of(screen)[3].contains("{part.kind.name} {part.name}") == missing.has(part)
  }

  if not screen.contains("Cheapest possible") { return }
  model.markets = free.map(market => model.markets[market])
  lowest = model.lowest_totals(model.free_markets())
  for edit part in model.parts { part.price = part.price else 0 }
  expect model.lowest_totals(model.free_markets()) == lowest
}

// M1 has ticked each unpriced plug, and shares a build with M2, which hasn't.
fn with_unpriced_plugs(markets: Size, plugs: Size) -> Plan {
  var plan = fixtures.graded_markets(markets)
  plan.assign(1, 1)
  for number in 1..=plugs {
    plan.add_part(:plug, "Q{number}")
    plan.toggle(0, :plug, number)
  }

  plan
}

test "missing prices are counted, and named as far as they fit, for a family of any size" {
  (markets, plugs) = (each(2, 5, 15), each(12, 200))
  plan = with_unpriced_plugs(markets, plugs)
  screen = type_into(plan, "5{wait}").screen
  shown = lines_of(screen)[3..6].join(" ")
  expect lines_of(screen)[2].starts_with("Best found")
  expect screen.contains("a family has over 14") == (markets == 15)
  expect shown.starts_with("{plugs} missing prices may hide a saving: plug Q1, plug Q2,")
  expect shown.contains("plug Q{plugs}.") == (plugs == 12) and shown.contains("…") == (plugs == 200)
  expect rows_of(screen).size == min(proposals.find(plan).rows.size, usual_list_rows)
}
