import ./catalog { Kind }
import ./export { LastExport }
import ./market { Market }
import ./mergers as merger_search
import ./obstacles
import ./plan { Plan }
import ./sample
import ./specification { specify }
import ./typist { SampleDialog, alt, clear, down, on_sample, render, right, type_into }

test "the total says how many builds it leaves out" {
  expect on_sample("").screen.contains("9 builds: ¥17,178,490.00 + 1 unknown")
  expect on_sample("2\r{clear}\r").screen.contains("9 builds: ¥0.00 + 9 unknown")
  expect on_sample("2\r0000\r").screen.contains("9 builds: ¥4,816,698,490.00 + 1 unknown")
}

test "u undoes one change at a time, and its notice goes at the next key" {
  expect on_sample("2\r1\r\r2\r\r\ru").app.plan.catalog.setup_cost == 600_001
  expect on_sample("u").screen.contains("nothing to undo")
  expect not on_sample("u2").screen.contains("nothing to undo")
}

test "whatever is pressed, the plan stays sound, and undo brings back the first one" (
  choices: [u8; 60],
  is_empty: Bool,
  columns: u8,
  rows: u8,
) {
  first = if is_empty { Plan.new() } else { Plan.sample() }
  var app = App.new(first), session = ui.Session.new((Int(columns), Int(rows)))
  for choice in choices {
    events = session.active_events() + [:key(:escape, :plain)]
    session.send_event(events[choice % events.size])
    if app.screen is :best_plan and app.search is :pending { typist.finish_search(edit app) }
    _ = render(edit session, edit app)
    session.advance(1s)
    _ = render(edit session, edit app)
    expect app.plan.find_damage() is none
  }

  for _ in choices { app.undo() }
  expect app.plan == first
}

test "all three conflicts of two markets with ordinary names are explained" {
  var plan = Plan.sample()
  plan.rename_market(0, "Federal Republic of Germany")
  plan.rename_market(7, "United States of America")
  screen = type_into(plan, each("3" + right.repeat(7), "m" + down.repeat(6) + "\r")).screen
  expect screen.contains("No common label") and screen.contains("UL or cULus.")
}

test "a market can be told from one whose name starts the same way" {
  var plan = Plan.sample()
  plan.rename_market(0, "United States (retail)")
  plan.rename_market(1, "United States (hotels)")
  expect type_into(plan, "").screen.contains("(retail)")
  expect type_into(plan, down).screen.contains("(hotels)")
}

type Padding = Int where 0 <= it <= 30
type SampleMarket = Int where 0 <= it <= 9

// The sample, with names that differ only at their ends.
fn with_long_names(padding: Padding) -> Plan {
  var plan = Plan.sample()
  start = "x".repeat(padding)
  for index, market in sample.markets { plan.rename_market(index, start + market.name) }
  for kind in Kind.all {
    for index, part in sample.prices.parts.at(kind) {
      plan.rename_part(kind, index, start + part.name)
    }
  }

  plan
}

// The text may be wrapped over several rows of a panel.
fn expect_readable(plan: Plan, keys: Str, texts: [Text]) {
  shown = type_into(plan, keys, (80, 60)).screen.replace("│", "").words().list().join("")
  for text in texts { expect shown.contains(text.words().list().join("")) }
}

fn explanations(plan: Plan, markets: [Market]) -> List<Text> {
  if specify(plan.catalog, markets) is some(kettle) { return [kettle.describe()] }
  obstacles.find(plan.catalog, markets).map(obstacle => obstacle.describe())
}

test "on a tall screen, whatever is selected is named and explained in full" (
  padding: Padding,
  other: SampleMarket,
) {
  var plan = with_long_names(padding)
  expect_readable(plan, "4{down}", [merger_search.suggest(plan)[1].together.describe()])
  expect_readable(plan, "2", plan.catalog.parts.plug.map(part => part.name))

  plan.assign(other, 1)
  pair = Set.of([0, other]).keys().map(index => plan.markets[index])
  expect_readable(plan, "3" + right.repeat(other), explanations(plan, pair))
  expect_readable(plan, "", explanations(plan, plan.markets_in([1])) + [plan.markets[0].name])
}

test "a long explanation leaves room for the table and for a failed save" {
  var plan = Plan.sample()
  for index in 0..plan.markets.size {
    plan.assign(index, 1)
    for kind in Kind.all { plan.set_blank(index, kind) }
  }

  var app = App.new(plan), session = ui.Session.new((80, 24))
  app.save_error = "the disk is full"
  screen = render(edit session, edit app)
  expect screen.contains("Belgium    20,000") and screen.contains("NOT SAVED")
  expect screen.contains("…│")
}

fn with_failed_save(screen: Screen, found: LastExport, size: (Int, Int)) -> Text {
  var app = App.new(Plan.sample()), session = ui.Session.new(size)
  (app.screen, app.save_error) = (screen, "the disk is full")
  app.set_last_export(found)
  render(edit session, edit app)
}

test "a stale export shows on a small screen too, and takes no room from a failed save" {
  screen = each(Screen.all)
  size = (each(20, 40, 80), each(4, 8, 12, 24))
  warned = with_failed_save(screen, :unreadable, size)
  expect warned.contains("EXPORT OUT OF DATE")
  expect warned.lines()[1..] == with_failed_save(screen, :absent, size).lines()[1..]
}

test "while a dialog is open, nothing but Enter changes the plan" (
  dialog: SampleDialog,
  presses: [(u8, Bool); 20],
) {
  keys = typist.every_key()
  var typed: Text = dialog.keys
  for (choice, has_alt) in presses {
    key = keys[choice % keys.size]
    if has_alt {
      typed.add(alt(key) + typist.wait)
    } else if key is not "\r" | "\x1b" {
      typed.add(key)
    }
  }

  after = on_sample(typed + "\x1b[200~dy\rdy\r\x1b[201~")  // and a paste
  expect after.screen.contains(dialog.title) and after.app.plan == Plan.sample()
  expect not after.app.is_unsaved and not after.app.wants_export
}
