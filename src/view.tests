import ./plan { Plan }
import ./typist { clear, down, on_sample, right, type_into }

test "the total says how many builds it leaves out" {
  expect on_sample("").screen.contains("9 builds: ¥17,178,490.00 + 1 unknown")
  expect on_sample("2\r{clear}\r").screen.contains("9 builds: ¥0.00 + 9 unknown")
  expect on_sample("2\r0000\r").screen.contains("9 builds: ¥4,816,698,490.00 + 1 unknown")
}

test "u undoes one change at a time, and its notice goes at the next key" {
  expect on_sample("2\r1\r\r2\r\r\ru").app.plan.catalog.setup_cost == 600_001
  expect on_sample("u").screen.contains("nothing to undo")
  expect not on_sample("u2").screen.contains("nothing to undo")
}

test "whatever is pressed, the plan stays sound, and undo brings back the first one" (
  choices: [u8; 60],
  is_empty: Bool,
  columns: u8,
  rows: u8,
) {
  first = if is_empty { Plan.new() } else { Plan.sample() }
  var app = App.new(first), session = ui.Session.new((Int(columns), Int(rows)))
  for choice in choices {
    events = session.active_events()
    session.send_event(events[choice % events.size])
    _ = session.render((edit provider) => with ui.View = edit provider { show(edit app) })
    expect app.plan.find_damage() is none
  }

  for _ in choices { app.undo() }
  expect app.plan == first
}

test "all three conflicts of two markets with ordinary names are explained" {
  var plan = Plan.sample()
  plan.rename_market(0, "Federal Republic of Germany")
  plan.rename_market(7, "United States of America")
  screen = type_into(plan, each("3" + right.repeat(7), "m" + down.repeat(6) + "\r")).screen
  expect screen.contains("No common label") and screen.contains("UL or cULus.")
}

test "a market can be told from one whose name starts the same way" {
  var plan = Plan.sample()
  plan.rename_market(0, "United States (retail)")
  plan.rename_market(1, "United States (hotels)")
  expect type_into(plan, "").screen.contains("(retail)")
  expect type_into(plan, down).screen.contains("(hotels)")
}
