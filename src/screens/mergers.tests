import /src/fixtures
import /src/typist { clear, left, on_sample, right, type_into }

test "a suggestion shows both totals, and which builds were left out" {
  screen = on_sample("4").screen
  expect screen.contains("Britain + Ireland") and screen.contains("saves ¥59,190.00")
  expect screen.contains("¥3,852,690.00 apart, ¥3,793,500.00 together.")
  expect screen.contains("Left out for a blank or a conflict: build 9.")
}

test "a merger takes its saving off the total" {
  expect on_sample("4\r").screen.contains("8 builds: ¥17,119,300.00")
  expect on_sample("4\r\r\r").app.plan.build_numbers() == [1, 2, 4, 6, 7, 8, 9]
}

test "Enter makes the selected merger, and announces its saving" {
  after = on_sample("4{typist.down}\r")
  expect after.app.plan.build_numbers() == [1, 2, 4, 5, 6, 7, 8, 9]
  expect after.screen.contains("saves ¥18,000.00.") and after.screen.contains("¥17,160,490.00")
}

test "the suggestions follow each change and each undo" {
  expect not on_sample("4\r").screen.contains("Britain + Ireland")
  expect on_sample("4\ru").screen.contains("Britain + Ireland")
  expect on_sample("42\r{clear}0\r4").screen.contains("No merger was found")
}

test "it warns before an approved build is merged" {
  expect not on_sample("y4").screen.contains("new approval")
  expect on_sample("y4" + typist.down.repeat(2)).screen.contains("new approval")
}

// The top merger has all of these markets.
fn with_long_merger(count: Size) -> Plan {
  var plan = fixtures.graded_markets(count)
  plan.set_setup_cost(1_000_000_000)
  for index in 0..count { plan.rename_market(index, "Republic-{index}-of-Somewhere") }
  plan
}

test "the panel names the markets of a merger whose row is cut short" {
  plan = with_long_merger(12)
  screen = type_into(plan, "4").screen
  expect plan.markets.all(market => screen.contains(market.name)) and not screen.contains("scroll")
}

test "the panel scrolls to the markets that don't fit" {
  plan = with_long_merger(30)
  pages = List.filled_by(3, page => type_into(plan, "4" + right.repeat(page)).screen)
  expect pages[0].contains("right scroll down") and not pages[0].contains("Republic-29-")
  expect plan.markets.all(market => pages.any(page => page.contains(market.name)))
  expect type_into(plan, "4" + each(right + left, right + typist.down + typist.up)).screen
    == pages[0]
}
