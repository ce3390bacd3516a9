import /src/catalog { Part }
import /src/plan { Plan }
import /src/typist { clear, down, escape, on_sample, type_into }

test "a new part is asked for its name, and then its price" {
  after = type_into(Plan.new(), "2\r50,000\r{down}aG\r4.6\raI\r\r")
  expect after.app.plan.catalog.setup_cost == 50_000
  expect after.app.plan.catalog.parts.plug == [Part { name: "G", price: 4.6 }, Part { name: "I" }]
  expect after.screen.contains("¥4.60") and after.screen.contains("unknown")
}

test "a refused price stays to be corrected, and Esc drops it" {
  expect on_sample("2\rx\r").screen.contains("Enter yuan from 0")
  expect on_sample("2\rx\r\x7f0\r").app.plan.catalog.setup_cost == 600_000
  expect on_sample("2\r0{escape}").app.plan == Plan.sample()
}

test "a part can be renamed, and then deleted with its ticks" {
  expect on_sample("2{down}{down}r{clear}Schuko\r").screen.contains("Schuko")
  after = on_sample("2{down}{down}r{clear}Schuko\rd")
  expect after.screen.contains("Deleted Schuko, which 4 markets had ticked. Press u to undo.")
  expect after.screen.contains("The plug for 4 markets is now unknown, which blocks approval.")
  expect after.screen.count("Schuko") == 1 and after.screen.contains("+ 4 unknown")
}

test "a part that no market has ticked is just deleted" {
  after = type_into(Plan.new(), "2{down.repeat(each(1..5))}aG\r\r{down}d")
  expect after.app.plan == Plan.new() and after.app.notice == "Deleted G. Press u to undo."
}

test "the message counts only the blanks that the deletion made" {
  expect on_sample("2{down.repeat(14)}d").app.notice
    == "Deleted UL, which 1 market had ticked. Press u to undo."
  expect on_sample("2{down.repeat(12)}d").app.notice.lines() == [
    "Deleted CE+UK, which 6 markets had ticked. Press u to undo.",
    "The label for 1 market is now unknown, which blocks approval.",
  ]
}

test "a required language isn't deleted, and the message says why" {
  after = on_sample("2{down.repeat(17)}d")
  expect after.screen.contains("Can't delete en: it's a required language in 5 markets.")
  expect after.app.plan == Plan.sample() and not after.app.is_unsaved
  expect on_sample("2{down.repeat(17)}du").screen.contains("nothing to undo")
}

test "Enter sets the selected part's price, and a blank makes it unknown" {
  on_plug_g = "2" + typist.down.repeat(3) + "\r" + typist.clear
  expect on_sample(on_plug_g + "4.75\r").app.plan.catalog.price_of(:plug, "G") == 4.75
  expect on_sample(on_plug_g + "\r").screen.contains("+ 3 unknown")
}

test "an exponent is refused as a price and as the setup cost" {
  prompt = each("2", "2{down}{down}") + "\r{clear}"
  refused = on_sample("{prompt}{each("3e2", "1E3", "5e-1")}\r")
  expect refused.screen.contains("Enter yuan from 0") and refused.app.plan == Plan.sample()
  expect on_sample("{prompt}1,000\r").screen.contains("¥1,000.00")
  expect on_sample("{prompt}0.125\r").screen.count("¥0.125") == 2  // The other is a label's.
}
