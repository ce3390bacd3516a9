// These tests run the real main on a simulated machine.
import sim
import tasks
import server/scenarios { read_file, write_file }
import ./amounts { cost_text }
import ./catalog { Kind }
import ./plan { Plan }
import ./typist { Dialog, alt, backspace, clear, down, keys_to_delete }
import ./end_to_end/disk { export_file, plan_file, sample_json, saved_plan }
import ./end_to_end/user {
  Stop, open_plan, open_sample, press, press_slowly, quit, restart, screen, stop, warns_after,
}

// Runs the scene on a new machine that has the program installed.
pub fn play(scene: fn()) { scenarios.run(main, autostart: false, scene) }

// Waits for long enough that a failed save has been tried again.
pub fn wait_for_retry() { _ = tasks.sleep(retry_interval + 1s) }

test "5 searches in the background, and again after each change or undo" with scenarios {
  play(() => {
    program = open_sample()
    press(program, "5", "saves ¥77,190.00")
    press(program, "1{down}{down}y5", "8 builds: ¥17,119,300.00")
    press(program, "u", "saves ¥77,190.00")
    expect quit(program) == 0
  })
}

test "an answer isn't shown if the plan changes as it arrives" with scenarios {
  play(() => {
    program = open_sample()
    program.type_text("{down}{down}y5")
    _ = tasks.sleep(each(0ms, 1ms, 49ms, 50ms, 51ms))
    press(program, each("u", "1u5"), "saves ¥77,190.00")
    _ = tasks.sleep(1s)
    expect screen(program).count("saves") == 2 and not screen(program).contains("8 builds")
  })
}

test "the program can be stopped in any way while it says Searching" with scenarios {
  play(() => {
    program = open_sample()
    program.type_text("5")
    _ = tasks.sleep(10ms)
    expect screen(program).contains("Searching")
    how = each(Stop.all)
    stop(program, how)
    expect program.exit_code() == how.exit_code
    expect read_file(plan_file) == sample_json()
  })
}

test "a search that panics is reported, and the program carries on" with scenarios {
  play(() => {
    sim.allow_panics(1)

    // There are no numbers left for the builds of a split.
    last = `"next_build": ` + "{Int.max_value()}"
    write_file(plan_file, sample_json().replace(`"next_build": 10`, last))
    program = open_plan()
    press(program, "1{down}{down}m\r5", "The search broke down")
    press(program, "u", "saves ¥77,190.00")
    expect quit(program) == 0
  })
}

test "taking a row puts the export out of date, and one u brings everything back" with scenarios {
  play(() => {
    program = open_sample()
    press(program, "5x", "Cheapest possible")
    expect warns_after(program, "\r") and screen(program).contains("No regrouping was found")
    expect screen(program).contains("─ 7 builds: ¥17,101,300.00")
    expect not warns_after(program, "u") and screen(program).count("saves") == 2
    expect read_file(plan_file) == sample_json()
  })
}

test "a row that splits builds gives out new numbers, which last past a restart" with scenarios {
  play(() => {
    program = open_sample()
    press(program, "{down}{down}m\r{down.repeat(6)}m{down.repeat(5)}\r", "7 builds: ¥17,408,990.00")
    press(program, "5", "7 builds: ¥17,101,300.00")
    expect screen(program).contains("6 builds: ¥17,113,050.00")
    expect screen(program).contains("5 builds: ¥17,345,050.00")
      and screen(program).count("saves") == 3
    press(program, "\r", "Regrouped, which saves ¥307,690.00.")
    press(restart(program), "", "Germany, in build 10")
    expect saved_plan().markets.map(market => market.build) == [10, 10, 11, 11, 4, 4, 6, 12, 13, 9]
  })
}

test "an Enter that's typed ahead takes no row" with scenarios {
  play(() => {
    program = open_sample()
    press(program, each("5\r", "5x\r", "y5u\r"), "Cheapest possible")
    expect read_file(plan_file) == sample_json()
  })
}

test "deleting a part in use puts the export out of date, and one u brings it back" with scenarios {
  play(() => {
    program = open_sample()
    expect warns_after(program, "x" + keys_to_delete(:label, "CE"))
    expect screen(program).contains("Deleted CE, which 5 markets had ticked. Press u to undo.")
    expect screen(program).contains("9 builds: ¥17,194,825.00")
    costs = [(1, "¥3,136,025.00"), (2, "¥1,860,600.00"), (3, "¥367,100.00"), (5, "¥354,750.00")]
    for (number, cost) in costs {
      kettle = saved_plan().build(number).kettle else panic("it still has a label")
      expect kettle.label.name == "CE+UK" and cost_text(kettle.total_cost()) == cost
    }

    expect not warns_after(program, "u") and screen(program).contains("9 builds: ¥17,178,490.00")
    expect read_file(plan_file) == sample_json()
  })
}

test "deleting a part that's ticked but not used keeps the approval and the export" with scenarios {
  play(() => {
    program = open_sample()
    approved = "Build 7: approved, ¥7,082,100.00"
    press(program, "{down.repeat(8)}m{down.repeat(6)}\ry", approved)
    press(program, "x", "Exported to")
    expect not warns_after(program, keys_to_delete(:label, "UL"))
    expect screen(program).contains("Deleted UL, which 1 market had ticked.")
    expect screen(program).contains("8 builds: ¥17,410,490.00")
    press(program, "1", approved)
  })
}

test "a plan opens again after a deletion, with another build's approval" with scenarios {
  play(() => {
    first = open_sample()
    press(first, "{down.repeat(6)}y" + keys_to_delete(:label, "CE"), "Deleted CE")
    second = restart(first)
    expect screen(second).contains("9 builds: ¥17,194,825.00")
    expect screen(second).contains("│CE+UK RCM UL cULus│")
    press(second, down.repeat(6), "Build 6: approved")
    press(second, "4", "saves")
    top = screen(second).lines().filter(line => line.contains("saves")).map(line => "{line}")[0]
    expect top.contains("Britain") and top.contains("Ireland") and top.contains("¥60,000.00")
  })
}

test "a plan opens again when an approval names a part that's been deleted" with scenarios {
  play(() => {
    (kind, name, status) =
      each((Kind.label, "CE", "changed since approval"), (Kind.plug, "E/F", "blocked by a blank"))
    program = open_sample()
    press(program, "y" + keys_to_delete(kind, name), "Deleted {name}")
    press(restart(program), "", "Build 1: {status}")
  })
}

test "Alt keys leave a prompt open, and the plan behind it alone" with scenarios {
  play(() => {
    program = open_sample()
    press(program, "aNew Zeland", "New Zeland")
    for key in ["b", "y", "d", backspace] {
      press_slowly(program, alt(key))
      expect screen(program).contains("Name of the new market") and saved_plan() == Plan.sample()
    }

    press(program, "\x05{clear}Sweden\r", "Kettles for Sweden")
    plan = saved_plan()
    expect plan.markets[..10] == Plan.sample().markets and plan.approvals.is_empty()
    expect plan.markets[10..].map(market => (market.name, market.build)) == [("Sweden", 10)]
  })
}

test "Alt-Backspace takes back a word" with scenarios {
  play(() => {
    program = open_sample()
    press(program, "aSwedn{alt(backspace)}Sweden\r", "Kettles for Sweden")
    expect saved_plan().markets[..10] == Plan.sample().markets
  })
}

test "Alt keys aren't commands, and Esc alone still cancels" with scenarios {
  play(() => {
    program = open_sample()
    for key in ["d", "y", "x"] { press_slowly(program, alt(key)) }
    expect saved_plan() == Plan.sample() and read_file(export_file) is none

    press_slowly(program, "m" + alt("d"))
    expect screen(program).contains("Move Germany to")
    press_slowly(program, "\x1b")
    expect not screen(program).contains("Move Germany to")
    press(program, "y", "Build 1: approved")

    press(program, "2{down}{down}\r{alt(backspace)}{clear}3.5\r", "9 builds: ¥17,281,990.00")
    expect saved_plan().catalog.price_of(:plug, "E/F") == 3.5
  })
}

test "every Alt key leaves every dialog open, and the plan alone" with scenarios {
  play(() => {
    program = open_sample()
    dialog = each(Dialog.all)
    press(program, dialog.keys, dialog.title)
    saved = read_file(plan_file)
    for key in typist.every_key() {
      press_slowly(program, alt(key))
      expect screen(program).contains(dialog.title) and read_file(plan_file) == saved
    }
  })
}

test "outside a prompt, no Alt key does anything" with scenarios {
  play(() => {
    program = open_sample()
    press_slowly(program, each("{down}", "yx", "2{down}{down}", "3{down}", "4", "5", "m{down}"))
    before = (program.terminal_output(), read_file(plan_file), read_file(export_file))
    for key in typist.every_key() {
      press_slowly(program, alt(key))
      expect (program.terminal_output(), read_file(plan_file), read_file(export_file)) == before
    }

    expect program.exit_code() is none
  })
}
