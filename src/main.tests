// These tests run the real main on a simulated machine.
import sim
import tasks
import server/scenarios {
  main_host, move_clock, read_file, remove_file, set_disk_fault, write_file,
}
import ./amounts { cost_text }
import ./catalog { Kind }
import ./plan { Plan }
import ./typist { Dialog, alt, backspace, clear, down, keys_to_delete }
import ./end_to_end/disk { Meddling, export_file, plan_file, sample_json, saved_plan, unsaved_file }
import ./end_to_end/user {
  Stop, open_plan, open_sample, press, press_slowly, quit, restart, screen, stop, two_copies,
  warns_after,
}

// Runs the scene on a new machine that has the program installed.
pub fn play(scene: fn()) { scenarios.run(main, autostart: false, scene) }

// Waits for long enough that a failed save has been tried again.
pub fn wait_for_retry() { _ = tasks.sleep(retry_interval + 1s) }

test "x exports the specifications, or says that it couldn't" with scenarios {
  play(() => {
    program = open_plan()
    press(program, "1syx", "Exported to kettle/specifications.html")
    exported = read_file(export_file)
    expect exported is some(html) and html.count("<section>") == 9 and html.count("APPROVED") == 1

    press(program, "w", "Build 1: not approved")
    disk.fill()
    press(program, "x", "NOT EXPORTED")
    expect read_file(export_file) == exported and quit(program) == 0
  })
}

test "an export is out of date while its approval is withdrawn" with scenarios {
  play(() => {
    first = open_sample()
    expect not warns_after(first, "y") and not warns_after(first, "x")
    exported = read_file(export_file)
    for keys in ["w", "2", "3", "4", "5"] { expect warns_after(first, keys) }
    expect read_file(export_file) == exported
    expect not warns_after(first, "1u") and warns_after(first, "w")

    second = restart(first)
    expect warns_after(second, "") and not warns_after(second, "x")
    expect read_file(export_file) is some(html) and html.count("DRAFT") == 8
    move_clock(24h)
    expect not warns_after(restart(second), "")
  })
}

test "only a change that shows on a sheet puts the export out of date" with scenarios {
  play(() => {
    program = open_sample()
    expect warns_after(program, "x2{down.repeat(5)}\r{clear}2.50\r")
    expect not warns_after(program, "\r{clear}2.40\r")
    expect not warns_after(program, "aZ\r1.00\r") and screen(program).contains("¥1.00")
  })
}

test "an export is out of date once its build number has been taken back" with scenarios {
  play(() => {
    program = open_sample()
    press(program, "m\r", "Germany, in build 10")
    expect not warns_after(program, "x") and warns_after(program, "u")
    expect warns_after(program, "{down}m\r")
    expect screen(program).contains("Austria, in build 10")
  })
}

// The time is the last thing on its line.
fn without_times(html: Str) -> List<Text> {
  html.lines().map(line => "{line.cut_text("<p>Exported ").0}")
}

fn is_export_stale() -> Bool {
  found = read_file(export_file) else return false
  without_times(found) != without_times(export.document(saved_plan(), Moment.epoch()).text())
}

// Each starts and ends on the Markets screen.
table Action     | keys: Str {
  export         | "x"
  undo           | "u"
  approve        | "y"
  withdraw       | "w"
  next_market    | down
  tick           | " "
  delete_market  | "d"
  set_volume     | "v{clear}7\r"
  set_setup_cost | "2\r{clear}5\r1"
  merge          | "4\r1"
}

type ExportEvent = export | restart_next_day | restart_without_it | restart_edited

test "the warning shows exactly while the export differs from the plan" (
  rounds: [(ExportEvent, [Action; 3]); 2],
) with scenarios {
  set_time_limit(120s)
  play(() => {
    var program = restart(open_sample())  // so that undo can't take the sample away
    for (event, actions) in rounds {
      match event {
        :export => program.type_text("x")
        :restart_next_day => move_clock(24h)
        :restart_without_it => remove_file(export_file)
        :restart_edited => {
          write_file(export_file, (read_file(export_file) else "").replace("DRAFT", "APPROVED"))
        }
      }

      if event is not :export { program = restart(program) }
      expect warns_after(program, "") == is_export_stale()
      for action in actions {
        expect warns_after(program, action.keys) == is_export_stale()
      }
    }
  })
}

test "an export that can't be read is out of date" with scenarios {
  play(() => {
    program = open_sample()
    expect not warns_after(program, "x")
    disk.deny(export_file)
    expect warns_after(restart(program), "")
  })
}

test "after an export fails, the warning goes by what's in the file" with scenarios {
  play(() => {
    program = open_sample()
    expect warns_after(program, "xy")
    good_syncs = each(0, 1)  // The second sync comes after the file is replaced.
    main_host().edit_disk(fake => fake.syncs_before_failure = good_syncs)
    press(program, "x", "NOT EXPORTED")
    expect is_export_stale() == (good_syncs == 0)
    expect warns_after(program, "") == is_export_stale()
  })
}

test "a change that can't be saved puts the export out of date too" with scenarios {
  play(() => {
    program = open_sample()
    expect not warns_after(program, "x")
    disk.fill()
    for keys in ["y", "2", "3", "4", "5", "1m"] {
      expect warns_after(program, keys) and screen(program).contains("NOT SAVED")
    }
  })
}

test "a superseded copy doesn't bring back a withdrawn approval" with scenarios {
  play(() => {
    (first, second) = two_copies()
    press(second, "1wx", "Exported to")
    theirs = (read_file(plan_file), read_file(export_file))
    press(first, "x", "NOT EXPORTED: somebody else has changed plan.json")
    expect (read_file(plan_file), read_file(export_file)) == theirs
  })
}

test "x exports exactly when plan.json is this copy's own, or is missing" with scenarios {
  play(() => {
    program = open_sample()
    if each(false, true) { write_file(export_file, "a colleague's export") }
    before = read_file(export_file)
    meddling = each(Meddling.all)
    disk.meddle(meddling, sample_json())

    keys = each("x", "yx")  // with nothing to save, and with a change
    if not meddling.blocks_saving {
      press(program, keys, "Exported to")
      expect read_file(export_file) is some(html) and html.count("<section>") == 9
    } else {
      reason = if meddling is :unreadable { "\"{plan_file}\"" } else { "somebody else has changed" }
      press(program, keys, "NOT EXPORTED: {reason}")
      expect read_file(export_file) == before
    }
  })
}

test "a copy that's superseded as it exports doesn't have the last word" with scenarios {
  play(() => {
    (first, second) = two_copies()
    set_disk_fault(:slow(300ms))
    first.type_text("x")
    _ = tasks.sleep(each(10ms, 200ms, 400ms))
    set_disk_fault(:ok)
    second.type_text("1wx")
    _ = tasks.sleep(5s)
    expect screen(second).contains("Exported to")
    expect read_file(export_file) is some(html) and not html.contains("APPROVED")
  })
}

test "5 searches in the background, and again after each change or undo" with scenarios {
  play(() => {
    program = open_sample()
    press(program, "5", "saves ¥77,190.00")
    press(program, "1{down}{down}y5", "8 builds: ¥17,119,300.00")
    press(program, "u", "saves ¥77,190.00")
    expect quit(program) == 0
  })
}

test "an answer isn't shown if the plan changes as it arrives" with scenarios {
  play(() => {
    program = open_sample()
    program.type_text("{down}{down}y5")
    _ = tasks.sleep(each(0ms, 1ms, 49ms, 50ms, 51ms))
    press(program, each("u", "1u5"), "saves ¥77,190.00")
    _ = tasks.sleep(1s)
    expect screen(program).count("saves") == 2 and not screen(program).contains("8 builds")
  })
}

test "the program can be stopped in any way while it says Searching" with scenarios {
  play(() => {
    program = open_sample()
    program.type_text("5")
    _ = tasks.sleep(10ms)
    expect screen(program).contains("Searching")
    how = each(Stop.all)
    stop(program, how)
    expect program.exit_code() == how.exit_code
    expect read_file(plan_file) == sample_json()
  })
}

test "a search that panics is reported, and the program carries on" with scenarios {
  play(() => {
    sim.allow_panics(1)

    // There are no numbers left for the builds of a split.
    last = `"next_build": ` + "{Int.max_value()}"
    write_file(plan_file, sample_json().replace(`"next_build": 10`, last))
    program = open_plan()
    press(program, "1{down}{down}m\r5", "The search broke down")
    press(program, "u", "saves ¥77,190.00")
    expect quit(program) == 0
  })
}

test "taking a row puts the export out of date, and one u brings everything back" with scenarios {
  play(() => {
    program = open_sample()
    press(program, "5x", "Cheapest possible")
    expect warns_after(program, "\r") and screen(program).contains("No regrouping was found")
    expect screen(program).contains("─ 7 builds: ¥17,101,300.00")
    expect not warns_after(program, "u") and screen(program).count("saves") == 2
    expect read_file(plan_file) == sample_json()
  })
}

test "a row that splits builds gives out new numbers, which last past a restart" with scenarios {
  play(() => {
    program = open_sample()
    press(program, "{down}{down}m\r{down.repeat(6)}m{down.repeat(5)}\r", "7 builds: ¥17,408,990.00")
    press(program, "5", "7 builds: ¥17,101,300.00")
    expect screen(program).contains("6 builds: ¥17,113,050.00")
    expect screen(program).contains("5 builds: ¥17,345,050.00")
      and screen(program).count("saves") == 3
    press(program, "\r", "Regrouped, which saves ¥307,690.00.")
    press(restart(program), "", "Germany, in build 10")
    expect saved_plan().markets.map(market => market.build) == [10, 10, 11, 11, 4, 4, 6, 12, 13, 9]
  })
}

test "an Enter that's typed ahead takes no row" with scenarios {
  play(() => {
    program = open_sample()
    press(program, each("5\r", "5x\r", "y5u\r"), "Cheapest possible")
    expect read_file(plan_file) == sample_json()
  })
}

test "deleting a part in use puts the export out of date, and one u brings it back" with scenarios {
  play(() => {
    program = open_sample()
    expect warns_after(program, "x" + keys_to_delete(:label, "CE"))
    expect screen(program).contains("Deleted CE, which 5 markets had ticked. Press u to undo.")
    expect screen(program).contains("9 builds: ¥17,194,825.00")
    costs = [(1, "¥3,136,025.00"), (2, "¥1,860,600.00"), (3, "¥367,100.00"), (5, "¥354,750.00")]
    for (number, cost) in costs {
      kettle = saved_plan().build(number).kettle else panic("it still has a label")
      expect kettle.label.name == "CE+UK" and cost_text(kettle.total_cost()) == cost
    }

    expect not warns_after(program, "u") and screen(program).contains("9 builds: ¥17,178,490.00")
    expect read_file(plan_file) == sample_json()
  })
}

test "deleting a part that's ticked but not used keeps the approval and the export" with scenarios {
  play(() => {
    program = open_sample()
    approved = "Build 7: approved, ¥7,082,100.00"
    press(program, "{down.repeat(8)}m{down.repeat(6)}\ry", approved)
    press(program, "x", "Exported to")
    expect not warns_after(program, keys_to_delete(:label, "UL"))
    expect screen(program).contains("Deleted UL, which 1 market had ticked.")
    expect screen(program).contains("8 builds: ¥17,410,490.00")
    press(program, "1", approved)
  })
}

test "a plan opens again after a deletion, with another build's approval" with scenarios {
  play(() => {
    first = open_sample()
    press(first, "{down.repeat(6)}y" + keys_to_delete(:label, "CE"), "Deleted CE")
    second = restart(first)
    expect screen(second).contains("9 builds: ¥17,194,825.00")
    expect screen(second).contains("│CE+UK RCM UL cULus│")
    press(second, down.repeat(6), "Build 6: approved")
    press(second, "4", "saves")
    top = screen(second).lines().filter(line => line.contains("saves")).map(line => "{line}")[0]
    expect top.contains("Britain") and top.contains("Ireland") and top.contains("¥60,000.00")
  })
}

test "a plan opens again when an approval names a part that's been deleted" with scenarios {
  play(() => {
    (kind, name, status) =
      each((Kind.label, "CE", "changed since approval"), (Kind.plug, "E/F", "blocked by a blank"))
    program = open_sample()
    press(program, "y" + keys_to_delete(kind, name), "Deleted {name}")
    press(restart(program), "", "Build 1: {status}")
  })
}

test "Alt keys leave a prompt open, and the plan behind it alone" with scenarios {
  play(() => {
    program = open_sample()
    press(program, "aNew Zeland", "New Zeland")
    for key in ["b", "y", "d", backspace] {
      press_slowly(program, alt(key))
      expect screen(program).contains("Name of the new market") and saved_plan() == Plan.sample()
    }

    press(program, "\x05{clear}Sweden\r", "Kettles for Sweden")
    plan = saved_plan()
    expect plan.markets[..10] == Plan.sample().markets and plan.approvals.is_empty()
    expect plan.markets[10..].map(market => (market.name, market.build)) == [("Sweden", 10)]
  })
}

test "Alt-Backspace takes back a word" with scenarios {
  play(() => {
    program = open_sample()
    press(program, "aSwedn{alt(backspace)}Sweden\r", "Kettles for Sweden")
    expect saved_plan().markets[..10] == Plan.sample().markets
  })
}

test "Alt keys aren't commands, and Esc alone still cancels" with scenarios {
  play(() => {
    program = open_sample()
    for key in ["d", "y", "x"] { press_slowly(program, alt(key)) }
    expect saved_plan() == Plan.sample() and read_file(export_file) is none

    press_slowly(program, "m" + alt("d"))
    expect screen(program).contains("Move Germany to")
    press_slowly(program, "\x1b")
    expect not screen(program).contains("Move Germany to")
    press(program, "y", "Build 1: approved")

    press(program, "2{down}{down}\r{alt(backspace)}{clear}3.5\r", "9 builds: ¥17,281,990.00")
    expect saved_plan().catalog.price_of(:plug, "E/F") == 3.5
  })
}

test "every Alt key leaves every dialog open, and the plan alone" with scenarios {
  play(() => {
    program = open_sample()
    dialog = each(Dialog.all)
    press(program, dialog.keys, dialog.title)
    saved = read_file(plan_file)
    for key in typist.every_key() {
      press_slowly(program, alt(key))
      expect screen(program).contains(dialog.title) and read_file(plan_file) == saved
    }
  })
}

test "outside a prompt, no Alt key does anything" with scenarios {
  play(() => {
    program = open_sample()
    press_slowly(program, each("{down}", "yx", "2{down}{down}", "3{down}", "4", "5", "m{down}"))
    before = (program.terminal_output(), read_file(plan_file), read_file(export_file))
    for key in typist.every_key() {
      press_slowly(program, alt(key))
      expect (program.terminal_output(), read_file(plan_file), read_file(export_file)) == before
    }

    expect program.exit_code() is none
  })
}

test "x is refused while specifications.html is a link" with scenarios {
  play(() => {
    program = open_sample()
    sample = sample_json()
    write_file(unsaved_file(1), sample)
    target: Path = if each(true, false) { "plan.json" } else { "unsaved-1.json" }
    disk.make_symlink(target, export_file)
    press(program, "x", "NOT EXPORTED: specifications.html is a symbolic link")
    expect read_file(plan_file) == sample and read_file(unsaved_file(1)) == sample
    expect quit(program) == 0 and read_file(plan_file) == sample
  })
}

test "x is refused while the plan is kept in specifications.html" with scenarios {
  play(() => {
    sample = sample_json()
    write_file(export_file, sample)
    disk.make_symlink("specifications.html", plan_file)
    program = open_plan()
    press(program, "x", "NOT EXPORTED: plan.json is a link to specifications.html")
    expect quit(program) == 0 and read_file(export_file) == sample
  })
}
