// When the screen says EXPORT OUT OF DATE.
import server/scenarios { main_host, move_clock, read_file, remove_file, write_file }
import /src/export
import /src/main { play }
import /src/typist { clear, down }
import ./disk { export_file, saved_plan }
import ./user { open_sample, press, restart, screen, warns_after }

// The time is the last thing on its line.
fn without_times(html: Str) -> List<Text> {
  html.lines().map(line => "{line.cut_text("<p>Exported ").0}")
}

fn is_export_stale() -> Bool {
  found = read_file(export_file) else return false
  without_times(found) != without_times(export.document(saved_plan(), Moment.epoch()).text())
}

test "an export is out of date while its approval is withdrawn" with scenarios {
  play(() => {
    first = open_sample()
    expect not warns_after(first, "y") and not warns_after(first, "x")
    exported = read_file(export_file)
    for keys in ["w", "2", "3", "4", "5"] { expect warns_after(first, keys) }
    expect read_file(export_file) == exported
    expect not warns_after(first, "1u") and warns_after(first, "w")

    second = restart(first)
    expect warns_after(second, "") and not warns_after(second, "x")
    expect read_file(export_file) is some(html) and html.count("DRAFT") == 8
    move_clock(24h)
    expect not warns_after(restart(second), "")
  })
}

test "only a change that shows on a sheet puts the export out of date" with scenarios {
  play(() => {
    program = open_sample()
    expect warns_after(program, "x2{down.repeat(5)}\r{clear}2.50\r")
    expect not warns_after(program, "\r{clear}2.40\r")
    expect not warns_after(program, "aZ\r1.00\r") and screen(program).contains("¥1.00")
  })
}

test "an export is out of date once its build number has been taken back" with scenarios {
  play(() => {
    program = open_sample()
    press(program, "m\r", "Germany, in build 10")
    expect not warns_after(program, "x") and warns_after(program, "u")
    expect warns_after(program, "{down}m\r")
    expect screen(program).contains("Austria, in build 10")
  })
}

test "a change that can't be saved puts the export out of date too" with scenarios {
  play(() => {
    program = open_sample()
    expect not warns_after(program, "x")
    disk.fill()
    for keys in ["y", "2", "3", "4", "5", "1m"] {
      expect warns_after(program, keys) and screen(program).contains("NOT SAVED")
    }
  })
}

test "an export that can't be read is out of date" with scenarios {
  play(() => {
    program = open_sample()
    expect not warns_after(program, "x")
    disk.deny(export_file)
    expect warns_after(restart(program), "")
  })
}

test "after an export fails, the warning goes by what's in the file" with scenarios {
  play(() => {
    program = open_sample()
    expect warns_after(program, "xy")
    good_syncs = each(0, 1)  // The second sync comes after the file is replaced.
    main_host().edit_disk(fake => fake.syncs_before_failure = good_syncs)
    press(program, "x", "NOT EXPORTED")
    expect is_export_stale() == (good_syncs == 0)
    expect warns_after(program, "") == is_export_stale()
  })
}

// Each starts and ends on the Markets screen.
table Action     | keys: Str {
  export         | "x"
  undo           | "u"
  approve        | "y"
  withdraw       | "w"
  next_market    | down
  tick           | " "
  delete_market  | "d"
  set_volume     | "v{clear}7\r"
  set_setup_cost | "2\r{clear}5\r1"
  merge          | "4\r1"
}

type ExportEvent = export | restart_next_day | restart_without_it | restart_edited

test "the warning shows exactly while the export differs from the plan" (
  rounds: [(ExportEvent, [Action; 3]); 2],
) with scenarios {
  set_time_limit(120s)
  play(() => {
    var program = restart(open_sample())  // so that undo can't take the sample away
    for (event, actions) in rounds {
      match event {
        :export => program.type_text("x")
        :restart_next_day => move_clock(24h)
        :restart_without_it => remove_file(export_file)
        :restart_edited => {
          write_file(export_file, (read_file(export_file) else "").replace("DRAFT", "APPROVED"))
        }
      }

      if event is not :export { program = restart(program) }
      expect warns_after(program, "") == is_export_stale()
      for action in actions {
        expect warns_after(program, action.keys) == is_export_stale()
      }
    }
  })
}
