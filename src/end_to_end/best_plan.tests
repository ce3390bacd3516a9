// The search for the best plan, which runs beside the view, and taking one of its rows.
import sim
import tasks
import server/scenarios { read_file, write_file }
import /src/main { play }
import /src/typist { down }
import ./disk { plan_file, sample_json, saved_plan }
import ./user { Stop, open_plan, open_sample, press, quit, restart, screen, stop, warns_after }

test "5 searches in the background, and again after each change or undo" with scenarios {
  play(() => {
    program = open_sample()
    press(program, "5", "saves ¥77,190.00")
    press(program, "1{down}{down}y5", "8 builds: ¥17,119,300.00")
    press(program, "u", "saves ¥77,190.00")
    expect quit(program) == 0
  })
}

test "an answer isn't shown if the plan changes as it arrives" with scenarios {
  play(() => {
    program = open_sample()
    program.type_text("{down}{down}y5")
    _ = tasks.sleep(each(0ms, 1ms, 49ms, 50ms, 51ms))
    press(program, each("u", "1u5"), "saves ¥77,190.00")
    _ = tasks.sleep(1s)
    expect screen(program).count("saves") == 2 and not screen(program).contains("8 builds")
  })
}

test "an Enter that's typed ahead takes no row" with scenarios {
  play(() => {
    program = open_sample()
    press(program, each("5\r", "5x\r", "y5u\r"), "Cheapest possible")
    expect read_file(plan_file) == sample_json()
  })
}

test "the program can be stopped in any way while it says Searching" with scenarios {
  play(() => {
    program = open_sample()
    program.type_text("5")
    _ = tasks.sleep(10ms)
    expect screen(program).contains("Searching")
    how = each(Stop.all)
    stop(program, how)
    expect program.exit_code() == how.exit_code
    expect read_file(plan_file) == sample_json()
  })
}

test "a search that panics is reported, and the program carries on" with scenarios {
  play(() => {
    sim.allow_panics(1)

    // There are no numbers left for the builds of a split.
    last = `"next_build": ` + "{Int.max_value()}"
    write_file(plan_file, sample_json().replace(`"next_build": 10`, last))
    program = open_plan()
    press(program, "1{down}{down}m\r5", "The search broke down")
    press(program, "u", "saves ¥77,190.00")
    expect quit(program) == 0
  })
}

test "taking a row puts the export out of date, and one u brings everything back" with scenarios {
  play(() => {
    program = open_sample()
    press(program, "5x", "Cheapest possible")
    expect warns_after(program, "\r") and screen(program).contains("No regrouping was found")
    expect screen(program).contains("─ 7 builds: ¥17,101,300.00")
    expect not warns_after(program, "u") and screen(program).count("saves") == 2
    expect read_file(plan_file) == sample_json()
  })
}

test "a row that splits builds gives out new numbers, which last past a restart" with scenarios {
  play(() => {
    program = open_sample()
    press(program, "{down}{down}m\r{down.repeat(6)}m{down.repeat(5)}\r", "7 builds: ¥17,408,990.00")
    press(program, "5", "7 builds: ¥17,101,300.00")
    expect screen(program).contains("6 builds: ¥17,113,050.00")
    expect screen(program).contains("5 builds: ¥17,345,050.00")
      and screen(program).count("saves") == 3
    press(program, "\r", "Regrouped, which saves ¥307,690.00.")
    press(restart(program), "", "Germany, in build 10")
    expect saved_plan().markets.map(market => market.build) == [10, 10, 11, 11, 4, 4, 6, 12, 13, 9]
  })
}
