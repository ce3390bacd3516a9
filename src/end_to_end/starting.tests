// When the program refuses to start, and how it keeps a second copy out.
import server/scenarios { becomes_true, read_file, run_command, write_file }
import /src/main { play }
import ./disk { plan_file, saved_setup_cost }
import ./user { open_plan, press, quit, start }

test "it asks for a folder, and makes no file without one" with scenarios {
  play(() => {
    before = disk.names_in(".")
    ended = run_command("")
    expect ended.exit_code == 2 and ended.stderr.contains("FOLDER") and disk.names_in(".") == before
  })
}

test "it says so if there's no terminal" with scenarios {
  play(() => {
    ended = run_command("kettle")
    expect ended.exit_code == 1 and ended.stderr.contains("can't use the terminal")
  })
}

test "a file that isn't a plan is left alone" with scenarios {
  play(() => {
    write_file(plan_file, "shopping list")
    ended = run_command("kettle")
    expect ended.exit_code == 1 and ended.stderr.contains("isn't a valid plan")
    expect read_file(plan_file) == "shopping list"
  })
}

test "a second copy is kept out until the first has quit" with scenarios {
  play(() => {
    first = open_plan()
    second = run_command("kettle")
    expect second.exit_code == 1 and second.stderr.contains("somebody else has this plan open")
    expect quit(first) == 0
    expect quit(open_plan()) == 0
  })
}

test "of two copies that start at once, just one gets the plan" with scenarios {
  play(() => {
    copies = [start(), start()]
    expect becomes_true(1s, () => copies.any(program => program.exit_code() == 1))
    winner =
      copies.first_where(program => program.exit_code() is none) else panic("both were kept out")
    press(winner, "2\r500\r", "¥500.00")
    expect quit(winner) == 0 and saved_setup_cost() == 500
  })
}
