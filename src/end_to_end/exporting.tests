// What `x` writes, and when it's refused.
import tasks
import server/scenarios { read_file, set_disk_fault, write_file }
import /src/main { play }
import ./disk { Meddling, export_file, plan_file, sample_json, unsaved_file }
import ./user { open_plan, open_sample, open_saved_sample, press, quit, screen, two_copies }

test "x exports the specifications, or says that it couldn't" with scenarios {
  play(() => {
    program = open_plan()
    press(program, "1syx", "Exported to kettle/specifications.html")
    exported = read_file(export_file)
    expect exported is some(html) and html.count("<section>") == 9 and html.count("APPROVED") == 1

    press(program, "w", "Build 1: not approved")
    disk.fill()
    press(program, "x", "NOT EXPORTED")
    expect read_file(export_file) == exported and quit(program) == 0
  })
}

test "x exports exactly when plan.json is this copy's own, or is missing" with scenarios {
  play(() => {
    program = open_sample()
    if each(false, true) { write_file(export_file, "a colleague's export") }
    before = read_file(export_file)
    meddling = each(Meddling.all)
    disk.meddle(meddling, sample_json())

    keys = each("x", "yx")  // with nothing to save, and with a change
    if not meddling.blocks_saving {
      press(program, keys, "Exported to")
      expect read_file(export_file) is some(html) and html.count("<section>") == 9
    } else {
      reason = if meddling is :unreadable { "\"{plan_file}\"" } else { "somebody else has changed" }
      press(program, keys, "NOT EXPORTED: {reason}")
      expect read_file(export_file) == before
    }
  })
}

test "a superseded copy doesn't bring back a withdrawn approval" with scenarios {
  play(() => {
    (first, second) = two_copies()
    press(second, "1wx", "Exported to")
    theirs = (read_file(plan_file), read_file(export_file))
    press(first, "x", "NOT EXPORTED: somebody else has changed plan.json")
    expect (read_file(plan_file), read_file(export_file)) == theirs
  })
}

test "a copy that's superseded as it exports doesn't have the last word" with scenarios {
  play(() => {
    (first, second) = two_copies()
    set_disk_fault(:slow(300ms))
    first.type_text("x")
    _ = tasks.sleep(each(10ms, 200ms, 400ms))
    set_disk_fault(:ok)
    second.type_text("1wx")
    _ = tasks.sleep(5s)
    expect screen(second).contains("Exported to")
    expect read_file(export_file) is some(html) and not html.contains("APPROVED")
  })
}

test "x is refused while specifications.html is a link" with scenarios {
  play(() => {
    program = open_sample()
    sample = sample_json()
    write_file(unsaved_file(1), sample)
    target: Path = if each(true, false) { "plan.json" } else { "unsaved-1.json" }
    disk.make_symlink(target, export_file)
    press(program, "x", "NOT EXPORTED: specifications.html is a symbolic link")
    expect read_file(plan_file) == sample and read_file(unsaved_file(1)) == sample
    expect quit(program) == 0 and read_file(plan_file) == sample
  })
}

test "x is refused while the plan is kept in specifications.html" with scenarios {
  play(() => {
    sample = sample_json()
    write_file(export_file, sample)
    disk.make_symlink("specifications.html", plan_file)
    program = open_plan()
    press(program, "x", "NOT EXPORTED: plan.json is a link to specifications.html")
    expect quit(program) == 0 and read_file(export_file) == sample
  })
}

test "a hard link to plan.json doesn't stop x, and the plan keeps its contents" with scenarios {
  play(() => {
    program = open_saved_sample()
    disk.make_hard_link(plan_file, export_file)
    press(program, "x", "Exported to")
    expect read_file(export_file) is some(html) and html.count("<section>") == 9
    expect quit(program) == 0 and read_file(plan_file) == sample_json()
  })
}
