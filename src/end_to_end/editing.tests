// What an edit does to the totals, the approvals, the export and the plan that's opened next.
import server/scenarios { read_file }
import /src/amounts { cost_text }
import /src/catalog { Kind }
import /src/main { play }
import /src/typist { clear, down, keys_to_delete, right }
import ./disk { plan_file, sample_json, saved_plan }
import ./user { open_sample, open_saved_sample, press, press_slowly, restart, screen, warns_after }

test "deleting a part in use puts the export out of date, and one u brings it back" with scenarios {
  play(() => {
    program = open_sample()
    expect warns_after(program, "x" + keys_to_delete(:label, "CE"))
    expect screen(program).contains("Deleted CE, which 5 markets had ticked. Press u to undo.")
    expect screen(program).contains("9 builds: ¥17,194,825.00")
    costs = [(1, "¥3,136,025.00"), (2, "¥1,860,600.00"), (3, "¥367,100.00"), (5, "¥354,750.00")]
    for (number, cost) in costs {
      kettle = saved_plan().build(number).kettle else panic("it still has a label")
      expect kettle.label.name == "CE+UK" and cost_text(kettle.total_cost()) == cost
    }

    expect not warns_after(program, "u") and screen(program).contains("9 builds: ¥17,178,490.00")
    expect read_file(plan_file) == sample_json()
  })
}

test "deleting a part that's ticked but not used keeps the approval and the export" with scenarios {
  play(() => {
    program = open_sample()
    approved = "Build 7: approved, ¥7,082,100.00"
    press(program, "{down.repeat(8)}m{down.repeat(6)}\ry", approved)
    press(program, "x", "Exported to")
    expect not warns_after(program, keys_to_delete(:label, "UL"))
    expect screen(program).contains("Deleted UL, which 1 market had ticked.")
    expect screen(program).contains("8 builds: ¥17,410,490.00")
    press(program, "1", approved)
  })
}

test "a plan opens again after a deletion, with another build's approval" with scenarios {
  play(() => {
    first = open_sample()
    press(first, "{down.repeat(6)}y" + keys_to_delete(:label, "CE"), "Deleted CE")
    second = restart(first)
    expect screen(second).contains("9 builds: ¥17,194,825.00")
    expect screen(second).contains("│CE+UK RCM UL cULus│")
    press(second, down.repeat(6), "Build 6: approved")
    press(second, "4", "saves")
    top = screen(second).lines().filter(line => line.contains("saves")).map(line => "{line}")[0]
    expect top.contains("Britain") and top.contains("Ireland") and top.contains("¥60,000.00")
  })
}

test "a plan opens again when an approval names a part that's been deleted" with scenarios {
  play(() => {
    (kind, name, status) =
      each((Kind.label, "CE", "changed since approval"), (Kind.plug, "E/F", "blocked by a blank"))
    program = open_sample()
    press(program, "y" + keys_to_delete(kind, name), "Deleted {name}")
    press(restart(program), "", "Build 1: {status}")
  })
}

test "a part that's deleted, added again and ticked as before brings back an approval"
    with scenarios {
  play(() => {
    program = open_saved_sample()
    press(program, "y" + keys_to_delete(:label, "CE") + "aCE\r0.08\r", "¥0.08")
    press_slowly(program, "1{right.repeat(11)} ")  // The new CE is the last label.
    expect screen(program).contains("Build 1: changed since approval, ¥3,136,025.00")
    expect saved_plan().markets[0].lists(:label, "CE")
    press(program, "{down} ", "Build 1: approved, ¥3,126,800.00")
    expect screen(program).contains("9 builds: ¥17,185,600.00")
  })
}

test "a withdrawn approval stays withdrawn when its build is changed back" with scenarios {
  play(() => {
    first = open_saved_sample()
    press(first, "yv{clear}200,000\r", "Build 1: changed since approval")
    press(first, "wv{clear}180,000\r", "Build 1: not approved, ¥3,126,800.00")
    second = restart(first)
    press(second, "u", "There's nothing to undo.")
    expect screen(second).contains("Build 1: not approved, ¥3,126,800.00")
  })
}

test "with no setup cost, a build of its own adds nothing" with scenarios {
  play(() => {
    program = open_saved_sample()
    press(program, "2\r{clear}0\r1m", "Move Germany to")
    expect screen(program).words().list().join(" ").contains("A new build of its own adds ¥0.00")
    press(program, "\r", "10 builds: ¥16,698,490.00 + 1 unknown")
  })
}
