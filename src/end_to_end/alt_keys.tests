// Alt keys edit a prompt's text, and do nothing else.
import server/scenarios { read_file }
import /src/main { play }
import /src/plan { Plan }
import /src/typist { SampleDialog, alt, backspace, clear, down }
import ./disk { export_file, plan_file, saved_plan }
import ./user { open_sample, open_saved_sample, press, press_slowly, screen }

test "Alt-Backspace takes back a word" with scenarios {
  play(() => {
    program = open_sample()
    press(program, "aSwedn{alt(backspace)}Sweden\r", "Kettles for Sweden")
    expect saved_plan().markets[..10] == Plan.sample().markets
  })
}

test "Alt-B and Alt-F move by a word, and Alt-D deletes one" with scenarios {
  play(() => {
    program = open_saved_sample()
    press(program, "aNew Zeland{alt("b")}{alt("d")}Zealand", "New Zealand")
    press(program, "\x01{alt("f")}er\r", "Kettles for Newer Zealand")
    added = saved_plan().markets[10..].map(market => (market.name, market.build))
    expect added == [("Newer Zealand", 10)]
  })
}

test "Alt keys leave a prompt open, and the plan behind it alone" with scenarios {
  play(() => {
    program = open_sample()
    press(program, "aNew Zeland", "New Zeland")
    for key in ["b", "y", "d", backspace] {
      press_slowly(program, alt(key))
      expect screen(program).contains("Name of the new market") and saved_plan() == Plan.sample()
    }

    press(program, "\x05{clear}Sweden\r", "Kettles for Sweden")
    plan = saved_plan()
    expect plan.markets[..10] == Plan.sample().markets and plan.approvals.is_empty()
    expect plan.markets[10..].map(market => (market.name, market.build)) == [("Sweden", 10)]
  })
}

test "Alt keys aren't commands, and Esc alone still cancels" with scenarios {
  play(() => {
    program = open_sample()
    for key in ["d", "y", "x"] { press_slowly(program, alt(key)) }
    expect saved_plan() == Plan.sample() and read_file(export_file) is none

    press_slowly(program, "m" + alt("d"))
    expect screen(program).contains("Move Germany to")
    press_slowly(program, "\x1b")
    expect not screen(program).contains("Move Germany to")
    press(program, "y", "Build 1: approved")

    press(program, "2{down}{down}\r{alt(backspace)}{clear}3.5\r", "9 builds: ¥17,281,990.00")
    expect saved_plan().catalog.price_of(:plug, "E/F") == 3.5
  })
}

test "every Alt key leaves every dialog open, and the plan alone" with scenarios {
  play(() => {
    program = open_sample()
    dialog = each(SampleDialog.all)
    press(program, dialog.keys, dialog.title)
    saved = read_file(plan_file)
    for key in typist.every_key() {
      press_slowly(program, alt(key))
      expect screen(program).contains(dialog.title) and read_file(plan_file) == saved
    }
  })
}

test "outside a prompt, no Alt key does anything" with scenarios {
  play(() => {
    program = open_sample()
    press_slowly(program, each("{down}", "yx", "2{down}{down}", "3{down}", "4", "5", "m{down}"))
    before = (program.terminal_output(), read_file(plan_file), read_file(export_file))
    for key in typist.every_key() {
      press_slowly(program, alt(key))
      expect (program.terminal_output(), read_file(plan_file), read_file(export_file)) == before
    }

    expect program.exit_code() is none
  })
}
