// How each change is saved while the program is open. stopping.tests has the last save.
import tasks
import server/scenarios { becomes_true, read_file }
import /src/main { play, wait_for_retry }
import /src/plan { Plan }
import /src/storage
import /src/typist { clear }
import ./disk { Meddling, plan_file, saved_setup_cost }
import ./user { open_plan, press, quit, screen }

test "a change is saved by the time it's shown, however the program ends" with scenarios {
  play(() => {
    first = open_plan()
    press(first, "\r500\r", "¥500.00")
    first.signal(each(:kill, :term))
    _ = first.wait_for_exit(10s)

    second = open_plan()
    expect screen(second).contains("¥500.00")
    second.type_text("\x03")
    expect second.wait_for_exit(5s) == 130
  })
}

test "an undo is saved too" with scenarios {
  play(() => {
    program = open_plan()
    press(program, "\r500\r\r0\r", "¥5,000.00")
    press(program, "u", "¥500.00")
    expect saved_setup_cost() == 500 and quit(program) == 0
  })
}

test "a failed save is shown, and tried again" with scenarios {
  play(() => {
    program = open_plan()
    disk.fill()
    press(program, "\r500\r", "NOT SAVED")
    disk.make_room()
    expect becomes_true(5s, () => not screen(program).contains("NOT SAVED"))
    expect saved_setup_cost() == 500 and quit(program) == 0
  })
}

test "a fault during a save leaves the old plan or the new one" with scenarios {
  play(() => {
    program = open_plan()
    press(program, "\r500\r", "¥500.00")
    simulate(() => {
      program.type_text("\r0\rq")
      _ = tasks.sleep(10s)
    })

    saved = saved_setup_cost()
    expect saved == 5000 or (saved == 500 and program.exit_code() != 0)
  })
}

test "a copy that has lost its lock doesn't save over a colleague's work" with scenarios {
  play(() => {
    first = open_plan()
    disk.remove_lock()
    second = open_plan()
    press(second, "\r500\r", "¥500.00")
    expect quit(second) == 0

    press(first, "\r700\r", "¥700.00")
    expect saved_setup_cost() == 500 and screen(first).contains("NOT SAVED")
    expect quit(first) == 1 and first.terminal_output().contains(`"setup_cost": 700`)
    expect saved_setup_cost() == 500
  })
}

type Event = own_change | outside(Meddling)

test "every change is saved, unless that would replace what somebody else wrote" (
  events: [Event; 6],
) with scenarios {
  play(() => {
    program = open_plan()
    var theirs: Text? = none, ours = storage.to_json(Plan.new()), is_waiting = false, entered = 0
    for event in events {
      match event {
        :own_change => {
          (entered, is_waiting) = (entered + 1, true)
          press(program, "\r{clear}{entered}\r", "¥{entered}.00")
        }
        :outside(:untouched) => {}
        :outside(meddling) => {
          disk.meddle(meddling, ours)
          theirs = if meddling.blocks_saving { read_file(plan_file) } else { none }
        }
      }

      wait_for_retry()
      if theirs is not none {
        expect read_file(plan_file) == theirs
      } else if replace(edit is_waiting, false) {
        expect saved_setup_cost()?.units == entered * 10_000
        ours = read_file(plan_file) else panic("it was just read")
      }

      expect screen(program).contains("NOT SAVED") == is_waiting
    }

    expect quit(program) == if is_waiting or theirs is not none { 1 } else { 0 }
    if theirs is not none { expect read_file(plan_file) == theirs }
  })
}
