// The check of plan.json at the end of a run, and what becomes of work that can't be saved then.
import tasks
import server/scenarios { HostProcess, read_file, remove_file, set_disk_fault, write_file }
import /src/main { play }
import /src/plan { Plan }
import /src/storage
import /src/typist { clear }
import ./disk { Meddling, plan_file, sample_json, saved_setup_cost, unsaved_file }
import ./user {
  Stop, open_plan, open_sample, open_saved_sample, press, quit, restart, screen, start, stop,
  two_copies,
}

const raise_germany = "v{clear}200,000\r"

// What a run did before it was stopped.
type History = nothing | opened_empty | opened_sample | changed | changed_back | failed_to_save

// Returns the program, and the plan that it holds.
fn run_with(history: History) -> (HostProcess, Plan) {
  var plan = Plan.sample()
  if history is :nothing | :opened_empty | :changed_back { plan = Plan.new() }
  if history is :opened_empty | :opened_sample { write_file(plan_file, storage.to_json(plan)) }

  program = open_plan()
  if history is :changed | :changed_back | :failed_to_save { press(program, "1s", "9 builds") }
  if history is :changed_back { press(program, "u", "0 builds") }
  if history is :failed_to_save {
    disk.fill()
    press(program, "y", "NOT SAVED")
    disk.make_room()
    plan.approve(1)
  }

  (program, plan)
}

test "a run that began without a plan, and changed nothing, writes none" with scenarios {
  play(() => {
    expect quit(open_plan()) == 0 and read_file(plan_file) is none
  })
}

test "a plan.json that's deleted is written again at the end" with scenarios {
  play(() => {
    var program = open_sample()
    press(program, raise_germany, "9 builds: ¥17,477,690.00")
    if each(false, true) { program = restart(program) }  // so that this run changes nothing
    remove_file(plan_file)
    how = each(Stop.key_q, Stop.hang_up)
    stop(program, how)
    expect program.exit_code() == how.exit_code
    press(start(), "", "9 builds: ¥17,477,690.00")
  })
}

test "a failed save is tried once more however the program is stopped" with scenarios {
  play(() => {
    program = open_plan()
    disk.fill()
    press(program, "\r500\r", "NOT SAVED")
    disk.make_room()
    how = each(Stop.all)
    stop(program, how)
    expect saved_setup_cost() == 500 and program.exit_code() == how.exit_code
    expect read_file(unsaved_file(1)) is none
  })
}

test "a plan that can't be saved is printed at the end" with scenarios {
  play(() => {
    program = open_plan()
    disk.fill()
    press(program, "\r500\r", "NOT SAVED")
    expect quit(program) == 1 and program.terminal_output().contains(`"setup_cost": 500`)
  })
}

test "a plan that can't be saved is printed however the program is stopped" with scenarios {
  play(() => {
    program = open_plan()
    disk.fill()
    press(program, "\r500\r", "NOT SAVED")
    stop(program, each(Stop.all))
    expect program.terminal_output().contains(`"setup_cost": 500`)
    expect program.exit_code() == 1
    expect read_file(unsaved_file(1)) is none and not program.terminal_output().contains("unsaved-")
  })
}

test "if the folder has been renamed, the plan is only printed" with scenarios {
  play(() => {
    program = open_saved_sample()
    disk.rename("kettle", "moved")
    expect quit(program) == 1
    output = program.terminal_output().replace("\r", "")
    expect output.contains(sample_json()) and output.contains("can't save the plan")
    expect not output.contains("unsaved-") and not disk.names_in(".").has("kettle")
    expect read_file("moved/plan.json") == sample_json()
      and read_file("moved/unsaved-1.json") is none
  })
}

test "work that an older copy has replaced is kept at the end" with scenarios {
  play(() => {
    program = open_sample()
    older = read_file(plan_file) else panic("the sample has been saved")
    press(program, raise_germany, "9 builds: ¥17,477,690.00")
    write_file(plan_file, older)
    expect quit(program) == 1 and program.terminal_output().contains(`"volume": 200000`)
    expect program.terminal_output().contains("unsaved-1.json")
    expect read_file(unsaved_file(1)) == older.replace("180000", "200000")
    expect read_file(plan_file) == older
  })
}

test "work that can't be saved is kept in a file, which the next start names" with scenarios {
  play(() => {
    first = open_sample()
    by_hand = sample_json().replace("25000", "26000")
    write_file(plan_file, by_hand)
    press(first, "v{clear}190000\r", "NOT SAVED")
    stop(first, :hang_up)
    expect first.exit_code() == 1 and read_file(plan_file) == by_hand
    kept = sample_json().replace("180000", "190000")
    expect read_file(unsaved_file(1)) == kept

    write_file("other/plan.json", kept)
    press(start("other"), "", "Build 1: not approved, ¥3,276,400.00")

    second = start()
    press(second, "", "Build 1: not approved, ¥3,141,760.00")
    expect screen(second).contains("unsaved-1.json")
    write_file(plan_file, by_hand.replace("26000", "27000"))
    press(second, "y", "NOT SAVED")
    expect quit(second) == 1 and second.terminal_output().contains("unsaved-2.json")
    expect read_file(unsaved_file(2)) is some(text) and text.contains("26000")
    expect read_file(unsaved_file(1)) == kept
  })
}

test "however it's stopped, unsaved work goes to the lowest free number, and no file is replaced" (
  how: Stop,
  is_unreadable: Bool,
  is_taken: [Bool; 3],
) with scenarios {
  play(() => {
    numbers: List<Int> = [1, 2, 3, 4]
    taken = numbers.filter(number => is_taken.get(number - 1) == true)
    for number in taken { write_file(unsaved_file(number), "earlier work") }
    program = start()
    press(program, "", "no markets yet")
    expect numbers.filter(number => screen(program).contains("unsaved-{number}.json")) == taken

    write_file(plan_file, "half edited")
    if is_unreadable { disk.deny(plan_file) }

    press(program, "2\r500\r", "NOT SAVED")
    stop(program, how)
    expect program.exit_code() == 1 and program.terminal_output().contains(`"setup_cost": 500`)

    free = numbers.filter(number => not taken.has(number))
    expect saved_setup_cost(unsaved_file(free[0])) == 500
    expect program.terminal_output().contains(unsaved_file(free[0]))
    for number in free[1..] { expect read_file(unsaved_file(number)) is none }
    for number in taken { expect read_file(unsaved_file(number)) == "earlier work" }
  })
}

test "two copies that are closed at once each keep their work" with scenarios {
  play(() => {
    (first, second) = two_copies()
    write_file(plan_file, "half edited")
    press(first, "2\r{clear}500\r", "NOT SAVED")
    press(second, "\r{clear}700\r", "NOT SAVED")
    set_disk_fault(:slow(300ms))
    first.signal(:hup)
    second.signal(:hup)
    expect first.wait_for_exit(10s) == 1 and second.wait_for_exit(10s) == 1
    kept = (saved_setup_cost(unsaved_file(1)), saved_setup_cost(unsaved_file(2)))
    expect kept == (500, 700) or kept == (700, 500)
  })
}

test "a signal doesn't cut short the keeping of unsaved work" with scenarios {
  play(() => {
    program = open_plan()
    write_file(plan_file, "half edited")
    press(program, "\r500\r", "NOT SAVED")
    set_disk_fault(:slow(300ms))
    program.type_text("q")
    _ = tasks.sleep(100ms)
    program.signal(each(:int, :term, :hup, :quit))
    expect program.wait_for_exit(10s) == 1 and saved_setup_cost(unsaved_file(1)) == 500
  })
}

test "however a run ends, its plan is in plan.json, or else it's kept and the user is told"
    with scenarios {
  set_time_limit(120s)
  play(() => {
    (history, meddling, how) = (each(History.all), each(Meddling.all), each(Stop.all))
    (program, plan) = run_with(history)
    ours = storage.to_json(plan)
    disk.meddle(meddling, ours)

    before = read_file(plan_file)
    stop(program, how)
    if meddling.blocks_saving {
      expect program.exit_code() == 1 and read_file(plan_file) == before
      expect read_file(unsaved_file(1)) == ours
      output = program.terminal_output()
      expect output.contains(unsaved_file(1)) and output.replace("\r", "").contains(ours)
    } else {
      expect program.exit_code() == how.exit_code and read_file(unsaved_file(1)) is none
      is_left_alone = meddling is :reformatted or history is :nothing
      expect read_file(plan_file) == if is_left_alone { before } else { ours }
    }
  })
}
