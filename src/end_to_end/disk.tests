// Reads and disturbs the plan's folder on the simulated machine.
import file_details
import io
import json
import server/scenarios { main_host, read_file, remove_file, write_file }
import /src/amounts { Price }
import /src/plan { Plan }
import /src/storage

pub const plan_file = "kettle/plan.json"
pub const export_file = "kettle/specifications.html"

pub fn unsaved_file(number: Int) -> Text { "kettle/unsaved-{number}.json" }

pub fn sample_json() -> Text { storage.to_json(Plan.sample()) }

pub fn saved_plan(file: Str = plan_file) -> Plan {
  json.decode<Plan>(read_file(file) else panic("{file} is missing"))
}

pub fn saved_setup_cost(file: Str = plan_file) -> Price? { saved_plan(file).catalog.setup_cost }

pub fn fill() { main_host().edit_disk(fake => fake.free_bytes = 0) }

pub fn make_room() { main_host().edit_disk(fake => fake.free_bytes = 1 << 20) }

pub fn deny(file: Str) { main_host().edit_disk(fake => fake.denied = [file]) }

// This also happens when the folder is renamed, or restored from a backup.
pub fn remove_lock() { remove_file("kettle/.lock") }

pub fn make_symlink(target: Path, at: Path) {
  main_host().run_function(() => file_details.make_symlink(target, at) catch e { panic("{e}") })
}

pub fn make_hard_link(target: Path, at: Path) {
  main_host().run_function(() => file_details.make_hard_link(target, at) catch e { panic("{e}") })
}

pub fn rename(from: Path, to: Path) {
  main_host().run_function(() => io.rename(from, to) catch e { panic("{e}") })
}

pub fn names_in(folder: Path) -> List<Text> {
  main_host().run_function(() => io.list_names(folder) catch e { panic("{e}") })
}

// What can happen to plan.json while the program is open, and whether the program then has to leave
// the file alone.
pub table Meddling | blocks_saving: Bool {
  untouched        | false
  put_back         | false
  reformatted      | false
  deleted          | false
  other_volume     | true
  other_numbering  | true
  half_edited      | true
  unreadable       | true
}

// `ours` is the program's own plan, as JSON. The other plans differ from the sample and from an
// empty plan by just one figure.
pub fn meddle(how: Meddling, ours: Str) {
  match how {
    :untouched => return
    :put_back | :unreadable => write_file(plan_file, ours)
    :reformatted => write_file(plan_file, ours.replace("\n", "\r\n"))
    :deleted => remove_file(plan_file)
    :other_volume => write_file(plan_file, sample_json().replace("25000", "26000"))
    :other_numbering => write_file(plan_file, `{"next_build": 99}`)
    :half_edited => write_file(plan_file, ours.replace(",", ""))
  }

  if how is :unreadable { deny(plan_file) } else { main_host().edit_disk(fake => fake.denied = []) }
}
