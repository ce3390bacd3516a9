// Reads and disturbs the plan's folder on the simulated machine.
import file_details
import json
import server/scenarios { main_host, read_file, remove_file }
import /src/amounts { Price }
import /src/plan { Plan }
import /src/storage

pub const plan_file = "kettle/plan.json"
pub const export_file = "kettle/specifications.html"

pub fn unsaved_file(number: Int) -> Text { "kettle/unsaved-{number}.json" }

pub fn sample_json() -> Text { storage.to_json(Plan.sample()) }

pub fn saved_plan(file: Str = plan_file) -> Plan {
  json.decode<Plan>(read_file(file) else panic("{file} is missing"))
}

pub fn saved_setup_cost(file: Str = plan_file) -> Price? { saved_plan(file).catalog.setup_cost }

pub fn fill() { main_host().edit_disk(fake => fake.free_bytes = 0) }

pub fn make_room() { main_host().edit_disk(fake => fake.free_bytes = 1 << 20) }

pub fn deny(file: Str) { main_host().edit_disk(fake => fake.denied = [file]) }

// This also happens when the folder is renamed, or restored from a backup.
pub fn remove_lock() { remove_file("kettle/.lock") }

pub fn make_symlink(target: Path, at: Path) {
  main_host().edit_disk(fake => with Fs, Disk, FileInfo, FileControl = edit fake {
    file_details.make_symlink(target, at) catch e { panic("{e}") }
  })
}
