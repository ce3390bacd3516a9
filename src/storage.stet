// The files in a plan's folder.
import io
import json
import markup
import system
import ./plan { Plan, has_issued_numbers }

pub data Unusable { reason: LogLine }

// Makes the folder if it's missing, and keeps other copies of the program out until the file is
// closed. It locks a file, since a lock on a shared folder may not reach other computers.
pub fn lock(folder: Path) -> io.File {
  {
    io.make_folders(folder)

    // `io.lock` would make a file that no colleague could open afterward.
    file = io.open_to_write("{folder}/.lock")
    file.lock(0s)
    file
  } catch e {
    if e.reason is :busy { fail Unusable { reason: "somebody else has this plan open" } }
    fail Unusable { reason: "can't open the plan: {e}" }
  }
}

// Only a missing file is an empty plan. A damaged one is refused, so that no save replaces it.
pub fn load(folder: Path) -> Plan {
  claim if succeeds { has_issued_numbers(result) }

  bytes = io.read("{folder}/plan.json") catch e {
    if e.reason is :missing { return Plan.new() }
    fail Unusable { reason: "can't read the plan: {e}" }
  }

  plan = json.decode_saved<Plan>(bytes) catch e {
    fail damaged(if e.path.is_empty() { "{e.reason}" } else { "{e.path} {e.reason}" })
  }

  if plan.find_damage() is some(damage) { fail damaged(damage) }

  plan
}

fn damaged(detail: Str) -> Unusable {
  Unusable { reason: "plan.json isn't a valid plan: {system.unquoted_line(detail)}" }
}

pub fn to_json(plan: Plan) -> Text { json.pretty(json.encode(plan)) + "\n" }

pub fn save(folder: Path, plan: Plan) {
  claim if succeeds { io.save returned _ }

  io.save("{folder}/plan.json", to_json(plan))
}

// Returns where the document went.
pub fn save_export(folder: Path, document: Html) -> Path {
  path: Path = "{folder}/specifications.html"
  io.save(path, document.text())
  path
}
