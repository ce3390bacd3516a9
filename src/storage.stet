// The files in a plan's folder.
import file_details
import io
import json
import system
import ./export { LastExport }
import ./plan { Plan, has_issued_numbers }

pub data Unusable { reason: LogLine }

// Makes the folder if it's missing, and keeps other copies of the program out until the file is
// closed. It locks a file, since a lock on a shared folder may not reach other computers.
pub fn lock(folder: Path) -> io.File {
  {
    io.make_folders(folder)

    // `io.lock` would make a file that no colleague could open afterward.
    file = io.open_to_write("{folder}/.lock")
    file.lock(0s)
    file
  } catch e {
    if e.reason is :busy { fail Unusable { reason: "somebody else has this plan open" } }
    fail Unusable { reason: "can't open the plan: {e}" }
  }
}

fn plan_path(folder: Path) -> Path { "{folder}/plan.json" }

// Returns none if it's missing. It refuses a named pipe, since reading one would never end.
fn read_plan_file(folder: Path) -> List<u8>? {
  file = file_details.open_regular_file(plan_path(folder)) catch io.Error { reason: :missing, .. } {
    return none
  }

  file.read_all()
}

// Returns none only if the file is missing. A damaged one is refused, so that no save replaces it.
pub fn load(folder: Path) -> Plan? {
  claim if succeeds and result is some(plan) { has_issued_numbers(plan) }

  bytes = read_plan_file(folder) catch e { fail Unusable { reason: "can't read the plan: {e}" } }
  plan = json.decode_saved<Plan>(try bytes) catch e {
    fail damaged(if e.path.is_empty() { "{e.reason}" } else { "{e.path} {e.reason}" })
  }

  if plan.find_damage() is some(damage) { fail damaged(damage) }

  plan
}

fn damaged(detail: Str) -> Unusable {
  Unusable { reason: "plan.json isn't a valid plan: {system.unquoted_line(detail)}" }
}

pub fn to_json(plan: Plan) -> Text { json.pretty(json.encode(plan)) + "\n" }

// What this run may have left in plan.json.
pub type OwnVersions {
  // The plan that it last loaded or saved.
  saved: Frozen<Plan>,
  // The other plans that it has begun to write since. A save can fail after replacing the file.
  half_saved: List<Frozen<Plan>> = [],
}

pub fn OwnVersions.new(saved: Plan) -> OwnVersions { OwnVersions { saved: Frozen.of(saved) } }

fn OwnVersions.has(self, plan: Plan) -> Bool {
  @saved.value == plan or @half_saved.any(version => version.value == plan)
}

// What's in plan.json, compared with the plan that this run holds, and what that allows.
//
// Somebody else's copy of this very plan may be saved over, since that loses nothing, and the file
// is then this run's own. Until then it allows no export, which goes only by who wrote the file.
table PlanFile | has_this_plan: Bool | allows_save: Bool | allows_export: Bool {
  missing      | false               | true              | true
  own_same     | true                | true              | true
  own_earlier  | false               | true              | true
  their_same   | true                | true              | false
  their_other  | false               | false             | false
}

// Layout doesn't count. A file that isn't a plan at all is somebody else's.
fn identify(contents: [u8]?, plan: Plan, own: OwnVersions) -> PlanFile {
  claim (result is :missing) == (contents is none)
  claim result.has_this_plan == (contents is some(bytes) and plan_in(bytes) == plan)

  found = plan_in(contents else return :missing) else return :their_other
  match (own.has(found), found == plan) {
    (true, true) => :own_same
    (true, false) => :own_earlier
    (false, true) => :their_same
    (false, false) => :their_other
  }
}

fn plan_in(contents: [u8]) -> Plan? {
  json.decode_saved<Plan>(contents) catch _ { none }
}

pub data ChangedElsewhere {}

pub ChangedElsewhere is Shown {
  fn text(self) -> LogLine {
    "somebody else has changed plan.json. Start again to see their plan."
  }
}

// The screen stands still for this long if another copy is in the middle of a save.
const longest_wait = 1s

// It replaces only this run's own work. The lock isn't enough for that, since it doesn't stop an
// editor, and it's left behind when the folder is renamed or restored from a backup.
pub fn save(folder: Path, plan: Plan, edit own: OwnVersions) {
  claim if succeeds { io.update returned _ }

  io.update(plan_path(folder), wait: longest_wait, found => {
    if not identify(found, plan, own).allows_save { fail ChangedElsewhere {} }
    if not own.has(plan) { own.half_saved.push(Frozen.of(plan)) }
    to_json(plan).into_bytes()
  })

  own = OwnVersions.new(plan)
}

// Saves the plan unless plan.json already holds it, in any layout. The file is read afresh, since
// it may have been deleted or replaced after the last save.
pub fn ensure_saved(folder: Path, plan: Plan, edit own: OwnVersions, needs_file: Bool) {
  claim if succeeds {
    save(folder, plan) returned _
      or identify(_, plan) returned :own_same | :their_same
      or (not needs_file and read_plan_file(folder) returned none)
  }

  found = identify(read_plan_file(folder), plan, own)
  if found is :missing and not needs_file { return }
  if found.has_this_plan {
    // A save that failed part way may have replaced the file, but not synced it.
    if not own.half_saved.is_empty() { io.sync_parent(plan_path(folder)) }
    return
  }

  save(folder, plan, edit own)
}

fn unsaved_name(number: Int) -> Text { "unsaved-{number}.json" }

// Writes a plan that couldn't be saved under the lowest number that's free, and returns where.
pub fn keep_unsaved(folder: Path, plan: Plan) -> Path {
  claim never uses files except [io.save_new]
  claim if succeeds { io.save_new returned _ }

  var number = 0
  loop {
    number += 1
    path: Path = "{folder}/{unsaved_name(number)}"
    io.save_new(path, to_json(plan)) catch io.Error { reason: :exists, .. } { continue }
    return path
  }
}

// Returns the names that `keep_unsaved` could have given, in the order of their numbers.
pub fn list_unsaved(folder: Path) -> List<Text> {
  numbers = io.list_names(folder).filter_map(name => unsaved_number(name))
  numbers.sorted().map(number => unsaved_name(number))
}

fn unsaved_number(name: Str) -> Int? {
  number = try name.trim_prefix("unsaved-").trim_suffix(".json").to_int()
  if number >= 1 and name == unsaved_name(number) { number } else { none }
}

fn export_path(folder: Path) -> Path { "{folder}/specifications.html" }

pub fn load_export(folder: Path) -> LastExport {
  path = export_path(folder)
  html = {
    found = io.stat(path) else return :absent
    if found.kind is not :file { return :unreadable }  // Reading a named pipe would never end.
    io.read_text(path)
  } catch _ {
    return :unreadable
  }

  :undated(Frozen.of(export.undated(html)))
}

// An export would write through a link, and replace another file.
pub type Linked = export_is_link | link_to_export(name: Text)

pub Linked is Shown {
  fn text(self) -> LogLine {
    match self {
      :export_is_link => "specifications.html is a symbolic link."
      :link_to_export(name) => "{system.unquoted_line(name)} is a link to specifications.html."
    }
  }
}

fn is_link(path: Path) -> Bool { file_details.metadata(path, follow: false)?.kind == :link }

fn links_to(link: Path, target: Path) -> Bool {
  if not is_link(link) { return false }
  io.is_same_file(link, target) catch io.Error { reason: :invalid, .. } { false }  // a loop
}

// As `io.update` of the export, but it fails if a symbolic link would let that replace another
// file.
fn update_export<E>(folder: Path, contents: readonly fn() -> List<u8> fails E) {
  (plan, path) = (plan_path(folder), export_path(folder))

  // These come before the update, which would follow the link. The export mustn't take the place of
  // a missing plan either.
  if is_link(path) { fail Linked.export_is_link }
  is_broken = is_link(plan) and io.stat(plan) is none
  if links_to(plan, path) or (is_broken and io.is_within(file_details.resolve_link(plan), path)) {
    fail Linked.link_to_export("plan.json")
  }

  io.update(path, wait: longest_wait, found => {
    replacement = contents()

    // Nothing is ever saved through an unsaved file's link, so that matters only if it leads to a
    // plan now. An ordinary export therefore works even in a folder that can't be listed.
    if found is some(replaced) and plan_in(replaced) is not none {
      for name in list_unsaved(folder) {
        if links_to("{folder}/{name}", path) { fail Linked.link_to_export(name) }
      }
    }

    replacement
  })
}

// Returns where the document went. Updates take turns, so a copy that supersedes this one just
// after the check still gets to export last.
pub fn save_export(folder: Path, plan: Plan, now: Moment, own: OwnVersions) -> Path {
  document = export.document(plan, now)
  update_export(folder, () => {
    if not identify(read_plan_file(folder), plan, own).allows_export { fail ChangedElsewhere {} }
    copy document.text().bytes
  })

  export_path(folder)
}
