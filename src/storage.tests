import system { FakeDisk }

with Fs, Disk, FileInfo, FileControl = FakeDisk.new()

fn expect_export(plan: Plan, own: OwnVersions) {
  path = save_export(".", plan, Moment.epoch(), own)
  expect io.read_text(path) == export.document(plan, Moment.epoch()).text()
}

test "a new folder has no plan" {
  _lock = lock("kettle")
  expect load("kettle") is none
}

test "a plan reads back with its approvals, and a blank stays distinct from none" {
  var plan = Plan.sample()
  plan.approve(1)
  plan.set_none(2, :language)
  plan.set_blank(3, :language)
  plan.set_volume(4, none)
  plan.set_price(:plug, 4, none)
  var own = OwnVersions.new(Plan.new())
  save(".", plan, edit own)
  expect load(".") == plan and load(".") is some(loaded) and loaded.build(1).status == :approved
}

test "a save that fails at any point doesn't stop the next one" {
  var plan = Plan.sample(), own = OwnVersions.new(Plan.new())
  save(".", plan, edit own)
  plan.approve(1)
  Fs.syncs_before_failure = each(0, 1)  // The second sync comes after the file is replaced.
  expect save(".", plan, edit own) fails io.Error { .. }

  Fs.syncs_before_failure = none
  plan.approve(2)
  save(".", plan, edit own)
  expect load(".") == plan
}

test "a plan that a failed save left in the file counts as saved only once it will last" {
  var own = OwnVersions.new(Plan.new())
  Fs.syncs_before_failure = 1
  expect save(".", Plan.sample(), edit own) fails io.Error { .. }
  expect load(".") == Plan.sample()
  expect ensure_saved(".", Plan.sample(), edit own, needs_file: true) fails io.Error { .. }

  (Fs.syncs_before_failure, Fs.free_bytes) = (none, 0)
  ensure_saved(".", Plan.sample(), edit own, needs_file: true)
}

test "a named pipe in place of plan.json is refused, and not waited for" {
  var own = OwnVersions.new(Plan.new())
  file_details.make_pipe("plan.json", 0o600)
  expect ensure_saved(".", Plan.new(), edit own, needs_file: false) fails io.Error {
    reason: :not_file,
    ..,
  }
}

test "a backup that's restored isn't saved over, even if this run wrote it" {
  var plan = Plan.sample(), own = OwnVersions.new(Plan.new())
  save(".", plan, edit own)
  backup = io.read("plan.json")
  plan.approve(1)
  save(".", plan, edit own)
  io.save("plan.json", backup)
  expect save(".", plan, edit own) fails ChangedElsewhere {}
  expect load(".") == Plan.sample()
}

test "a plan that this copy was refused isn't its own when a colleague saves the same" {
  var approved = Plan.sample()
  approved.approve(1)
  var own = OwnVersions.new(approved)
  io.save("plan.json", to_json(Plan.new()))
  expect save(".", Plan.sample(), edit own) fails ChangedElsewhere {}

  io.save("plan.json", to_json(Plan.sample()))
  expect save(".", approved, edit own) fails ChangedElsewhere {}
  expect save_export(".", approved, Moment.epoch(), own) fails ChangedElsewhere {}
}

test "a colleague's copy of this very plan stops an export, but not a save" {
  var own = OwnVersions.new(Plan.new())
  io.save("plan.json", to_json(Plan.sample()))
  expect save_export(".", Plan.sample(), Moment.epoch(), own) fails ChangedElsewhere {}

  save(".", Plan.sample(), edit own)
  expect_export(Plan.sample(), own)
}

test "a plan that's already saved isn't written or synced at the end" {
  var own = OwnVersions.new(each(Plan.new(), Plan.sample()))
  io.save("plan.json", to_json(Plan.sample()))
  (Fs.syncs_before_failure, Fs.free_bytes) = (0, 0)
  expect ensure_saved(".", Plan.sample(), edit own, needs_file: true) succeeds
}

type Version = Int where 0 <= it <= 3

fn plan_of(version: Version) -> Plan {
  var plan = Plan.new()
  plan.add_market("{version}")
  plan
}

test "a copy replaces only what it last saved, whatever it was refused since" (
  saves: [(Bool, Version); 10],
) {
  var owns = List.filled(2, OwnVersions.new(plan_of(0))), last_saved = [0, 0], on_disk: Version = 0
  io.save("plan.json", to_json(plan_of(0)))
  for (is_second, version) in saves {
    who = if is_second { 1 } else { 0 }
    if on_disk == last_saved[who] or on_disk == version {
      save(".", plan_of(version), edit owns[who])
      (on_disk, last_saved[who]) = (version, version)
    } else {
      expect save(".", plan_of(version), edit owns[who]) fails ChangedElsewhere {}
    }

    expect load(".") == plan_of(on_disk)
  }
}

test "a plan that can't be read isn't taken for an empty one" {
  io.make_folders("plan.json")
  expect load(".") fails Unusable { .. }
}

test "a plan that's cut short isn't taken for a smaller one" {
  whole = to_json(Plan.sample()).trim()
  io.save("plan.json", whole[..each(0, 1, whole.size / 2, whole.size - 1)])
  expect load(".") fails Unusable { .. }
}

test "a damaged plan is refused, with the reason" {
  (good, bad, reason) = each(
    (`"volume": 180000`, `"volume": -1`, "volume"),
    (`"volume": 180000`, `"volumes": 180000`, "volumes"),
    (`"price": 3.2000`, `"price": 3.20001`, "price"),
    (`"name": "nl"`, `"name": "Dutch"`, "Belgium lists the language nl"),
    (`"name": "nl"`, `"name": "en"`, "en is already used"),
    (`"Austria"`, `"Germany"`, "Germany is already used"),
    (`"next_build": 10`, `"next_build": 9`, "Mexico"),
    (`"next_build": 10`, `"next_build": 10, "markets": []`, "markets"),
    (`"Germany"`, `"Austria "`, "is already used"),
  )
  io.save("plan.json", to_json(Plan.sample()).replace(good, bad))
  _ = load(".") catch failure {
    expect "{failure.reason}".contains(reason)
    return
  }

  panic("it was loaded")
}

test "an approval that's waiting for a number that's still to be given out is refused" {
  var plan = Plan.sample()
  plan.split_off(1)
  plan.approve(10)
  plan.assign(1, 1)
  io.save("plan.json", to_json(plan).replace(`"next_build": 11`, `"next_build": 10`))
  expect load(".") fails Unusable { .. }
}

test "a plan that already has names that look alike opens, and can be edited and saved" {
  twin = each("ＵＳＡ", "USA\u{200b}", "\u{200b}")
  io.save("plan.json", to_json(Plan.sample()).replace("Canada", twin).replace(`"B"`, `"Ａ"`))
  var plan = load(".") else panic("it was just written")
  var own = OwnVersions.new(plan)
  expect plan.markets[7].name == "USA" and plan.markets[8].name == twin
  plan.set_volume(each(7, 8), 5)
  save(".", plan, edit own)
  expect load(".") == plan

  plan.rename_market(8, "Guam")
  save(".", plan, edit own)
  expect load(".") is some(renamed) and renamed.markets[8].name == "Guam"
}

test "only a missing export counts as none" {
  expect load_export(".") is :absent
  io.save("specifications.html", [0xff])
  expect load_export(".") is :unreadable
  io.make_folders("other/specifications.html")
  expect load_export("other") is :unreadable
}

test "unsaved plans are listed by number, without files that only look like them" {
  for number in ["10", "2", "0", "-1", "03", "+4", "", "old", "5.json"] {
    io.save("./unsaved-{number}.json", "")
  }

  for name in ["6.json", "unsaved-7", "unsaved-8.json.bak"] { io.save("./{name}", "") }
  expect list_unsaved(".") == ["unsaved-2.json", "unsaved-10.json"]
}

test "a number isn't free if a folder has its name" {
  io.make_folders("kettle/unsaved-1.json")
  expect keep_unsaved("kettle", Plan.sample()).display() == "kettle/unsaved-2.json"
}

type Name = plan | export | unsaved | other

fn Name.path(self) -> Path {
  match self {
    :plan => "plan.json"
    :export => "specifications.html"
    :unsaved => "unsaved-1.json"
    :other => "other"
  }
}

type Entry = missing | plan_file | link(Name)

// Where the links from this name end, unless they go round in a circle.
fn destination(entries: [Entry], start: Name) -> Name? {
  var name = start
  for _ in entries {
    :link(target) = entries[Int(name)] else return name
    name = target
  }

  none
}

fn contents_of(name: Name) -> List<u8>? {
  io.read(name.path()) catch _ { none }
}

test "however the folder's files are linked, an export changes no file but its own" {
  choices: List<Entry> = [Entry.missing, :plan_file][..] + Name.all.map(name => Entry.link(name))
  entries = [each(choices), each(choices), each(choices), each(choices)]
  for name in Name.all {
    match entries[Int(name)] {
      :missing => {}
      :plan_file => io.save(name.path(), to_json(Plan.new()))
      :link(target) => file_details.make_symlink(target.path(), name.path())
    }
  }

  before = Name.all.map(name => contents_of(name))
  is_exported = {
    _ = save_export(".", Plan.new(), Moment.epoch(), OwnVersions.new(Plan.new()))
    true
  } catch _ {
    false
  }

  expect contents_of(:plan) == before[Int(Name.plan)]
  if before[Int(Name.unsaved)] is some(kept) { expect contents_of(:unsaved) == kept }
  for name in Name.all {
    if not is_exported or destination(entries, name) != :export {
      expect contents_of(name) == before[Int(name)]
    }
  }

  own_entry = entries[Int(Name.export)]
  expect is_exported
    == (own_entry is not :link(_)
      and destination(entries, :plan) is some(end)
      and end != :export
      and not (own_entry is :plan_file and destination(entries, :unsaved) == :export))
}

test "an export works again once its link is removed" {
  own = OwnVersions.new(Plan.new())
  file_details.make_symlink("plan.json", "specifications.html")
  expect save_export(".", Plan.new(), Moment.epoch(), own) fails Linked.export_is_link
  io.remove("specifications.html")
  expect_export(Plan.new(), own)
}

test "an unsaved file's link stops an export only if it leads to a plan" {
  own = OwnVersions.new(Plan.new())
  file_details.make_symlink("specifications.html", "unsaved-1.json")
  io.save("specifications.html", "an old export")
  expect_export(Plan.new(), own)

  io.save("specifications.html", to_json(Plan.sample()))
  expect save_export(".", Plan.new(), Moment.epoch(), own) fails Linked.link_to_export(
    "unsaved-1.json"
  )

  // A superseded copy is told that first.
  io.save("plan.json", to_json(Plan.sample()))
  expect save_export(".", Plan.new(), Moment.epoch(), own) fails ChangedElsewhere {}
}
