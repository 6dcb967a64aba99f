// Checks a run on a whole folder, even one that's interrupted. tests/ has a file for each other
// subject.
import grants { fake_folder }
import sim
import tasks
import ./core/helpers { sample_mapping }
import ./tests/support/runs { halted, halted_with_no_preview, saved, stamp_of, users_up_by }
import ./tests/support/samples { disk_with_exports, etc_list, shifted_capability, shifted_etc_list }

with Fs, Disk, FileInfo, FileControl = disk_with_exports()

test "every file is rewritten in place, and each change is reported by file and line" {
  done = shift(fake_folder(), sample_mapping())
  expect done.lines() == [
    "bin/b.attr:2: upgraded the capability, with root 100000",
    "etc.acl:2: shifted owner 7 to 100007",
    "etc.acl:4: dropped: named user 5000 has no mapping",
    "etc.acl:6: recomputed the mask from rw- to r--",
  ]

  expect done.files.map(file => file.status) == [:rewritten, :nothing_to_change, :rewritten]
  expect saved("etc.acl") == shifted_etc_list and saved("bin/b.attr") == shifted_capability
  expect Fs.files["empty"].is_empty() and Fs.files.size == 3
}

test "a strict run that meets an unmapped entry changes no file, not even an earlier one" {
  expect halted(sample_mapping(), strict: true).lines()
    == ["etc.acl:4: refused: named user 5000 has no mapping"]
}

test "the refusals of every file are reported together" {
  Fs.write_file("a", "# owner: 5000\n")
  Fs.write_file("z", "\nhello\n")
  Fs.write_file("large", "#".repeat(201))
  expect halted(sample_mapping(), folder: fake_folder().with_max_file_size(200)).lines() == [
    "a:1: refused: owner 5000 has no mapping",
    "large: refused: it's over the size cap, or would be once it's shifted",
    "z:2: refused: this isn't a line of an exported record",
  ]
}

test "a file that's over the size cap, or would grow past it, stops the run before any save" {
  Fs.write_file("z", "# owner: 1\n".repeat(30))
  folder = fake_folder().with_max_file_size(each(329, 330, 479, 533))
  expect halted_with_no_preview(sample_mapping(), folder: folder).lines()
    == ["z: refused: it's over the size cap, or would be once it's shifted"]
}

test "a folder that can't be listed in full isn't shifted in part, and its preview says so" {
  Fs.denied.push("empty")
  expect halted(sample_mapping()).lines() == [".: refused: it couldn't be read or saved (denied)"]
}

test "a halt names its first refusal" {
  message = "{shift(fake_folder(), sample_mapping(), strict: true).files.size}" catch e { "{e}" }
  expect message == "halted at etc.acl:4: refused: named user 5000 has no mapping"
}

test "a file may grow right up to the size cap" {
  Fs.write_file("z", "# owner: 1\n".repeat(30))
  _ = shift(fake_folder().with_max_file_size(534), sample_mapping())
  expect Fs.files["z"].size == 534
}

fn expect_shifted_once() {
  expect saved("etc.acl") == shifted_etc_list.replace("100007", "1007")
  expect saved("bin/b.attr")
    == "# file: b\nsecurity.capability=0sAQAAAwAgAAAAAAAAAAAAAAAAAADoAwAA\n"
}

test "whatever cuts a run short, running it again shifts each file exactly once" {
  simulate(() => sim.with_crashes(() => {
    _ = shift(fake_folder(), users_up_by(1000)) catch _ { return }
  }))

  if each(false, true) { Disk.restart(Sim.below(9)) }
  _ = shift(fake_folder(), users_up_by(1000))
  Disk.restart(Sim.below(9))
  expect_shifted_once()
}

test "a power cut at any point leaves a folder that the next run finishes" {
  Fs.power_loss_after = each(0..40)
  _ = shift(fake_folder(), users_up_by(1000)) catch _ { Report { files: [] } }
  Disk.restart(each(0..4))
  Fs.power_loss_after = -1
  _ = shift(fake_folder(), users_up_by(1000))
  expect_shifted_once()
}

fn report_of_one_run() -> Report {
  shift(fake_folder(), users_up_by(1000)) catch Halted(e) { e.report }
}

// The changes that a whole run makes to each file.
fn all_changes() -> Map<Text, List<LineChange>> {
  var disk = disk_with_exports()
  done = with Fs, Disk, FileInfo, FileControl = edit disk {
    shift(fake_folder(), users_up_by(1000))
  }

  Map.of(done.files, file => (file.name, file.changes))
}

fn is_changed(name: Str) -> Bool { Fs.files[name] != disk_with_exports().files[name] }

fn changes_to(name: Str, outcome: Report) -> List<LineChange> {
  outcome.files.first_where(file => file.name == name)?.changes else []
}

fn expect_just_what_was_saved(outcome: Report) {
  for name, changes in all_changes() {
    expect changes_to(name, outcome) == if is_changed(name) { changes } else { [] }
  }
}

test "a disk that fails partway is reported with just the changes that were saved" {
  Fs.failing_changes = [each(0..40)]
  outcome = shift(fake_folder(), users_up_by(1000)) catch Halted(e) {
    expect e.report.files.count(file => not file.refusals.is_empty()) == 1
    e.report
  }

  expect_just_what_was_saved(outcome)
  for file in outcome.files {
    if file.refusals.is_empty() {
      expect Fs.files[file.name].starts_with(stamp_of(file.name).0) == (file.status == :rewritten)
    } else {
      expect file.status == :halted
    }
  }
}

test "a run that's canceled is reported with just the changes that were saved" {
  outcome = simulate(only: [:cancel], () => tasks.isolated(() => report_of_one_run()))
  expect_just_what_was_saved(outcome)
}

test "no change that was saved goes unreported, even if the disk never works again" {
  good_calls = each(0..=200)
  Fs.failing_calls = [good_calls] + List.filled(100, 0)
  outcome = report_of_one_run()

  // The last try is a whole run, so the disk has failed at every call.
  if good_calls == 200 { expect outcome.files.all(file => file.refusals.is_empty()) }
  for name, changes in all_changes() {
    if is_changed(name) { expect changes_to(name, outcome) == changes }
  }
}

test "a drop is reported even if its file's save fails at the last step" {
  Fs.files.clear()
  Fs.write_file("etc.acl", etc_list)

  // The new contents are synced and renamed into place, and then the folder can't be synced.
  Fs.syncs_before_failure = 1
  outcome = shift(fake_folder(), sample_mapping()) catch Halted(e) { e.report }
  expect saved("etc.acl") == shifted_etc_list
  expect outcome.lines() == [
    "etc.acl:2: shifted owner 7 to 100007",
    "etc.acl:4: dropped: named user 5000 has no mapping",
    "etc.acl:6: recomputed the mask from rw- to r--",
    "etc.acl: refused: it couldn't be read or saved (other)",
  ]
}

test "runs that overlap shift each file exactly once" {
  simulate(only: [], () => {
    _ = tasks.map_index(3, _ => shift(fake_folder(), users_up_by(1000)))
  })

  expect_shifted_once()
}

test "IDs that map to themselves are left alone, but an old capability is still upgraded" {
  Fs.write_file("etc.acl", shifted_etc_list + shifted_capability)
  ids = [Range { source: 0, target: 0, count: 200_000 }]
  expect shift(fake_folder(), Mapping(ids, ids)).lines()
    == ["bin/b.attr:2: upgraded the capability, with root 0"]
  expect Fs.files["etc.acl"].utf8() == shifted_etc_list + shifted_capability
}

test "each refusal is worded for an administrator" {
  Fs.files.clear()
  Fs.write_file(
    "a",
    """
      # file: f
      # owner: root
      security.capability="text"
      system.nfs4_acl=0x00

      user::rw-
      user:2000:rw-
      group::r--
      other::---

      user::rw-
      user:7:---
      user:2000:rw-
      group::---
      mask::rw-
      other::r--
      """,
  )

  Fs.write_file("b", "# shifted by idshift 00\n")
  expect halted(sample_mapping()).lines() == [
    "a:2: refused: expected a numeric ID, as getfacl -n writes",
    "a:3: refused: the value is malformed, or isn't in hex or base64",
    "a:4: refused: this attribute may hold IDs, in a form that can't be shifted",
    "a:6: refused: the list lacks or repeats its user::, group::, mask:: or other:: entry",
    "a:11: refused: a drop would empty the mask, and Linux would then ignore the list",
    "b:1: refused: it was shifted by another mapping, or has been edited since it was shifted",
  ]
}

test "only what a save left behind is passed over, and not other hidden files" {
  Fs.files.clear()
  names: List<Str> = [".a", "a.saving~", "d/.b"]
  for name in names + [".a.1.saving~", "d/.b.1.saving~"] { Fs.write_file(name, "# owner: 7\n") }
  expect shift(fake_folder(), sample_mapping()).lines()
    == names.map(name => "{name}:1: shifted owner 7 to 100007")
}
