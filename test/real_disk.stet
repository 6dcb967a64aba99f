// Runs the package on a real disk, with a link, an odd name and the exports of a large tree.
import file_details
import grants
import idshift { Id, Mapping, Range }
import io
import system

const record_count = 200_000

fn record(user: Int, other_entry: Str, mask: Str) -> Text {
  "# file: f\n# owner: {user}\nuser::rw-\nuser:{user}:r--\n{other_entry}group::r--\n"
    + "mask::{mask}\nother::---\n\n"
}

// Each user has a range of their own, and their order is reversed.
fn reversing_mapping() -> Mapping {
  Mapping(
    List.filled_by(record_count, id => Range { source: id, target: record_count - id, count: 1 }),
    [],
  )
}

fn shifts_a_large_export(dir: Path) {
  before = List.filled_by(record_count, id => record(id, "group:1:rwx\n", "rwx")).join("")
  after = List.filled_by(record_count, id => record(record_count - id, "", "r--")).join("")
  io.save("{dir}/tree.acl", before)
  _ = idshift.shift(grants.writable(dir), reversing_mapping())
  if io.read_text("{dir}/tree.acl").cut('\n').1 != after { panic("the export came out wrong") }
  if io.list_names(dir) != ["tree.acl"] { panic("a file was left behind") }
}

fn shifts_a_large_attribute_export_once(dir: Path) {
  before = "# file: f\nsecurity.capability=0sAQAAAgAgAAAAAAAAAAAAAAAAAAA=\n\n"
  after = "# file: f\nsecurity.capability=0sAQAAAwAgAAAAAAAAAAAAAAAAAADoAwAA\n\n"
  io.save("{dir}/tree.attr", before.repeat(record_count))
  mapping = Mapping([Range { source: 0, target: 1000, count: 65_536 }], [])
  for _ in 0..2 { _ = idshift.shift(grants.writable(dir), mapping) }

  saved = io.read_text("{dir}/tree.attr")
  (stamp, records) = saved.cut_text("\n\n")
  if not stamp.starts_with("# file: ") or stamp.has('\n') {
    panic("the stamp isn't an empty block")
  }

  if records != after.repeat(record_count) { panic("the attribute export came out wrong") }
}

// A search of the whole record for each copy's list would take minutes.
fn leaves_out_many_copies(dir: Path) {
  list = "system.posix_acl_access=0x0200000001000700ffffffff04000500ffffffff20000500ffffffff\n"
  copies = "trusted.SGI_ACL_FILE=0x00\n".repeat(record_count)
  io.save("{dir}/tree.attr", "# file: f\n{copies}{list}")
  report = idshift.shift(grants.writable(dir), Mapping([], []))
  if report.lines().size != record_count { panic("a copy wasn't reported") }
  if io.read_text("{dir}/tree.attr").cut_text("\n\n").1 != "# file: f\n{list}" {
    panic("the export from XFS came out wrong")
  }
}

const shut_out = "group:1:---\n"

fn list_around(named: Str) -> Text { "user::rw-\ngroup::r--\n{named}mask::r--\nother::r--\n\n" }

fn summary_of_preview(dir: Path) -> List<Text> {
  idshift.preview(grants.readable(dir), Mapping([], [])).summary().lines().list()
}

fn sums_up_a_large_export(dir: Path) {
  export = List.filled_by(record_count, at => "# file: {at}\n{list_around(shut_out)}").join("")
  for name in ["a", "b"] { io.save("{dir}/{name}", export) }
  before = (io.stat(dir), io.stat("{dir}/a")?.modified)
  lines = summary_of_preview(dir)
  if lines.size != 3 + record_count
      or lines[2] != "no mapping for group 1: {record_count} files, first 0" {
    panic("the summary came out wrong")
  }

  if (io.stat(dir), io.stat("{dir}/a")?.modified) != before or io.read_text("{dir}/a") != export {
    panic("the preview wrote something")
  }
}

// To copy or hash the path for each entry would take 400 GB, or minutes.
fn sums_up_a_long_path(dir: Path) {
  path = "d/".repeat(500_000)
  io.save("{dir}/a", "# file: {path}\n{list_around(shut_out.repeat(record_count))}".repeat(2))
  if summary_of_preview(dir)[3..] != ["{path}: members of group 1 may gain r--"] {
    panic("the long path's summary came out wrong")
  }
}

// A search of the retired users, or of the list's groups, for each entry would take minutes.
fn retires_many_users(dir: Path) {
  ids = [Range { source: 0, target: 0, count: record_count }]
  retired: List<Id> = List.filled_by(record_count, id => Id(id))
  io.save("{dir}/a", "# file: f\n{list_around(retired.map(id => "user:{id}:---\n").join(""))}")
  report = idshift.shift(grants.writable(dir), Mapping(ids, ids, retired), strict: true)
  if report.summary().user_gains.size != record_count { panic("a gain wasn't reported") }
  if io.read_text("{dir}/a").cut('\n').1 != "# file: f\n{list_around("")}" {
    panic("a retired user was saved")
  }
}

// Each folder is closed, so its owning group's entry is cut when the named one is dropped.
fn counts_many_limited_files(dir: Path) {
  closed = list_around(shut_out).replace("mask::r--", "mask::---")
  export = List.filled_by(record_count, at => "# file: {at}\n{closed}").join("")
  for name in ["a", "b"] { io.save("{dir}/{name}", export) }
  if summary_of_preview(dir)[3..] != ["limited to the old mask: {record_count} files, first 0"] {
    panic("the limited files were miscounted")
  }
}

fn refuses_a_link(dir: Path) {
  io.make_folders("{dir}/granted")
  io.save("{dir}/outside", "# owner: 0\n")
  file_details.make_symlink("{dir}/outside", "{dir}/granted/link")
  mapping = Mapping([Range { source: 0, target: 1, count: 1 }], [])
  report = idshift.shift(grants.writable("{dir}/granted"), mapping) catch halted { halted.report }
  if report.lines() != ["link: refused: this is a link or a special file"] {
    panic("the link wasn't refused")
  }

  if io.read_text("{dir}/outside") != "# owner: 0\n" { panic("a file outside the folder changed") }
}

fn reports_a_name_by_its_bytes(dir: Path) {
  io.save("{dir}/{system.decode_file_name(concat(["caf", [0xe9]]))}", "# owner: 0\n")
  mapping = Mapping([Range { source: 0, target: 1, count: 1 }], [])
  if idshift.shift(grants.writable(dir), mapping).lines() != [`caf\xe9:1: shifted owner 0 to 1`] {
    panic("the name was garbled")
  }
}

fn main() {
  io.with_temp_folder(dir => shifts_a_large_export(dir))
  io.with_temp_folder(dir => shifts_a_large_attribute_export_once(dir))
  io.with_temp_folder(dir => leaves_out_many_copies(dir))
  io.with_temp_folder(dir => sums_up_a_large_export(dir))
  io.with_temp_folder(dir => sums_up_a_long_path(dir))
  io.with_temp_folder(dir => retires_many_users(dir))
  io.with_temp_folder(dir => counts_many_limited_files(dir))
  io.with_temp_folder(dir => refuses_a_link(dir))
  io.with_temp_folder(dir => reports_a_name_by_its_bytes(dir))
}
