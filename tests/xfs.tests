// Checks that XFS's copy of a list is left out where that loses nothing, and is otherwise refused.
import idshift { Mapping, Range }
import system { FakeDisk }
import ./support/drawn { Spans }
import ./support/plain { AccessList, Line, Ranges, unchanged }
import ./support/plain_runs { expect_run }
import ./support/readers { SetAttribute, setfattr }
import ./support/runs { halted, run, summed }

with Fs, Disk, FileInfo, FileControl = FakeDisk.new()

// A list with group:4:r-x, before and after the shift, and as XFS keeps it.
const old_list =
  "0x0200000001000700ffffffff04000500ffffffff080005000400000010000500ffffffff20000500ffffffff"

const new_list =
  "0x0200000001000700ffffffff04000500ffffffff08000500a486010010000500ffffffff20000500ffffffff"

const xfs_list = "0x0000000500000001ffffffff0007000000000004ffffffff0005000000000008000000040005000000000010ffffffff0005000000000020ffffffff00050000"

const unsupported = "refused: this attribute may hold IDs, in a form that can't be shifted"

test "an export from XFS is shifted without its copies, strict or not" {
  strict = each(false, true)
  file = "rootfs/var/log/journal"
  Fs.write_file(
    "rootfs.attr",
    """
      # file: {file}
      system.posix_acl_access={old_list}
      system.posix_acl_default={old_list}
      trusted.SGI_ACL_DEFAULT={xfs_list}
      trusted.SGI_ACL_FILE={xfs_list}


      """,
  )

  expect run(strict: strict).lines() == [
    "rootfs.attr:2: shifted named group 4 to 100004",
    "rootfs.attr:3: shifted named group 4 to 100004",
    "rootfs.attr:4: left out XFS's copy of the list",
    "rootfs.attr:5: left out XFS's copy of the list",
  ]

  expect setfattr(Fs.files["rootfs.attr"]) == [
    SetAttribute { file, name: "system.posix_acl_access", value: new_list },
    SetAttribute { file, name: "system.posix_acl_default", value: new_list },
  ]

  shifted = copy Fs.files
  expect run(strict: strict).lines() == [] and Fs.files == shifted
}

const copy_first =
  "# file: a\ntrusted.SGI_ACL_FILE={xfs_list}\nsystem.posix_acl_access={old_list}\n"

test "XFS's copy may come before its list" {
  Fs.write_file("a.attr", copy_first)
  expect run().lines()
    == ["a.attr:2: left out XFS's copy of the list", "a.attr:3: shifted named group 4 to 100004"]

  expect setfattr(Fs.files["a.attr"])
    == [SetAttribute { file: "a", name: "system.posix_acl_access", value: new_list }]
}

test "XFS's copy is left out even if its list doesn't change" {
  Fs.write_file("a.attr", copy_first)
  same_groups = Mapping(
    [Range { source: 0, target: 100_000, count: 65_536 }],
    [Range { source: 0, target: 0, count: 65_536 }],
  )

  expect run(same_groups).lines() == ["a.attr:2: left out XFS's copy of the list"]

  expect setfattr(Fs.files["a.attr"])
    == [SetAttribute { file: "a", name: "system.posix_acl_access", value: old_list }]
}

test "XFS's copy is refused if its own record lacks the list that it copies" {
  Fs.write_file(
    "a.attr",
    """
      # file: a
      system.posix_acl_access={old_list}
      trusted.SGI_ACL_DEFAULT={xfs_list}

      # file: b
      trusted.SGI_ACL_FILE={xfs_list}

      """,
  )

  expect halted().lines() == ["a.attr:3: {unsupported}", "a.attr:6: {unsupported}"]
}

test "a malformed list is refused, and XFS's copy of it isn't blamed" {
  Fs.write_file("a.attr", copy_first.replace(old_list, each("0x02", "0x0", `"text"`)))
  expect halted().lines()
    == ["a.attr:3: refused: the value is malformed, or isn't in hex or base64"]
}

test "a list that's refused for a CR doesn't stand in for XFS's copy" {
  list = "system.posix_acl_access=0x0200000001000700ffffffff04000500ffffffff20000500ffffffff"
  Fs.write_file("a.attr", "# file: a\n{list}\rx\ntrusted.SGI_ACL_FILE=0x00\n")
  expect halted().lines()
    == ["a.attr:2: refused: this isn't a line of an exported record", "a.attr:3: {unsupported}"]
}

// setfattr reads \137 as _.
test "XFS's copy can't get through by an escape in its name" {
  Fs.write_file("a.attr", copy_first.replace("SGI_", `SGI\137`))
  expect halted().lines() == ["a.attr:2: {unsupported}"]
}

test "leaving out XFS's copy is a change, and not a drop" {
  list = "system.posix_acl_access=0x0200000001000700ffffffff04000500ffffffff20000500ffffffff"
  Fs.write_file("a.attr", "# file: a\n{list}\ntrusted.SGI_ACL_FILE=0x00\n")
  expect summed(run())[1..] == ["changes: 1, drops: 0, refusals: 0"]
}

// The Bool is true for a default list.
type XfsLine = list(Bool, AccessList) | xfs_copy(Bool, Text?) | note | comment
data XfsRecord { lines: List<XfsLine>, has_gap: Bool }

fn XfsRecord.has_list(self, is_default: Bool) -> Bool {
  @lines.any(line => line is :list(which, _) and which == is_default)
}

fn XfsRecord.written(self, ranges: Ranges) -> List<Line> {
  attributes = @lines.map(line => match line {
    :list(is_default, list) => list.packed_line(ranges, is_default)
    :xfs_copy(is_default, value) => plain.xfs_copy_line(is_default, value, @has_list(is_default))
    :note => unchanged("user.system.posix_acl_access=trusted.SGI_ACL_FILE\n")
    :comment => unchanged("# system.posix_acl_default=0x02000000\n")
  })

  [unchanged("# file: f\n")] + attributes + if @has_gap { [unchanged("\n")] } else { [] }
}

test "XFS's copy is left out just where its own record has the list, and else halts the run" (
  users: Spans,
  groups: Spans,
  records: List<XfsRecord>,
  strict: Bool,
) {
  ranges = Ranges(users, groups)
  lines = records.flat_map(record => record.written(ranges))

  // Most of these halt, so each is tried without its refused lines too.
  accepted = lines.filter(
    line => not line.refusals.any(reason => reason is :unsupported_attribute | :unknown_line)
  )
  expect_run([each(lines, accepted)], ranges, strict)
}
