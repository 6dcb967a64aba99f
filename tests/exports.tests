// Shifts particular exports, and checks the report's text and what's saved.
import idshift { Halted, Mapping, Range }
import system { FakeDisk }
import ./support/readers { SetAttribute, setfattr }
import ./support/runs { halted, run }

with Fs, Disk, FileInfo, FileControl = FakeDisk.new()

test "a long path starts a record, with no blank line before it" {
  second = "# file: {"d/".repeat(150)}b\nuser::rw-\nuser:5:rwx\ngroup::r--\nmask::r--\nother::---\n"
  Fs.write_file(
    "a.acl",
    "# file: a\nuser::rw-\nuser:70000:rwx\ngroup::r--\nmask::rwx\nother::---\n{second}",
  )

  expect run().lines() == [
    "a.acl:3: dropped: named user 70000 has no mapping",
    "a.acl:5: recomputed the mask from rwx to r--",
    "a.acl:9: shifted named user 5 to 100005",
  ]

  expect Fs.files["a.acl"].ends_with(second.replace("user:5:", "user:100005:"))
}

// A list with group:4:r-x, before and after the shift, and as XFS keeps it.
const old_list =
  "0x0200000001000700ffffffff04000500ffffffff080005000400000010000500ffffffff20000500ffffffff"

const new_list =
  "0x0200000001000700ffffffff04000500ffffffff08000500a486010010000500ffffffff20000500ffffffff"

const xfs_list = "0x0000000500000001ffffffff0007000000000004ffffffff0005000000000008000000040005000000000010ffffffff0005000000000020ffffffff00050000"

const unsupported = "refused: this attribute may hold IDs, in a form that can't be shifted"

test "an export from XFS is shifted without its copies, strict or not" {
  strict = each(false, true)
  file = "rootfs/var/log/journal"
  Fs.write_file(
    "rootfs.attr",
    """
      # file: {file}
      system.posix_acl_access={old_list}
      system.posix_acl_default={old_list}
      trusted.SGI_ACL_DEFAULT={xfs_list}
      trusted.SGI_ACL_FILE={xfs_list}


      """,
  )

  expect run(strict: strict).lines() == [
    "rootfs.attr:2: shifted named group 4 to 100004",
    "rootfs.attr:3: shifted named group 4 to 100004",
    "rootfs.attr:4: left out XFS's copy of the list",
    "rootfs.attr:5: left out XFS's copy of the list",
  ]

  expect setfattr(Fs.files["rootfs.attr"]) == [
    SetAttribute { file, name: "system.posix_acl_access", value: new_list },
    SetAttribute { file, name: "system.posix_acl_default", value: new_list },
  ]

  shifted = copy Fs.files
  expect run(strict: strict).lines() == [] and Fs.files == shifted
}

const copy_first =
  "# file: a\ntrusted.SGI_ACL_FILE={xfs_list}\nsystem.posix_acl_access={old_list}\n"

test "XFS's copy may come before its list" {
  Fs.write_file("a.attr", copy_first)
  expect run().lines()
    == ["a.attr:2: left out XFS's copy of the list", "a.attr:3: shifted named group 4 to 100004"]

  expect setfattr(Fs.files["a.attr"])
    == [SetAttribute { file: "a", name: "system.posix_acl_access", value: new_list }]
}

test "XFS's copy is left out even if its list doesn't change" {
  Fs.write_file("a.attr", copy_first)
  same_groups = Mapping(
    [Range { source: 0, target: 100_000, count: 65_536 }],
    [Range { source: 0, target: 0, count: 65_536 }],
  )

  expect run(same_groups).lines() == ["a.attr:2: left out XFS's copy of the list"]

  expect setfattr(Fs.files["a.attr"])
    == [SetAttribute { file: "a", name: "system.posix_acl_access", value: old_list }]
}

test "XFS's copy is refused if its own record lacks the list that it copies" {
  Fs.write_file(
    "a.attr",
    """
      # file: a
      system.posix_acl_access={old_list}
      trusted.SGI_ACL_DEFAULT={xfs_list}

      # file: b
      trusted.SGI_ACL_FILE={xfs_list}

      """,
  )

  expect halted().lines() == ["a.attr:3: {unsupported}", "a.attr:6: {unsupported}"]
}

test "a malformed list is refused, and XFS's copy of it isn't blamed" {
  Fs.write_file("a.attr", copy_first.replace(old_list, each("0x02", "0x0", `"text"`)))
  expect halted().lines()
    == ["a.attr:3: refused: the value is malformed, or isn't in hex or base64"]
}

// setfattr reads \137 as _.
test "XFS's copy can't get through by an escape in its name" {
  Fs.write_file("a.attr", copy_first.replace("SGI_", `SGI\137`))
  expect halted().lines() == ["a.attr:2: {unsupported}"]
}

const whole_record = "# file: a\n# owner: 0\n# group: 0\nuser::rw-\ngroup::r--\nother::r--\n"
const cut_short = "refused: the export ends before this record's list"

test "an export that ends before its last record's list halts the run" {
  Fs.write_file("0.acl", whole_record)
  ending = each("# owner: 10", "# owner: 1000\n# group: 1000\n# flags: s--\n")
  Fs.write_file("a.acl", "{whole_record}\n# file: b\n{ending}")
  expect halted().lines() == ["a.acl:8: {cut_short}"]
}

test "an export with no sign of a cut is shifted" {
  (before, after) = each(
    (whole_record.trim_end(), whole_record.trim_end().replace(": 0", ": 100000")),
    (
      "# file: b\n# owner: 1000\n# group: 1000\n\n",
      "# file: b\n# owner: 101000\n# group: 101000\n\n",
    ),
    ("# owner: 1000", "# owner: 101000"),
  )

  Fs.write_file("a.acl", before)
  _ = run()
  expect Fs.files["a.acl"].cut('\n').1?.utf8() == after
}

test "a name that isn't UTF-8 is reported by its own bytes" {
  (name, shown) = each((concat(["caf", [0xe9]]), `caf\xe9`), (copy "café".bytes, "café"))
  Fs.write_file(system.decode_file_name(name), "{whole_record}\n")
  expect run().lines()
    == ["{shown}:2: shifted owner 0 to 100000", "{shown}:3: shifted owning group 0 to 100000"]
}

test "a refusal and its failure show such a name in the same way" {
  Fs.write_file(system.decode_file_name([0xff, 0x0a, 0x61]), "junk\n")
  line = `\xff\x0aa:1: refused: this isn't a line of an exported record`
  expect halted().lines() == [line] and "{Halted { report: halted() }}" == "halted at {line}"
}

test "a folder that can't be listed is reported by its own bytes too" {
  folder = system.decode_file_name([0xe9])
  Fs.write_file("{folder}/a", "")
  Fs.denied.push("{folder}/a")
  expect halted().lines() == [`\xe9: refused: it couldn't be read or saved (denied)`]
}
