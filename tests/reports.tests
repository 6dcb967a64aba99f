// Checks, on particular exports, that a report hides no gain or loss, and points at the right cure.
import idshift { LimitedFiles, Mapping, Range }
import system { FakeDisk }
import ./support/runs { preview, retiring, run, summed }
import ./support/samples { pay }

with Fs, Disk, FileInfo, FileControl = FakeDisk.new()

test "a drop that opens a file says so on its own line" {
  Fs.write_file("a.acl", pay)
  previewed = preview(retiring([1001]))
  report = run(retiring([1001]))
  expect previewed.lines() == report.lines()
    and report.lines() == [
      "a.acl:2: shifted owner 0 to 100000",
      "a.acl:3: shifted owning group 50 to 100050",
      "a.acl:5: dropped: named user 1001 is retired, and may gain r--",
      "a.acl:7: dropped: named group 70000 has no mapping, and its members may gain r--",
    ]

  expect summed(report)[1..] == [
    "changes: 4, drops: 2, refusals: 0",
    "no mapping for group 70000: 1 file, first srv/pay",
    "srv/pay: members of group 70000 may gain r--",
    "srv/pay: retired user 1001 may gain r--",
  ]
}

test "a strict run shows a retired user's gain too" {
  Fs.write_file("a.acl", pay)
  ids: List<Range> = [Range { source: 0, target: 100_000, count: 65_536 }]
  groups = ids + [Range { source: 70_000, target: 170_000, count: 1 }]
  expect run(Mapping(ids, groups, [1001]), strict: true).lines()[2]
    == "a.acl:5: dropped: named user 1001 is retired, and may gain r--"
}

test "a drop that opens nothing shows no gain" {
  Fs.write_file("a.acl", pay.replace("1001:---", "1001:r--").replace("other::r--", "other::---"))
  expect run(retiring([1001])).lines()[2..] == [
    "a.acl:5: dropped: named user 1001 is retired",
    "a.acl:7: dropped: named group 70000 has no mapping",
  ]
}

test "a default list's drop shows its gain on new files" {
  Fs.write_file(
    "a.attr",
    """
      # file: srv/pay
      system.posix_acl_default=0x0200000001000600ffffffff02000000e903000004000400ffffffff080000007011010010000400ffffffff20000400ffffffff

      """,
  )

  expect run(retiring([1001])).lines() == [
    "a.attr:2: dropped: named user 1001 is retired, and may gain r-- on new files",
    "a.attr:2: dropped: named group 70000 has no mapping, and its members may gain r-- on new files",
  ]
}

// A folder that `chmod 700` has closed.
const closed = """
  # file: d
  # owner: 0
  # group: 50
  user::rwx
  user:1001:rwx
  user:1002:rwx
  group::r-x
  mask::---
  other::---


  """

test "the summary names a folder whose other entries a retirement cuts" {
  Fs.write_file("a.acl", closed)
  expect summed(preview(retiring([1001]))) == [
    "exports: 1 to rewrite, 0 unchanged, 0 already shifted, 0 halted",
    "changes: 6, drops: 1, refusals: 0",
    "limited to the old mask: 1 file, first d",
  ]

  expect preview(retiring([1001])).summary().limited
    == LimitedFiles { files: 1, first: :path(Frozen.of(copy "d".bytes)) }

  expect summed(preview())[1..] == ["changes: 4, drops: 0, refusals: 0"]
  expect preview().summary().limited is none
}

test "files with cut entries count once each, between the IDs with no mapping and the gains" {
  held_back = "# file: e\n# owner: 0\n# group: 50\nuser::rw-\nuser:70000:r--\ngroup::rw-\nmask::r--\nother::---\n"
  Fs.write_file("a.acl", pay + closed + held_back)
  Fs.write_file("b.acl", closed)
  expect summed(run(retiring([1001]))) == [
    "exports: 2 rewritten, 0 unchanged, 0 already shifted, 0 halted",
    "changes: 20, drops: 5, refusals: 0",
    "no mapping for user 70000: 1 file, first e",
    "no mapping for group 70000: 1 file, first srv/pay",
    "limited to the old mask: 2 files, first d",
    "srv/pay: members of group 70000 may gain r--",
    "srv/pay: retired user 1001 may gain r--",
  ]
}

test "a gain can't begin as another kind of line does, even by its own colon" {
  (path, shown) = each(
    ("exports", `\x65xports`),
    ("changes", `\x63hanges`),
    ("limited to the old mask", `\x6cimited to the old mask`),
    ("exports/a", "exports/a"),
  )

  Fs.write_file("a.acl", pay.replace("srv/pay", path))
  expect summed(run())[2..] == [
    "no mapping for group 70000: 1 file, first {path}",
    "{shown}: members of group 70000 may gain r--",
  ]
}
