// Checks that retired users are taken off the lists, and that nothing else of theirs is touched.
import idshift { Id }
import system { FakeDisk }
import ./support/drawn { Someone, Spans }
import ./support/plain { AccessList, Ranges, unchanged }
import ./support/plain_runs { Record, expect_run, lines_of }
import ./support/runs { halted, preview, retiring, run, saved, summed, up_by }
import ./support/samples { doc }

with Fs, Disk, FileInfo, FileControl = FakeDisk.new()

const one_rewritten = "exports: 1 rewritten, 0 unchanged, 0 already shifted, 0 halted"

test "a retired user's entry is dropped and the mask recomputed, strict or not" {
  strict = each(false, true)
  Fs.write_file("a.acl", doc)
  previewed = preview(retiring([1001]), strict)
  report = run(retiring([1001]), strict)
  expect report.lines() == [
    "a.acl:2: shifted owner 0 to 100000",
    "a.acl:3: shifted owning group 50 to 100050",
    "a.acl:5: dropped: named user 1001 is retired",
    "a.acl:6: shifted named user 1002 to 101002",
    "a.acl:8: recomputed the mask from rw- to r--",
  ]

  changes = report.files[0].changes
  expect changes[2].change == :retired(1001) and previewed.files[0].changes == changes
  expect changes.all(each => each.path?.value.utf8() == "srv/doc")
  expect summed(report) == [one_rewritten, "changes: 5, drops: 1, refusals: 0"]
  expect saved("a.acl")
    == "# file: srv/doc\n# owner: 100000\n# group: 100050\n"
      + "user::rw-\nuser:101002:r--\ngroup::r--\nmask::r--\nother::---\n\n"
}

test "a packed list loses a retired user, and a capability keeps them as its root" {
  Fs.write_file(
    "a.attr",
    """
      # file: srv/doc
      system.posix_acl_access=0x0200000001000600ffffffff02000600e903000002000400ea03000004000400ffffffff10000600ffffffff20000000ffffffff
      security.capability=0x0100000300200000000000000000000000000000e9030000

      """,
  )

  expect summed(run(retiring([1001]))) == [one_rewritten, "changes: 4, drops: 1, refusals: 0"]
  expect saved("a.attr") == """
    # file: srv/doc
    system.posix_acl_access=0x0200000001000600ffffffff020004008a8a010004000400ffffffff10000400ffffffff20000000ffffffff
    security.capability=0x0100000300200000000000000000000000000000898a0100

    """
}

const home = "# file: home/x\n# owner: 1001\n# group: 1001\n"
  + "user::rw-\ngroup::r--\ngroup:1001:rw-\nmask::rw-\nother::---\n"

test "an owner or a group with a retired user's number is shifted" {
  Fs.write_file("a.acl", home)
  expect run(retiring([1001])).summary().drops == 0
  expect saved("a.acl") == home.replace("1001", "101001")
}

const folder = """
  # file: d
  # owner: 0
  user::rwx
  user:70000:rwx
  group::r-x
  mask::rwx
  other::---
  default:user::rwx
  default:user:70000:rwx
  default:group::r-x
  default:mask::rwx
  default:other::---

  """

test "a retired user needs no mapping, even in a strict run" {
  Fs.write_file("a.acl", folder)
  report = run(retiring([70_000]), strict: true)
  expect report.lines() == [
    "a.acl:2: shifted owner 0 to 100000",
    "a.acl:4: dropped: named user 70000 is retired",
    "a.acl:6: recomputed the mask from rwx to r-x",
    "a.acl:9: dropped: named user 70000 is retired",
    "a.acl:11: recomputed the mask from rwx to r-x",
  ]

  expect summed(report) == [one_rewritten, "changes: 5, drops: 2, refusals: 0"]
}

test "a retired user who owns a file still needs a mapping" {
  Fs.write_file("a.acl", folder.replace("owner: 0", "owner: 70000"))
  report = halted(retiring([70_000]), strict: each(false, true))
  expect report.lines() == ["a.acl:2: refused: owner 70000 has no mapping"]
  expect summed(report)[2..] == ["no mapping for user 70000: 1 file, first d"]
}

test "where no ID moves, only an export that names a retired user is rewritten" {
  Fs.write_file("a.acl", doc)
  Fs.write_file("b.acl", home)
  report = run(up_by(0, retired: [1001]))
  expect report.lines() == [
    "a.acl:5: dropped: named user 1001 is retired",
    "a.acl:8: recomputed the mask from rw- to r--",
  ]

  expect report.files.map(file => file.status) == [:rewritten, :nothing_to_change]
  expect saved("a.acl") == doc.replace("user:1001:rw-\n", "").replace("mask::rw-", "mask::r--")
  expect Fs.files["b.acl"].utf8() == home
}

test "users are retired by their source IDs, and not by what they become" {
  Fs.write_file("a.acl", doc)
  _ = run(up_by(1, retired: [1002]))
  expect saved("a.acl").lines().filter(line => line.starts_with("user:"))
    == ["user::rw-", "user:1002:rw-"]
}

// Without 1001's entry the mask is empty, and Linux would give 1002 what others get.
const shuts_out = "user::rw-\nuser:1001:rw-\nuser:1002:---\ngroup::---\nmask::rw-\nother::r--\n"

test "a retirement that would let in someone who stays is refused, strict or not" {
  Fs.write_file("a.acl", shuts_out)
  expect halted(retiring([1001]), strict: each(false, true)).lines()
    == ["a.acl:1: refused: a drop would empty the mask, and Linux would then ignore the list"]
}

test "a strict run doesn't judge the mask of a list that has an entry with no mapping" {
  Fs.write_file("a.acl", "{shuts_out}group:70000:r--\n\n{shuts_out}")
  expect halted(retiring([1001]), strict: true).lines() == [
    "a.acl:7: refused: named group 70000 has no mapping",
    "a.acl:9: refused: a drop would empty the mask, and Linux would then ignore the list",
  ]
}

// Every number in the record, whether or not it's a named user's.
fn ids_in(record: Record, ranges: Ranges) -> List<Id> {
  var ids: List<Id> = [record.owners.user.id(ranges.users), record.owners.group.id(ranges.groups)]
  ids.push(record.capability.root?.id(ranges.users) else 0)
  for list in [record.access, record.default, record.packed] {
    for (who, _) in list.users { ids.push(who.id(ranges.users)) }
    for (who, _) in list.groups { ids.push(who.id(ranges.groups)) }
  }

  ids
}

test "with some of its IDs retired, a folder ends up as the model says" (
  users: Spans,
  groups: Spans,
  first: Record,
  others: List<Record>,
  picks: List<Size>,
  strict: Bool,
) {
  var ranges = Ranges(users, groups)
  records = [first] + others
  ids = records.flat_map(record => ids_in(record, ranges))
  ranges.retired = picks.map(pick => ids[pick % ids.size])
  expect_run([lines_of(records, ranges)], ranges, strict)
}

// A strict run of a whole record would seldom get as far as a save.
test "one list with a retired user ends up as the model says" (
  users: Spans,
  groups: Spans,
  list: AccessList,
  leaver: (Someone, plain.Bits),
  is_default: Bool,
) {
  var ranges = Ranges(users, groups)
  ranges.retired = [leaver.0.id(ranges.users)]
  whole = AccessList { ..list, users: list.users + [leaver] }
  lines = each(whole.lines(if is_default { "default:" } else { "" }, ranges), [
    whole.packed_line(ranges, is_default),
  ])

  record = [unchanged("# file: f\n"), unchanged("user.note=1\n")] + lines
  expect_run([record], ranges, strict: each(false, true))
}
