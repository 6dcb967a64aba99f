// Checks that a summary counts the files on which a drop limits other entries to the old mask.
import grants { fake_folder }
import idshift { LimitedFiles, Mapping }
import system { FakeDisk }
import ./support/kernel { Bits, Entry, Form, Scope, SmallId, list_of, shifted, small_ids }
import ./support/runs { preview, retiring, run, summed }
import ./support/samples { pay }

with Fs, Disk, FileInfo, FileControl = FakeDisk.new()

// A folder that `chmod 700` has closed.
const closed = """
  # file: d
  # owner: 0
  # group: 50
  user::rwx
  user:1001:rwx
  user:1002:rwx
  group::r-x
  mask::---
  other::---


  """

test "the summary names a folder whose other entries a retirement cuts" {
  Fs.write_file("a.acl", closed)
  expect summed(preview(retiring([1001]))) == [
    "exports: 1 to rewrite, 0 unchanged, 0 already shifted, 0 halted",
    "changes: 6, drops: 1, refusals: 0",
    "limited to the old mask: 1 file, first d",
  ]

  expect preview(retiring([1001])).summary().limited
    == LimitedFiles { files: 1, first: :path(Frozen.of(copy "d".bytes)) }

  expect summed(preview())[1..] == ["changes: 4, drops: 0, refusals: 0"]
  expect preview().summary().limited is none
}

test "files with cut entries count once each, between the IDs with no mapping and the gains" {
  held_back = "# file: e\n# owner: 0\n# group: 50\nuser::rw-\nuser:70000:r--\ngroup::rw-\nmask::r--\nother::---\n"
  Fs.write_file("a.acl", pay + closed + held_back)
  Fs.write_file("b.acl", closed)
  expect summed(run(retiring([1001]))) == [
    "exports: 2 rewritten, 0 unchanged, 0 already shifted, 0 halted",
    "changes: 20, drops: 5, refusals: 0",
    "no mapping for user 70000: 1 file, first e",
    "no mapping for group 70000: 1 file, first srv/pay",
    "limited to the old mask: 2 files, first d",
    "srv/pay: members of group 70000 may gain r--",
    "srv/pay: retired user 1001 may gain r--",
  ]
}

test "where a record has no path, each limited line counts as a file" {
  (heading, unmapped, limited) = each(
    ("", "1 file, first a.acl:3", "2 files, first a.acl:2"),
    ("# file: f\n", "1 file, first f", "1 file, first f"),
  )

  list = "user::rw-\nuser:7:rwx\nuser:70000:r--\ngroup::rw-\nmask::r--\nother::---\n"
  Fs.write_file("a.acl", "{heading}{list}")
  expect summed(run()) == [
    "exports: 1 rewritten, 0 unchanged, 0 already shifted, 0 halted",
    "changes: 4, drops: 1, refusals: 0",
    "no mapping for user 70000: {unmapped}",
    "limited to the old mask: {limited}",
  ]
}

// What the entries give before any mask, which is what a later chmod can give back.
fn unmasked_bits(list: [Entry]) -> List<Int> {
  list.filter(entry => entry.tag != 16).map(entry => entry.bits)
}

test "the summary names a file just where an entry that stays is saved with less" (
  users: List<(SmallId, Bits)>,
  groups: List<(SmallId, Bits)>,
  base: [Bits; 4],
  form: Form,
  scope: Scope,
) {
  named_users = users.map(((id, bits)) => Entry { tag: 2, id, bits })
  named_groups = groups.map(((id, bits)) => Entry { tag: 8, id, bits })
  list = list_of(base[0], named_users, base[1], named_groups, base[2], base[3])
  after = shifted(list, form, scope, retired: [0]) else return
  staying = list.filter(entry => entry.id != 3 and (entry.tag, entry.id) != (2, 0))

  Fs.write_file("export", "# file: f\n{form.write(list, scope)}")
  summary = idshift.preview(fake_folder().readable, Mapping(small_ids, small_ids, [0])).summary()
  expect summary.lines().list().has("limited to the old mask: 1 file, first f")
    == (unmasked_bits(after) != unmasked_bits(staying))
}
