// Asks who may do what with a file, before a run and after it, in the way that Linux decides.
import idshift { Refusal }
import system { FakeDisk }
import /core/helpers { lenient }
import ./support/kernel {
  Bits, Entry, Form, Scope, SmallId, allows, creation_modes, everyone, inherited, list_of, shifted,
}

with Fs, Disk, FileInfo, FileControl = FakeDisk.new()

fn keeps_access(before: [Entry], after: [Entry], scope: Scope) -> Bool {
  if scope == :access { return gives_the_same_access(before, after) }
  creation_modes()
    .all(mode => gives_the_same_access(inherited(before, mode), inherited(after, mode)))
}

fn gives_the_same_access(before: [Entry], after: [Entry]) -> Bool {
  everyone().all(person => {
    moved = person.moved()
    [1, 2, 3, 4, 5, 6, 7].all(
      wanted => allows(before, person, wanted) == allows(after, moved, wanted)
    )
  })
}

// What a refused run would have saved, by the rule for a mask.
fn if_not_refused(list: [Entry]) -> List<Entry> {
  kept = list.filter(entry => entry.id != 3)
  var union = 0
  for entry in kept {
    if entry.tag is 2 | 4 | 8 { union |= entry.bits }
  }

  kept.map(entry => match entry.tag {
    2 | 8 => Entry { ..entry, id: entry.id + 1 }
    16 => Entry { ..entry, bits: entry.bits & union }
    else => entry
  })
}

fn expect_same_access(list: [Entry], form: Form, scope: Scope) {
  if shifted(list, form, scope) is some(after) {
    expect keeps_access(list, after, scope)
  } else {
    // No run is refused for nothing.
    expect list.any(entry => entry.id == 3) and not keeps_access(list, if_not_refused(list), scope)
  }
}

test "nobody whose IDs have a mapping gains or loses access" (
  users: List<(SmallId, Bits)>,
  groups: List<(SmallId, Bits)>,
  base: [Bits; 4],
  form: Form,
  scope: Scope,
) {
  named_users = users.map(((id, bits)) => Entry { tag: 2, id, bits })
  named_groups = groups.map(((id, bits)) => Entry { tag: 8, id, bits })
  expect_same_access(
    list_of(base[0], named_users, base[1], named_groups, base[2], base[3]),
    form,
    scope,
  )
}

test "access is the same when one named entry stays and one is dropped" {
  tag = each(2, 8)
  named = [Entry { tag, id: 0, bits: each(0, 1, 6) }, Entry { tag, id: 3, bits: each(0, 7) }]
  users = named.filter(entry => entry.tag == 2)
  groups = named.filter(entry => entry.tag == 8)
  list = list_of(6, users, each(0, 1, 4), groups, each(0, 1, 6, 7), each(0, 1, 2, 4))
  expect_same_access(list, each(Form.all), each(Scope.all))
}

test "a drop that would let in someone whom the list shuts out is refused" {
  out = lenient("user::rw-\nuser:7:---\nuser:2000:rw-\ngroup::---\nmask::rw-\nother::r--\n")
  expect out.refusals == [Refusal { line: 1, reason: :drop_would_grant_access }]
  expect lenient(
    "user::rw-\nuser:7:---\nuser:2000:rw-\ngroup::---\nmask::---\nother::r--\n"
  ).refusals == []
}

test "a drop that would let someone into a folder's new files is refused" {
  entries = ["user::rwx", "user:7:---", "user:2000:rwx", "group::--x", "mask::rwx", "other::r-x"]

  // A file that's created with mode 0666 would get this list's new mask without its x.
  expect lenient(entries.map(entry => "default:{entry}\n").join("")).refusals
    == [Refusal { line: 1, reason: :drop_would_grant_access }]
  expect lenient(entries.join("\n")).refusals == []
}

test "a drop that would let someone into a new 0711 folder is refused" {
  entries = ["user::rwx", "user:7:---", "user:2000:rwx", "group::r--", "mask::rwx", "other::--x"]

  // The folder would get this list's new mask without its r.
  expect lenient(entries.map(entry => "default:{entry}\n").join("")).refusals
    == [Refusal { line: 1, reason: :drop_would_grant_access }]
}

test "a drop that only takes write from a default list's mask is accepted" {
  entries = ["user::rwx", "user:7:---", "user:2000:rwx", "group::r-x", "mask::rwx", "other::r-x"]
  expect lenient(entries.map(entry => "default:{entry}\n").join("")).refusals == []
}
