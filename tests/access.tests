// Asks who may do what with a file, before a run and after it, in the way that Linux decides.
import grants { fake_folder }
import idshift { Halted, Mapping, Refusal }
import system { FakeDisk }
import /core/helpers { lenient }
import ./support/kernel {
  Bits, Entry, Form, Person, Scope, SmallId, allows, covers, creation_modes, everyone, inherited,
  letters, list_of, shifted, small_ids,
}

with Fs, Disk, FileInfo, FileControl = FakeDisk.new()

fn keeps_access(before: [Entry], after: [Entry], scope: Scope) -> Bool {
  if scope == :access { return gives_the_same_access(before, after) }
  creation_modes()
    .all(mode => gives_the_same_access(inherited(before, mode), inherited(after, mode)))
}

fn gives_the_same_access(before: [Entry], after: [Entry]) -> Bool {
  everyone().all(person => {
    moved = person.moved()
    [1, 2, 3, 4, 5, 6, 7].all(
      wanted => allows(before, person, wanted) == allows(after, moved, wanted)
    )
  })
}

// What a refused run would have saved, by the rule for a mask.
fn if_not_refused(list: [Entry]) -> List<Entry> {
  kept = list.filter(entry => entry.id != 3)
  var union = 0
  for entry in kept {
    if entry.tag is 2 | 4 | 8 { union |= entry.bits }
  }

  kept.map(entry => match entry.tag {
    2 | 8 => Entry { ..entry, id: entry.id + 1 }
    16 => Entry { ..entry, bits: entry.bits & union }
    else => entry
  })
}

fn expect_same_access(list: [Entry], form: Form, scope: Scope) {
  if shifted(list, form, scope) is some(after) {
    expect keeps_access(list, after, scope)
  } else {
    // No run is refused for nothing.
    expect list.any(entry => entry.id == 3) and not keeps_access(list, if_not_refused(list), scope)
  }
}

test "nobody whose IDs have a mapping gains or loses access" (
  users: List<(SmallId, Bits)>,
  groups: List<(SmallId, Bits)>,
  base: [Bits; 4],
  form: Form,
  scope: Scope,
) {
  named_users = users.map(((id, bits)) => Entry { tag: 2, id, bits })
  named_groups = groups.map(((id, bits)) => Entry { tag: 8, id, bits })
  expect_same_access(
    list_of(base[0], named_users, base[1], named_groups, base[2], base[3]),
    form,
    scope,
  )
}

test "access is the same when one named entry stays and one is dropped" {
  tag = each(2, 8)
  named = [Entry { tag, id: 0, bits: each(0, 1, 6) }, Entry { tag, id: 3, bits: each(0, 7) }]
  users = named.filter(entry => entry.tag == 2)
  groups = named.filter(entry => entry.tag == 8)
  list = list_of(6, users, each(0, 1, 4), groups, each(0, 1, 6, 7), each(0, 1, 2, 4))
  expect_same_access(list, each(Form.all), each(Scope.all))
}

// Everyone whose user has a mapping and who is in group 3, which has none.
fn members_of_dropped_group() -> List<(Person, Person)> {
  everyone().map(person => (Person { ..person, groups: person.groups + [3] }, person.moved()))
}

// Each request that someone is granted only after the run has to have a part that's in `announced`.
fn expect_announced(before: [Entry], after: [Entry], announced: Int) {
  for (person, moved) in members_of_dropped_group() {
    for wanted in 1..=7 {
      if allows(after, moved, wanted) and not allows(before, person, wanted) {
        expect (announced & wanted) != 0
      }
    }
  }
}

fn expect_gains_announced(list: [Entry], form: Form, scope: Scope) {
  Fs.write_file("export", "# file: f\n{form.write(list, scope)}")
  report = idshift.preview(fake_folder().readable, Mapping(small_ids, small_ids)) catch Halted(_) {
    expect shifted(list, form, scope) is none
    return
  }

  lines = report.summary().lines().list()
  ending = if scope == :default { " on new files" } else { "" }
  var announced = 0
  for bits, shown in letters {
    if lines.has("f: members of group 3 may gain {shown}{ending}") { announced |= bits }
  }

  after = shifted(list, form, scope) else panic("the preview didn't halt")
  if scope == :access { return expect_announced(list, after, announced) }
  for mode in creation_modes() {
    expect_announced(inherited(list, mode), inherited(after, mode), announced)
  }
}

test "whatever a member of a dropped group gains, the preview's summary has said so" (
  users: List<(SmallId, Bits)>,
  groups: List<(SmallId, Bits)>,
  dropped: Bits,
  base: [Bits; 4],
  form: Form,
  scope: Scope,
) {
  named_users = users.map(((id, bits)) => Entry { tag: 2, id, bits })
  named_groups = (groups + [(3, dropped)]).map(((id, bits)) => Entry { tag: 8, id, bits })
  list = list_of(base[0], named_users, base[1], named_groups, base[2], base[3])
  expect_gains_announced(list, form, scope)
}

test "a gain is announced whatever the dropped entry, the mask and other give" {
  list = list_of(6, [], 4, [Entry { tag: 8, id: 3, bits: each(0..8) }], each(0..8), each(0..8))
  expect_gains_announced(list, :listed, each(Scope.all))
}

// User 0 is retired. Nobody else's access may change, and what user 0 gains has to be announced.
fn expect_safe_retirement(list: [Entry], form: Form, scope: Scope, strict: Bool) {
  Fs.write_file("export", "# file: f\n{form.write(list, scope)}")
  report = idshift.preview(
    fake_folder().readable,
    Mapping(small_ids, small_ids, [0]),
    strict,
  ) catch halted {
    expect shifted(list, form, scope, [0], strict) is none
    return
  }

  lines = report.summary().lines().list()
  ending = if scope == :default { " on new files" } else { "" }
  var announced = 0, gained = 0
  for bits, shown in letters {
    if lines.has("f: retired user 0 may gain {shown}{ending}") { announced |= bits }
  }

  after = shifted(list, form, scope, [0], strict) else panic("the preview didn't halt")
  expect not after.any(entry => entry.tag == 2 and entry.id == 1)
  for mode in if scope == :access { [0o777] } else { creation_modes() } {
    (old_list, new_list) = (inherited(list, mode), inherited(after, mode))
    for person in everyone() {
      for wanted in 1..=7 {
        (could, can) = (allows(old_list, person, wanted), allows(new_list, person.moved(), wanted))
        if could == can { continue }
        expect person.user == 0 and (could or (announced & wanted) != 0)
        if can { gained |= wanted }
      }
    }
  }

  // Nothing is announced that they couldn't gain, unless they had a second entry.
  if list.count(entry => entry.tag == 2 and entry.id == 0) == 1 { expect covers(gained, announced) }
}

type MappedId = Int where 0 <= it <= 2

test "a retirement changes only that user's access, and the summary has what they gain" (
  users: List<(MappedId, Bits)>,
  groups: List<(MappedId, Bits)>,
  retired: Bits,
  base: [Bits; 4],
  form: Form,
  scope: Scope,
  strict: Bool,
) {
  named_users = (users + [(0, retired)]).map(((id, bits)) => Entry { tag: 2, id, bits })
  named_groups = groups.map(((id, bits)) => Entry { tag: 8, id, bits })
  list = list_of(base[0], named_users, base[1], named_groups, base[2], base[3])
  expect_safe_retirement(list, form, scope, strict)
}

test "a strict retirement lets nobody in where one named entry stays" {
  users = [Entry { tag: 2, id: 0, bits: each(0, 7) }, Entry { tag: 2, id: 1, bits: each(0, 1) }]
  list = list_of(6, users, each(0, 4), [], each(0, 1, 7), each(0, 1, 4))
  expect_safe_retirement(list, each(Form.all), each(Scope.all), strict: true)
}

// What the entries give before any mask, which is what a later chmod can give back.
fn unmasked_bits(list: [Entry]) -> List<Int> {
  list.filter(entry => entry.tag != 16).map(entry => entry.bits)
}

test "the summary names a file just where an entry that stays is saved with less" (
  users: List<(SmallId, Bits)>,
  groups: List<(SmallId, Bits)>,
  base: [Bits; 4],
  form: Form,
  scope: Scope,
) {
  named_users = users.map(((id, bits)) => Entry { tag: 2, id, bits })
  named_groups = groups.map(((id, bits)) => Entry { tag: 8, id, bits })
  list = list_of(base[0], named_users, base[1], named_groups, base[2], base[3])
  after = shifted(list, form, scope, retired: [0]) else return
  staying = list.filter(entry => entry.id != 3 and (entry.tag, entry.id) != (2, 0))

  Fs.write_file("export", "# file: f\n{form.write(list, scope)}")
  summary = idshift.preview(fake_folder().readable, Mapping(small_ids, small_ids, [0])).summary()
  expect summary.lines().list().has("limited to the old mask: 1 file, first f")
    == (unmasked_bits(after) != unmasked_bits(staying))
}

test "a drop that would let in someone whom the list shuts out is refused" {
  out = lenient("user::rw-\nuser:7:---\nuser:2000:rw-\ngroup::---\nmask::rw-\nother::r--\n")
  expect out.refusals == [Refusal { line: 1, reason: :drop_would_grant_access }]
  expect lenient(
    "user::rw-\nuser:7:---\nuser:2000:rw-\ngroup::---\nmask::---\nother::r--\n"
  ).refusals == []
}

test "a drop that would let someone into a folder's new files is refused" {
  entries = ["user::rwx", "user:7:---", "user:2000:rwx", "group::--x", "mask::rwx", "other::r-x"]

  // A file that's created with mode 0666 would get this list's new mask without its x.
  expect lenient(entries.map(entry => "default:{entry}\n").join("")).refusals
    == [Refusal { line: 1, reason: :drop_would_grant_access }]
  expect lenient(entries.join("\n")).refusals == []
}

test "a drop that would let someone into a new 0711 folder is refused" {
  entries = ["user::rwx", "user:7:---", "user:2000:rwx", "group::r--", "mask::rwx", "other::--x"]

  // The folder would get this list's new mask without its r.
  expect lenient(entries.map(entry => "default:{entry}\n").join("")).refusals
    == [Refusal { line: 1, reason: :drop_would_grant_access }]
}

test "a drop that only takes write from a default list's mask is accepted" {
  entries = ["user::rwx", "user:7:---", "user:2000:rwx", "group::r-x", "mask::rwx", "other::r-x"]
  expect lenient(entries.map(entry => "default:{entry}\n").join("")).refusals == []
}
