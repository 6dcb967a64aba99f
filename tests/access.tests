// Asks who may do what with a file, before a run and after it, in the way that Linux decides. None
// of this knows when a drop is refused.
import codec
import grants { fake_folder }
import idshift { Halted, Id, Mapping, Range }
import system { FakeDisk }

with Fs, Disk, FileInfo, FileControl = FakeDisk.new()

type Bits = Int where 0 <= it <= 7

// `tag` and `bits` are as Linux numbers them. Only a named entry has a use for `id`.
data Entry { tag: Int, id: Int = 0xffff_ffff, bits: Int }

data Person { is_owner: Bool, is_in_owning_group: Bool, user: Int, groups: List<Int> }

fn bits_of(list: [Entry], tag: Int) -> Int {
  list.first_where(entry => entry.tag == tag)?.bits else panic("the list is complete")
}

// This follows acl_permission_check and posix_acl_permission. The mask is the mode's group bits.
fn allows(list: [Entry], person: Person, wanted: Int) -> Bool {
  mask = bits_of(list, 16)
  if person.is_owner { return covers(bits_of(list, 1), wanted) }
  if mask == 0 {
    return not person.is_in_owning_group and covers(bits_of(list, 32), wanted)
  }

  var is_in_a_group = false
  for entry in list {
    if entry.tag == 2 and entry.id == person.user { return covers(entry.bits & mask, wanted) }
    if (entry.tag == 4 and person.is_in_owning_group)
        or (entry.tag == 8 and person.groups.has(entry.id)) {
      if covers(entry.bits, wanted) { return covers(entry.bits & mask, wanted) }
      is_in_a_group = true
    }
  }

  not is_in_a_group and covers(bits_of(list, 32), wanted)
}

fn covers(bits: Int, wanted: Int) -> Bool { (bits & wanted) == wanted }

// IDs 0 to 2 move up by one, and 3 has no mapping. So there's a 3 on each host, who aren't the
// same.
type SmallId = Int where 0 <= it <= 3

const ids: List<Range> = [Range { source: 0, target: 1, count: 3 }]

fn Person.moved(self) -> Person {
  Person { ..self, user: @user + 1, groups: @groups.map(group => group + 1) }
}

// Everyone whose IDs all have a mapping.
fn everyone() -> List<Person> {
  List.filled_by(2 * 2 * 8 * 3, n => Person {
    is_owner: n % 2 == 1,
    is_in_owning_group: n / 2 % 2 == 1,
    groups: [0, 1, 2].filter(group => (n >> (2 + group)) % 2 == 1),
    user: n / 32,
  })
}

// What a file gets from its folder's default list when it's created with this mode.
fn inherited(list: [Entry], mode: Int) -> List<Entry> {
  list.map(entry => match entry.tag {
    1 => Entry { ..entry, bits: entry.bits & (mode >> 6) }
    16 => Entry { ..entry, bits: entry.bits & (mode >> 3) }
    32 => Entry { ..entry, bits: entry.bits & mode }
    else => entry
  })
}

// Every mode that gives others no more than the group, or the group nothing. The owner's part has
// no bearing on anyone else, so it takes turns at being 6 and 7.
fn creation_modes() -> List<Int> {
  List
    .filled_by(0o100, bits => (if bits % 2 == 0 { 0o600 } else { 0o700 }) + bits)
    .filter(mode => covers(mode >> 3, mode & 7) or (mode & 0o070) == 0)
}

type Scope = access | default

fn Scope.keeps_access(self, before: [Entry], after: [Entry]) -> Bool {
  if self == :access { return gives_the_same_access(before, after) }
  creation_modes()
    .all(mode => gives_the_same_access(inherited(before, mode), inherited(after, mode)))
}

fn gives_the_same_access(before: [Entry], after: [Entry]) -> Bool {
  everyone().all(person => {
    moved = person.moved()
    [1, 2, 3, 4, 5, 6, 7].all(
      wanted => allows(before, person, wanted) == allows(after, moved, wanted)
    )
  })
}

type Form = listed | packed

const letters: List<Str> = ["---", "--x", "-w-", "-wx", "r--", "r-x", "rw-", "rwx"]
const words: List<Str> = ["user", "user", "group", "group", "mask", "other"]

fn Form.write(self, list: [Entry], scope: Scope) -> Text {
  var text = "", value: List<u8> = [2, 0, 0, 0]
  for entry in list {
    word = words[[1, 2, 4, 8, 16, 32].find(entry.tag) else panic("it's a tag")]
    if scope == :default { text.add("default:") }
    text.add("{word}:{if entry.tag is 2 | 8 { "{entry.id}" } else { "" }}:{letters[entry.bits]}\n")
    value.extend([u8(entry.tag), 0, u8(entry.bits), 0])
    value.put_le32(u32(entry.id))
  }

  if self == :listed { text } else { "system.posix_acl_{scope.name}=0x{codec.hex(value)}\n" }
}

fn Form.read_back(self, saved: Str, scope: Scope) -> List<Entry>? {
  lines = saved.lines().filter(line => line != "" and not line.starts_with("#"))
  var list = List<Entry>()
  if self == :listed {
    prefix = if scope == :default { "default:" } else { "" }
    for line in lines {
      [word, id, bits] = (try line.strip_prefix(prefix)).split(':').list() else return none
      tag = 1 << ((try words.find(word)) + if id == "" { 0 } else { 1 })
      list.push(Entry { tag, id: id.to_int() else 0xffff_ffff, bits: try letters.find(bits) })
    }
  } else {
    value =
      try codec.from_hex(try lines[0].strip_prefix("system.posix_acl_{scope.name}=0x02000000"))
    for bytes in value.chunks(8) {
      list.push(Entry { tag: try bytes.le16(0), id: try bytes.le32(4), bits: try bytes.le16(2) })
    }
  }

  list
}

// Returns the list as it's saved, or none if the run halts.
fn shifted(
  list: [Entry],
  form: Form,
  scope: Scope,
  retired: [Id] = [],
  strict: Bool = false,
) -> List<Entry>? {
  Fs.write_file("export", form.write(list, scope))
  _ = idshift.shift(fake_folder(), Mapping(ids, ids, retired), strict) catch Halted(halted) {
    expect halted.report.files[0].refusals.map(each => each.reason) == [:drop_would_grant_access]
    return none
  }

  saved = form.read_back(Fs.files["export"].utf8_lossy(), scope)
  expect saved is not none
  saved
}

// What a refused run would have saved, by the rule for a mask.
fn if_not_refused(list: [Entry]) -> List<Entry> {
  kept = list.filter(entry => entry.id != 3)
  var union = 0
  for entry in kept {
    if entry.tag is 2 | 4 | 8 { union |= entry.bits }
  }

  kept.map(entry => match entry.tag {
    2 | 8 => Entry { ..entry, id: entry.id + 1 }
    16 => Entry { ..entry, bits: entry.bits & union }
    else => entry
  })
}

fn expect_same_access(list: [Entry], form: Form, scope: Scope) {
  if shifted(list, form, scope) is some(after) {
    expect scope.keeps_access(list, after)
  } else {
    // No run is refused for nothing.
    expect list.any(entry => entry.id == 3) and not scope.keeps_access(list, if_not_refused(list))
  }
}

fn list_of(
  owner: Int,
  users: [Entry],
  group: Int,
  groups: [Entry],
  mask: Int,
  other: Int,
) -> List<Entry> {
  [Entry { tag: 1, bits: owner }]
    + users
    + [Entry { tag: 4, bits: group }]
    + groups
    + [Entry { tag: 16, bits: mask }, Entry { tag: 32, bits: other }]
}

test "nobody whose IDs have a mapping gains or loses access" (
  users: List<(SmallId, Bits)>,
  groups: List<(SmallId, Bits)>,
  base: [Bits; 4],
  form: Form,
  scope: Scope,
) {
  named_users = users.map(((id, bits)) => Entry { tag: 2, id, bits })
  named_groups = groups.map(((id, bits)) => Entry { tag: 8, id, bits })
  expect_same_access(
    list_of(base[0], named_users, base[1], named_groups, base[2], base[3]),
    form,
    scope,
  )
}

test "access is the same when one named entry stays and one is dropped" {
  tag = each(2, 8)
  named = [Entry { tag, id: 0, bits: each(0, 1, 6) }, Entry { tag, id: 3, bits: each(0, 7) }]
  users = named.filter(entry => entry.tag == 2)
  groups = named.filter(entry => entry.tag == 8)
  list = list_of(6, users, each(0, 1, 4), groups, each(0, 1, 6, 7), each(0, 1, 2, 4))
  expect_same_access(list, each(Form.all), each(Scope.all))
}

// Everyone whose user has a mapping and who is in group 3, which has none.
fn members_of_dropped_group() -> List<(Person, Person)> {
  everyone().map(person => (Person { ..person, groups: person.groups + [3] }, person.moved()))
}

// Each request that someone is granted only after the run has to have a part that's in `announced`.
fn expect_announced(before: [Entry], after: [Entry], announced: Int) {
  for (person, moved) in members_of_dropped_group() {
    for wanted in 1..=7 {
      if allows(after, moved, wanted) and not allows(before, person, wanted) {
        expect (announced & wanted) != 0
      }
    }
  }
}

fn expect_gains_announced(list: [Entry], form: Form, scope: Scope) {
  Fs.write_file("export", "# file: f\n{form.write(list, scope)}")
  report = idshift.preview(fake_folder().readable, Mapping(ids, ids)) catch Halted(_) {
    expect shifted(list, form, scope) is none
    return
  }

  lines = report.summary().lines().list()
  ending = if scope == :default { " on new files" } else { "" }
  var announced = 0
  for bits, shown in letters {
    if lines.has("f: members of group 3 may gain {shown}{ending}") { announced |= bits }
  }

  after = shifted(list, form, scope) else panic("the preview didn't halt")
  if scope == :access { return expect_announced(list, after, announced) }
  for mode in creation_modes() {
    expect_announced(inherited(list, mode), inherited(after, mode), announced)
  }
}

test "whatever a member of a dropped group gains, the preview's summary has said so" (
  users: List<(SmallId, Bits)>,
  groups: List<(SmallId, Bits)>,
  dropped: Bits,
  base: [Bits; 4],
  form: Form,
  scope: Scope,
) {
  named_users = users.map(((id, bits)) => Entry { tag: 2, id, bits })
  named_groups = (groups + [(3, dropped)]).map(((id, bits)) => Entry { tag: 8, id, bits })
  list = list_of(base[0], named_users, base[1], named_groups, base[2], base[3])
  expect_gains_announced(list, form, scope)
}

test "a gain is announced whatever the dropped entry, the mask and other give" {
  list = list_of(6, [], 4, [Entry { tag: 8, id: 3, bits: each(0..8) }], each(0..8), each(0..8))
  expect_gains_announced(list, :listed, each(Scope.all))
}

// User 0 is retired. Nobody else's access may change, and what user 0 gains has to be announced.
fn expect_safe_retirement(list: [Entry], form: Form, scope: Scope, strict: Bool) {
  Fs.write_file("export", "# file: f\n{form.write(list, scope)}")
  report = idshift.preview(fake_folder().readable, Mapping(ids, ids, [0]), strict) catch halted {
    expect shifted(list, form, scope, [0], strict) is none
    return
  }

  lines = report.summary().lines().list()
  ending = if scope == :default { " on new files" } else { "" }
  var announced = 0, gained = 0
  for bits, shown in letters {
    if lines.has("f: retired user 0 may gain {shown}{ending}") { announced |= bits }
  }

  after = shifted(list, form, scope, [0], strict) else panic("the preview didn't halt")
  expect not after.any(entry => entry.tag == 2 and entry.id == 1)
  for mode in if scope == :access { [0o777] } else { creation_modes() } {
    (old_list, new_list) = (inherited(list, mode), inherited(after, mode))
    for person in everyone() {
      for wanted in 1..=7 {
        (could, can) = (allows(old_list, person, wanted), allows(new_list, person.moved(), wanted))
        if could == can { continue }
        expect person.user == 0 and (could or (announced & wanted) != 0)
        if can { gained |= wanted }
      }
    }
  }

  // Nothing is announced that they couldn't gain, unless they had a second entry.
  if list.count(entry => entry.tag == 2 and entry.id == 0) == 1 { expect covers(gained, announced) }
}

type MappedId = Int where 0 <= it <= 2

test "a retirement changes only that user's access, and the summary has what they gain" (
  users: List<(MappedId, Bits)>,
  groups: List<(MappedId, Bits)>,
  retired: Bits,
  base: [Bits; 4],
  form: Form,
  scope: Scope,
  strict: Bool,
) {
  named_users = (users + [(0, retired)]).map(((id, bits)) => Entry { tag: 2, id, bits })
  named_groups = groups.map(((id, bits)) => Entry { tag: 8, id, bits })
  list = list_of(base[0], named_users, base[1], named_groups, base[2], base[3])
  expect_safe_retirement(list, form, scope, strict)
}

test "a strict retirement lets nobody in where one named entry stays" {
  users = [Entry { tag: 2, id: 0, bits: each(0, 7) }, Entry { tag: 2, id: 1, bits: each(0, 1) }]
  list = list_of(6, users, each(0, 4), [], each(0, 1, 7), each(0, 1, 4))
  expect_safe_retirement(list, each(Form.all), each(Scope.all), strict: true)
}

// What the entries give before any mask, which is what a later chmod can give back.
fn unmasked_bits(list: [Entry]) -> List<Int> {
  list.filter(entry => entry.tag != 16).map(entry => entry.bits)
}

test "the summary names a file just where an entry that stays is saved with less" (
  users: List<(SmallId, Bits)>,
  groups: List<(SmallId, Bits)>,
  base: [Bits; 4],
  form: Form,
  scope: Scope,
) {
  named_users = users.map(((id, bits)) => Entry { tag: 2, id, bits })
  named_groups = groups.map(((id, bits)) => Entry { tag: 8, id, bits })
  list = list_of(base[0], named_users, base[1], named_groups, base[2], base[3])
  after = shifted(list, form, scope, retired: [0]) else return
  staying = list.filter(entry => entry.id != 3 and (entry.tag, entry.id) != (2, 0))

  Fs.write_file("export", "# file: f\n{form.write(list, scope)}")
  summary = idshift.preview(fake_folder().readable, Mapping(ids, ids, [0])).summary()
  expect summary.lines().list().has("limited to the old mask: 1 file, first f")
    == (unmasked_bits(after) != unmasked_bits(staying))
}
