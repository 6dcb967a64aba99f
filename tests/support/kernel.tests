// A second model of how Linux decides who may do what with a file, and a way to put its lists
// through a run. None of this knows when a drop is refused.
import codec
import grants { fake_folder }
import idshift { Halted, Id, Mapping, Range }
import system { FakeDisk }

with Fs, Disk, FileInfo, FileControl = FakeDisk.new()

pub type Bits = Int where 0 <= it <= 7

// `tag` and `bits` are as Linux numbers them. Only a named entry has a use for `id`.
pub data Entry { tag: Int, id: Int = 0xffff_ffff, bits: Int }

pub data Person { is_owner: Bool, is_in_owning_group: Bool, user: Int, groups: List<Int> }

fn bits_of(list: [Entry], tag: Int) -> Int {
  list.first_where(entry => entry.tag == tag)?.bits else panic("the list is complete")
}

// This follows acl_permission_check and posix_acl_permission. The mask is the mode's group bits.
pub fn allows(list: [Entry], person: Person, wanted: Int) -> Bool {
  mask = bits_of(list, 16)
  if person.is_owner { return covers(bits_of(list, 1), wanted) }
  if mask == 0 {
    return not person.is_in_owning_group and covers(bits_of(list, 32), wanted)
  }

  var is_in_a_group = false
  for entry in list {
    if entry.tag == 2 and entry.id == person.user { return covers(entry.bits & mask, wanted) }
    if (entry.tag == 4 and person.is_in_owning_group)
        or (entry.tag == 8 and person.groups.has(entry.id)) {
      if covers(entry.bits, wanted) { return covers(entry.bits & mask, wanted) }
      is_in_a_group = true
    }
  }

  not is_in_a_group and covers(bits_of(list, 32), wanted)
}

pub fn covers(bits: Int, wanted: Int) -> Bool { (bits & wanted) == wanted }

// IDs 0 to 2 move up by one, and 3 has no mapping. So there's a 3 on each host, who aren't the
// same.
pub type SmallId = Int where 0 <= it <= 3

pub const small_ids: List<Range> = [Range { source: 0, target: 1, count: 3 }]

pub fn Person.moved(self) -> Person {
  Person { ..self, user: @user + 1, groups: @groups.map(group => group + 1) }
}

// Everyone whose IDs all have a mapping.
pub fn everyone() -> List<Person> {
  List.filled_by(2 * 2 * 8 * 3, n => Person {
    is_owner: n % 2 == 1,
    is_in_owning_group: n / 2 % 2 == 1,
    groups: [0, 1, 2].filter(group => (n >> (2 + group)) % 2 == 1),
    user: n / 32,
  })
}

// What a file gets from its folder's default list when it's created with this mode.
pub fn inherited(list: [Entry], mode: Int) -> List<Entry> {
  list.map(entry => match entry.tag {
    1 => Entry { ..entry, bits: entry.bits & (mode >> 6) }
    16 => Entry { ..entry, bits: entry.bits & (mode >> 3) }
    32 => Entry { ..entry, bits: entry.bits & mode }
    else => entry
  })
}

// Every mode that gives others no more than the group, or the group nothing. The owner's part has
// no bearing on anyone else, so it takes turns at being 6 and 7.
pub fn creation_modes() -> List<Int> {
  List
    .filled_by(0o100, bits => (if bits % 2 == 0 { 0o600 } else { 0o700 }) + bits)
    .filter(mode => covers(mode >> 3, mode & 7) or (mode & 0o070) == 0)
}

pub type Scope = access | default

pub type Form = listed | packed

pub const letters: List<Str> = ["---", "--x", "-w-", "-wx", "r--", "r-x", "rw-", "rwx"]

const words: List<Str> = ["user", "user", "group", "group", "mask", "other"]

pub fn Form.write(self, list: [Entry], scope: Scope) -> Text {
  var text = "", value: List<u8> = [2, 0, 0, 0]
  for entry in list {
    word = words[[1, 2, 4, 8, 16, 32].find(entry.tag) else panic("it's a tag")]
    if scope == :default { text.add("default:") }
    text.add("{word}:{if entry.tag is 2 | 8 { "{entry.id}" } else { "" }}:{letters[entry.bits]}\n")
    value.extend([u8(entry.tag), 0, u8(entry.bits), 0])
    value.put_le32(u32(entry.id))
  }

  if self == :listed { text } else { "system.posix_acl_{scope.name}=0x{codec.hex(value)}\n" }
}

fn Form.read_back(self, saved: Str, scope: Scope) -> List<Entry>? {
  lines = saved.lines().filter(line => line != "" and not line.starts_with("#"))
  var list = List<Entry>()
  if self == :listed {
    prefix = if scope == :default { "default:" } else { "" }
    for line in lines {
      [word, id, bits] = (try line.strip_prefix(prefix)).split(':').list() else return none
      tag = 1 << ((try words.find(word)) + if id == "" { 0 } else { 1 })
      list.push(Entry { tag, id: id.to_int() else 0xffff_ffff, bits: try letters.find(bits) })
    }
  } else {
    value =
      try codec.from_hex(try lines[0].strip_prefix("system.posix_acl_{scope.name}=0x02000000"))
    for bytes in value.chunks(8) {
      list.push(Entry { tag: try bytes.le16(0), id: try bytes.le32(4), bits: try bytes.le16(2) })
    }
  }

  list
}

// Returns the list as it's saved, or none if the run halts.
pub fn shifted(
  list: [Entry],
  form: Form,
  scope: Scope,
  retired: [Id] = [],
  strict: Bool = false,
) -> List<Entry>? {
  Fs.write_file("export", form.write(list, scope))
  _ = idshift.shift(
    fake_folder(),
    Mapping(small_ids, small_ids, retired),
    strict,
  ) catch Halted(halted) {
    expect halted.report.files[0].refusals.map(each => each.reason) == [:drop_would_grant_access]
    return none
  }

  saved = form.read_back(Fs.files["export"].utf8_lossy(), scope)
  expect saved is not none
  saved
}

pub fn list_of(
  owner: Int,
  users: [Entry],
  group: Int,
  groups: [Entry],
  mask: Int,
  other: Int,
) -> List<Entry> {
  [Entry { tag: 1, bits: owner }]
    + users
    + [Entry { tag: 4, bits: group }]
    + groups
    + [Entry { tag: 16, bits: mask }, Entry { tag: 32, bits: other }]
}
