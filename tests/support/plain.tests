// A plain model of a run, which shares no code with the package. It writes an export a line at a
// time, each with what a run should make of it.
import codec
import idshift { Change, Gain, Id, Mapping, Permissions, Range, Reason, Role }
import ./drawn { Someone, Spans }

// `after` is empty for a line that's dropped. The changes and refusals are a lenient run's.
// `gains` has one for each change, if the line is part of a list.
// `list_has_unmapped` says whether a strict run refuses any entry of that list.
pub data Line {
  before: Text,
  after: Text,
  changes: List<Change> = [],
  gains: List<Gain?> = [],
  refusals: List<Reason> = [],
  list_has_unmapped: Bool = false,
}

pub fn unchanged(text: Str) -> Line { Line { before: text, after: text } }

pub fn refused(text: Str, reason: Reason) -> Line { Line { ..unchanged(text), refusals: [reason] } }

pub fn Line.refusals_if(self, strict: Bool) -> List<Reason> {
  if not strict { return @refusals }
  @changes.filter_map(change => {
    :dropped(role, id) = change else return none
    Reason.unmapped(role, id)
  }) + @refusals.filter(reason => not (reason == :drop_would_grant_access and @list_has_unmapped))
}

pub data Ranges { users: List<Range>, groups: List<Range>, retired: List<Id> = [] }

pub fn Ranges.new(users: Spans, groups: Spans) -> Ranges {
  Ranges { users: users.ranges(), groups: groups.ranges() }
}

pub fn Ranges.mapping(self) -> Mapping { Mapping(@users, @groups, @retired) }

fn Ranges.retires(self, role: Role, id: Int) -> Bool {
  role == :named_user and @retired.any(user => user == id)
}

fn Ranges.of(self, role: Role) -> [Range] {
  if role is :owning_group | :named_group { @groups } else { @users }
}

fn Ranges.image(self, role: Role, id: Int) -> Int? {
  range = try @of(role).first_where(range => range.source <= id < range.source + range.count)
  id - range.source + range.target
}

fn Ranges.changes(self, role: Role, id: Int) -> List<Change> {
  if @retires(role, id) { return [:retired(id)] }
  new = @image(role, id) else return [:dropped(role, id)]
  if new == id { [] } else { [:shifted(role, id, new)] }
}

pub fn ownership_line(role: Role, who: Someone, ranges: Ranges) -> Line {
  word = if role == :owner { "owner" } else { "group" }
  id = who.id(ranges.of(role))
  before = "# {word}: {id}\n"
  new = ranges.image(role, id) else return refused(before, :unmapped(role, id))
  Line { before, after: "# {word}: {new}\n", changes: ranges.changes(role, id) }
}

pub type Bits = Int where 0 <= it <= 7

// `tag` is Linux's number for the kind of entry.
data Entry { tag: Int, id: Int?, bits: Int }

fn Entry.role(self) -> Role {
  if @tag == 2 { :named_user } else { :named_group }
}

fn Entry.permissions(self) -> Permissions {
  Permissions { can_read: @bits >= 4, can_write: @bits % 4 >= 2, can_execute: @bits % 2 == 1 }
}

fn Entry.changes(self, after: Entry?, ranges: Ranges) -> List<Change> {
  of_id = if @id is some(id) { ranges.changes(@role(), id) } else { [] }
  kept = after else return of_id
  if kept.bits == @bits { return of_id }
  (from, to) = (@permissions(), kept.permissions())
  of_id + [if @tag == 16 { :mask_recomputed(from, to) } else { :limited_to_old_mask(from, to) }]
}

fn Entry.text(self, prefix: Str) -> Text {
  letters = ["---", "--x", "-w-", "-wx", "r--", "r-x", "rw-", "rwx"]
  word = match @tag {
    1 | 2 => "user"
    4 | 8 => "group"
    16 => "mask"
    else => "other"
  }

  "{prefix}{word}:{@id.map(id => "{id}") else ""}:{letters[@bits]}\n"
}

// What each entry becomes, with none for one that's dropped.
fn shifted(entries: [Entry], ranges: Ranges) -> List<Entry?> {
  var after = entries.map(entry => {
    id = entry.id else return some(entry)
    if ranges.retires(entry.role(), id) { return none }
    ranges.image(entry.role(), id).map(new => Entry { ..entry, id: new })
  })

  if not after.has(none) { return after }
  old_mask = entries.first_where(entry => entry.tag == 16)?.bits else panic("it names someone")
  var union = 0
  for edit kept in after {
    edit entry = kept else continue
    if entry.tag is 2 | 4 | 8 {
      entry.bits &= old_mask
      union |= entry.bits
    }

    if entry.tag == 16 { entry.bits = union }
  }

  after
}

fn four_bytes(number: Int) -> List<u8> { List.filled_by(4, at => u8((number >> (8 * at)) % 256)) }

fn packed(entries: [Entry], is_default: Bool) -> Text {
  var value = four_bytes(2)
  for entry in entries {
    value.extend([u8(entry.tag), 0, u8(entry.bits), 0])
    value.extend(four_bytes(entry.id else 0xffff_ffff))
  }

  "system.posix_acl_{if is_default { "default" } else { "access" }}=0s{codec.base64(value)}\n"
}

pub data AccessList {
  users: List<(Someone, Bits)>,
  groups: List<(Someone, Bits)>,
  owner: Bits,
  group: Bits,
  mask: Bits,
  other: Bits,
}

fn AccessList.entries(self, ranges: Ranges) -> List<Entry> {
  [Entry { tag: 1, id: none, bits: @owner }]
    + @users.map(((who, bits)) => Entry { tag: 2, id: who.id(ranges.users), bits })
    + [Entry { tag: 4, id: none, bits: @group }]
    + @groups.map(((who, bits)) => Entry { tag: 8, id: who.id(ranges.groups), bits })
    + [Entry { tag: 16, id: none, bits: @mask }, Entry { tag: 32, id: none, bits: @other }]
}

fn AccessList.refusals(self, ranges: Ranges, is_default: Bool) -> List<Reason> {
  kept = shifted(@entries(ranges), ranges).filter_map(kept => kept)
  mask = kept[kept.size - 2].bits
  modes: List<Int> = if is_default { [1, 2, 3, 4, 5, 6, 7] } else { [7] }
  is_opened = modes.any(mode => (@mask & mode) != 0 and (mask & mode) == 0 and (@other & mode) != 0)
  if is_opened and kept.any(entry => entry.id is not none) {
    [:drop_would_grant_access]
  } else {
    []
  }
}

fn AccessList.has_unmapped(self, ranges: Ranges) -> Bool {
  @entries(ranges).any(entry => entry.changes(none, ranges) is [:dropped(_, _)])
}

fn AccessList.gain(self, entry: Entry, change: Change, ranges: Ranges, is_default: Bool) -> Gain? {
  var offered = @other
  if change is :retired(user) and ranges.image(:named_user, user) is not none {
    offered |= @group & @mask
    for (who, bits) in @groups {
      if ranges.image(:named_group, who.id(ranges.groups)) is not none { offered |= bits & @mask }
    }
  } else if change is not :dropped(:named_group, _) {
    return none
  }

  bits = offered - (offered & entry.bits & @mask)
  if bits == 0 or @mask == 0 { return none }
  Gain {
    permissions: Entry { ..entry, bits }.permissions(),
    scope: if is_default { :default } else { :access },
  }
}

// As getfacl prints it.
pub fn AccessList.lines(self, prefix: Str, ranges: Ranges) -> List<Line> {
  before = @entries(ranges)
  after = shifted(before, ranges)
  List.filled_by(before.size, at => Line {
    before: before[at].text(prefix),
    after: after[at]?.text(prefix) else "",
    changes: before[at].changes(after[at], ranges),
    gains: before[at].changes(after[at], ranges)
      .map(change => @gain(before[at], change, ranges, is_default: prefix != "")),
    refusals: if at == 0 { @refusals(ranges, is_default: prefix != "") } else { [] },
    list_has_unmapped: at == 0 and @has_unmapped(ranges),
  })
}

// As getfattr prints it.
pub fn AccessList.packed_line(self, ranges: Ranges, is_default: Bool = false) -> Line {
  Line {
    before: packed(@entries(ranges), is_default),
    after: packed(shifted(@entries(ranges), ranges).filter_map(kept => kept), is_default),
    changes: @lines("", ranges).flat_map(line => line.changes),
    gains: @lines(if is_default { "default:" } else { "" }, ranges).flat_map(line => line.gains),
    refusals: @refusals(ranges, is_default),
    list_has_unmapped: @has_unmapped(ranges),
  }
}

// `has_list` says whether its record has the attribute that it copies.
pub fn xfs_copy_line(is_default: Bool, value: Str?, has_list: Bool) -> Line {
  name = if is_default { "trusted.SGI_ACL_DEFAULT" } else { "trusted.SGI_ACL_FILE" }
  before = if value is some(text) { "{name}={text.replace("\n", "")}\n" } else { "{name}\n" }
  if before.cut('\r').1 is some(rest) and not rest.is_blank() {
    return refused(before, :unknown_line)
  }

  if not has_list { return refused(before, :unsupported_attribute) }
  Line { before, after: "", changes: [:left_out_xfs_copy] }
}

// An old-style one has no root.
pub data Capability { is_effective: Bool, sets: [u8; 16], root: Someone? }

fn Capability.text(self, root: Int?) -> Text {
  flags = if @is_effective { "010000" } else { "000000" }
  sets = codec.hex(@sets)
  value = if root is some(id) { "03{sets}{codec.hex(four_bytes(id))}" } else { "02{sets}" }
  "security.capability=0x{flags}{value}\n"
}

pub fn Capability.line(self, ranges: Ranges) -> Line {
  root = @root?.id(ranges.users)
  before = @text(root)
  changes = ranges.changes(:capability_root, root else 0)
  new = ranges.image(:capability_root, root else 0) else return Line { before, after: "", changes }
  Line {
    before,
    after: @text(new),
    changes: if @root is none { [:upgraded(new)] } else { changes },
  }
}
