// Reads and writes the value of a system.posix_acl_access or system.posix_acl_default attribute.
// It's a version, and then a tag, permissions and an ID for each entry, all little-endian.
import ./acl { Entry, Permissions, Tag }
import ./id_map { Id }

const version: u32 = 2
const no_id: u32 = 0xffff_ffff
const header_size = 4
const entry_size = 8

// Returns none if the value is malformed or has no entries.
pub fn decode(value: [u8]) -> List<Entry>? {
  claim if result is some(entries) { not entries.is_empty() and spells(value, entries) }
  claim every written: List<Entry> {
    if not written.is_empty() and spells(value, written) { result == written }
  }

  if try value.le32(0) != version { return none }
  var entries = List<Entry>()
  for packed in value[header_size..].chunks(entry_size) {
    invariant 4 + 8 * entries.size <= value.size
    invariant _rest.remaining() == value[4 + 8 * entries.size..].chunks(8).remaining()

    entries.push(try decode_entry(packed))
  }

  if entries.is_empty() { none } else { entries }
}

fn decode_entry(packed: [u8]) -> Entry? {
  claim if packed.size <= 8 and result is some(entry) { spells_entry(packed, entry) }
  claim every entry: Entry {
    if spells_entry(packed, entry) { result == entry }
  }

  bits = try packed.le16(2)
  id = try packed.le32(4)
  tag: Tag = match try packed.le16(0) {
    0x01 => :owner
    0x02 => :named(:user, try Id.of(id))
    0x04 => :owning_group
    0x08 => :named(:group, try Id.of(id))
    0x10 => :mask
    0x20 => :other
    else => return none
  }

  if bits > 7 { return none }
  permissions = Permissions {
    can_read: (bits & 4) != 0,
    can_write: (bits & 2) != 0,
    can_execute: (bits & 1) != 0,
  }

  Entry { tag, permissions }
}

pub fn encode(entries: [Entry]) -> List<u8> {
  claim spells(result, entries)

  var value = List<u8>()
  value.put_le32(version)
  for entry in entries {
    value.put_le16(tag_code(entry.tag))
    value.put_le16(permission_bits(entry.permissions))
    value.put_le32(if entry.tag is :named(_, id) { u32(id) } else { no_id })
  }

  value
}

table tag_code(tag: Tag) -> u16 {
  :owner            => 0x01
  :named(:user, _)  => 0x02
  :owning_group     => 0x04
  :named(:group, _) => 0x08
  :mask             => 0x10
  :other            => 0x20
}

fn permission_bits(permissions: Permissions) -> u16 {
  var bits: u16 = 0
  if permissions.can_read { bits |= 4 }
  if permissions.can_write { bits |= 2 }
  if permissions.can_execute { bits |= 1 }
  bits
}

pub proof fn a_list_reads_back(entries: [Entry]) {
  claim if not entries.is_empty() { decode(encode(entries)) == entries }
}

// The claims above are written in these terms, which share no code with `decode` or `encode`.

// Whether Linux would read these entries from the value.
pub spec fn spells(value: [u8], entries: [Entry]) -> Bool {
  value.size == 4 + 8 * entries.size
    and value.le32(0) == 2
    and every i, entry in entries { spells_entry(value[4 + 8 * i..12 + 8 * i], entry) }
}

spec fn spells_entry(packed: [u8], entry: Entry) -> Bool {
  code = match entry.tag {
    :owner => 1
    :named(kind, _) => if kind == :user { 2 } else { 8 }
    :owning_group => 4
    :mask => 16
    :other => 32
  }

  bits = (if entry.permissions.can_read { 4 } else { 0 })
    + (if entry.permissions.can_write { 2 } else { 0 })
    + (if entry.permissions.can_execute { 1 } else { 0 })

  packed.size == 8
    and packed.le16(0) is some(tag)
    and tag == code
    and packed.le16(2) is some(permissions)
    and permissions == bits
    and if entry.tag is :named(_, id) {
      packed.le32(4) is some(number) and number == id
    } else {
      true
    }
}
