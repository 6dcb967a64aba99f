// Reads and writes the value of a system.posix_acl_access or system.posix_acl_default attribute.
// It's a version, and then a tag, permissions and an ID for each entry, all little-endian.
import ./acl { Entry, Permissions, Tag }
import ./id_map { Id }

const version: u32 = 2
const no_id: u32 = 0xffff_ffff
const header_size = 4
const entry_size = 8

// Returns none if the value is malformed or has no entries.
pub fn decode(value: [u8]) -> List<Entry>? {
  claim if result is some(entries) { not entries.is_empty() }

  if try value.le32(0) != version { return none }
  var entries = List<Entry>()
  for packed in value[header_size..].chunks(entry_size) { entries.push(try decode_entry(packed)) }
  if entries.is_empty() { none } else { entries }
}

fn decode_entry(packed: [u8]) -> Entry? {
  bits = try packed.le16(2)
  id = try packed.le32(4)
  tag: Tag = match try packed.le16(0) {
    0x01 => :owner
    0x02 => :named(:user, try Id.of(id))
    0x04 => :owning_group
    0x08 => :named(:group, try Id.of(id))
    0x10 => :mask
    0x20 => :other
    else => return none
  }

  if bits > 7 { return none }
  permissions = Permissions {
    can_read: (bits & 4) != 0,
    can_write: (bits & 2) != 0,
    can_execute: (bits & 1) != 0,
  }

  Entry { tag, permissions }
}

pub fn encode(entries: [Entry]) -> List<u8> {
  var value = List<u8>()
  value.put_le32(version)
  for entry in entries {
    value.put_le16(tag_code(entry.tag))
    value.put_le16(permission_bits(entry.permissions))
    value.put_le32(if entry.tag is :named(_, id) { u32(id) } else { no_id })
  }

  value
}

table tag_code(tag: Tag) -> u16 {
  :owner            => 0x01
  :named(:user, _)  => 0x02
  :owning_group     => 0x04
  :named(:group, _) => 0x08
  :mask             => 0x10
  :other            => 0x20
}

fn permission_bits(permissions: Permissions) -> u16 {
  var bits: u16 = 0
  if permissions.can_read { bits |= 4 }
  if permissions.can_write { bits |= 2 }
  if permissions.can_execute { bits |= 1 }
  bits
}
