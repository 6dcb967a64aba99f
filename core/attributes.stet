// Reads single lines of what `getfattr -d` prints, which have the form NAME=VALUE.
import codec
import ./findings { Reason }

pub type Kind = capability | access_list
pub type Encoding = hex | base64

// An attribute that holds IDs. `field` is its value as the line spells it.
pub data Attribute { kind: Kind, encoding: Encoding, value: List<u8>, field: [u8] }

const namespaces: List<Text> = ["user.", "trusted.", "security.", "system.", "btrfs."]

pub fn is_attribute(text: [u8]) -> Bool { namespaces.any(namespace => text.starts_with(namespace)) }

// Returns none for an attribute that holds no IDs, such as an SELinux label.
pub fn parse(text: [u8]) -> Attribute? fails Reason {
  (name, value) = text.cut('=')
  kind: Kind = match name.trim_end() {
    "security.capability" => :capability
    "system.posix_acl_access" | "system.posix_acl_default" => :access_list
    else => if may_hold_ids(name) { fail :unsupported_attribute } else { return none }
  }

  decode(kind, value?.trim() else fail :bad_value)
}

// To pass one of these through would restore the source host's IDs. They're the access lists of
// NFS, CIFS and XFS, and names with an escape, which could spell any other name.
fn may_hold_ids(name: [u8]) -> Bool {
  name.starts_with("system.")
    or name.starts_with("trusted.SGI_ACL_")
    or (name.starts_with("security.") and name.has('\\'))
}

// The third encoding, quoted text, is refused because getfattr leaves a final zero byte out of it.
fn decode(kind: Kind, field: [u8]) -> Attribute fails Reason {
  (encoding, value) = match field {
    ['0', 'x' | 'X', ..] => (Encoding.hex, codec.from_hex(field[2..]))
    ['0', 's' | 'S', ..] => (Encoding.base64, codec.from_base64(field[2..]))
    else => fail :bad_value
  }

  Attribute { kind, encoding, value: value else fail :bad_value, field }
}

pub fn Encoding.encode(self, value: [u8]) -> Text {
  match self {
    :hex => "0x{codec.hex(value)}"
    :base64 => "0s{codec.base64(value)}"
  }
}
