// Reads single lines of what `getfattr -d` prints, which have the form NAME=VALUE.
part proofs/attributes

import codec
import ./acl { Scope }
import ./lines

pub type Kind = capability | access_list(Scope)
pub type Encoding = hex | base64
pub type Problem = bad_value(Kind) | unsupported

// An attribute whose IDs are shifted. `field` is its value as the line spells it.
pub data Attribute { kind: Kind, encoding: Encoding, value: List<u8>, field: [u8] }

const namespaces: List<Text> = ["user.", "trusted.", "security.", "system.", "btrfs."]

pub fn is_attribute(text: [u8]) -> Bool {
  claim result == has_namespace(text)

  namespaces.any(namespace => text.starts_with(namespace))
}

// Returns none for an attribute that's kept as it is, such as an SELinux label. It may have IDs
// inside it, as security.nfs4_acl does.
pub fn parse(line: [u8]) -> Attribute? fails Problem {
  claim if succeeds {
    (result is none) == (kind_of(line) is none) and not is_from_xfs(line)
  }

  claim if succeeds and result is some(found) {
    says(line, found.kind, found.value) and field_of(line) == found.field
  }

  (head, value) = line.cut('=')
  name = head.trim()
  kind = kind_named(name) else {
    if is_unsupported(name) { fail :unsupported }
    return none
  }

  decode(kind, value?.trim() else fail :bad_value(kind))
}

fn kind_named(name: [u8]) -> Kind? {
  match name {
    "security.capability" => :capability
    "system.posix_acl_access" => :access_list(:access)
    "system.posix_acl_default" => :access_list(:default)
    else => none
  }
}

// XFS shows root each list a second time, in a form of its own. Returns which list this line is
// such a copy of.
pub fn copied_list(line: [u8]) -> Scope? {
  claim every scope: Scope { (result == scope) == is_copy_of(line, scope) }

  match line.cut('=').0.trim() {
    "trusted.SGI_ACL_FILE" => :access
    "trusted.SGI_ACL_DEFAULT" => :default
    else => none
  }
}

// To pass one of these through would restore the source host's IDs. They're the access lists of
// NFS, CIFS and XFS, and names with an escape, which could spell any other name.
fn is_unsupported(name: [u8]) -> Bool {
  name.starts_with("system.")
    or name.starts_with("trusted.SGI_ACL_")
    or (name.has('\\')
      and (name.starts_with("security.") or spells_prefix(name, "trusted.SGI_ACL_")))
}

// Whether the name begins with `prefix`, any byte of which may be written as an octal escape.
fn spells_prefix(name: [u8], prefix: [u8]) -> Bool {
  var rest = name
  for byte in prefix {
    escape = "\\{Int(byte).to_radix(8, 3)}"
    rest = rest.strip_prefix([byte]) else rest.strip_prefix(escape) else return false
  }

  true
}

// The third encoding, quoted text, is refused because getfattr leaves a final zero byte out of it.
fn decode(kind: Kind, field: [u8]) -> Attribute fails Problem {
  claim succeeds == (decoded(field) is not none)
  claim if succeeds {
    result.kind == kind and result.field == field and decoded(field) == result.value
  }

  (encoding, value) = match field {
    ['0', 'x' | 'X', ..] => (Encoding.hex, codec.from_hex(field[2..]))
    ['0', 's' | 'S', ..] => (Encoding.base64, codec.from_base64(field[2..]))
    else => fail :bad_value(kind)
  }

  Attribute { kind, encoding, value: value else fail :bad_value(kind), field }
}

pub fn Encoding.encode(self, value: [u8]) -> Text {
  claim decoded(result) == value
  claim not result.bytes.any(byte => byte.is_space())

  match self {
    :hex => "0x{codec.hex(value)}"
    :base64 => "0s{codec.base64(value)}"
  }
}

// The claims above are written in these terms, which share no code with `parse` or `encode`.

pub spec fn says(line: [u8], kind: Kind, value: [u8]) -> Bool {
  kind_of(line) == kind and decoded(field_of(line)) == some(value)
}

pub spec fn has_namespace(text: [u8]) -> Bool {
  text.starts_with("user.")
    or text.starts_with("trusted.")
    or text.starts_with("security.")
    or text.starts_with("system.")
    or text.starts_with("btrfs.")
}

pub spec fn kind_of(line: [u8]) -> Kind? {
  name = line.cut('=').0.trim()
  if name == "security.capability" { return :capability }
  if name == "system.posix_acl_access" { return :access_list(:access) }
  if name == "system.posix_acl_default" { return :access_list(:default) }
  none
}

pub spec fn is_from_xfs(line: [u8]) -> Bool {
  line.cut('=').0.trim().starts_with("trusted.SGI_ACL_")
}

pub spec fn is_copy_of(line: [u8], scope: Scope) -> Bool {
  name = line.cut('=').0.trim()
  if scope == :access { name == "trusted.SGI_ACL_FILE" } else { name == "trusted.SGI_ACL_DEFAULT" }
}

pub spec fn field_of(line: [u8]) -> [u8] { (line.cut('=').1 else []).trim() }

pub spec fn decoded(field: [u8]) -> [u8]? {
  if field.starts_with("0x") or field.starts_with("0X") { return codec.hex_decoded(field[2..]) }
  if field.starts_with("0s") or field.starts_with("0S") {
    return codec.base64_decoded_across_lines(field[2..])
  }

  none
}
