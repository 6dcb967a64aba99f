test "a value reads back as it was written" (value: List<u8>, encoding: Encoding) {
  field = encoding.encode(value)
  expect parse("security.capability={field}")
    == Attribute { kind: :capability, encoding, value, field }
}

test "an attribute that's neither shifted nor refused is passed over" {
  line =
    each(`user.note="a=b # user:7:rwx"`, "user.empty", "security.selinux=0x00", `user.a\075b="c"`)
  expect is_attribute(line) and parse(line) is none
}

test "an attribute whose IDs can't be shifted is refused" {
  name = each(
    "system.nfs4_acl",
    "trusted.SGI_ACL_FILE",
    "trusted.SGI_ACL_DEFAULT",
    `security.cap\141bility`,
  )
  expect parse("{name}=0x00") fails :unsupported
}

test "a value has to be in hex or base64" {
  expect parse(
    "security.capability{each("", "=", "=0x1", "=0xzz", "=0s!", `="\001"`)}"
  ) fails :bad_value(:capability)
}

test "what getcap prints isn't mistaken for an attribute" {
  expect not is_attribute("ping.bin cap_net_raw=ep")
}

// Writes the bytes that are picked as setfattr's escapes. The namespace is left plain, since a line
// isn't an attribute without it.
fn trusted_name(name: Str, picked: [Size]) -> Text {
  var spelled = "trusted."
  for at, byte in name.bytes {
    is_picked = picked.any(each => each % name.size == at)
    spelled.add(if is_picked { "\\{Int(byte).to_radix(8, 3)}" } else { "{Char(byte)}" })
  }

  spelled
}

test "escapes neither hide one of XFS's names, nor make another name into one" (
  picked: List<Size>,
) {
  xfs = trusted_name(each("SGI_ACL_FILE", "SGI_ACL_DEFAULT", "SGI_ACL_"), picked)
  expect parse("{xfs}=0x00") fails :unsupported

  for other in ["SGI_ACL", "SGI_CAP_FILE", "xSGI_ACL_FILE", "overlay.opaque", `SGI\`, `SGI\13`] {
    expect parse("{trusted_name(other, picked)}=0x00") is none
  }
}
