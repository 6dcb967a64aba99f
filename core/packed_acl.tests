import ./helpers { from_hex }
import ./syntax

test "a list reads back as it was written" (first: Entry, rest: List<Entry>) {
  entries = [first] + rest
  expect decode(encode(entries)) == entries
}

test "a value that Linux gave out is read, and written the same" {
  value = from_hex(
    "02000000 01000600ffffffff 02000700e8030000 04000400ffffffff 10000500ffffffff 20000000ffffffff"
  )
  entries = decode(value) else panic("the value is well formed")
  expect entries.map(entry => syntax.entry_text(entry))
    == ["user::rw-", "user:1000:rwx", "group::r--", "mask::r-x", "other::---"]

  expect encode(entries) == value
}

test "a value with the wrong size, version, tag, permissions or ID is malformed" {
  hex = each(
    "0200",
    "02000000",
    "02000000 01000600ffffff",
    "01000000 01000600ffffffff",
    "02000000 40000600ffffffff",
    "02000000 01000800ffffffff",
    "02000000 02000600ffffffff",
  )

  expect decode(from_hex(hex)) is none
}
