test "an entry reads back as it was written" (entry: Entry, scope: Scope) {
  field = entry_text(entry)
  prefix = if scope == :default { "default:" } else { "" }
  ending = each("", "\n", "\r\n", "\t#effective:r--\n")
  expect parse_line("{prefix}{field}{ending}") == :entry(EntryLine { scope, entry, field })
}

test "an entry is written as getfacl does" {
  permissions = Permissions { can_read: true, can_write: false, can_execute: true }
  expect entry_text(Entry { tag: :named(:group, 42), permissions }) == "group:42:r-x"
}

test "an owner or a group is found however its comment is spaced" {
  expect parse_line(each("# owner: 7\n", "#owner:7", " #\towner:  7 \r\n"))
    == :ownership(Ownership { kind: :user, id: 7, field: "7" })

  expect parse_line("# group: 0") == :ownership(Ownership { kind: :group, id: 0, field: "0" })
}

test "a blank line or a file's name starts a record, and other comments mean nothing" {
  expect parse_line(each("\n", " \r\n")) == :blank and Line.blank.starts_record()
  expect parse_line("# file: owner: 7\n") == :file_name and Line.file_name.starts_record()
  expect parse_line(each("# flags: -s-\n", "#")) == :comment
}

test "an ID is a plain decimal number that Linux allows" {
  id = each("alice", "-1", "+1", "010", "0x10", "4294967295", "99999999999999999999", "1 2")
  expect parse_line("# owner: {id}") == :refused(:owner_id)
  expect parse_line(each("user:{id}:rwx", "group:{id}:rwx")) == :refused(:entry_id)
}

test "any other line is refused" {
  line = each("hello", "user::rw", "user::wrx", "mask:7:rwx", "user::rwx,user:7:rwx", "A::7:rwx")
  expect parse_line(line) == :refused(:junk)
}
