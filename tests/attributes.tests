// Checks which attributes of an export are shifted, and that the others are kept.
import idshift { LineChange, Refusal }
import system { FakeDisk }
import /core/helpers { change_lines, lenient, path_of, strictly }
import ./support/runs { run, saved }

with Fs, Disk, FileInfo, FileControl = FakeDisk.new()

test "capabilities are upgraded or shifted in their own encoding, and other attributes are kept" {
  out = lenient("""
    # file: bin/ping
    security.capability=0sAQAAAgAgAAAAAAAAAAAAAAAAAAA=
    user.note="owner: 7"

    # file: bin/nested
    security.capability=0x010000030020000000000000000000000000000007000000
    """)

  expect out.refusals == []
  expect out.contents.utf8() == """
    # file: bin/ping
    security.capability=0sAQAAAwAgAAAAAAAAAAAAAAAAAACghgEA
    user.note="owner: 7"

    # file: bin/nested
    security.capability=0x0100000300200000000000000000000000000000a7860100
    """

  expect change_lines(out)
    == ["2: upgraded the capability, with root 100000", "6: shifted capability root 7 to 100007"]
}

test "a capability's encoding may be marked in capitals, and btrfs's attributes are kept" {
  (value, upgraded) = each(
    ("0X01000001AB20000000000000", "0x01000003ab200000000000000000000000000000a0860100"),
    ("0SAQAAAgAgAAAAAAAAAAAAAAAAAAA=", "0sAQAAAwAgAAAAAAAAAAAAAAAAAACghgEA"),
  )

  start = "# file: p\nbtrfs.compression=\"zstd\"\nsecurity.capability="
  Fs.write_file("a.attr", "{start}{value}\n")
  expect run().lines() == ["a.attr:3: upgraded the capability, with root 100000"]
  expect saved("a.attr") == "{start}{upgraded}\n"
}

test "other programs' attributes are kept as they are, even if they hold IDs" {
  name =
    each("security.nfs4_acl", "security.NTACL", "user.containers.override_stat", "security.evm")
  text = "# file: a\n{name}={each("0x00000007", `"7:7:0755"`)}\n"
  out = strictly(text)
  expect out.contents.utf8() == text and out.changes == [] and out.refusals == []
}

test "a capability whose root has no mapping is dropped, or refused by a strict run" {
  text = "# file: a\nsecurity.capability=0x0100000300200000000000000000000000000000d0070000\n"
  out = lenient(text)
  expect out.contents.utf8() == "# file: a\n" and out.refusals == []
  expect out.changes
    == [LineChange { line: 2, change: :dropped(:capability_root, 2000), path: path_of("a") }]

  expect strictly(text).refusals
    == [Refusal { line: 2, reason: :unmapped(:capability_root, 2000), path: path_of("a") }]
}

test "an access list that getfattr exported is shifted like any other" {
  name = each("system.posix_acl_access", "system.posix_acl_default")
  before = "01000600ffffffff 02000400e8030000 04000400ffffffff 08000700e8030000 10000700ffffffff"
  after = "01000600ffffffff 02000400888a0100 04000400ffffffff 10000400ffffffff"
  out = lenient("{name}=0x02000000 {before} 20000000ffffffff\n".replace(" ", ""))
  expect out.contents.utf8() == "{name}=0x02000000 {after} 20000000ffffffff\n".replace(" ", "")
  expect change_lines(out) == [
    "1: shifted named user 1000 to 101000",
    "1: dropped: named group 1000 has no mapping",
    "1: recomputed the mask from rwx to r--",
  ]
}

test "a malformed value is refused" {
  name = each("security.capability", "system.posix_acl_access")
  expect lenient("{name}=0x01000002").refusals == [Refusal { line: 1, reason: :bad_value }]
}
