// Shifts exports, and hands them as they stand to the tools that restore them.
import system { FakeDisk }
import ./support/readers { SetAccess, SetAttribute, setfacl, setfattr }
import ./support/runs { run }
import ./support/samples { ping, ping_with_root }

with Fs, Disk, FileInfo, FileControl = FakeDisk.new()

test "setfattr restores a shifted capability, and nothing else" {
  Fs.write_file("rootfs.attr", ping)
  expect run().lines() == ["rootfs.attr:2: upgraded the capability, with root 100000"]
  expect setfattr(Fs.files["rootfs.attr"]) == ping_with_root("a0860100")
}

test "setfacl restores a shifted list, and is given no other name" {
  Fs.write_file(
    "a.acl",
    "# file: srv\n# owner: 0\n# group: 50\nuser::rwx\ngroup::r-x\nother::---\n\n",
  )
  expect run().lines()
    == ["a.acl:2: shifted owner 0 to 100000", "a.acl:3: shifted owning group 50 to 100050"]

  expect setfacl(Fs.files["a.acl"], tree: ["srv"]) == [
    SetAccess {
      file: "srv",
      settings: ["# owner: 100000", "# group: 100050", "user::rwx", "group::r-x", "other::---"],
    },
  ]
}

const unmapped =
  "# file: a\nsecurity.capability=0x010000030020000000000000000000000000000070110100\n"

test "setfattr restores what's left after a drop" {
  Fs.write_file("a.attr", "{unmapped}\n# file: b\nuser.note=\"hi\"\n")
  expect run().lines() == ["a.attr:2: dropped: capability root 70000 has no mapping"]
  expect setfattr(Fs.files["a.attr"])
    == [SetAttribute { file: "b", name: "user.note", value: `"hi"` }]
}

test "setfattr accepts an export whose only attribute was dropped" {
  Fs.write_file("a.attr", unmapped)
  _ = run()
  expect setfattr(Fs.files["a.attr"]) is some([])
}

test "an export may begin with a blank line, and lack its last line ending" {
  Fs.write_file("rootfs.attr", "\n{ping.trim_end()}")
  expect run().lines() == ["rootfs.attr:3: upgraded the capability, with root 100000"]

  expect setfattr(Fs.files["rootfs.attr"]) == ping_with_root("a0860100")
}
