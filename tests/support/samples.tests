// Exports that the tests of several subjects use.
import system { FakeDisk }
import ./readers { SetAttribute }

pub const etc_list =
  "# file: a\n# owner: 7\nuser::rw-\nuser:5000:rw-\ngroup::r--\nmask::rw-\nother::---\n"

pub const shifted_etc_list =
  "# file: a\n# owner: 100007\nuser::rw-\ngroup::r--\nmask::r--\nother::---\n"

pub const capability = "# file: b\nsecurity.capability=0sAQAAAgAgAAAAAAAAAAAAAAAAAAA=\n"
pub const shifted_capability = "# file: b\nsecurity.capability=0sAQAAAwAgAAAAAAAAAAAAAAAAAACghgEA\n"

// One export of each kind, and an empty one.
pub fn disk_with_exports() -> FakeDisk {
  var disk = FakeDisk.new()
  disk.write_file("bin/b.attr", capability)
  disk.write_file("empty", "")
  disk.write_file("etc.acl", etc_list)
  disk
}

// Only their own entries keep user 1001 and group 70000 from reading this file.
pub const pay = """
  # file: srv/pay
  # owner: 0
  # group: 50
  user::rw-
  user:1001:---
  group::r--
  group:70000:---
  mask::r--
  other::r--


  """

// Neither user 70000 nor group 70001 is in the usual mapping.
pub const two_unmapped = """
  # file: rootfs/srv/pay
  # owner: 0
  # group: 0
  user::rw-
  user:70000:rw-
  group::r--
  group:70001:---
  mask::rw-
  other::r--


  """

// Only user 1001 needs the `w` in the mask.
pub const doc = """
  # file: srv/doc
  # owner: 0
  # group: 50
  user::rw-
  user:1001:rw-
  user:1002:r--
  group::r--
  mask::rw-
  other::---


  """

const old_capability = "security.capability=0x0100000200200000000000000000000000000000"

pub const ping = "# file: rootfs/usr/bin/ping\n{old_capability}\n"

// What setfattr should set once `ping` is shifted. `root` is in little-endian hex.
pub fn ping_with_root(root: Str) -> List<SetAttribute> {
  value = "0x0100000300200000000000000000000000000000{root}"
  [SetAttribute { file: "rootfs/usr/bin/ping", name: "security.capability", value }]
}

pub const whole_record = "# file: a\n# owner: 0\n# group: 0\nuser::rw-\ngroup::r--\nother::r--\n"

pub type Sort = blank | file | ownership | listed | other

// What a line counts as doesn't depend on whether its value is refused.
pub const sample_lines: List<(Sort, Str)> = [
  (:blank, " \r"),
  (:file, "# file: a"),
  (:ownership, "# owner: 7"),
  (:ownership, "#group:"),
  (:listed, "default:user::rw-"),
  (:listed, "user:alice:rw-"),
  (:listed, "user.note=1"),
  (:listed, "system.nfs4_acl=0x00"),
  (:other, "# flags: s--"),
  (:other, "user::r"),
]

// What follows the first line, when a lenient run of `two_unmapped` is summed up.
pub const two_unmapped_summary: List<Text> = [
  "changes: 5, drops: 2, refusals: 0",
  "no mapping for user 70000: 1 file, first rootfs/srv/pay",
  "no mapping for group 70001: 1 file, first rootfs/srv/pay",
  "rootfs/srv/pay: members of group 70001 may gain r--",
]
