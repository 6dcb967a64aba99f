// Shifts small exports, once or again, and hands them as they stand to the tools that restore them.
import idshift { FileReport, Mapping, Range, Refusal }
import system { FakeDisk }
import ./support/readers { SetAccess, SetAttribute, setfacl, setfattr }
import ./support/runs { halted, run, up_by }

with Fs, Disk, FileInfo, FileControl = FakeDisk.new()

const old_capability = "security.capability=0x0100000200200000000000000000000000000000"
const ping = "# file: rootfs/usr/bin/ping\n{old_capability}\n"

// `root` is in little-endian hex.
fn expect_ping_restores(export_name: Str, root: Str) {
  value = "0x0100000300200000000000000000000000000000{root}"
  expect setfattr(Fs.files[export_name])
    == [SetAttribute { file: "rootfs/usr/bin/ping", name: "security.capability", value }]
}

test "setfattr restores a shifted capability, and nothing else" {
  Fs.write_file("rootfs.attr", ping)
  expect run().lines() == ["rootfs.attr:2: upgraded the capability, with root 100000"]
  expect_ping_restores("rootfs.attr", root: "a0860100")
}

test "setfacl restores a shifted list, and is given no other name" {
  Fs.write_file(
    "a.acl",
    "# file: srv\n# owner: 0\n# group: 50\nuser::rwx\ngroup::r-x\nother::---\n\n",
  )
  expect run().lines()
    == ["a.acl:2: shifted owner 0 to 100000", "a.acl:3: shifted owning group 50 to 100050"]

  expect setfacl(Fs.files["a.acl"], tree: ["srv"]) == [
    SetAccess {
      file: "srv",
      settings: ["# owner: 100000", "# group: 100050", "user::rwx", "group::r-x", "other::---"],
    },
  ]
}

const unmapped =
  "# file: a\nsecurity.capability=0x010000030020000000000000000000000000000070110100\n"

test "setfattr restores what's left after a drop" {
  Fs.write_file("a.attr", "{unmapped}\n# file: b\nuser.note=\"hi\"\n")
  expect run().lines() == ["a.attr:2: dropped: capability root 70000 has no mapping"]
  expect setfattr(Fs.files["a.attr"])
    == [SetAttribute { file: "b", name: "user.note", value: `"hi"` }]
}

test "setfattr accepts an export whose only attribute was dropped" {
  Fs.write_file("a.attr", unmapped)
  _ = run()
  expect setfattr(Fs.files["a.attr"]) is some([])
}

test "an export may begin with a blank line, and lack its last line ending" {
  Fs.write_file("rootfs.attr", "\n{ping.trim_end()}")
  expect run().lines() == ["rootfs.attr:3: upgraded the capability, with root 100000"]

  expect_ping_restores("rootfs.attr", root: "a0860100")
}

// Root 1000 is a source too, so a second shift would succeed, and make it 2000.
fn ping_shifted_by_1000() -> List<u8> {
  Fs.write_file("rootfs.attr", ping)
  expect run(up_by(1000)).lines() == ["rootfs.attr:2: upgraded the capability, with root 1000"]
  expect_ping_restores("rootfs.attr", root: "e8030000")
  Fs.files["rootfs.attr"]
}

fn expect_already_shifted(mapping: Mapping) {
  before = copy Fs.files
  report = run(mapping)
  expect report.lines() == [] and report.files.map(file => file.status) == [:already_shifted]
  expect Fs.files == before
}

fn expect_shifted_before(mapping: Mapping, line: Int) {
  refusals = [Refusal { line, reason: :shifted_before }]
  expect halted(mapping).files == [FileReport { name: "rootfs.attr", status: :halted, refusals }]
}

test "a second run changes nothing, even if the export was renamed" {
  shifted = ping_shifted_by_1000()
  Fs.files.clear()
  Fs.write_file(each("rootfs.attr", "renamed.acl"), shifted)
  expect_already_shifted(up_by(1000))
}

test "an attribute export that another mapping shifted is refused" {
  _ = ping_shifted_by_1000()
  expect_shifted_before(up_by(999), line: 1)
}

test "an attribute export that has been added to, at either end, is refused" {
  shifted = ping_shifted_by_1000()
  Fs.write_file("rootfs.attr", concat([shifted, "\n", ping]))
  expect_shifted_before(up_by(1000), line: 1)
  Fs.write_file("rootfs.attr", concat([ping, "\n", shifted]))
  expect_shifted_before(up_by(1000), line: 4)
}

test "a fresh export over a shifted one is shifted" {
  first = ping_shifted_by_1000()
  expect ping_shifted_by_1000() == first
}

test "an attribute export is shifted again once its first line is deleted" {
  shifted = ping_shifted_by_1000()
  Fs.write_file("rootfs.attr", shifted.cut('\n').1 else panic("it has a stamp"))
  expect run(up_by(1000)).lines() == ["rootfs.attr:3: shifted capability root 1000 to 2000"]
  expect_ping_restores("rootfs.attr", root: "d0070000")
}

test "an owner that an earlier version stamped isn't shifted again" {
  Fs.write_file("a", "# shifted by idshift 0d82f2e8edaf6c8e6867f0145d25c20b\n# owner: 1007\n")
  expect_already_shifted(Mapping([Range { source: 0, target: 1000, count: 4000 }], []))
}

// Stamps outlive a run, so these are the very bytes that each version saves.
test "a capability isn't shifted again, whichever version stamped it" {
  digest = "7a66196bef95757cb7d9ce364b06792c"
  stamp =
    each("# shifted by idshift {digest}\n", "# file: /dev/null/shifted by idshift {digest}\n\n")
  capability = "security.capability=0x0100000300200000000000000000000000000000e8030000"
  Fs.write_file("rootfs.attr", "{stamp}# file: rootfs/usr/bin/ping\n{capability}\n")
  expect_already_shifted(up_by(1000))
  expect_shifted_before(up_by(999), line: 1)
}
