// Shifts small exports, and hands them as they stand to the tools that restore them.
import grants { fake_folder }
import idshift { Mapping, Range, Report }
import system { FakeDisk }
import ./readers { SetAttribute, setfattr }

with Fs, Disk, FileInfo, FileControl = FakeDisk.new()

const old_capability = "security.capability=0x0100000200200000000000000000000000000000"
const ping = "# file: rootfs/usr/bin/ping\n{old_capability}\n"

fn shift_up_by(step: Int) -> Report {
  ids = [Range { source: 0, target: step, count: 65_536 }]
  idshift.shift(fake_folder(), Mapping(ids, ids))
}

// `root` is in little-endian hex.
fn expect_ping_restores(export_name: Str, root: Str) {
  value = "0x0100000300200000000000000000000000000000{root}"
  expect setfattr(Fs.files[export_name])
    == [SetAttribute { file: "rootfs/usr/bin/ping", name: "security.capability", value }]
}

test "setfattr restores a shifted capability, and nothing else" {
  Fs.write_file("rootfs.attr", ping)
  expect shift_up_by(100_000).lines()
    == ["rootfs.attr:2: upgraded the capability, with root 100000"]
  expect_ping_restores("rootfs.attr", root: "a0860100")
}
