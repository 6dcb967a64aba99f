// Checks, on particular exports, that a report hides no gain or loss, and points at the right cure.
import system { FakeDisk }
import ./support/runs { run, summed }
import ./support/samples { pay }

with Fs, Disk, FileInfo, FileControl = FakeDisk.new()

test "a gain can't begin as another kind of line does, even by its own colon" {
  (path, shown) = each(
    ("exports", `\x65xports`),
    ("changes", `\x63hanges`),
    ("limited to the old mask", `\x6cimited to the old mask`),
    ("exports/a", "exports/a"),
  )

  Fs.write_file("a.acl", pay.replace("srv/pay", path))
  expect summed(run())[2..] == [
    "no mapping for group 70000: 1 file, first {path}",
    "{shown}: members of group 70000 may gain r--",
  ]
}
