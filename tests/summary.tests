// Checks a summary's counts and its IDs with no mapping, and compares all of it with a plain model.
import idshift { Report }
import system { FakeDisk }
import /core/helpers { path_of }
import ./support/plain_summary { Export, summary_lines }
import ./support/runs { as_preview, halted, preview, run, summed }
import ./support/samples { two_unmapped }

with Fs, Disk, FileInfo, FileControl = FakeDisk.new()

test "a file counts once, though both kinds of export have its list" {
  Fs.write_file("rootfs.acl", two_unmapped)
  Fs.write_file(
    "rootfs.attr",
    """
      # file: rootfs/srv/pay
      system.posix_acl_access=0x0200000001000600ffffffff020006007011010004000400ffffffff080000007111010010000600ffffffff20000400ffffffff

      # file: rootfs/bin/ping
      security.capability=0x010000030020000000000000000000000000000070110100

      """,
  )

  expect summed(preview()) == [
    "exports: 2 to rewrite, 0 unchanged, 0 already shifted, 0 halted",
    "changes: 9, drops: 5, refusals: 0",
    "no mapping for user 70000: 2 files, first rootfs/srv/pay",
    "no mapping for group 70001: 1 file, first rootfs/srv/pay",
    "rootfs/srv/pay: members of group 70001 may gain r--",
  ]
}

test "a preview that halts sums up its refusals, by rising ID" {
  list = "# group: 1200001\nuser::rw-\ngroup::r--\nother::r--\n\n"
  Fs.write_file("rootfs.acl", two_unmapped)
  Fs.write_file("empty", "")
  Fs.write_file(
    "home.acl",
    "# file: h/z\n# owner: 1200001\n{list}# file: h/my\\040a\n# owner: 80000\n{list}",
  )

  expect summed(as_preview(halted())) == [
    "exports: 0 to rewrite, 1 unchanged, 0 already shifted, 2 halted",
    "changes: 0, drops: 0, refusals: 4",
    "no mapping for user 80000: 1 file, first h/my a",
    "no mapping for user 1200001: 1 file, first h/z",
    "no mapping for group 1200001: 2 files, first h/z",
  ]
}

test "a path counts once however it's spelled, and a line stands for a missing one" {
  lines = [
    `# file: a\012b\\c\351`,
    "# owner: 70000",
    "",
    `# file: a\012b\134c\351`,
    "# owner: 70000",
    "",
    "# group: 70000",
  ]

  ending = each("\n", "\r\n")
  Fs.write_file("a.acl", lines.join(ending) + ending)
  report = halted()
  path = path_of([0x61, 0x0a, 0x62, 0x5c, 0x63, 0xe9])
  expect report.files[0].refusals.map(each => each.path) == [path, path, none]
  expect summed(report) == [
    "exports: 0 rewritten, 0 unchanged, 0 already shifted, 1 halted",
    "changes: 0, drops: 0, refusals: 3",
    `no mapping for user 70000: 1 file, first a\x0ab\x5cc\xe9`,
    "no mapping for group 70000: 1 file, first a.acl:7",
  ]
}

test "an empty folder's summary still says whether it's a preview's" {
  expect summed(preview())[0] == "exports: 0 to rewrite, 0 unchanged, 0 already shifted, 0 halted"
  expect summed(run())[0] == "exports: 0 rewritten, 0 unchanged, 0 already shifted, 0 halted"
}

test "any report is summed up as the plain model says" (exports: List<Export>, is_preview: Bool) {
  files = List.filled_by(exports.size, at => exports[at].report("e{at}"))
  summary = Report { files, is_preview }.summary()
  lines = summary_lines(exports, is_preview)
  expect summary.lines().list() == lines
  limited = if summary.limited is none { 0 } else { 1 }
  expect 2 + summary.unmapped.size + limited + summary.gains.size + summary.user_gains.size
    == lines.size
}
