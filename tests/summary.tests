// Previews and shifts particular folders, and checks their summaries.
import file_details
import idshift
import io
import system { FakeDisk }
import /core/helpers { path_of }
import ./support/runs { as_preview, halted, halted_with_no_preview, preview, run, summed }
import ./support/samples { two_unmapped, two_unmapped_summary }

with Fs, Disk, FileInfo, FileControl = FakeDisk.new()

const two_unmapped_lines: List<Text> = [
  "rootfs.acl:2: shifted owner 0 to 100000",
  "rootfs.acl:3: shifted owning group 0 to 100000",
  "rootfs.acl:5: dropped: named user 70000 has no mapping",
  "rootfs.acl:7: dropped: named group 70001 has no mapping, and its members may gain r--",
  "rootfs.acl:8: recomputed the mask from rw- to r--",
]

test "a folder that may only be read is previewed, and stays as it was" {
  Fs.write_file("rootfs.acl", two_unmapped)
  file_details.chmod("rootfs.acl", 0o444)
  file_details.chmod(".", 0o555)
  Fs.time += 1_000_000_000
  before = (copy Fs.files, io.stat("."), io.stat("rootfs.acl"))

  report = preview()
  expect (Fs.files, io.stat("."), io.stat("rootfs.acl")) == before
  expect report.lines() == two_unmapped_lines and report.files[0].status == :to_rewrite
  expect report.files[0].changes.all(each => each.path == path_of("rootfs/srv/pay"))
  expect summed(report)
    == ["exports: 1 to rewrite, 0 unchanged, 0 already shifted, 0 halted"] + two_unmapped_summary

  expect halted_with_no_preview().lines()
    == ["rootfs.acl: refused: it couldn't be read or saved (denied)"]
}

test "a run has the same summary, and leaves nothing for a preview" {
  Fs.write_file("rootfs.acl", two_unmapped)
  expect summed(run())
    == ["exports: 1 rewritten, 0 unchanged, 0 already shifted, 0 halted"] + two_unmapped_summary

  expect summed(preview()) == [
    "exports: 0 to rewrite, 0 unchanged, 1 already shifted, 0 halted",
    "changes: 0, drops: 0, refusals: 0",
  ]
}

test "a strict preview finds the IDs that need ranges" {
  Fs.write_file("rootfs.acl", two_unmapped)
  report = as_preview(halted(strict: true))
  expect report.files[0].refusals.filter_map(each => each.line) == [5, 7]
  expect summed(report) == [
    "exports: 0 to rewrite, 0 unchanged, 0 already shifted, 1 halted",
    "changes: 0, drops: 0, refusals: 2",
    "no mapping for user 70000: 1 file, first rootfs/srv/pay",
    "no mapping for group 70001: 1 file, first rootfs/srv/pay",
  ]
}

test "a file counts once, though both kinds of export have its list" {
  Fs.write_file("rootfs.acl", two_unmapped)
  Fs.write_file(
    "rootfs.attr",
    """
      # file: rootfs/srv/pay
      system.posix_acl_access=0x0200000001000600ffffffff020006007011010004000400ffffffff080000007111010010000600ffffffff20000400ffffffff

      # file: rootfs/bin/ping
      security.capability=0x010000030020000000000000000000000000000070110100

      """,
  )

  expect summed(preview()) == [
    "exports: 2 to rewrite, 0 unchanged, 0 already shifted, 0 halted",
    "changes: 9, drops: 5, refusals: 0",
    "no mapping for user 70000: 2 files, first rootfs/srv/pay",
    "no mapping for group 70001: 1 file, first rootfs/srv/pay",
    "rootfs/srv/pay: members of group 70001 may gain r--",
  ]
}

test "a preview that halts sums up its refusals, by rising ID" {
  list = "# group: 1200001\nuser::rw-\ngroup::r--\nother::r--\n\n"
  Fs.write_file("rootfs.acl", two_unmapped)
  Fs.write_file("empty", "")
  Fs.write_file(
    "home.acl",
    "# file: h/z\n# owner: 1200001\n{list}# file: h/my\\040a\n# owner: 80000\n{list}",
  )

  expect summed(as_preview(halted())) == [
    "exports: 0 to rewrite, 1 unchanged, 0 already shifted, 2 halted",
    "changes: 0, drops: 0, refusals: 4",
    "no mapping for user 80000: 1 file, first h/my a",
    "no mapping for user 1200001: 1 file, first h/z",
    "no mapping for group 1200001: 2 files, first h/z",
  ]
}

test "a path counts once however it's spelled, and a line stands for a missing one" {
  lines = [
    `# file: a\012b\\c\351`,
    "# owner: 70000",
    "",
    `# file: a\012b\134c\351`,
    "# owner: 70000",
    "",
    "# group: 70000",
  ]

  ending = each("\n", "\r\n")
  Fs.write_file("a.acl", lines.join(ending) + ending)
  report = halted()
  path = path_of([0x61, 0x0a, 0x62, 0x5c, 0x63, 0xe9])
  expect report.files[0].refusals.map(each => each.path) == [path, path, none]
  expect summed(report) == [
    "exports: 0 rewritten, 0 unchanged, 0 already shifted, 1 halted",
    "changes: 0, drops: 0, refusals: 3",
    `no mapping for user 70000: 1 file, first a\x0ab\x5cc\xe9`,
    "no mapping for group 70000: 1 file, first a.acl:7",
  ]
}

test "a preview refuses a link as a run does" {
  Fs.write_file("rootfs.acl", two_unmapped)
  file_details.make_symlink("rootfs.acl", "link")
  report = as_preview(halted())
  expect report.files[0].refusals == [idshift.Refusal { line: none, reason: :not_a_file }]
  expect summed(report) == [
    "exports: 0 to rewrite, 0 unchanged, 0 already shifted, 2 halted",
    "changes: 0, drops: 0, refusals: 1",
  ]
}

test "an empty folder's summary still says whether it's a preview's" {
  expect summed(preview())[0] == "exports: 0 to rewrite, 0 unchanged, 0 already shifted, 0 halted"
  expect summed(run())[0] == "exports: 0 rewritten, 0 unchanged, 0 already shifted, 0 halted"
}

const shut_out = "user::rw-\ngroup::r--\ngroup:70001:---\nmask::r--\nother::r--\n\n"
const may_gain = "members of group 70001 may gain r--"

test "no path can pass for another line" {
  (path, shown) = each(
    (`a\012no mapping for user 0`, `a\x0ano mapping for user 0`),
    (`a\015b\033[2K`, `a\x0db\x1b[2K`),
    ("a\u{2028}b", `a\xe2\x80\xa8b`),
    ("no mapping for user 0: 1 file, first a", `\x6eo mapping for user 0: 1 file, first a`),
    ("exports: 9 rewritten", `\x65xports: 9 rewritten`),
    ("changes: 0, drops: 0, refusals: 0", `\x63hanges: 0, drops: 0, refusals: 0`),
    ("limited to the old mask: 1 file, first a", `\x6cimited to the old mask: 1 file, first a`),
    ("exports", `\x65xports`),
  )

  Fs.write_file("a.acl", "# file: {path}\n{shut_out}")
  lines = summed(preview())
  expect lines.size == 4 and lines[3] == "{shown}: {may_gain}"
}

test "nor can the name that stands for a path" {
  Fs.write_file("no mapping for a\nb", shut_out)
  expect summed(preview())[2..] == [
    `no mapping for group 70001: 1 file, first no mapping for a\x0ab:3`,
    `\x6eo mapping for a\x0ab:3: ` + may_gain,
  ]
}

test "files that only look the same are counted apart, and share a line" {
  (first, second, shown) = each(
    (`# file: caf\351`, `# file: caf\xe9`, `caf\xe9`),
    ("# no path", "# file: a.acl:4", "a.acl:4"),
  )

  Fs.write_file("a.acl", "{first}\n{shut_out}{second}\n{shut_out}")
  expect preview().summary().gains.size == 2
  expect summed(preview())[2..]
    == ["no mapping for group 70001: 2 files, first {shown}", "{shown}: {may_gain}"]
}
