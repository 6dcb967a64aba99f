// Checks that a preview says what a run would, and only reads. Most tests of a halted run, and
// those against the plain model, check its preview too.
import file_details
import grants { fake_folder }
import idshift
import io
import system { FakeDisk }
import /core/helpers { path_of, sample_mapping }
import ./support/runs { as_preview, halted, halted_with_no_preview, preview, run, summed }
import ./support/samples { disk_with_exports, two_unmapped, two_unmapped_summary }

with Fs, Disk, FileInfo, FileControl = FakeDisk.new()

const two_unmapped_lines: List<Text> = [
  "rootfs.acl:2: shifted owner 0 to 100000",
  "rootfs.acl:3: shifted owning group 0 to 100000",
  "rootfs.acl:5: dropped: named user 70000 has no mapping",
  "rootfs.acl:7: dropped: named group 70001 has no mapping, and its members may gain r--",
  "rootfs.acl:8: recomputed the mask from rw- to r--",
]

test "a folder that may only be read is previewed, and stays as it was" {
  Fs.write_file("rootfs.acl", two_unmapped)
  file_details.chmod("rootfs.acl", 0o444)
  file_details.chmod(".", 0o555)
  Fs.time += 1_000_000_000
  before = (copy Fs.files, io.stat("."), io.stat("rootfs.acl"))

  report = preview()
  expect (Fs.files, io.stat("."), io.stat("rootfs.acl")) == before
  expect report.lines() == two_unmapped_lines and report.files[0].status == :to_rewrite
  expect report.files[0].changes.all(each => each.path == path_of("rootfs/srv/pay"))
  expect summed(report)
    == ["exports: 1 to rewrite, 0 unchanged, 0 already shifted, 0 halted"] + two_unmapped_summary

  expect halted_with_no_preview().lines()
    == ["rootfs.acl: refused: it couldn't be read or saved (denied)"]
}

test "a run has the same summary, and leaves nothing for a preview" {
  Fs.write_file("rootfs.acl", two_unmapped)
  expect summed(run())
    == ["exports: 1 rewritten, 0 unchanged, 0 already shifted, 0 halted"] + two_unmapped_summary

  expect summed(preview()) == [
    "exports: 0 to rewrite, 0 unchanged, 1 already shifted, 0 halted",
    "changes: 0, drops: 0, refusals: 0",
  ]
}

test "a strict preview finds the IDs that need ranges" {
  Fs.write_file("rootfs.acl", two_unmapped)
  report = as_preview(halted(strict: true))
  expect report.files[0].refusals.filter_map(each => each.line) == [5, 7]
  expect summed(report) == [
    "exports: 0 to rewrite, 0 unchanged, 0 already shifted, 1 halted",
    "changes: 0, drops: 0, refusals: 2",
    "no mapping for user 70000: 1 file, first rootfs/srv/pay",
    "no mapping for group 70001: 1 file, first rootfs/srv/pay",
  ]
}

test "a preview refuses a link as a run does" {
  Fs.write_file("rootfs.acl", two_unmapped)
  file_details.make_symlink("rootfs.acl", "link")
  report = as_preview(halted())
  expect report.files[0].refusals == [idshift.Refusal { line: none, reason: :not_a_file }]
  expect summed(report) == [
    "exports: 0 to rewrite, 0 unchanged, 0 already shifted, 2 halted",
    "changes: 0, drops: 0, refusals: 1",
  ]
}

test "a preview refuses a file that's over the size cap, and not one that would outgrow it"
    with Fs, Disk, FileInfo, FileControl = disk_with_exports() {
  Fs.write_file("z", "# owner: 1\n".repeat(30))
  tight = fake_folder().with_max_file_size(329)
  expect halted(sample_mapping(), folder: tight).lines()
    == ["z: refused: it's over the size cap, or would be once it's shifted"]

  enough_to_read = fake_folder().with_max_file_size(330)
  expect idshift.preview(enough_to_read.readable, sample_mapping()).files[3].status == :to_rewrite
}

test "a preview doesn't even sync a file that's already shifted"
    with Fs, Disk, FileInfo, FileControl = disk_with_exports() {
  _ = run(sample_mapping())
  Fs.write_file(".a.1.saving~", "junk")
  changes_tried = Fs.changes_tried
  expect preview(sample_mapping()).files.map(file => file.status)
    == [:already_shifted, :nothing_to_change, :already_shifted]

  expect Fs.changes_tried == changes_tried
}
