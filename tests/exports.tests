// Shifts particular exports, and checks the report's text and what's saved.
import grants { fake_folder }
import idshift { Mapping, Range }
import system { FakeDisk }

with Fs, Disk, FileInfo, FileControl = FakeDisk.new()

fn mapping() -> Mapping {
  ids = [Range { source: 0, target: 100_000, count: 65_536 }]
  Mapping(ids, ids)
}

fn changes() -> List<Text> { idshift.shift(fake_folder(), mapping()).lines() }

test "a long path starts a record, with no blank line before it" {
  second = "# file: {"d/".repeat(150)}b\nuser::rw-\nuser:5:rwx\ngroup::r--\nmask::r--\nother::---\n"
  Fs.write_file(
    "a.acl",
    "# file: a\nuser::rw-\nuser:70000:rwx\ngroup::r--\nmask::rwx\nother::---\n{second}",
  )

  expect changes() == [
    "a.acl:3: dropped: named user 70000 has no mapping",
    "a.acl:5: recomputed the mask from rwx to r--",
    "a.acl:9: shifted named user 5 to 100005",
  ]

  expect Fs.files["a.acl"].ends_with(second.replace("user:5:", "user:100005:"))
}
