import grants { fake_folder }
import system { FakeDisk }
import ./core/helpers { sample_mapping }

const list = "# file: a\n# owner: 7\nuser::rw-\nuser:5000:rw-\ngroup::r--\nmask::rw-\nother::---\n"
const shifted_list = "# file: a\n# owner: 100007\nuser::rw-\ngroup::r--\nmask::r--\nother::---\n"
const capability = "# file: b\nsecurity.capability=0sAQAAAgAgAAAAAAAAAAAAAAAAAAA=\n"
const shifted_capability = "# file: b\nsecurity.capability=0sAQAAAwAgAAAAAAAAAAAAAAAAAACghgEA\n"

fn disk_with_exports() -> FakeDisk {
  var disk = FakeDisk.new()
  disk.write_file("bin/b.attr", capability)
  disk.write_file("empty", "")
  disk.write_file("etc.acl", list)
  disk
}

with Fs, Disk, FileInfo, FileControl = disk_with_exports()

fn text_of(name: Str) -> Text { Fs.files[name].utf8_lossy() }

// Runs a shift that should halt, and returns its report's lines.
fn refusals_of(folder: grants.Writable, strict: Bool = false) -> List<Text> {
  before = copy Fs.files
  _ = shift(folder, sample_mapping(), strict) catch Halted(halted) {
    expect Fs.files == before
    return halted.report.lines()
  }

  panic("the run didn't halt")
}

test "every file is rewritten in place, and each change is reported by file and line" {
  done = shift(fake_folder(), sample_mapping())
  expect done.lines() == [
    "bin/b.attr:2: upgraded the capability, with root 100000",
    "etc.acl:2: shifted owner 7 to 100007",
    "etc.acl:4: dropped: named user 5000 has no mapping",
    "etc.acl:6: recomputed the mask from rw- to r--",
  ]

  expect done.files.map(file => file.status) == [:rewritten, :nothing_to_change, :rewritten]
  expect text_of("etc.acl") == shifted_list and text_of("bin/b.attr") == shifted_capability
  expect text_of("empty") == "" and Fs.files.size == 3
}

test "a strict run that meets an unmapped entry changes no file, not even an earlier one" {
  expect refusals_of(fake_folder(), strict: true)
    == ["etc.acl:4: refused: named user 5000 has no mapping"]
}

test "the refusals of every file are reported together" {
  Fs.write_file("a", "# owner: 5000\n")
  Fs.write_file("z", "\nhello\n")
  Fs.write_file("large", "#".repeat(201))
  expect refusals_of(fake_folder().with_max_file_size(200)) == [
    "a:1: refused: owner 5000 has no mapping",
    "large: refused: it's over the size cap, or would be once it's shifted",
    "z:2: refused: this isn't a line of an exported record",
  ]
}

test "a file that's over the size cap, or would grow past it, stops the run before any save" {
  Fs.write_file("z", "# owner: 1\n".repeat(30))
  expect refusals_of(fake_folder().with_max_file_size(each(329, 330, 479)))
    == ["z: refused: it's over the size cap, or would be once it's shifted"]
}

test "a folder that can't be listed in full isn't shifted in part" {
  Fs.denied.push("empty")
  expect refusals_of(fake_folder()) == [".: refused: it couldn't be read or saved (denied)"]
}

test "a halt names its first refusal" {
  message = "{shift(fake_folder(), sample_mapping(), strict: true).files.size}" catch e { "{e}" }
  expect message == "halted at etc.acl:4: refused: named user 5000 has no mapping"
}
