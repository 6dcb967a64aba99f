// Checks that each change and refusal has its record's path, and how an export's name is shown.
import idshift { FilePath, Halted }
import system { FakeDisk }
import /core/helpers { lenient, path_of, sample_mapping }
import ./support/runs { halted, run }
import ./support/samples { disk_with_exports, whole_record }

with Fs, Disk, FileInfo, FileControl = FakeDisk.new()

test "a long path starts a record, with no blank line before it" {
  second = "# file: {"d/".repeat(150)}b\nuser::rw-\nuser:5:rwx\ngroup::r--\nmask::r--\nother::---\n"
  Fs.write_file(
    "a.acl",
    "# file: a\nuser::rw-\nuser:70000:rwx\ngroup::r--\nmask::rwx\nother::---\n{second}",
  )

  expect run().lines() == [
    "a.acl:3: dropped: named user 70000 has no mapping",
    "a.acl:5: recomputed the mask from rwx to r--",
    "a.acl:9: shifted named user 5 to 100005",
  ]

  expect Fs.files["a.acl"].ends_with(second.replace("user:5:", "user:100005:"))
}

test "a path of any length starts a record" {
  // The tools write some bytes of a path as four.
  byte = each("a", `\012`)
  first = "user::rw-\nuser:2000:rwx\ngroup::r--\nmask::rwx\nother::---\n"
  first_shifted = "user::rw-\ngroup::r--\nmask::r--\nother::---\n"
  for size in 1..=4096 {
    second = "# file: {byte.repeat(size)}\nuser::rw-\ngroup::r--\nmask::rwx\nother::---\n"
    out = lenient(first + second)
    expect out.refusals == [] and out.contents.utf8() == first_shifted + second
  }
}

// Each line but the first two is reported, as a change or as a refusal. The next two are stamps,
// which leave no other refusal.
const lines_near_paths: List<Str> = [
  " ",
  "# file: ",
  "# file: /dev/null/shifted by idshift 00",
  "# shifted by idshift 00",
  "# owner: 7",
  "# group: 5000",
  "junk: a",
]

// Each `# file:` line's path is its own number.
fn nearest_path(chosen: [Int], line: Int) -> FilePath? {
  at = try chosen[..line].find_last_where(which => which < 2)
  if chosen[at] == 1 { path_of("{at + 1}") } else { none }
}

test "in all exports of five lines, what's reported has the nearest path above it" {
  ending = each("\n", "\r\n")
  for choice in 0..7.pow(5) {
    chosen = List.filled_by(5, at => choice / 7.pow(at) % 7)
    var text = ""
    for at, which in chosen {
      text.add("{lines_near_paths[which]}{if which == 1 { "{at + 1}" } else { "" }}{ending}")
    }

    out = lenient(text)
    stamps = chosen.count(which => which is 2 | 3)
    if stamps > 0 {
      expect out.refusals.size == stamps and out.changes.size == chosen.count(which => which == 4)
    } else {
      expect out.changes.size + out.refusals.size >= chosen.count(which => which >= 2)
    }

    for each in out.changes { expect each.path == nearest_path(chosen, each.line) }
    for each in out.refusals {
      expect each.line is some(line) and each.path == nearest_path(chosen, line)
    }
  }
}

test "a name that isn't UTF-8 is reported by its own bytes" {
  (name, shown) = each((concat(["caf", [0xe9]]), `caf\xe9`), (copy "café".bytes, "café"))
  Fs.write_file(system.decode_file_name(name), "{whole_record}\n")
  expect run().lines()
    == ["{shown}:2: shifted owner 0 to 100000", "{shown}:3: shifted owning group 0 to 100000"]
}

test "a refusal and its failure show such a name in the same way" {
  Fs.write_file(system.decode_file_name([0xff, 0x0a, 0x61]), "junk\n")
  line = `\xff\x0aa:1: refused: this isn't a line of an exported record`
  expect halted().lines() == [line] and "{Halted { report: halted() }}" == "halted at {line}"
}

test "a folder that can't be listed is reported by its own bytes too" {
  folder = system.decode_file_name([0xe9])
  Fs.write_file("{folder}/a", "")
  Fs.denied.push("{folder}/a")
  expect halted().lines() == [`\xe9: refused: it couldn't be read or saved (denied)`]
}

test "a file's name can't add a line to the report"
    with Fs, Disk, FileInfo, FileControl = disk_with_exports() {
  Fs.write_file("a\nb", "hello")
  expect halted(sample_mapping()).lines()
    == [`a\x0ab:1: refused: this isn't a line of an exported record`]
}
