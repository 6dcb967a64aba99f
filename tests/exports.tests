// Shifts particular exports, and checks the report's text and what's saved.
import idshift { Halted }
import system { FakeDisk }
import ./support/runs { halted, run }
import ./support/samples { whole_record }

with Fs, Disk, FileInfo, FileControl = FakeDisk.new()

test "a long path starts a record, with no blank line before it" {
  second = "# file: {"d/".repeat(150)}b\nuser::rw-\nuser:5:rwx\ngroup::r--\nmask::r--\nother::---\n"
  Fs.write_file(
    "a.acl",
    "# file: a\nuser::rw-\nuser:70000:rwx\ngroup::r--\nmask::rwx\nother::---\n{second}",
  )

  expect run().lines() == [
    "a.acl:3: dropped: named user 70000 has no mapping",
    "a.acl:5: recomputed the mask from rwx to r--",
    "a.acl:9: shifted named user 5 to 100005",
  ]

  expect Fs.files["a.acl"].ends_with(second.replace("user:5:", "user:100005:"))
}

test "a name that isn't UTF-8 is reported by its own bytes" {
  (name, shown) = each((concat(["caf", [0xe9]]), `caf\xe9`), (copy "café".bytes, "café"))
  Fs.write_file(system.decode_file_name(name), "{whole_record}\n")
  expect run().lines()
    == ["{shown}:2: shifted owner 0 to 100000", "{shown}:3: shifted owning group 0 to 100000"]
}

test "a refusal and its failure show such a name in the same way" {
  Fs.write_file(system.decode_file_name([0xff, 0x0a, 0x61]), "junk\n")
  line = `\xff\x0aa:1: refused: this isn't a line of an exported record`
  expect halted().lines() == [line] and "{Halted { report: halted() }}" == "halted at {line}"
}

test "a folder that can't be listed is reported by its own bytes too" {
  folder = system.decode_file_name([0xe9])
  Fs.write_file("{folder}/a", "")
  Fs.denied.push("{folder}/a")
  expect halted().lines() == [`\xe9: refused: it couldn't be read or saved (denied)`]
}
