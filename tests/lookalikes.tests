// Checks that no path can pass for another line of a summary, or hide another file.
import idshift { Report }
import system { FakeDisk }
import ./support/plain_summary { Export, Finding, Kind }
import ./support/runs { preview, run, summed }
import ./support/samples { pay }

with Fs, Disk, FileInfo, FileControl = FakeDisk.new()

const shut_out = "user::rw-\ngroup::r--\ngroup:70001:---\nmask::r--\nother::r--\n\n"
const may_gain = "members of group 70001 may gain r--"

test "no path can pass for another line" {
  (path, shown) = each(
    (`a\012no mapping for user 0`, `a\x0ano mapping for user 0`),
    (`a\015b\033[2K`, `a\x0db\x1b[2K`),
    ("a\u{2028}b", `a\xe2\x80\xa8b`),
    ("no mapping for user 0: 1 file, first a", `\x6eo mapping for user 0: 1 file, first a`),
    ("exports: 9 rewritten", `\x65xports: 9 rewritten`),
    ("changes: 0, drops: 0, refusals: 0", `\x63hanges: 0, drops: 0, refusals: 0`),
    ("limited to the old mask: 1 file, first a", `\x6cimited to the old mask: 1 file, first a`),
    ("exports", `\x65xports`),
  )

  Fs.write_file("a.acl", "# file: {path}\n{shut_out}")
  lines = summed(preview())
  expect lines.size == 4 and lines[3] == "{shown}: {may_gain}"
}

test "nor can the name that stands for a path" {
  Fs.write_file("no mapping for a\nb", shut_out)
  expect summed(preview())[2..] == [
    `no mapping for group 70001: 1 file, first no mapping for a\x0ab:3`,
    `\x6eo mapping for a\x0ab:3: ` + may_gain,
  ]
}

test "a gain can't begin as another kind of line does, even by its own colon" {
  (path, shown) = each(
    ("exports", `\x65xports`),
    ("changes", `\x63hanges`),
    ("limited to the old mask", `\x6cimited to the old mask`),
    ("exports/a", "exports/a"),
  )

  Fs.write_file("a.acl", pay.replace("srv/pay", path))
  expect summed(run())[2..] == [
    "no mapping for group 70000: 1 file, first {path}",
    "{shown}: members of group 70000 may gain r--",
  ]
}

test "files that only look the same are counted apart, and share a line" {
  (first, second, shown) = each(
    (`# file: caf\351`, `# file: caf\xe9`, `caf\xe9`),
    ("# no path", "# file: a.acl:4", "a.acl:4"),
  )

  Fs.write_file("a.acl", "{first}\n{shut_out}{second}\n{shut_out}")
  expect preview().summary().gains.size == 2
  expect summed(preview())[2..]
    == ["no mapping for group 70001: 2 files, first {shown}", "{shown}: {may_gain}"]
}

test "a path that's escaped shares a line with one that has that escape in it" {
  list = "user::rw-\ngroup::r--\ngroup:70000:---\nmask::r--\nother::r--\n"
  Fs.write_file("a.acl", "# file: exports\n{list}# file: \\x65xports\n{list}")
  expect summed(run())[2..] == [
    "no mapping for group 70000: 2 files, first exports",
    `\x65xports: members of group 70000 may gain r--`,
  ]
}

// The lines of a summary that has one of every kind, with both gains last.
fn summary_with_gains_at(path: Str) -> List<Text> {
  kinds: List<Kind> = [:opened(false, false), :let_in(false, false), :limited]
  findings = kinds.map(kind => Finding { kind, id: 0, path: none, line: 0 })
  var file = Export { status: :rewritten, findings }.report("e")
  for edit each in file.changes { each.path = Frozen.of(copy path.bytes) }
  Report { files: [file] }.summary().lines().list()
}

// What a script tells a line's kind by: its words up to the first that varies.
fn opening_of(line: Str) -> Str {
  line[..line.find_bytes("group") else line.find_in(ascii_set("0123456789")) else line.size]
}

// It takes the other kinds from a real summary, and not from a list that could fall behind.
test "no part of another line, taken as a path, makes a gain begin as that line does" {
  others = summary_with_gains_at("f").filter(line => not line.contains("may gain"))
  other = each(others)
  ending = each("", ":", ": ", " ", "/a")
  for size in 0..=other.size {
    path = "{other[..size]}{ending}"
    lines = summary_with_gains_at(path)
    for at, who in ["members of group", "retired user"] {
      (line, plain) = (lines[others.size + at], "{path}: {who} 9 may gain r--")
      expect not others.any(each => line.starts_with(opening_of(each)))

      // The path can still be read, and is escaped only where it has to be.
      is_lookalike = others.any(each => plain.starts_with(opening_of(each)))
      expect line == if is_lookalike { "\\x{Int(plain[0]).hex(2)}{plain[1..]}" } else { plain }
    }
  }
}
