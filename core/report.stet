import grants
import system
import ./findings { LineChange, Refusal }
import ./summary { Summary }

// `to_rewrite` is what a preview says in place of `rewritten`.
// `already_shifted` means that an earlier run with this mapping rewrote the file.
// `halted` means that the run stopped before it had finished with this file.
pub type Status = rewritten | to_rewrite | nothing_to_change | already_shifted | halted

// `name` is relative to the folder, and `system.raw_name_bytes` gives its bytes if it isn't UTF-8.
// A file has changes if it was rewritten or would be, or if it halted at a save that failed too
// late to leave it as it was.
pub data FileReport {
  name: Text,
  status: Status,
  changes: List<LineChange> = [],
  refusals: List<Refusal> = [],
}

// The files are in order of name, and each one's changes and refusals are in order of line.
pub data Report { files: List<FileReport>, is_preview: Bool = false }

// Returns a line such as "etc.acl:2: shifted owner 0 to 100000" for each change and refusal.
pub fn Report.lines(self) -> List<Text> {
  var lines = List<Text>()
  for file in @files {
    name = printable_name(file.name)
    for each in file.changes { lines.push("{name}:{each.line}: {each.change}") }
    for each in file.refusals { lines.push(refusal_line(name, each)) }
  }

  lines
}

pub fn Report.summary(self) -> Summary { summary.of(self) }

fn refusal_line(name: Str, refusal: Refusal) -> Text {
  match refusal.line {
    some(line) => "{name}:{line}: refused: {refusal.reason}"
    none => "{name}: refused: {refusal.reason}"
  }
}

pub fn printable_name(name: Str) -> Text { printable(system.raw_name_bytes(name)) }

const shown_as_they_are = ascii_set_where(byte => byte is ' '..='~' and byte != '\\')

// Shows the bytes of a name or a path.
pub fn printable(bytes: [u8]) -> Text {
  if bytes.skip(0, shown_as_they_are) == bytes.size { return bytes.utf8_lossy() }

  var text = "", at = 0
  while at < bytes.size {
    if bytes.decode_char(at) is some((char, size)) {
      text.push_char(char)
      at += size
    } else {
      text.add("\\x{Int(bytes[at]).hex(2)}")
      at += 1
    }
  }

  // A name with a line break in it could otherwise pass for a line of the report. This leaves the
  // escapes above as they are.
  grants.escaped(text, system.no_limit)
}

// The run didn't finish, so the folder isn't ready to be restored. The report says why.
pub data Halted { report: Report }

pub Halted is Shown {
  fn text(self) -> Text {
    for file in @report.files {
      first = file.refusals.first() else continue
      return "halted at {refusal_line(printable_name(file.name), first)}"
    }

    "halted"
  }
}
