// Compares a summary with a slow and plain one, for drawn reports.
import idshift { Report }
import ./support/plain_summary { Export, Finding, Kind, summary_lines }

test "any report is summed up as the plain model says" (exports: List<Export>, is_preview: Bool) {
  files = List.filled_by(exports.size, at => exports[at].report("e{at}"))
  summary = Report { files, is_preview }.summary()
  lines = summary_lines(exports, is_preview)
  expect summary.lines().list() == lines
  limited = if summary.limited is none { 0 } else { 1 }
  expect 2 + summary.unmapped.size + limited + summary.gains.size + summary.user_gains.size
    == lines.size
}

// The lines of a summary that has one of every kind, with both gains last.
fn summary_with_gains_at(path: Str) -> List<Text> {
  kinds: List<Kind> = [:opened(false, false), :let_in(false, false), :limited]
  findings = kinds.map(kind => Finding { kind, id: 0, path: none, line: 0 })
  var file = Export { status: :rewritten, findings }.report("e")
  for edit each in file.changes { each.path = Frozen.of(copy path.bytes) }
  Report { files: [file] }.summary().lines().list()
}

// What a script tells a line's kind by: its words up to the first that varies.
fn opening_of(line: Str) -> Str {
  line[..line.find_bytes("group") else line.find_in(ascii_set("0123456789")) else line.size]
}

// It takes the other kinds from a real summary, and not from a list that could fall behind.
test "no part of another line, taken as a path, makes a gain begin as that line does" {
  others = summary_with_gains_at("f").filter(line => not line.contains("may gain"))
  other = each(others)
  ending = each("", ":", ": ", " ", "/a")
  for size in 0..=other.size {
    path = "{other[..size]}{ending}"
    lines = summary_with_gains_at(path)
    for at, who in ["members of group", "retired user"] {
      (line, plain) = (lines[others.size + at], "{path}: {who} 9 may gain r--")
      expect not others.any(each => line.starts_with(opening_of(each)))

      // The path can still be read, and is escaped only where it has to be.
      is_lookalike = others.any(each => plain.starts_with(opening_of(each)))
      expect line == if is_lookalike { "\\x{Int(plain[0]).hex(2)}{plain[1..]}" } else { plain }
    }
  }
}
