// What a run or a preview says of each export, as data and as text.
import ./findings { LineChange, Refusal }
import ./printable
import ./summary { Summary }

// `to_rewrite` is what a preview says in place of `rewritten`.
// `already_shifted` means that an earlier run with this mapping rewrote the file.
// `halted` means that the run stopped before it had finished with this file.
pub type Status = rewritten | to_rewrite | nothing_to_change | already_shifted | halted

// `name` is relative to the folder, and `system.raw_name_bytes` gives its bytes if it isn't UTF-8.
// A file has changes if it was rewritten or would be, or if it halted at a save that failed too
// late to leave it as it was.
pub data FileReport {
  name: Text,
  status: Status,
  changes: List<LineChange> = [],
  refusals: List<Refusal> = [],
}

// The files are in order of name, and each one's changes and refusals are in order of line.
pub data Report { files: List<FileReport>, is_preview: Bool = false }

// Returns a line such as "etc.acl:2: shifted owner 0 to 100000" for each change and refusal.
pub fn Report.lines(self) -> List<Text> {
  var lines = List<Text>()
  @each_line(line => lines.push(line))
  lines
}

// Passes those lines to `use` one at a time. Together they can take more memory than the report.
pub fn Report.each_line<E>(self, use: fn(take Text) fails E) fails E {
  for file in @files {
    name = printable.of_name(file.name)
    for each in file.changes { use(change_line(name, each)) }
    for each in file.refusals { use(refusal_line(name, each)) }
  }
}

pub fn Report.summary(self) -> Summary { summary.of(self) }

fn change_line(name: Str, each: LineChange) -> Text {
  var line = "{name}:{each.line}: {each.change}"
  match (each.change, each.gain) {
    (:dropped(_, _), some(gain)) => line.add(", and its members {gain.wording()}")
    (:retired(_), some(gain)) => line.add(", and {gain.wording()}")
    else => {}
  }

  line
}

fn refusal_line(name: Str, refusal: Refusal) -> Text {
  match refusal.line {
    some(line) => "{name}:{line}: refused: {refusal.reason}"
    none => "{name}: refused: {refusal.reason}"
  }
}

// The run didn't finish, so the folder isn't ready to be restored. The report says why.
pub data Halted { report: Report }

pub Halted is Shown {
  fn text(self) -> Text {
    for file in @report.files {
      first = file.refusals.first() else continue
      return "halted at {refusal_line(printable.of_name(file.name), first)}"
    }

    "halted"
  }
}
