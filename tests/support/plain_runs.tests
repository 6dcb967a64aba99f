// Compares a run and its preview with the model in plain.tests.
import grants { fake_folder }
import idshift { FilePath, FileReport, Halted, LineChange, Mapping, Refusal }
import system { FakeDisk }
import ./drawn { Mapped }
import ./plain { AccessList, Capability, Line, Ranges, unchanged }
import ./readers { setfattr }

with Fs, Disk, FileInfo, FileControl = FakeDisk.new()

pub fn text_before(lines: [Line]) -> Text { lines.map(line => line.before).join("") }

pub fn text_after(lines: [Line]) -> Text { lines.map(line => line.after).join("") }

// The paths in these tests have no escapes.
fn path_at(lines: [Line], at: Int) -> FilePath? {
  for line in reverse lines[..at + 1] {
    if line.before.is_blank() { return none }
    if line.refusals.has(:shifted_before) { continue }
    if line.before.strip_prefix("# file: ") is some(path) {
      return Frozen.of(copy path.trim_suffix("\n").bytes)
    }
  }

  none
}

// What a run that saves nothing should say of a file.
pub fn halted_report(name: Str, lines: [Line], strict: Bool) -> FileReport {
  var refusals = List<Refusal>()
  for at, line in lines {
    for reason in line.refusals_if(strict) {
      refusals.push(Refusal { line: at + 1, reason, path: path_at(lines, at) })
    }
  }

  stamps = refusals.filter(refusal => refusal.reason == :shifted_before)
  if not stamps.is_empty() {
    return FileReport { name, status: :halted, refusals: stamps }
  }

  is_done = refusals.is_empty() and text_before(lines) == text_after(lines)
  FileReport { name, status: if is_done { :nothing_to_change } else { :halted }, refusals }
}

pub fn finished_report(name: Str, lines: [Line]) -> FileReport {
  var changes = List<LineChange>()
  for at, line in lines {
    for i, change in line.changes {
      gain = if line.gains.is_empty() { none } else { line.gains[i] }
      changes.push(LineChange { line: at + 1, change, path: path_at(lines, at), gain })
    }
  }

  is_same = text_before(lines) == text_after(lines)
  FileReport { name, status: if is_same { :nothing_to_change } else { :rewritten }, changes }
}

// In order of name, as in a report.
const names: List<Str> = ["a.txt", "a/export", "b"]

// Checks that a preview writes nothing, and gives what the model expects of a run.
fn expect_preview(mapping: Mapping, strict: Bool, should_halt: Bool, of_run: [FileReport]) {
  changes_tried = Fs.changes_tried
  (has_halted, report) = (
    false,
    idshift.preview(fake_folder().readable, mapping, strict),
  ) catch Halted(halted) {
    (true, halted.report)
  }

  expect has_halted == should_halt and report.is_preview and Fs.changes_tried == changes_tried
  expect report.files == of_run.map(file => {
    if file.status == :rewritten { FileReport { ..file, status: :to_rewrite } } else { file }
  })
}

// Previews and shifts a folder of these files, and checks every byte of it, and the whole report.
pub fn expect_run(files: [List<Line>], ranges: Ranges, strict: Bool) {
  for at, lines in files { Fs.write_file(names[at], text_before(lines)) }
  disk_before = copy Fs.files
  should_halt = files.any(lines => lines.any(line => not line.refusals_if(strict).is_empty()))

  expected = List.filled_by(files.size, at => {
    if should_halt {
      halted_report(names[at], files[at], strict)
    } else {
      finished_report(names[at], files[at])
    }
  })

  mapping = ranges.mapping()
  expect_preview(mapping, strict, should_halt, expected)
  report = idshift.shift(fake_folder(), mapping, strict) catch halted {
    expect should_halt and Fs.files == disk_before
    expect halted.report.files == expected
    return
  }

  expect not should_halt and Fs.files.size == files.size
  expect report.files == expected
  for at, lines in files {
    saved = Fs.files[names[at]]
    after = text_after(lines)
    is_stamped = after != text_before(lines)
    expect (if is_stamped { saved.cut_bytes("\n\n").1?.utf8() } else { saved.utf8() }) == after
    expect setfattr(saved) is some(set) and set == setfattr(after)
  }
}

// Most runs would halt if these could be anyone, so owners with no mapping have a test of their
// own.
pub data Owners { user: Mapped, group: Mapped }

pub fn Owners.lines(self, ranges: Ranges) -> List<Line> {
  [
    plain.ownership_line(:owner, :mapped(@user), ranges),
    plain.ownership_line(:owning_group, :mapped(@group), ranges),
  ]
}

pub data Record {
  owners: Owners,
  access: AccessList,
  default: AccessList,
  packed: AccessList,
  capability: Capability,
}

pub fn Record.lines(self, ranges: Ranges) -> List<Line> {
  [unchanged("# file: f\n")]
    + @owners.lines(ranges)
    + @access.lines("", ranges)
    + @default.lines("default:", ranges)
    + [@packed.packed_line(ranges), @capability.line(ranges), unchanged("\n")]
}

pub fn lines_of(records: [Record], ranges: Ranges) -> List<Line> {
  records.flat_map(record => record.lines(ranges))
}
