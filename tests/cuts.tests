// Checks which exports are refused for having been cut short.
import grants { fake_folder }
import idshift { Halted, Mapping }
import system { FakeDisk }
import /core/helpers { lenient }
import ./support/drawn { Spans }
import ./support/plain { Ranges, unchanged }
import ./support/plain_runs { Owners, text_after, text_before }
import ./support/runs { halted, run }
import ./support/samples { Sort, sample_lines, whole_record }

with Fs, Disk, FileInfo, FileControl = FakeDisk.new()

const cut_short = "refused: the export ends before this record's list"

test "an export that ends before its last record's list halts the run" {
  Fs.write_file("0.acl", whole_record)
  ending = each("# owner: 10", "# owner: 1000\n# group: 1000\n# flags: s--\n")
  Fs.write_file("a.acl", "{whole_record}\n# file: b\n{ending}")
  expect halted().lines() == ["a.acl:8: {cut_short}"]
}

test "an export with no sign of a cut is shifted" {
  (before, after) = each(
    (whole_record.trim_end(), whole_record.trim_end().replace(": 0", ": 100000")),
    (
      "# file: b\n# owner: 1000\n# group: 1000\n\n",
      "# file: b\n# owner: 101000\n# group: 101000\n\n",
    ),
    ("# owner: 1000", "# owner: 101000"),
  )

  Fs.write_file("a.acl", before)
  _ = run()
  expect Fs.files["a.acl"].cut('\n').1?.utf8() == after
}

// Returns the line that the export should be refused at.
fn cut_at(sorts: [Sort]) -> Int? {
  start = try sorts.find_last_where(sort => sort == :file)
  last = sorts[start..]
  if last.has(:ownership) and not last.has(:listed) and not last.has(:blank) {
    start + 1
  } else {
    none
  }
}

test "of all exports of up to four lines, just those that end before a list are cut short" {
  ending = each("", "\n")
  for size in 1..=4 {
    for choice in 0..10.pow(size) {
      chosen = List.filled_by(size, at => sample_lines[choice / 10.pow(at) % 10])
      out = lenient(chosen.map(line => line.1).join("\n") + ending)
      cuts = out.refusals.filter(refusal => refusal.reason == :cut_short)
      expect cuts.size <= 1 and cuts.first()?.line == cut_at(chosen.map(line => line.0))
    }
  }
}

fn owners_in(contents: [u8]) -> List<Text> {
  text = contents.utf8_lossy()
  text.lines().filter_map(line => {
    if line.cut(':').0 is "# owner" | "# group" and line.has(':') { some("{line}") } else { none }
  })
}

test "wherever an export is cut, no file gets another owner or group than its own" (
  users: Spans,
  groups: Spans,
  owners: [Owners; 2],
  has_gap: Bool,
) {
  ranges = Ranges(users, groups)
  list = [unchanged("user::rw-\ngroup::r--\nother::---\n{if has_gap { "\n" } else { "" }}")]
  lines = owners.flat_map(each => [unchanged("# file: f\n")] + each.lines(ranges) + list)
  (whole, right) = (text_before(lines), owners_in(text_after(lines)))
  for size in 0..=whole.size {
    Fs.write_file("export", whole[..size])
    _ = idshift.shift(fake_folder(), Mapping(ranges.users, ranges.groups)) catch Halted(_) {
      expect size < whole.size and Fs.files["export"].utf8() == whole[..size]
      continue
    }

    saved = owners_in(Fs.files["export"])
    expect saved == right[..saved.size]
  }
}
