// Checks that a line's ending is kept, and that a CR can't hide what follows it.
import grants { fake_folder }
import idshift { Halted, Mapping, Refusal }
import system { FakeDisk }
import /core/helpers { lenient, path_of }
import ./support/drawn { Spans }
import ./support/plain { Ranges, unchanged }
import ./support/plain_runs { Record, lines_of }
import ./support/runs { halted, retiring, run, saved }
import ./support/samples { pay, sample_lines }

with Fs, Disk, FileInfo, FileControl = FakeDisk.new()

test "line endings, and names that aren't UTF-8, are kept" {
  start = concat(["# file: caf", [0xe9], "\r\nuser.note=1\r\n"])
  out = lenient(concat([start, "# owner: 1\r\n# group: 1"]))
  expect out.refusals == []
    and out.contents == concat([start, "# owner: 100001\r\n# group: 200001"])
}

test "CR LF endings, and a path's escaped CR, are shifted and kept" {
  (from, to) = each(("\n", "\r\n"), ("\n", "\r \t\r\n"), ("srv/pay", `Icon\015`))
  Fs.write_file("a.acl", pay)
  _ = run(retiring([1001]))
  records = saved("a.acl").replace(from, to)
  Fs.write_file("a.acl", pay.replace(from, to))
  _ = run(retiring([1001]))
  expect saved("a.acl") == records
}

const not_a_line = "refused: this isn't a line of an exported record"

test "an export with CRs in place of line feeds halts the run" {
  Fs.write_file("a.acl", each(pay.replace("\n", "\r"), pay.replace("pay\n", "pay\r")))
  expect halted().lines() == ["a.acl:1: {not_a_line}"]
}

test "so it does a strict run, which would find nothing else to refuse" {
  Fs.write_file("a.acl", pay.replace("\n", "\r"))
  expect halted(strict: true).lines() == ["a.acl:1: {not_a_line}"]
}

test "a `# file:` line that's refused for a CR starts no record, and gives no path" {
  list = "user::rw-\ngroup::r--\nother::---\n"
  Fs.write_file("a.acl", "# file: a\n{list}# file: b\r# owner: 0\n# group: 70000\n{list}")
  report = halted()
  expect report.lines() == [
    "a.acl:2: refused: the list lacks or repeats its user::, group::, mask:: or other:: entry",
    "a.acl:5: {not_a_line}",
    "a.acl:6: refused: owning group 70000 has no mapping",
  ]

  expect report.files[0].refusals.all(each => each.path == path_of("a"))
}

test "a CR anywhere in any sort of line is refused, unless only white space follows it" {
  line =
    each(sample_lines.map(line => line.1) + ["user::rw-\t#effective:r--", "trusted.SGI_ACL_FILE=0"])
  (margin, ending) = (each("", " \t"), each("", "\n", "\r\n"))
  for at in 0..=line.size {
    (before, after) = (line[..at], "{margin}{line[at..]}{ending}")
    refusals = lenient("{before}\r{after}").refusals
    expect refusals
      == if after.is_blank() {
        lenient("{before}{after}").refusals
      } else {
        [Refusal { line: 1, reason: :unknown_line }]
      }
  }
}

// Returns the lines that a run refuses as no part of any record.
fn unknown_lines(export: Str, mapping: Mapping) -> List<Int> {
  Fs.write_file("export", export)
  _ = idshift.shift(fake_folder(), mapping) catch Halted(halted) {
    expect Fs.files["export"].utf8() == export
    refusals = halted.report.files[0].refusals
    return refusals.filter(each => each.reason == :unknown_line).filter_map(each => each.line)
  }

  []
}

test "whichever line feeds become CRs, each line that has swallowed another is refused" (
  users: Spans,
  groups: Spans,
  first: Record,
  others: List<Record>,
  picks: List<Size>,
) {
  ranges = Ranges(users, groups)
  kept = ["# flags: s--\n", "user.note=1\n"].map(text => unchanged(text))
  lines = kept + lines_of([first] + others, ranges)
  turned = picks.map(pick => pick % lines.size)
  var export = "", number = 1, joined = List<Int>()
  for at, line in lines {
    if turned.has(at - 1) and not line.before.is_blank() { joined.push_unique(number) }
    export.add(if turned.has(at) { line.before.replace("\n", "\r") } else { line.before })
    if not turned.has(at) { number += 1 }
  }

  expect unknown_lines(export, ranges.mapping()) == joined
}
