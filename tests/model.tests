// Compares the package, as its users see it, with the plain model in support/plain.tests.
import system { FakeDisk }
import ./support/drawn { Someone, Spans }
import ./support/plain { Line, Ranges, refused, unchanged }
import ./support/plain_runs { Record, expect_run, lines_of }

with Fs, Disk, FileInfo, FileControl = FakeDisk.new()

type Files = List<List<Record>> where it.size <= 2

test "a folder and its report end up as the model says" (
  users: Spans,
  groups: Spans,
  first: Record,
  others: List<Record>,
  more: Files,
  strict: Bool,
) {
  ranges = Ranges(users, groups)
  files = ([[first] + others] + more).map(records => lines_of(records, ranges))
  expect_run(files, ranges, strict)
}

test "an owner or an owning group is shifted, or else halts the run" (
  users: Spans,
  groups: Spans,
  who: Someone,
  strict: Bool,
) {
  ranges = Ranges(users, groups)
  line = plain.ownership_line(each(:owner, :owning_group), who, ranges)
  expect_run([[unchanged("# file: f\n"), line, unchanged("user.note=1\n")]], ranges, strict)
}

fn bad_lines() -> List<Line> {
  [
    refused("hello\n", :unknown_line),
    refused("# owner: root\n", :not_an_id),
    refused("group:010:rwx\n", :not_an_id),
    refused("security.capability=0x01000002\n", :bad_value),
    refused("system.posix_acl_default=0x02000000\n", :bad_value),
    refused("system.nfs4_acl=0x00\n", :unsupported_attribute),
    refused("trusted.SGI_ACL_FILES=0x00\n", :unsupported_attribute),
    refused("# shifted by idshift 00\n", :shifted_before),
    refused("# file: /dev/null/shifted by idshift 00\n", :shifted_before),
  ]
}

type Flaw = Int where 0 <= it <= 8

test "a bad line anywhere halts the run, and each is reported unless its export has a stamp" (
  users: Spans,
  groups: Spans,
  records: [List<Record>; 3],
  first: (Size, Size, Flaw),
  others: List<(Size, Size, Flaw)>,
  strict: Bool,
) {
  ranges = Ranges(users, groups)
  var files = records.map(each => lines_of(each, ranges))
  for (file, at, flaw) in [first] + others {
    edit lines = files[file % 3]
    lines.insert(at % (lines.size + 1), bad_lines()[flaw])
  }

  expect_run(files, ranges, strict)
}
