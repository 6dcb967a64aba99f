// Compares the package, as its users see it, with the plain model in support/plain.tests.
import grants { fake_folder }
import idshift { Halted, Id, Mapping }
import system { FakeDisk }
import ./support/drawn { Someone, Spans }
import ./support/plain { AccessList, Capability, Line, Ranges, refused, unchanged }
import ./support/plain_runs {
  Owners, Record, expect_run, finished_report, halted_report, lines_of, text_after, text_before,
}
import ./support/readers { setfacl, setfattr }
import ./support/samples { capability }

with Fs, Disk, FileInfo, FileControl = FakeDisk.new()

type Files = List<List<Record>> where it.size <= 2

test "a folder and its report end up as the model says" (
  users: Spans,
  groups: Spans,
  first: Record,
  others: List<Record>,
  more: Files,
  strict: Bool,
) {
  ranges = Ranges(users, groups)
  files = ([[first] + others] + more).map(records => lines_of(records, ranges))
  expect_run(files, ranges, strict)
}

// Every number in the record, whether or not it's a named user's.
fn Record.ids(self, ranges: Ranges) -> List<Id> {
  var ids: List<Id> = [@owners.user.id(ranges.users), @owners.group.id(ranges.groups)]
  ids.push(@capability.root?.id(ranges.users) else 0)
  for list in [@access, @default, @packed] {
    for (who, _) in list.users { ids.push(who.id(ranges.users)) }
    for (who, _) in list.groups { ids.push(who.id(ranges.groups)) }
  }

  ids
}

test "with some of its IDs retired, a folder ends up as the model says" (
  users: Spans,
  groups: Spans,
  first: Record,
  others: List<Record>,
  picks: List<Size>,
  strict: Bool,
) {
  var ranges = Ranges(users, groups)
  records = [first] + others
  ids = records.flat_map(record => record.ids(ranges))
  ranges.retired = picks.map(pick => ids[pick % ids.size])
  expect_run([lines_of(records, ranges)], ranges, strict)
}

// A strict run of a whole record would seldom get as far as a save.
test "one list with a retired user ends up as the model says" (
  users: Spans,
  groups: Spans,
  list: AccessList,
  leaver: (Someone, plain.Bits),
  is_default: Bool,
) {
  var ranges = Ranges(users, groups)
  ranges.retired = [leaver.0.id(ranges.users)]
  whole = AccessList { ..list, users: list.users + [leaver] }
  lines = each(whole.lines(if is_default { "default:" } else { "" }, ranges), [
    whole.packed_line(ranges, is_default),
  ])

  record = [unchanged("# file: f\n"), unchanged("user.note=1\n")] + lines
  expect_run([record], ranges, strict: each(false, true))
}

test "an owner or an owning group is shifted, or else halts the run" (
  users: Spans,
  groups: Spans,
  who: Someone,
  strict: Bool,
) {
  ranges = Ranges(users, groups)
  line = plain.ownership_line(each(:owner, :owning_group), who, ranges)
  expect_run([[unchanged("# file: f\n"), line, unchanged("user.note=1\n")]], ranges, strict)
}

fn bad_lines() -> List<Line> {
  [
    refused("hello\n", :unknown_line),
    refused("# owner: root\n", :not_an_id),
    refused("group:010:rwx\n", :not_an_id),
    refused("security.capability=0x01000002\n", :bad_value),
    refused("system.posix_acl_default=0x02000000\n", :bad_value),
    refused("system.nfs4_acl=0x00\n", :unsupported_attribute),
    refused("trusted.SGI_ACL_FILES=0x00\n", :unsupported_attribute),
    refused("# shifted by idshift 00\n", :shifted_before),
    refused("# file: /dev/null/shifted by idshift 00\n", :shifted_before),
  ]
}

type Flaw = Int where 0 <= it <= 8

test "a bad line anywhere halts the run, and each is reported unless its export has a stamp" (
  users: Spans,
  groups: Spans,
  records: [List<Record>; 3],
  first: (Size, Size, Flaw),
  others: List<(Size, Size, Flaw)>,
  strict: Bool,
) {
  ranges = Ranges(users, groups)
  var files = records.map(each => lines_of(each, ranges))
  for (file, at, flaw) in [first] + others {
    edit lines = files[file % 3]
    lines.insert(at % (lines.size + 1), bad_lines()[flaw])
  }

  expect_run(files, ranges, strict)
}

// These are odd but real names, which mustn't be taken for a stamp or an attribute.
const tree: List<Str> = ["f", "shifted by idshift 00", "user.note=1"]

type TreeIndex = Int where 0 <= it <= 2
type BlankLines = Int where 0 <= it <= 2

data Block<Lines> { gap: BlankLines, file: TreeIndex, lines: Lines }
data Layout { is_crlf: Bool, final_line_endings: BlankLines }

fn Layout.applied_to(self, text: Str) -> Text {
  ended = text.trim_end() + "\n".repeat(@final_line_endings)
  if @is_crlf { ended.replace("\n", "\r\n") } else { ended }
}

fn Block.around(self, lines: [Line]) -> List<Line> {
  List.filled(@gap, unchanged("\n"))
    + [unchanged("# file: {tree[@file]}\n")]
    + lines
    + [unchanged("\n")]
}

// Shifts the export that these lines make up. Returns it as it was, as the model would shift it,
// and as it was saved, or none if the run rightly halted.
fn shift_lines(lines: [Line], ranges: Ranges, layout: Layout) -> (Text, Text, List<u8>)? {
  before = layout.applied_to(text_before(lines))
  Fs.write_file("export", before)
  report = idshift.shift(fake_folder(), Mapping(ranges.users, ranges.groups)) catch Halted(halted) {
    expect lines.any(line => not line.refusals.is_empty())
    expect halted.report.files == [halted_report("export", lines, strict: false)]
    return none
  }

  expect lines.all(line => line.refusals.is_empty())
  expect report.files == [finished_report("export", lines)]
  (before, text_after(lines), Fs.files["export"])
}

// setfattr takes `owners` and `comment` for attributes too.
type AttributeLine = capability(Capability) | packed(AccessList) | note | owners(Owners) | comment

fn AttributeLine.lines(self, ranges: Ranges) -> List<Line> {
  match self {
    :capability(held) => [held.line(ranges)]
    :packed(list) => [list.packed_line(ranges)]
    :note => [unchanged("user.note=\"hi\"\n")]
    :owners(owners) => owners.lines(ranges)
    :comment => [unchanged("# by hand\n")]
  }
}

test "setfattr sets just what an export's shifted records say" (
  users: Spans,
  groups: Spans,
  blocks: List<Block<List<AttributeLine>>>,
  layout: Layout,
) {
  ranges = Ranges(users, groups)

  // With no attribute at all, it isn't an export of attributes.
  if blocks.all(block => block.lines.all(line => line is :owners(_) | :comment)) { return }
  var lines =
    blocks.flat_map(block => block.around(block.lines.flat_map(line => line.lines(ranges))))
  last = blocks[blocks.size - 1].lines
  has_owners = last.any(line => line is :owners(_))
  if has_owners
      and last.all(line => line is :owners(_) | :comment)
      and layout.final_line_endings < 2 {
    at = lines.find_last_where(line => line.before.starts_with("# file:"))
      else panic("a block has one")
    lines[at].refusals.push(:cut_short)
  }

  (before, after, saved) = shift_lines(lines, ranges, layout) else return
  expect setfattr(before) is not none
  expect setfattr(saved) is some(set) and set == setfattr(after)
}

data AccessLines { owners: Owners?, has_comment: Bool, access: AccessList, default: AccessList? }

fn AccessLines.lines(self, ranges: Ranges) -> List<Line> {
  var lines = @owners?.lines(ranges) else []
  if @has_comment { lines.push(unchanged("# user.note=1\n")) }
  lines + @access.lines("", ranges) + (@default?.lines("default:", ranges) else [])
}

test "setfacl sets just what an export's shifted records say" (
  users: Spans,
  groups: Spans,
  blocks: List<Block<AccessLines>>,
  layout: Layout,
) {
  ranges = Ranges(users, groups)
  lines = blocks.flat_map(block => block.around(block.lines.lines(ranges)))
  (before, after, saved) = shift_lines(lines, ranges, layout) else return
  expect setfacl(before, tree) is not none
  expect setfacl(saved, tree) is some(set) and set == setfacl(after, tree)
}
