// Shifts exports, and hands them as they stand to the tools that restore them.
import grants { fake_folder }
import idshift { Halted, Mapping }
import system { FakeDisk }
import ./support/drawn { Spans }
import ./support/plain { AccessList, Capability, Line, Ranges, unchanged }
import ./support/plain_runs { Owners, finished_report, halted_report, text_after, text_before }
import ./support/readers { SetAccess, SetAttribute, setfacl, setfattr }
import ./support/runs { run }
import ./support/samples { capability, ping, ping_with_root }

with Fs, Disk, FileInfo, FileControl = FakeDisk.new()

test "setfattr restores a shifted capability, and nothing else" {
  Fs.write_file("rootfs.attr", ping)
  expect run().lines() == ["rootfs.attr:2: upgraded the capability, with root 100000"]
  expect setfattr(Fs.files["rootfs.attr"]) == ping_with_root("a0860100")
}

test "setfacl restores a shifted list, and is given no other name" {
  Fs.write_file(
    "a.acl",
    "# file: srv\n# owner: 0\n# group: 50\nuser::rwx\ngroup::r-x\nother::---\n\n",
  )
  expect run().lines()
    == ["a.acl:2: shifted owner 0 to 100000", "a.acl:3: shifted owning group 50 to 100050"]

  expect setfacl(Fs.files["a.acl"], tree: ["srv"]) == [
    SetAccess {
      file: "srv",
      settings: ["# owner: 100000", "# group: 100050", "user::rwx", "group::r-x", "other::---"],
    },
  ]
}

const unmapped =
  "# file: a\nsecurity.capability=0x010000030020000000000000000000000000000070110100\n"

test "setfattr restores what's left after a drop" {
  Fs.write_file("a.attr", "{unmapped}\n# file: b\nuser.note=\"hi\"\n")
  expect run().lines() == ["a.attr:2: dropped: capability root 70000 has no mapping"]
  expect setfattr(Fs.files["a.attr"])
    == [SetAttribute { file: "b", name: "user.note", value: `"hi"` }]
}

test "setfattr accepts an export whose only attribute was dropped" {
  Fs.write_file("a.attr", unmapped)
  _ = run()
  expect setfattr(Fs.files["a.attr"]) is some([])
}

test "an export may begin with a blank line, and lack its last line ending" {
  Fs.write_file("rootfs.attr", "\n{ping.trim_end()}")
  expect run().lines() == ["rootfs.attr:3: upgraded the capability, with root 100000"]

  expect setfattr(Fs.files["rootfs.attr"]) == ping_with_root("a0860100")
}

// These are odd but real names, which mustn't be taken for a stamp or an attribute.
const tree: List<Str> = ["f", "shifted by idshift 00", "user.note=1"]

type TreeIndex = Int where 0 <= it <= 2
type BlankLines = Int where 0 <= it <= 2

data Block<Lines> { gap: BlankLines, file: TreeIndex, lines: Lines }
data Layout { is_crlf: Bool, final_line_endings: BlankLines }

fn Layout.applied_to(self, text: Str) -> Text {
  ended = text.trim_end() + "\n".repeat(@final_line_endings)
  if @is_crlf { ended.replace("\n", "\r\n") } else { ended }
}

fn Block.around(self, lines: [Line]) -> List<Line> {
  List.filled(@gap, unchanged("\n"))
    + [unchanged("# file: {tree[@file]}\n")]
    + lines
    + [unchanged("\n")]
}

// Shifts the export that these lines make up. Returns it as it was, as the model would shift it,
// and as it was saved, or none if the run rightly halted.
fn shift_lines(lines: [Line], ranges: Ranges, layout: Layout) -> (Text, Text, List<u8>)? {
  before = layout.applied_to(text_before(lines))
  Fs.write_file("export", before)
  report = idshift.shift(fake_folder(), Mapping(ranges.users, ranges.groups)) catch Halted(halted) {
    expect lines.any(line => not line.refusals.is_empty())
    expect halted.report.files == [halted_report("export", lines, strict: false)]
    return none
  }

  expect lines.all(line => line.refusals.is_empty())
  expect report.files == [finished_report("export", lines)]
  (before, text_after(lines), Fs.files["export"])
}

// setfattr takes `owners` and `comment` for attributes too.
type AttributeLine = capability(Capability) | packed(AccessList) | note | owners(Owners) | comment

fn AttributeLine.lines(self, ranges: Ranges) -> List<Line> {
  match self {
    :capability(held) => [held.line(ranges)]
    :packed(list) => [list.packed_line(ranges)]
    :note => [unchanged("user.note=\"hi\"\n")]
    :owners(owners) => owners.lines(ranges)
    :comment => [unchanged("# by hand\n")]
  }
}

test "setfattr sets just what an export's shifted records say" (
  users: Spans,
  groups: Spans,
  blocks: List<Block<List<AttributeLine>>>,
  layout: Layout,
) {
  ranges = Ranges(users, groups)

  // With no attribute at all, it isn't an export of attributes.
  if blocks.all(block => block.lines.all(line => line is :owners(_) | :comment)) { return }
  var lines =
    blocks.flat_map(block => block.around(block.lines.flat_map(line => line.lines(ranges))))
  last = blocks[blocks.size - 1].lines
  has_owners = last.any(line => line is :owners(_))
  if has_owners
      and last.all(line => line is :owners(_) | :comment)
      and layout.final_line_endings < 2 {
    at = lines.find_last_where(line => line.before.starts_with("# file:"))
      else panic("a block has one")
    lines[at].refusals.push(:cut_short)
  }

  (before, after, saved) = shift_lines(lines, ranges, layout) else return
  expect setfattr(before) is not none
  expect setfattr(saved) is some(set) and set == setfattr(after)
}

data AccessLines { owners: Owners?, has_comment: Bool, access: AccessList, default: AccessList? }

fn AccessLines.lines(self, ranges: Ranges) -> List<Line> {
  var lines = @owners?.lines(ranges) else []
  if @has_comment { lines.push(unchanged("# user.note=1\n")) }
  lines + @access.lines("", ranges) + (@default?.lines("default:", ranges) else [])
}

test "setfacl sets just what an export's shifted records say" (
  users: Spans,
  groups: Spans,
  blocks: List<Block<AccessLines>>,
  layout: Layout,
) {
  ranges = Ranges(users, groups)
  lines = blocks.flat_map(block => block.around(block.lines.lines(ranges)))
  (before, after, saved) = shift_lines(lines, ranges, layout) else return
  expect setfacl(before, tree) is not none
  expect setfacl(saved, tree) is some(set) and set == setfacl(after, tree)
}
