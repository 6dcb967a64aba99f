// Compares the package, as its users see it, with a plain model that shares none of its code.
import codec
import grants { fake_folder }
import idshift { Mapping, Range }
import system { FakeDisk }
import ./readers { setfacl, setfattr }

with Fs, Disk, FileInfo, FileControl = FakeDisk.new()

// Few IDs, so that many are mapped and many aren't.
type SmallId = Int where 0 <= it <= 5
type Bits = Int where 0 <= it <= 7

// `tag` is Linux's number for the kind of entry.
data Entry { tag: Int, id: Int?, bits: Int }

data AccessList {
  users: List<(SmallId, Bits)>,
  groups: List<(SmallId, Bits)>,
  group: Bits,
  mask: Bits,
}

data Capability { is_effective: Bool, sets: [u8; 16], root: SmallId? }
data Record { access: AccessList, default: AccessList, packed: AccessList, capability: Capability }

const user_ranges: List<Range> = [
  Range { source: 3, target: 1, count: 2 },
  Range { source: 0, target: 70, count: 2 },
]

const group_ranges: List<Range> = [Range { source: 1, target: 2, count: 4 }]

fn image(ranges: [Range], id: Int) -> Int? {
  for range in ranges {
    for step in 0..range.count {
      if range.source + step == id { return range.target + step }
    }
  }

  none
}

fn AccessList.entries(self) -> List<Entry> {
  [Entry { tag: 1, id: none, bits: 6 }]
    + @users.map(((id, bits)) => Entry { tag: 2, id, bits })
    + [Entry { tag: 4, id: none, bits: @group }]
    + @groups.map(((id, bits)) => Entry { tag: 8, id, bits })
    + [Entry { tag: 16, id: none, bits: @mask }, Entry { tag: 32, id: none, bits: 0 }]
}

fn AccessList.shifted_entries(self) -> List<Entry> {
  var kept = @entries().filter_map(entry => {
    id = entry.id else return entry
    Entry { ..entry, id: try image(if entry.tag == 2 { user_ranges } else { group_ranges }, id) }
  })

  if kept.size == @entries().size { return kept }
  var union = 0
  for edit entry in kept {
    if entry.tag is 2 | 4 | 8 {
      entry.bits &= @mask
      union |= entry.bits
    }

    if entry.tag == 16 { entry.bits = union }
  }

  kept
}

fn listed(prefix: Str, entries: [Entry]) -> Text {
  letters = ["---", "--x", "-w-", "-wx", "r--", "r-x", "rw-", "rwx"]
  entries
    .map(entry => {
      word = match entry.tag {
        1 | 2 => "user"
        4 | 8 => "group"
        16 => "mask"
        else => "other"
      }

      "{prefix}{word}:{entry.id.map(id => "{id}") else ""}:{letters[entry.bits]}\n"
    })
    .join("")
}

fn packed(entries: [Entry]) -> Text {
  var value: List<u8> = [2, 0, 0, 0]
  for entry in entries {
    value.extend([u8(entry.tag), 0, u8(entry.bits), 0])
    value.extend(if entry.id is some(id) { [u8(id), 0, 0, 0] } else { [255, 255, 255, 255] })
  }

  "system.posix_acl_access=0s{codec.base64(value)}\n"
}

fn Capability.line_with(self, root: Int?) -> Text {
  flags = if @is_effective { "010000" } else { "000000" }
  sets = codec.hex(@sets)
  value = if root is some(id) { "03{sets}{codec.hex([u8(id), 0, 0, 0])}" } else { "02{sets}" }
  "security.capability=0x{flags}{value}\n"
}

fn Capability.shifted_line(self) -> Text {
  image(user_ranges, @root else 0).map(root => @line_with(root)) else ""
}

fn Record.before(self) -> Text {
  "# file: f\n# owner: 3\n# group: 3\n"
    + listed("", @access.entries())
    + listed("default:", @default.entries())
    + packed(@packed.entries())
    + @capability.line_with(@capability.root)
}

fn Record.after(self) -> Text {
  "# file: f\n# owner: 1\n# group: 4\n"
    + listed("", @access.shifted_entries())
    + listed("default:", @default.shifted_entries())
    + packed(@packed.shifted_entries())
    + @capability.shifted_line()
}

fn Record.unmapped_count(self) -> Int {
  lists = [@access, @default, @packed]
  lists.sum(list => list.entries().size - list.shifted_entries().size)
    + if image(user_ranges, @capability.root else 0) is none { 1 } else { 0 }
}

test "a folder ends up as the model says" (first: Record, others: List<Record>, strict: Bool) {
  records = [first] + others
  before = records.map(record => record.before()).join("\n")
  unmapped_count = records.sum(record => record.unmapped_count())
  Fs.write_file("export", before)

  mapping = Mapping(user_ranges, group_ranges)
  report = idshift.shift(fake_folder(), mapping, strict) catch halted {
    expect strict and unmapped_count > 0
    expect halted.report.files[0].refusals.size == unmapped_count
    expect Fs.files["export"].utf8() == before
    return
  }

  expect not strict or unmapped_count == 0
  after = records.map(record => record.after()).join("\n")
  expect Fs.files["export"].cut_bytes("\n\n").1?.utf8() == after
  expect setfattr(Fs.files["export"]) is some(set) and set == setfattr(after)
  expect report.files[0].changes.count(each => each.change is :dropped(_, _)) == unmapped_count
}

// A piece of an export, as it is before a run and as it should be afterwards.
data Piece { before: Text, after: Text }

fn unchanged(text: Str) -> Piece { Piece { before: text, after: text } }

fn AccessList.piece(self, prefix: Str) -> Piece {
  Piece { before: listed(prefix, @entries()), after: listed(prefix, @shifted_entries()) }
}

const owners = Piece { before: "# owner: 3\n# group: 3\n", after: "# owner: 1\n# group: 4\n" }

// These are odd but real names, which mustn't be taken for a stamp or an attribute.
const tree: List<Str> = ["f", "shifted by idshift 00", "user.note=1"]

type TreeIndex = Int where 0 <= it <= 2
type BlankLines = Int where 0 <= it <= 2

data Block<Lines> { gap: BlankLines, file: TreeIndex, lines: Lines }
data Layout { is_crlf: Bool, final_line_endings: BlankLines }

fn Layout.applied_to(self, text: Str) -> Text {
  ended = text.trim_end() + "\n".repeat(@final_line_endings)
  if @is_crlf { ended.replace("\n", "\r\n") } else { ended }
}

fn Block.heading(self) -> Piece { unchanged("\n".repeat(@gap) + "# file: {tree[@file]}\n") }

// Shifts the export that these pieces make up. Returns it as it was, as the model would shift it,
// and as it was saved.
fn shift_pieces(pieces: [Piece], layout: Layout) -> (Text, Text, List<u8>) {
  before = layout.applied_to(pieces.map(piece => piece.before).join(""))
  Fs.write_file("export", before)
  _ = idshift.shift(fake_folder(), Mapping(user_ranges, group_ranges))
  (before, pieces.map(piece => piece.after).join(""), Fs.files["export"])
}

// setfattr takes `owners` and `comment` for attributes too.
type AttributeLine = capability(Capability) | packed(AccessList) | note | owners | comment

fn AttributeLine.piece(self) -> Piece {
  match self {
    :capability(held) => Piece { before: held.line_with(held.root), after: held.shifted_line() }
    :packed(list) => Piece { before: packed(list.entries()), after: packed(list.shifted_entries()) }
    :note => unchanged("user.note=\"hi\"\n")
    :owners => owners
    :comment => unchanged("# by hand\n")
  }
}

test "setfattr sets just what an export's shifted records say" (
  blocks: List<Block<List<AttributeLine>>>,
  layout: Layout,
) {
  // With no attribute at all, it isn't an export of attributes.
  if blocks.all(block => block.lines.all(line => line is :owners | :comment)) { return }
  pieces = blocks.flat_map(block => {
    [block.heading()] + block.lines.map(line => line.piece()) + [unchanged("\n")]
  })

  (before, after, saved) = shift_pieces(pieces, layout)
  expect setfattr(before) is not none
  expect setfattr(saved) is some(set) and set == setfattr(after)
}

data AccessLines { has_owners: Bool, has_comment: Bool, access: AccessList, default: AccessList? }

fn AccessLines.pieces(self) -> List<Piece> {
  [
    if @has_owners { owners } else { unchanged("") },
    unchanged(if @has_comment { "# user.note=1\n" } else { "" }),
    @access.piece(""),
    @default?.piece("default:") else unchanged(""),
    unchanged("\n"),
  ]
}

test "setfacl sets just what an export's shifted records say" (
  blocks: List<Block<AccessLines>>,
  layout: Layout,
) {
  pieces = blocks.flat_map(block => [block.heading()] + block.lines.pieces())
  (before, after, saved) = shift_pieces(pieces, layout)
  expect setfacl(before, tree) is not none
  expect setfacl(saved, tree) is some(set) and set == setfacl(after, tree)
}
