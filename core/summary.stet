// Sums up a report by ID and by file.
import sha256
import ./acl { Gain }
import ./findings { Change, Reason, Role }
import ./id_map { Id }
import ./mapping { IdKind }
import ./paths { FilePath }
import ./printable
import ./report { FileReport, Report }

// The first four numbers count exports, and in a preview `rewritten` has those that would be. The
// other three count the report's lines, and drops are among the changes.
pub data Summary {
  is_preview: Bool,
  rewritten: Int,
  unchanged: Int,
  already_shifted: Int,
  halted: Int,
  changes: Int,
  drops: Int,
  refusals: Int,
  unmapped: List<UnmappedId>,     // users and then groups, each by rising ID
  limited: LimitedFiles? = none,  // none if no entry was limited to the old mask
  gains: List<GroupGain>,         // in the report's order, each of them once
  user_gains: List<UserGain>,     // likewise, for retired users who have a mapping
}

// An ID that was dropped or refused for having no mapping. `files` counts the places that have it.
pub data UnmappedId { kind: IdKind, id: Id, files: Int, first: Place }

// The places where a drop had an entry that stays cut down to the old mask. A later chmod won't
// give back what it lost.
pub data LimitedFiles { files: Int, first: Place }

pub data GroupGain { place: Place, group: Id, gain: Gain }
pub data UserGain { place: Place, user: Id, gain: Gain }

// A file of the tree. Where a record has no path, the export's name and the line stand for it.
pub type Place = path(FilePath) | line(Frozen<Text>, Int)

pub Place is Shown {
  fn text(self) -> Text {
    var text = ""
    @add_to(edit text)
    text
  }
}

fn Place.add_to(self, edit text: Text) {
  match self {
    :path(path) => printable.add(edit text, path.value)
    :line(name, line) => text.add("{printable.of_name(name.value)}:{line}")
  }
}

pub fn of(whole: Report) -> Summary {
  files = whole.files
  Summary {
    is_preview: whole.is_preview,
    rewritten: files.count(file => file.status is :rewritten | :to_rewrite),
    unchanged: files.count(file => file.status == :nothing_to_change),
    already_shifted: files.count(file => file.status == :already_shifted),
    halted: files.count(file => file.status == :halted),
    changes: total(files, file => file.changes.size),
    drops: total(
      files,
      file => file.changes.count(each => each.change is :dropped(_, _) | :retired(_)),
    ),
    refusals: total(files, file => file.refusals.size),
    unmapped: unmapped_ids(files),
    limited: limited_files(files),
    gains: gains_of(files, :group, (place, group, gain) => GroupGain { place, group, gain }),
    user_gains: gains_of(files, :user, (place, user, gain) => UserGain { place, user, gain }),
  }
}

fn total(files: [FileReport], count: fn(FileReport) -> Int) -> Int {
  var sum = 0
  for file in files {
    sum = sum.checked_add(count(file)) else panic("the report fits in memory")
  }

  sum
}

type Finding = change(Change, Gain?) | refusal(Reason)

// Where a finding is. Most aren't summed up, so this borrows what a Place would have to share.
data Site { path: read FilePath?, name: read Frozen<Text>, line: Int? }

fn Site.place(self) -> Place {
  line = @line else panic("an ID is on a line")
  if @path is some(known) { :path(known) } else { :line(@name, line) }
}

// Visits the changes and refusals in the report's order.
fn each_finding(files: [FileReport], visit: fn(Finding, Site)) {
  for file in files {
    name = Frozen.of(file.name)
    for each in file.changes {
      visit(:change(each.change, each.gain), Site { path: each.path, name, line: each.line })
    }

    for each in file.refusals {
      visit(:refusal(each.reason), Site { path: each.path, name, line: each.line })
    }
  }
}

fn unmapped_ids(files: [FileReport]) -> List<UnmappedId> {
  var tally = Tally {}
  each_finding(files, (finding, site) => {
    :change(:dropped(role, id), _) | :refusal(:unmapped(role, id)) = finding else return
    tally.add(role, id, site.place())
  })

  var ids = tally.ids.values()
  ids.sort_by(each => (each.kind == :group, each.id))
  ids
}

fn limited_files(files: [FileReport]) -> LimitedFiles? {
  var places = Places {}, first: Place? = none
  each_finding(files, (finding, site) => {
    if finding is not :change(:limited_to_old_mask(_, _), _) { return }
    place = site.place()
    if places.number(place) == 0 { first = place }
  })

  LimitedFiles { files: places.numbers.size, first: try first }
}

fn gains_of<T: Owned>(
  files: [FileReport],
  kind: IdKind,
  make: fn(Place, Id, Gain) -> T,
) -> List<T> {
  var gains = List<T>(), places = Places {}, listed = Set<(Int, u32, Gain)>()
  each_finding(files, (finding, site) => {
    :change(change, some(gain)) = finding else return
    (:group, :dropped(_, id)) | (:user, :retired(id)) = (kind, change) else return
    place = site.place()
    if listed.add((places.number(place), u32(id), gain)) { gains.push(make(place, id, gain)) }
  })

  gains
}

type Tally {
  ids: Map<(IdKind, Id), UnmappedId> = Map(),
  places: Places = Places {},
  counted: Set<(Int, u32, IdKind)> = Set(),
}

fn Tally.add(edit self, role: Role, id: Id, place: Place) {
  kind = role.kind
  if not @counted.add((@places.number(place), u32(id), kind)) { return }
  edit found = @ids.get_or_insert((kind, id), UnmappedId { kind, id, files: 0, first: place })
  found.files += 1
}

// Numbers places from 0, and gives equal ones the same number. It remembers the last, so that a
// long path is hashed once for its record, and not for each entry.
type Places { numbers: Map<Place, Int> = Map(), last: (Place, Int)? = none }

fn Places.number(edit self, place: Place) -> Int {
  number = match @last {
    some((last, known)) if last == place => known
    else => @numbers.get_or_insert(place, @numbers.size)
  }

  @last = (place, number)
  number
}

// The kinds of line, in their order, and the words that each begins with. A gain's line has none of
// its own, and begins with its place.
table Section | opening: Str {
  exports     | "exports: "
  changes     | "changes: "
  unmapped    | "no mapping for "
  limited     | "limited to the old mask: "
  group_gains | ""
  user_gains  | ""
}

// Makes the lines one at a time. Many may show the same long path, so together they can be far
// larger than the folder.
pub fn Summary.lines(self) -> SummaryLines { SummaryLines { summary: self } }

// `at` counts the lines of the current section.
pub type SummaryLines {
  summary: read Summary,
  section: Size = 0,
  at: Size = 0,
  given: Set<[u8; 32]> = Set(),
}

pub SummaryLines is Iterator {
  fn next(edit self) -> Text? {
    while @section < Section.all.size {
      line = @summary.line_of(Section.all[@section], @at) else {
        @section += 1
        @at = 0
        continue
      }

      @at += 1

      // Two places can look the same by an escape, or if a path has the form NAME:LINE. Their text
      // would be too large to keep.
      may_repeat = line.has('\\') or line.count(":") > 1
      if not may_repeat or @given.add(sha256.sha256(line)) { return line }
    }

    none
  }
}

// Most lines fit in this many bytes. One that grows from nothing is moved several times.
const usual_line_size = 96

// Returns none past the section's last line.
fn Summary.line_of(self, section: Section, at: Size) -> Text? {
  if section is :exports | :changes | :limited and at > 0 { return none }
  var line = ""
  line.reserve(usual_line_size)
  line.add(section.opening)
  match section {
    :exports => {
      line.add("{@rewritten} {if @is_preview { "to rewrite" } else { "rewritten" }}, ")
      line.add("{@unchanged} unchanged, {@already_shifted} already shifted, {@halted} halted")
    }
    :changes => line.add("{@changes}, drops: {@drops}, refusals: {@refusals}")
    :unmapped => {
      each = try @unmapped.get(at)
      line.add("{each.kind} {each.id}: ")
      add_files(edit line, each.files, each.first)
    }
    :limited => {
      limited = try @limited
      add_files(edit line, limited.files, limited.first)
    }
    :group_gains => {
      each = try @gains.get(at)
      write_gain(edit line, each.place, "members of group {each.group}", each.gain)
    }
    :user_gains => {
      each = try @user_gains.get(at)
      write_gain(edit line, each.place, "retired user {each.user}", each.gain)
    }
  }

  line
}

fn add_files(edit line: Text, files: Int, first: Place) {
  line.add("{files} {if files == 1 { "file" } else { "files" }}, first ")
  first.add_to(edit line)
}

fn write_gain(edit line: Text, place: Place, who: Str, gain: Gain) {
  place.add_to(edit line)
  line.add(": {who} {gain.wording()}")

  // The line begins with the path, which could otherwise make it pass for one of another kind.
  for section in Section.all {
    if section.opening != "" and line.starts_with(section.opening) {
      printable.escape_first(edit line)
    }
  }
}
