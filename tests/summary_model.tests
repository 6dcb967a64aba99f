// Compares a summary with a slow and plain one, for drawn reports.
import idshift { Change, FileReport, Gain, LineChange, Permissions, Refusal, Report, Role, Status }

// There are few of each, so that they often repeat, within an export and across them.
type Few = Int where 0 <= it <= 2

const ids: List<Int> = [9, 10, 4_294_967_294]
const all_access = Permissions { can_read: true, can_write: true, can_execute: true }
const read_only = Permissions { can_read: true, can_write: false, can_execute: false }

// `opened` is a dropped group with a gain, and `let_in` a retired user with one.
type Kind =
  | dropped(Role)
  | opened(Bool, Bool)
  | retired
  | let_in(Bool, Bool)
  | refused(Role)
  | limited
  | new_mask
  | shifted
  | junk

data Finding { kind: Kind, id: Few, path: Few?, line: Few }
data Export { status: Status, findings: List<Finding> }

fn Finding.is_refusal(self) -> Bool { @kind is :refused(_) | :junk }

fn Export.report(self, name: Str) -> FileReport {
  var file = FileReport { name, status: @status }
  for each in @findings {
    (id, line) = (ids[each.id], each.line + 1)
    path = each.path.map(number => Frozen.of(copy "p{number}".bytes))
    match each.kind {
      :dropped(role) => file.changes.push(LineChange { line, change: :dropped(role, id), path })
      :retired => file.changes.push(LineChange { line, change: :retired(id), path })
      :opened(can_write, is_default) | :let_in(can_write, is_default) => {
        permissions = Permissions { can_read: true, can_write, can_execute: false }
        gain = Gain { permissions, scope: if is_default { :default } else { :access } }
        change: Change = if each.kind is :opened(_, _) {
          :dropped(:named_group, id)
        } else {
          :retired(id)
        }

        file.changes.push(LineChange { line, change, path, gain })
      }
      :limited => file.changes.push(LineChange {
        line,
        change: :limited_to_old_mask(all_access, read_only),
        path,
      })
      :new_mask => file.changes.push(LineChange {
        line,
        change: :mask_recomputed(all_access, read_only),
        path,
      })
      :shifted => file.changes.push(LineChange { line, change: :shifted(:owner, id, 0), path })
      :refused(role) => file.refusals.push(Refusal { line, reason: :unmapped(role, id), path })
      :junk => file.refusals.push(Refusal { line, reason: :unknown_line, path })
    }
  }

  file
}

fn Finding.unmapped_kind(self) -> Str? {
  match @kind {
    :opened(_, _) => "group"
    :dropped(role) | :refused(role) => if role.name.ends_with("group") { "group" } else { "user" }
    :retired | :let_in(_, _) | :limited | :new_mask | :shifted | :junk => none
  }
}

// Each finding in the report's order, with how its file is shown.
fn placed_findings(exports: [Export]) -> List<(Text, Finding)> {
  var placed = List<(Text, Finding)>()
  for at, export in exports {
    for each in export.findings.sorted_by(each => each.is_refusal()) {
      placed.push((each.path.map(number => "p{number}") else "e{at}:{each.line + 1}", each))
    }
  }

  placed
}

fn plain_summary(exports: [Export], is_preview: Bool) -> List<Text> {
  all = placed_findings(exports)
  [rewritten, to_rewrite, unchanged, shifted, halted] = Status.all.map(
    status => exports.count(export => export.status == status)
  ) else panic("there are five statuses")

  refusals = all.count(((_, each)) => each.is_refusal())
  drops =
    all.count(((_, each)) => each.kind is :dropped(_) | :opened(_, _) | :retired | :let_in(_, _))
  var lines: List<Text> = [
    "exports: {rewritten + to_rewrite} {if is_preview { "to rewrite" } else { "rewritten" }}, "
      + "{unchanged} unchanged, {shifted} already shifted, {halted} halted",
    "changes: {all.size - refusals}, drops: {drops}, refusals: {refusals}",
  ]

  for kind in ["user", "group"] {
    for id in ids {
      var places = List<Text>()
      for (place, each) in all {
        if each.unmapped_kind() == kind and ids[each.id] == id { places.push_unique(place) }
      }

      first = places.first() else continue
      lines.push(
        "no mapping for {kind} {id}: {places.size.with_noun("file", "files")}, first {first}"
      )
    }
  }

  var limited = List<Text>()
  for (place, each) in all {
    if each.kind == :limited { limited.push_unique(place) }
  }

  if limited.first() is some(first) {
    lines.push("limited to the old mask: {limited.size.with_noun("file", "files")}, first {first}")
  }

  for (place, each) in all.sorted_by(((_, each)) => each.kind is :let_in(_, _)) {
    :opened(can_write, is_default) | :let_in(can_write, is_default) = each.kind else continue
    who = if each.kind is :opened(_, _) { "members of group" } else { "retired user" }
    gain = "{if can_write { "rw-" } else { "r--" }}{if is_default { " on new files" } else { "" }}"
    lines.push_unique("{place}: {who} {ids[each.id]} may gain {gain}")
  }

  lines
}

test "any report is summed up as the plain model says" (exports: List<Export>, is_preview: Bool) {
  files = List.filled_by(exports.size, at => exports[at].report("e{at}"))
  summary = Report { files, is_preview }.summary()
  lines = plain_summary(exports, is_preview)
  expect summary.lines().list() == lines
  limited = if summary.limited is none { 0 } else { 1 }
  expect 2 + summary.unmapped.size + limited + summary.gains.size + summary.user_gains.size
    == lines.size
}

// Reads a line of the report as a person would, and words its gain as the summary does.
fn gain_told_by(line: Str, place: Str) -> Text? {
  (drop, gain) = line.cut_text(" may gain ")
  id = try drop.words().get(4)
  for (wording, who) in [
    ("named group {id} has no mapping, and its members", "members of group"),
    ("named user {id} is retired, and", "retired user"),
  ] {
    if drop.ends_with(": dropped: {wording}") { return "{place}: {who} {id} may gain {try gain}" }
  }

  expect gain is none
  none
}

test "any report and its summary tell of the same gains" (exports: List<Export>) {
  report = Report { files: List.filled_by(exports.size, at => exports[at].report("e{at}")) }
  lines = report.lines()
  var told = Set<Text>()
  for at, (place, each) in placed_findings(exports) {
    gain = gain_told_by(lines[at], place)

    // The summary gives a gain once, but each drop that has it has to show it.
    expect (gain is not none) == (each.kind is :opened(_, _) | :let_in(_, _))
    if gain is some(line) { told.add(line) }
  }

  expect told == Set.of(report.summary().lines().filter(line => line.contains("may gain")))
}

// The lines of a summary that has one of every kind, with both gains last.
fn summary_with_gains_at(path: Str) -> List<Text> {
  kinds: List<Kind> = [:opened(false, false), :let_in(false, false), :limited]
  findings = kinds.map(kind => Finding { kind, id: 0, path: none, line: 0 })
  var file = Export { status: :rewritten, findings }.report("e")
  for edit each in file.changes { each.path = Frozen.of(copy path.bytes) }
  Report { files: [file] }.summary().lines().list()
}

// What a script tells a line's kind by: its words up to the first that varies.
fn opening_of(line: Str) -> Str {
  line[..line.find_bytes("group") else line.find_in(ascii_set("0123456789")) else line.size]
}

// It takes the other kinds from a real summary, and not from a list that could fall behind.
test "no part of another line, taken as a path, makes a gain begin as that line does" {
  others = summary_with_gains_at("f").filter(line => not line.contains("may gain"))
  other = each(others)
  ending = each("", ":", ": ", " ", "/a")
  for size in 0..=other.size {
    path = "{other[..size]}{ending}"
    lines = summary_with_gains_at(path)
    for at, who in ["members of group", "retired user"] {
      (line, plain) = (lines[others.size + at], "{path}: {who} 9 may gain r--")
      expect not others.any(each => line.starts_with(opening_of(each)))

      // The path can still be read, and is escaped only where it has to be.
      is_lookalike = others.any(each => plain.starts_with(opening_of(each)))
      expect line == if is_lookalike { "\\x{Int(plain[0]).hex(2)}{plain[1..]}" } else { plain }
    }
  }
}
