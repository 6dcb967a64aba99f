// Turns generated values into a report, and sums that up in a slow and plain way.
import idshift { Change, FileReport, Gain, LineChange, Permissions, Refusal, Role, Status }

// There are few of each, so that they often repeat, within an export and across them.
pub type Few = Int where 0 <= it <= 2

const ids: List<Int> = [9, 10, 4_294_967_294]
const all_access = Permissions { can_read: true, can_write: true, can_execute: true }
const read_only = Permissions { can_read: true, can_write: false, can_execute: false }

// `opened` is a dropped group with a gain, and `let_in` a retired user with one.
pub type Kind =
  | dropped(Role)
  | opened(Bool, Bool)
  | retired
  | let_in(Bool, Bool)
  | refused(Role)
  | limited
  | new_mask
  | shifted
  | junk

pub data Finding { kind: Kind, id: Few, path: Few?, line: Few }

pub data Export { status: Status, findings: List<Finding> }

fn Finding.is_refusal(self) -> Bool { @kind is :refused(_) | :junk }

pub fn Export.report(self, name: Str) -> FileReport {
  var file = FileReport { name, status: @status }
  for each in @findings {
    (id, line) = (ids[each.id], each.line + 1)
    path = each.path.map(number => Frozen.of(copy "p{number}".bytes))
    match each.kind {
      :dropped(role) => file.changes.push(LineChange { line, change: :dropped(role, id), path })
      :retired => file.changes.push(LineChange { line, change: :retired(id), path })
      :opened(can_write, is_default) | :let_in(can_write, is_default) => {
        permissions = Permissions { can_read: true, can_write, can_execute: false }
        gain = Gain { permissions, scope: if is_default { :default } else { :access } }
        change: Change = if each.kind is :opened(_, _) {
          :dropped(:named_group, id)
        } else {
          :retired(id)
        }

        file.changes.push(LineChange { line, change, path, gain })
      }
      :limited => file.changes.push(LineChange {
        line,
        change: :limited_to_old_mask(all_access, read_only),
        path,
      })
      :new_mask => file.changes.push(LineChange {
        line,
        change: :mask_recomputed(all_access, read_only),
        path,
      })
      :shifted => file.changes.push(LineChange { line, change: :shifted(:owner, id, 0), path })
      :refused(role) => file.refusals.push(Refusal { line, reason: :unmapped(role, id), path })
      :junk => file.refusals.push(Refusal { line, reason: :unknown_line, path })
    }
  }

  file
}

fn Finding.unmapped_kind(self) -> Str? {
  match @kind {
    :opened(_, _) => "group"
    :dropped(role) | :refused(role) => if role.name.ends_with("group") { "group" } else { "user" }
    :retired | :let_in(_, _) | :limited | :new_mask | :shifted | :junk => none
  }
}

// Each finding in the report's order, with how its file is shown.
pub fn placed_findings(exports: [Export]) -> List<(Text, Finding)> {
  var placed = List<(Text, Finding)>()
  for at, export in exports {
    for each in export.findings.sorted_by(each => each.is_refusal()) {
      placed.push((each.path.map(number => "p{number}") else "e{at}:{each.line + 1}", each))
    }
  }

  placed
}

pub fn summary_lines(exports: [Export], is_preview: Bool) -> List<Text> {
  all = placed_findings(exports)
  [rewritten, to_rewrite, unchanged, shifted, halted] = Status.all.map(
    status => exports.count(export => export.status == status)
  ) else panic("there are five statuses")

  refusals = all.count(((_, each)) => each.is_refusal())
  drops =
    all.count(((_, each)) => each.kind is :dropped(_) | :opened(_, _) | :retired | :let_in(_, _))
  var lines: List<Text> = [
    "exports: {rewritten + to_rewrite} {if is_preview { "to rewrite" } else { "rewritten" }}, "
      + "{unchanged} unchanged, {shifted} already shifted, {halted} halted",
    "changes: {all.size - refusals}, drops: {drops}, refusals: {refusals}",
  ]

  for kind in ["user", "group"] {
    for id in ids {
      var places = List<Text>()
      for (place, each) in all {
        if each.unmapped_kind() == kind and ids[each.id] == id { places.push_unique(place) }
      }

      first = places.first() else continue
      lines.push(
        "no mapping for {kind} {id}: {places.size.with_noun("file", "files")}, first {first}"
      )
    }
  }

  var limited = List<Text>()
  for (place, each) in all {
    if each.kind == :limited { limited.push_unique(place) }
  }

  if limited.first() is some(first) {
    lines.push("limited to the old mask: {limited.size.with_noun("file", "files")}, first {first}")
  }

  for (place, each) in all.sorted_by(((_, each)) => each.kind is :let_in(_, _)) {
    :opened(can_write, is_default) | :let_in(can_write, is_default) = each.kind else continue
    who = if each.kind is :opened(_, _) { "members of group" } else { "retired user" }
    gain = "{if can_write { "rw-" } else { "r--" }}{if is_default { " on new files" } else { "" }}"
    lines.push_unique("{place}: {who} {ids[each.id]} may gain {gain}")
  }

  lines
}
