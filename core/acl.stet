// Shifts one POSIX access list, however it was written down.
import ./id_map { Id }
import ./mapping { IdKind, Mapping }

pub data Permissions { can_read: Bool, can_write: Bool, can_execute: Bool }

pub Permissions is Shown {
  fn text(self) -> Text {
    var text = if @can_read { "r" } else { "-" }
    text.push(if @can_write { 'w' } else { '-' })
    text.push(if @can_execute { 'x' } else { '-' })
    text
  }
}

const no_access = Permissions { can_read: false, can_write: false, can_execute: false }
const full_access = Permissions { can_read: true, can_write: true, can_execute: true }

fn Permissions.limited_to(self, mask: Permissions) -> Permissions {
  Permissions {
    can_read: @can_read and mask.can_read,
    can_write: @can_write and mask.can_write,
    can_execute: @can_execute and mask.can_execute,
  }
}

fn Permissions.plus(self, others: Permissions) -> Permissions {
  Permissions {
    can_read: @can_read or others.can_read,
    can_write: @can_write or others.can_write,
    can_execute: @can_execute or others.can_execute,
  }
}

fn Permissions.without(self, others: Permissions) -> Permissions {
  Permissions {
    can_read: @can_read and not others.can_read,
    can_write: @can_write and not others.can_write,
    can_execute: @can_execute and not others.can_execute,
  }
}

// A folder has a second list, which gives the defaults for new files in it.
pub type Scope = access | default

pub type Tag = owner | named(IdKind, Id) | owning_group | mask | other
pub data Entry { tag: Tag, permissions: Permissions }

// Whether the mask limits this entry.
fn Entry.is_masked(self) -> Bool { @tag is :named(_, _) | :owning_group }

// A list that isn't complete can't be restored, and is likely to be from an export that was cut
// off.
pub fn is_complete(entries: [Entry]) -> Bool {
  masks = entries.count(entry => entry.tag == :mask)
  entries.count(entry => entry.tag == :owner) == 1
    and entries.count(entry => entry.tag == :owning_group) == 1
    and entries.count(entry => entry.tag == :other) == 1
    and (masks == 1 or (masks == 0 and not entries.any(entry => entry.tag is :named(_, _))))
}

// Returns what each entry becomes, in the same order, with none for one that's dropped.
pub fn shift(entries: [Entry], mapping: Mapping) -> List<Entry?> {
  claim result.size == entries.size

  // An entry is dropped only if its ID has no mapping or is a retired user's, and otherwise it
  // names the image of that ID.
  claim every i, entry in entries { result[i]?.tag == shifted_tag(entry.tag, mapping) }

  // No entry that stays names a retired user, by the ID that they have on the target host.
  claim every user: Id {
    if mapping.retired.has(user) and mapping.image(:user, user) is some(image) {
      every kept in result { kept?.tag != some(Tag.named(:user, image)) }
    }
  }

  // With no drop, no permissions change.
  claim if not has_drop(result) {
    every i, entry in entries { result[i]?.permissions == some(entry.permissions) }
  }

  claim if has_drop(result) {
    every kept in result {
      if kept is some(mask) and mask.tag == :mask { is_union(mask, result) }
    }
  }

  // Nobody who stays on the list gains or loses access.
  claim every m in 0..entries.size {
    if is_only(entries, m, :mask) and result[m] is some(new_mask) {
      every i, entry in entries {
        if i != m and result[i] is some(kept) {
          access(kept, new_mask) == access(entry, entries[m])
        }
      }
    }
  }

  shifted = entries.map(entry => entry.shifted(mapping))
  if not shifted.any(kept => kept is none) { return shifted }
  old_mask = entries.first_where(entry => entry.tag == :mask) else return shifted

  // Without this step, the union would bring back whatever the old mask held back, as after a
  // chmod.
  limited = shifted.map(kept => kept.map(entry => entry.limited_to(old_mask.permissions)))
  union = union_of(limited)
  limited.map(kept => kept.map(entry => entry.with_mask(union)))
}

fn Entry.shifted(self, mapping: Mapping) -> Entry? {
  :named(kind, id) = @tag else return self
  if mapping.is_retired(kind, id) { return none }
  Entry { ..self, tag: :named(kind, try mapping.image(kind, id)) }
}

fn Entry.limited_to(self, mask: Permissions) -> Entry {
  if @is_masked() { Entry { ..self, permissions: @permissions.limited_to(mask) } } else { self }
}

fn Entry.with_mask(self, permissions: Permissions) -> Entry {
  if @tag == :mask { Entry { ..self, permissions } } else { self }
}

fn union_of(entries: [Entry?]) -> Permissions {
  Permissions {
    can_read: entries.any(kept => kept is some(e) and e.is_masked() and e.permissions.can_read),
    can_write: entries.any(kept => kept is some(e) and e.is_masked() and e.permissions.can_write),
    can_execute: entries.any(
      kept => kept is some(e) and e.is_masked() and e.permissions.can_execute
    ),
  }
}

// What the members of a dropped group, or a retired user, may get that their entry didn't give
// them. For a default list, it's on new files.
pub data Gain { permissions: Permissions, scope: Scope }

// How a gain's line ends, in a report and in its summary.
internal fn Gain.wording(self) -> Text {
  "may gain {@permissions}{if @scope == :default { " on new files" } else { "" }}"
}

// Returns the gain from dropping each entry, in the same order, with none where there's no gain.
pub fn gains(entries: [Entry], shifted: [Entry?], scope: Scope, mapping: Mapping) -> List<Gain?> {
  require shifted.size == entries.size
  claim result.size == entries.size

  // It's what a dropped entry's holders can fall back on, beyond what it gave under the mask.
  claim every m, mask in entries {
    every o, other in entries {
      if is_only(entries, m, :mask) and is_only(entries, o, :other) {
        every i, entry in entries {
          is_gain(
            result[i],
            entry,
            shifted[i],
            mask,
            fallback(entry, shifted, other, mapping),
            scope,
          )
        }
      }
    }
  }

  claim every i, gain in result {
    if gain is not none {
      shifted[i] is none
        and entries[i].tag is :named(kind, id)
        and (kind == :group or mapping.image(kind, id) is not none)
    }
  }

  mask = entries.first_where(entry => entry.tag == :mask)
  other = entries.first_where(entry => entry.tag == :other)
  of_groups = union_of_groups(shifted)
  List.filled_by(entries.size, at => {
    if shifted[at] is not none { return none }
    of_others = (try other).permissions
    instead = match entries[at].tag {
      :named(:group, _) => of_others
      // A retired user who has a mapping is still someone on the target host, in any of its groups.
      :named(:user, user) if mapping.image(:user, user) is not none => of_others.plus(of_groups)
      else => no_access
    }

    entries[at].gain_if_dropped((try mask).permissions, instead, scope)
  })
}

fn union_of_groups(entries: [Entry?]) -> Permissions {
  var union = no_access
  for at, kept in entries {
    invariant union.can_read == any earlier in entries[..at] { group_access(earlier).0 }
    invariant union.can_write == any earlier in entries[..at] { group_access(earlier).1 }
    invariant union.can_execute == any earlier in entries[..at] { group_access(earlier).2 }

    if kept is some(entry) and entry.tag is :owning_group | :named(:group, _) {
      union = union.plus(entry.permissions)
    }
  }

  union
}

fn Entry.gain_if_dropped(self, mask: Permissions, instead: Permissions, scope: Scope) -> Gain? {
  // Linux already ignored a list whose mask was empty.
  if mask == no_access { return none }
  permissions = instead.without(@permissions.limited_to(mask))
  if permissions == no_access { none } else { Gain { permissions, scope } }
}

// Whether a list can't be saved as `shift` left it, since someone whom it shuts out would get in.
pub fn drop_would_grant_access(entries: [Entry], shifted: [Entry?], scope: Scope) -> Bool {
  kept = shifted.filter_map(each => each)
  match scope {
    :access => is_opened(entries, kept, full_access)
    :default => creation_modes.any(mode => is_opened(entries, kept, mode))
  }
}

// A new file gets its folder's default list, with the mask and `other` cut down to the mode that
// it's created with. These are all that a mode can give to both. One that gives others less, such
// as 0664, can't let in anyone whom these don't.
const creation_modes: List<Permissions> = [
  Permissions { ..no_access, can_read: true },
  Permissions { ..no_access, can_write: true },
  Permissions { ..no_access, can_execute: true },
  Permissions { ..full_access, can_read: false },
  Permissions { ..full_access, can_write: false },
  Permissions { ..full_access, can_execute: false },
  full_access,
]

internal fn is_opened(before: [Entry], after: [Entry], mode: Permissions) -> Bool {
  lets_named_pass_as_others(after, mode) and not lets_named_pass_as_others(before, mode)
}

// Linux doesn't consult a list whose mask is empty. Those whom it names then get what others get,
// though their entries give them nothing.
fn lets_named_pass_as_others(entries: [Entry], mode: Permissions) -> Bool {
  entries.any(entry => entry.tag == :mask and entry.permissions.limited_to(mode) == no_access)
    and entries.any(entry => entry.tag is :named(_, _))
    and entries.any(
      entry => entry.tag == :other and entry.permissions.limited_to(mode) != no_access
    )
}

// The claims above are written in these terms, which share no code with `shift`.

pub spec fn shifted_tag(tag: Tag, mapping: Mapping) -> Tag? {
  :named(kind, id) = tag else return tag
  if kind == :user and mapping.retired.has(id) { return none }
  if mapping.image(kind, id) is some(image) { Tag.named(kind, image) } else { none }
}

spec fn has_drop(entries: [Entry?]) -> Bool {
  any kept in entries { kept is none }
}

internal spec fn is_only(entries: [Entry], at: Int, tag: Tag) -> Bool {
  every i, entry in entries { (entry.tag == tag) == (i == at) }
}

spec fn is_in_group_class(entry: Entry) -> Bool { entry.tag is not :owner | :mask | :other }

spec fn is_union(mask: Entry, entries: [Entry?]) -> Bool {
  mask.permissions.can_read == (any kept in entries {
    kept is some(entry) and is_in_group_class(entry) and entry.permissions.can_read
  })
    and mask.permissions.can_write == (any kept in entries {
      kept is some(entry) and is_in_group_class(entry) and entry.permissions.can_write
    })
    and mask.permissions.can_execute == (any kept in entries {
      kept is some(entry) and is_in_group_class(entry) and entry.permissions.can_execute
    })
}

// Whether an entry lets its holder read, write and execute, once the mask is applied.
spec fn access(entry: Entry, mask: Entry) -> (Bool, Bool, Bool) {
  is_exempt = not is_in_group_class(entry)
  (
    entry.permissions.can_read and (is_exempt or mask.permissions.can_read),
    entry.permissions.can_write and (is_exempt or mask.permissions.can_write),
    entry.permissions.can_execute and (is_exempt or mask.permissions.can_execute),
  )
}

// Whether those whom an entry names may read, write and execute without it. A group's members get
// what `other` gives. So does a user who has a mapping, or else what any group that stays gives.
spec fn fallback(
  entry: Entry,
  shifted: [Entry?],
  other: Entry,
  mapping: Mapping,
) -> (Bool, Bool, Bool) {
  gets = access(other, other)
  match entry.tag {
    :named(:group, _) => gets
    :named(:user, user) if mapping.image(:user, user) is not none => (
      gets.0 or any kept in shifted { group_access(kept).0 },
      gets.1 or any kept in shifted { group_access(kept).1 },
      gets.2 or any kept in shifted { group_access(kept).2 },
    )
    else => (false, false, false)
  }
}

spec fn group_access(kept: Entry?) -> (Bool, Bool, Bool) {
  if kept is some(entry) and entry.tag is :owning_group | :named(:group, _) {
    (entry.permissions.can_read, entry.permissions.can_write, entry.permissions.can_execute)
  } else {
    (false, false, false)
  }
}

spec fn is_gain(
  gain: Gain?,
  entry: Entry,
  kept: Entry?,
  mask: Entry,
  gets: (Bool, Bool, Bool),
  scope: Scope,
) -> Bool {
  had = access(entry, mask)
  more = (gets.0 and not had.0, gets.1 and not had.1, gets.2 and not had.2)
  has_gain =
    kept is none and access(mask, mask) != (false, false, false) and more != (false, false, false)

  found = gain else return not has_gain
  has_gain
    and found.scope == scope
    and (found.permissions.can_read, found.permissions.can_write, found.permissions.can_execute)
      == more
}
