// Says how Linux decides access by a list, and what it means for a shift to keep that access or to
// announce a gain. The claims on lists take all of this on trust. Nothing here is built into a
// program.
part proofs/linux

import ./acl { Entry, Gain, Permissions, Scope, Tag }
import ./id_map { Id }
import ./mapping { IdKind, Mapping }

// How Linux decides.

pub data Person { is_owner: Bool, is_in_owning_group: Bool, user: Id, groups: List<Id> }

// The most that a file's mode gives to its group class and to others. Its owner's part is left out,
// since a shift doesn't touch the owner's entry.
pub data Mode { group: Permissions, other: Permissions }

// An access list is used as it stands. A default list is first cut down to the mode that a new file
// is created with. Any mode counts that gives others no more than the group, or the group nothing.
spec fn is_used_with(scope: Scope, mode: Mode) -> Bool {
  match scope {
    :access => mode.other == mode.group
      and mode.group.can_read
      and mode.group.can_write
      and mode.group.can_execute
    :default => covers(mode.group, mode.other) or not gives_anything(mode.group)
  }
}

// This follows posix_acl_create_masq, acl_permission_check and posix_acl_permission. A dropped
// entry is none.
spec fn allows(list: [Entry?], mode: Mode, person: Person, wanted: Permissions) -> Bool {
  if person.is_owner { return gives(list, :owner, wanted) }
  others_may = gives(list, :other, wanted) and covers(mode.other, wanted)
  if has_empty_mask(list, mode) { return others_may and not person.is_in_owning_group }
  if not has_entry_for(list, person) { return others_may }
  covers(mode.group, wanted)
    and any at, _ in list { decides(list, at, person) and lets_through(list, at, wanted) }
}

spec fn covers(held: Permissions, wanted: Permissions) -> Bool {
  (held.can_read or not wanted.can_read)
    and (held.can_write or not wanted.can_write)
    and (held.can_execute or not wanted.can_execute)
}

spec fn gives_anything(permissions: Permissions) -> Bool {
  permissions.can_read or permissions.can_write or permissions.can_execute
}

spec fn gives(list: [Entry?], tag: Tag, wanted: Permissions) -> Bool {
  any kept in list {
    kept is some(entry) and entry.tag == tag and covers(entry.permissions, wanted)
  }
}

spec fn overlap(a: Permissions, b: Permissions) -> Bool {
  (a.can_read and b.can_read) or (a.can_write and b.can_write) or (a.can_execute and b.can_execute)
}

spec fn has_empty_mask(list: [Entry?], mode: Mode) -> Bool {
  any kept in list {
    kept is some(entry) and entry.tag == :mask and not overlap(entry.permissions, mode.group)
  }
}

spec fn names_user(kept: Entry?, person: Person) -> Bool {
  kept?.tag is some(:named(:user, id)) and id == person.user
}

spec fn names_group(kept: Entry?, person: Person) -> Bool {
  (kept?.tag is some(:owning_group) and person.is_in_owning_group)
    or (kept?.tag is some(:named(:group, id)) and person.groups.has(id))
}

spec fn has_entry_for(list: [Entry?], person: Person) -> Bool {
  any kept in list { names_user(kept, person) or names_group(kept, person) }
}

// The first entry that names the user decides alone. If there's none, any of their groups will do.
spec fn decides(list: [Entry?], at: Int, person: Person) -> Bool {
  if not 0 <= at < list.size { return false }
  if names_user(list[at], person) {
    return every i in 0..at { not names_user(list[i], person) }
  }

  names_group(list[at], person) and every kept in list { not names_user(kept, person) }
}

spec fn lets_through(list: [Entry?], at: Int, wanted: Permissions) -> Bool {
  0 <= at < list.size
    and list[at] is some(entry)
    and covers(entry.permissions, wanted)
    and every kept in list {
      if kept is some(mask) and mask.tag == :mask { covers(mask.permissions, wanted) }
    }
}

// What it means to keep access.

// Whether `after` is who `before` is on the target host. All of their IDs have to have a mapping.
spec fn is_moved(before: Person, after: Person, mapping: Mapping) -> Bool {
  after.is_owner == before.is_owner
    and after.is_in_owning_group == before.is_in_owning_group
    and mapping.image(:user, before.user) == after.user
    and after.groups.size == before.groups.size
    and every i, group in before.groups { mapping.image(:group, group) == after.groups[i] }
}

// One person's request for a file, with who they are on each host.
pub data Request { before: Person, after: Person, mode: Mode, wanted: Permissions }

spec fn Request.is_possible(self, scope: Scope, mapping: Mapping) -> Bool {
  is_moved(@before, @after, mapping) and is_used_with(scope, @mode) and gives_anything(@wanted)
}

// Whether the person is a retired user whom this list names.
spec fn is_taken_off(entries: [Entry], person: Person, mapping: Mapping) -> Bool {
  mapping.retired.has(person.user) and any entry in entries { names_user(entry, person) }
}

spec fn Request.has_one_answer(self, entries: [Entry], shifted: [Entry?]) -> Bool {
  allows(shifted, @mode, @after, @wanted)
    == allows(entries.map(entry => some(entry)), @mode, @before, @wanted)
}

// Whether Linux gives everyone who moves the same answer to every request, unless they're taken off
// the list.
pub spec fn keeps_access(
  entries: [Entry],
  shifted: [Entry?],
  scope: Scope,
  mapping: Mapping,
) -> Bool {
  every request: Request {
    if request.is_possible(scope, mapping) and not is_taken_off(entries, request.before, mapping) {
      request.has_one_answer(entries, shifted)
    }
  }
}

// What it means to gain access, and for a gain to be announced.

// Whether someone whose user has a mapping is granted what they were denied. Their groups needn't
// have one.
pub spec fn Request.is_gained(
  self,
  entries: [Entry],
  shifted: [Entry?],
  scope: Scope,
  mapping: Mapping,
) -> Bool {
  is_moved_with_any_groups(@before, @after, mapping)
    and is_used_with(scope, @mode)
    and gives_anything(@wanted)
    and allows(shifted, @mode, @after, @wanted)
    and not allows(entries.map(entry => some(entry)), @mode, @before, @wanted)
}

spec fn is_moved_with_any_groups(before: Person, after: Person, mapping: Mapping) -> Bool {
  after.is_owner == before.is_owner
    and after.is_in_owning_group == before.is_in_owning_group
    and mapping.image(:user, before.user) == after.user
    and every group: Id {
      if mapping.image(:group, group) is some(image) {
        after.groups.has(image) == before.groups.has(group)
      }
    }
}

// Whether this is a gain for the person or one of their groups, and shows a permission that they
// asked for.
pub spec fn Request.is_foretold_by(self, kind: IdKind, id: Id, gain: Gain?, scope: Scope) -> Bool {
  (if kind == :user { @before.user == id } else { @before.groups.has(id) })
    and gain is some(shown)
    and shown.scope == scope
    and overlap(shown.permissions, @wanted)
}
