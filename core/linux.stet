// Says how Linux decides access by a list, and proves that a shift doesn't change its answers.
// Nothing here is built into a program.
import ./acl { Entry, Permissions, Tag }
import ./id_map { Id }
import ./mapping { Mapping }

pub data Person { is_owner: Bool, is_in_owning_group: Bool, user: Id, groups: List<Id> }

// This follows acl_permission_check and posix_acl_permission. A dropped entry is none.
spec fn allows(list: [Entry?], person: Person, wanted: Permissions) -> Bool {
  if person.is_owner { return gives(list, :owner, wanted) }
  if has_empty_mask(list) {
    return not person.is_in_owning_group and gives(list, :other, wanted)
  }

  if not has_entry_for(list, person) { return gives(list, :other, wanted) }
  any at, _ in list { decides(list, at, person) and lets_through(list, at, wanted) }
}

spec fn covers(held: Permissions, wanted: Permissions) -> Bool {
  (held.can_read or not wanted.can_read)
    and (held.can_write or not wanted.can_write)
    and (held.can_execute or not wanted.can_execute)
}

spec fn gives(list: [Entry?], tag: Tag, wanted: Permissions) -> Bool {
  any kept in list {
    kept is some(entry) and entry.tag == tag and covers(entry.permissions, wanted)
  }
}

spec fn is_empty(held: Permissions) -> Bool {
  not (held.can_read or held.can_write or held.can_execute)
}

spec fn has_empty_mask(list: [Entry?]) -> Bool {
  any kept in list {
    kept is some(entry) and entry.tag == :mask and is_empty(entry.permissions)
  }
}

spec fn names_user(kept: Entry?, person: Person) -> Bool {
  kept?.tag is some(:named(:user, id)) and id == person.user
}

spec fn names_group(kept: Entry?, person: Person) -> Bool {
  (kept?.tag is some(:owning_group) and person.is_in_owning_group)
    or (kept?.tag is some(:named(:group, id)) and person.groups.has(id))
}

spec fn has_entry_for(list: [Entry?], person: Person) -> Bool {
  any kept in list { names_user(kept, person) or names_group(kept, person) }
}

// The first entry that names the user decides alone. If there's none, any of their groups will do.
spec fn decides(list: [Entry?], at: Int, person: Person) -> Bool {
  if not 0 <= at < list.size { return false }
  if names_user(list[at], person) {
    return every i in 0..at { not names_user(list[i], person) }
  }

  names_group(list[at], person) and every kept in list { not names_user(kept, person) }
}

spec fn lets_through(list: [Entry?], at: Int, wanted: Permissions) -> Bool {
  0 <= at < list.size
    and list[at] is some(entry)
    and covers(entry.permissions, wanted)
    and every kept in list {
      if kept is some(mask) and mask.tag == :mask { covers(mask.permissions, wanted) }
    }
}

// Whether `after` is who `before` is on the target host. All of their IDs have to have a mapping.
spec fn is_moved(before: Person, after: Person, mapping: Mapping) -> Bool {
  after.is_owner == before.is_owner
    and after.is_in_owning_group == before.is_in_owning_group
    and mapping.image(:user, before.user) == after.user
    and after.groups.size == before.groups.size
    and every i, group in before.groups { mapping.image(:group, group) == after.groups[i] }
}

// Whether Linux gives everyone who moves the same answer to every request.
pub spec fn keeps_access(entries: [Entry], shifted: [Entry?], mapping: Mapping) -> Bool {
  every before: Person {
    every after: Person {
      every wanted: Permissions {
        if is_moved(before, after, mapping) and not is_empty(wanted) {
          allows(shifted, after, wanted)
            == allows(entries.map(entry => some(entry)), before, wanted)
        }
      }
    }
  }
}

pub proof fn shift_keeps_access(entries: [Entry], shifted: [Entry?], mapping: Mapping) {
  require acl.is_complete(entries),
    acl.shift(entries, mapping) returns _,
    shifted == acl.shift(entries, mapping)
  require not acl.drop_would_grant_access(entries, shifted)

  claim keeps_access(entries, shifted, mapping)

  spec list = entries.map(entry => some(entry))
  prove every before: Person {
    every after: Person {
      every wanted: Permissions {
        if is_moved(before, after, mapping) and not is_empty(wanted) {
          allows(shifted, after, wanted) == allows(list, before, wanted)
        }
      }
    }
  } by {
    answer_is_kept(entries, shifted, mapping, before, after, wanted)
  }
}

proof fn answer_is_kept(
  entries: [Entry],
  shifted: [Entry?],
  mapping: Mapping,
  before: Person,
  after: Person,
  wanted: Permissions,
) {
  require acl.is_complete(entries),
    acl.shift(entries, mapping) returns _,
    shifted == acl.shift(entries, mapping)
  require not acl.drop_would_grant_access(entries, shifted)
  require is_moved(before, after, mapping), not is_empty(wanted)

  claim allows(shifted, after, wanted) == allows(entries.map(entry => some(entry)), before, wanted)

  spec list = entries.map(entry => some(entry))
  prove every i, entry in entries {
    names_user(shifted[i], after) == names_user(entry, before)
      and names_group(shifted[i], after) == names_group(entry, before)
  } by {
    same_entries_apply(entry, shifted[i], mapping, before, after)
  }

  prove has_entry_for(shifted, after) == has_entry_for(list, before)
  prove every i, _ in entries { decides(shifted, i, after) == decides(list, i, before) }
  prove gives(shifted, :owner, wanted) == gives(list, :owner, wanted)
  prove gives(shifted, :other, wanted) == gives(list, :other, wanted)
  prove every i, _ in entries {
    if decides(list, i, before) {
      lets_through(shifted, i, wanted) == lets_through(list, i, wanted)
    }
  }

  prove if has_empty_mask(list) { has_empty_mask(shifted) }

  // If the drop emptied the mask, no entry under it gave anything, and nor does `other` to those
  // whom the list names.
  if has_empty_mask(shifted) and not has_empty_mask(list) {
    prove every i, _ in entries {
      if decides(shifted, i, after) { not lets_through(shifted, i, wanted) }
    }

    prove any kept in shifted { kept?.tag is some(:owning_group) }
    spec remaining = shifted.filter_map(kept => kept)
    prove every kept in shifted {
      if kept is some(entry) { remaining.has(entry) }
    }

    prove if gives(shifted, :other, wanted) {
      every kept in shifted { kept?.tag is not some(:named(_, _)) }
    }

    prove if gives(shifted, :other, wanted) {
      has_entry_for(shifted, after) == after.is_in_owning_group
    }
  }
}

proof fn same_entries_apply(
  entry: Entry,
  kept: Entry?,
  mapping: Mapping,
  before: Person,
  after: Person,
) {
  require is_moved(before, after, mapping), kept?.tag == acl.shifted_tag(entry.tag, mapping)

  claim names_user(kept, after) == names_user(entry, before)
  claim names_group(kept, after) == names_group(entry, before)
}
