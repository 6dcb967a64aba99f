part of linux

// Whether the list is complete, and `shifted` is what `acl.shift` makes of it.
spec fn is_shift_of(entries: [Entry], shifted: [Entry?], mapping: Mapping) -> Bool {
  acl.is_complete(entries)
    and acl.shift(entries, mapping) returns _
    and shifted == acl.shift(entries, mapping)
}

spec fn are_gains_of(
  entries: [Entry],
  shifted: [Entry?],
  gains: [Gain?],
  scope: Scope,
  mapping: Mapping,
) -> Bool {
  acl.gains(entries, shifted, scope, mapping) returns _
    and gains == acl.gains(entries, shifted, scope, mapping)
}

pub proof fn shift_keeps_access(
  entries: [Entry],
  shifted: [Entry?],
  scope: Scope,
  mapping: Mapping,
) {
  require is_shift_of(entries, shifted, mapping)
  require not acl.drop_would_grant_access(entries, shifted, scope)

  claim keeps_access(entries, shifted, scope, mapping)

  prove every request: Request {
    if request.is_possible(scope, mapping) and not is_taken_off(entries, request.before, mapping) {
      request.has_one_answer(entries, shifted)
    }
  } by {
    answer_is_kept(entries, shifted, scope, mapping, request)
  }
}

proof fn answer_is_kept(
  entries: [Entry],
  shifted: [Entry?],
  scope: Scope,
  mapping: Mapping,
  request: Request,
) {
  require is_shift_of(entries, shifted, mapping)
  require not acl.drop_would_grant_access(entries, shifted, scope)
  require request.is_possible(scope, mapping), not is_taken_off(entries, request.before, mapping)

  claim request.has_one_answer(entries, shifted)

  spec (before, after, mode, wanted) = (request.before, request.after, request.mode, request.wanted)
  spec list = entries.map(entry => some(entry))
  prove every i, entry in entries {
    names_user(shifted[i], after) == names_user(entry, before)
      and names_group(shifted[i], after) == names_group(entry, before)
  } by {
    kept_entries_apply(entry, shifted[i], mapping, before, after)
  }

  prove has_entry_for(shifted, after) == has_entry_for(list, before)
  prove every i, _ in entries { decides(shifted, i, after) == decides(list, i, before) }
  owner_and_other_give_the_same(entries, shifted, mapping, wanted)
  prove every i, _ in entries {
    if decides(list, i, before) {
      lets_through(shifted, i, wanted) == lets_through(list, i, wanted)
    }
  } by {
    a_kept_entry_gives_the_same(entries, shifted, mapping, i, wanted)
  }

  an_empty_mask_stays_empty(entries, shifted, mapping, mode)

  // If the drop emptied the mask, no entry under it gave anything, and nor does `other` to those
  // whom the list names.
  if has_empty_mask(shifted, mode) and not has_empty_mask(list, mode) {
    prove every i, _ in entries {
      if decides(shifted, i, after) and covers(mode.group, wanted) {
        not lets_through(shifted, i, wanted)
      }
    }

    owning_group_stays(entries, shifted, mapping)
    prove any kept in list { kept?.tag is some(:mask) }
    if gives(shifted, :other, wanted) and covers(mode.other, wanted) {
      emptied_list_names_nobody(entries, shifted, scope, mode, wanted)
    }

    prove if gives(shifted, :other, wanted) and covers(mode.other, wanted) {
      has_entry_for(shifted, after) == after.is_in_owning_group
    }
  }
}

proof fn kept_entries_apply(
  entry: Entry,
  kept: Entry?,
  mapping: Mapping,
  before: Person,
  after: Person,
) {
  require is_moved_with_any_groups(before, after, mapping)
  require kept?.tag == acl.shifted_tag(entry.tag, mapping)

  claim names_user(kept, after)
    == (names_user(entry, before) and not mapping.retired.has(before.user))
  claim names_group(kept, after) == (names_group(entry, before) and kept is not none)
}

proof fn owner_and_other_give_the_same(
  entries: [Entry],
  shifted: [Entry?],
  mapping: Mapping,
  wanted: Permissions,
) {
  require is_shift_of(entries, shifted, mapping)

  claim gives(shifted, :owner, wanted) == gives(entries.map(entry => some(entry)), :owner, wanted)
  claim gives(shifted, :other, wanted) == gives(entries.map(entry => some(entry)), :other, wanted)
}

proof fn a_kept_entry_gives_the_same(
  entries: [Entry],
  shifted: [Entry?],
  mapping: Mapping,
  at: Int,
  wanted: Permissions,
) {
  require is_shift_of(entries, shifted, mapping), 0 <= at < entries.size

  claim if shifted[at]?.tag is some(:named(_, _) | :owning_group) {
    lets_through(shifted, at, wanted) == lets_through(entries.map(entry => some(entry)), at, wanted)
  }

  spec mask = entries.find_where(entry => entry.tag == :mask)
  if mask is some(m) { prove acl.is_only(entries, m, :mask) }
}

proof fn an_empty_mask_stays_empty(
  entries: [Entry],
  shifted: [Entry?],
  mapping: Mapping,
  mode: Mode,
) {
  require is_shift_of(entries, shifted, mapping)

  claim if has_empty_mask(entries.map(entry => some(entry)), mode) { has_empty_mask(shifted, mode) }

  spec mask = entries.find_where(entry => entry.tag == :mask)
  if mask is some(m) {
    prove acl.is_only(entries, m, :mask)
    prove shifted[m] is some(kept)
      and kept.tag == :mask
      and covers(entries[m].permissions, kept.permissions)
  }
}

proof fn owning_group_stays(entries: [Entry], shifted: [Entry?], mapping: Mapping) {
  require acl.is_complete(entries), shifted.size == entries.size
  require every i, entry in entries { shifted[i]?.tag == acl.shifted_tag(entry.tag, mapping) }

  claim any kept in shifted { kept?.tag is some(:owning_group) }
}

// Whoever it named would get what others get, so the drop would have been refused.
proof fn emptied_list_names_nobody(
  entries: [Entry],
  shifted: [Entry?],
  scope: Scope,
  mode: Mode,
  wanted: Permissions,
) {
  require not acl.drop_would_grant_access(entries, shifted, scope)
  require is_used_with(scope, mode), gives_anything(mode.group), gives_anything(wanted)
  require has_empty_mask(shifted, mode), not has_empty_mask(entries.map(entry => some(entry)), mode)
  require gives(shifted, :other, wanted), covers(mode.other, wanted)

  claim every kept in shifted { kept?.tag is not some(:named(_, _)) }

  spec remaining = shifted.filter_map(kept => kept)
  prove not acl.is_opened(entries, remaining, mode.group)
  prove every kept in shifted {
    if kept is some(entry) { remaining.has(entry) }
  }
}

pub proof fn a_gain_is_foretold(
  entries: [Entry],
  shifted: [Entry?],
  gains: [Gain?],
  scope: Scope,
  mapping: Mapping,
  request: Request,
) {
  require is_shift_of(entries, shifted, mapping)
  require not acl.drop_would_grant_access(entries, shifted, scope)
  require are_gains_of(entries, shifted, gains, scope, mapping)
  require request.is_gained(entries, shifted, scope, mapping)

  claim any i, entry in entries {
    entry.tag is :named(kind, id) and request.is_foretold_by(kind, id, gains[i], scope)
  }

  if is_taken_off(entries, request.before, mapping) {
    a_retired_user_has_a_gain(entries, shifted, gains, scope, mapping, request)
  } else {
    a_dropped_group_has_a_gain(entries, shifted, gains, scope, mapping, request)
  }
}

proof fn a_retired_user_has_a_gain(
  entries: [Entry],
  shifted: [Entry?],
  gains: [Gain?],
  scope: Scope,
  mapping: Mapping,
  request: Request,
) {
  require is_shift_of(entries, shifted, mapping)
  require are_gains_of(entries, shifted, gains, scope, mapping)
  require request.is_gained(entries, shifted, scope, mapping)
  require is_taken_off(entries, request.before, mapping)

  claim any i, entry in entries {
    entry.tag is :named(:user, user) and request.is_foretold_by(:user, user, gains[i], scope)
  }

  spec (before, after, mode, wanted) = (request.before, request.after, request.mode, request.wanted)
  spec list = entries.map(entry => some(entry))
  prove every i, entry in entries { not names_user(shifted[i], after) } by {
    kept_entries_apply(entry, shifted[i], mapping, before, after)
  }

  owner_and_other_give_the_same(entries, shifted, mapping, wanted)
  an_empty_mask_stays_empty(entries, shifted, mapping, mode)
  prove not has_empty_mask(list, mode) and not before.is_owner
  prove covers(mode.group, wanted)

  // Their first entry denied it, and now `other` or one of the groups grants it.
  spec at = entries.find_where(entry => names_user(entry, before))
  prove at is some(i) and decides(list, i, before) and shifted[i] is none
  prove at is some(i) and not lets_through(list, i, wanted)
  prove gives(list, :other, wanted) or a_group_gives(shifted, wanted)
  if at is some(i) {
    a_denial_leaves_a_gain(entries, shifted, gains, scope, mapping, i, mode, wanted)
  }
}

spec fn a_group_gives(list: [Entry?], wanted: Permissions) -> Bool {
  any kept in list {
    kept is some(entry)
      and entry.tag is :owning_group | :named(:group, _)
      and covers(entry.permissions, wanted)
  }
}

proof fn a_dropped_group_has_a_gain(
  entries: [Entry],
  shifted: [Entry?],
  gains: [Gain?],
  scope: Scope,
  mapping: Mapping,
  request: Request,
) {
  require is_shift_of(entries, shifted, mapping)
  require not acl.drop_would_grant_access(entries, shifted, scope)
  require are_gains_of(entries, shifted, gains, scope, mapping)
  require request.is_gained(entries, shifted, scope, mapping)
  require not is_taken_off(entries, request.before, mapping)

  claim any i, entry in entries {
    entry.tag is :named(:group, group) and request.is_foretold_by(:group, group, gains[i], scope)
  }

  spec (before, after, mode, wanted) = (request.before, request.after, request.mode, request.wanted)
  spec list = entries.map(entry => some(entry))
  prove every i, entry in entries {
    names_user(shifted[i], after) == names_user(entry, before)
      and names_group(shifted[i], after) == (names_group(entry, before) and shifted[i] is not none)
  } by {
    kept_entries_apply(entry, shifted[i], mapping, before, after)
  }

  owner_and_other_give_the_same(entries, shifted, mapping, wanted)
  prove every i, _ in entries {
    if decides(shifted, i, after) { decides(list, i, before) }
  }

  prove every i, _ in entries {
    if decides(shifted, i, after) and lets_through(shifted, i, wanted) {
      lets_through(list, i, wanted)
    }
  } by {
    a_kept_entry_gives_the_same(entries, shifted, mapping, i, wanted)
  }

  an_empty_mask_stays_empty(entries, shifted, mapping, mode)

  // No entry that stays gives more, so the request is granted by `other`.
  prove gives(shifted, :other, wanted)
    and covers(mode.other, wanted)
    and not has_empty_mask(list, mode)
  owning_group_stays(entries, shifted, mapping)
  if has_empty_mask(shifted, mode) {
    prove any kept in list { kept?.tag is some(:mask) }
    emptied_list_names_nobody(entries, shifted, scope, mode, wanted)
  }

  // They had an entry that denied it, and now have none.
  prove not has_entry_for(shifted, after)
  prove has_entry_for(list, before)
  spec at = range_list(0, entries.size).first_where(i => decides(list, i, before))
  prove at is not none
  if at is some(i) {
    prove entries[i].tag is :named(:group, group)
      and before.groups.has(group)
      and shifted[i] is none
    a_denial_leaves_a_gain(entries, shifted, gains, scope, mapping, i, mode, wanted)
  }
}

proof fn a_denial_leaves_a_gain(
  entries: [Entry],
  shifted: [Entry?],
  gains: [Gain?],
  scope: Scope,
  mapping: Mapping,
  at: Int,
  mode: Mode,
  wanted: Permissions,
) {
  require acl.is_complete(entries), shifted.size == entries.size
  require are_gains_of(entries, shifted, gains, scope, mapping)
  require 0 <= at < entries.size, shifted[at] is none
  require match entries[at].tag {
    :named(:group, _) => gives(entries.map(entry => some(entry)), :other, wanted)
    :named(:user, user) => mapping.image(:user, user) is not none
      and (gives(entries.map(entry => some(entry)), :other, wanted)
        or a_group_gives(shifted, wanted))
    else => false
  }

  require not lets_through(entries.map(entry => some(entry)), at, wanted)
  require not has_empty_mask(entries.map(entry => some(entry)), mode)

  claim gains[at] is some(gain) and gain.scope == scope and overlap(gain.permissions, wanted)

  spec mask = entries.find_where(entry => entry.tag == :mask)
  spec other = entries.find_where(entry => entry.tag == :other)
  prove mask is some(m) and acl.is_only(entries, m, :mask)
  prove other is some(o) and acl.is_only(entries, o, :other)
}
