// Shifts one list, packed or not, and turns what becomes of it into findings.
import ./acl { Entry, Gain, Scope }
import ./findings { Change, Findings, Role }
import ./linux
import ./mapping { Policy }

// Takes each entry with its line number, and returns what it becomes, as `acl.shift` does.
pub fn shift(
  edit findings: Findings,
  numbered: [(Int, Entry)],
  scope: Scope,
  policy: Policy,
) -> List<Entry?> {
  require not numbered.is_empty()
  claim result.size == numbered.size
  claim result == acl.shift(numbered.map(((_, entry)) => entry), policy.mapping)

  // Unless the list is refused, nobody whose IDs have a mapping gains or loses access, but for a
  // retired user whom it names.
  claim if findings.refusals.size == old findings.refusals.size {
    linux.keeps_access(numbered.map(((_, entry)) => entry), result, scope, policy.mapping)
  }

  // Anyone else whose user has a mapping gains only where the drop of their own entry, or of one of
  // their groups, says so.
  claim if findings.refusals.size == old findings.refusals.size {
    every request: linux.Request {
      if request.is_gained(numbered.map(((_, entry)) => entry), result, scope, policy.mapping) {
        any each in findings.changes[old findings.changes.size..] {
          each.path == old findings.path and match each.change {
            :dropped(:named_group, group) => request.is_foretold_by(:group, group, each.gain, scope)
            :retired(user) => request.is_foretold_by(:user, user, each.gain, scope)
            else => false
          }
        }
      }
    }
  }

  first_line = numbered[0].0
  earlier_refusals = findings.refusals.size
  entries = numbered.map(((_, entry)) => entry)
  shifted = acl.shift(entries, policy.mapping)
  gains = acl.gains(entries, shifted, scope, policy.mapping)
  for i, (line, entry) in numbered {
    invariant findings.refusals.size >= old findings.refusals.size
    invariant findings.changes.size >= old findings.changes.size
      and findings.path == old findings.path
    invariant if findings.refusals.size == old findings.refusals.size {
      every k in 0..i {
        if entries[k].tag is :named(kind, id) and gains[k] is not none {
          any each in findings.changes[old findings.changes.size..] {
            each.change
                == (if kind == :user { Change.retired(id) } else { :dropped(:named_group, id) })
              and each.path == findings.path
              and each.gain == gains[k]
          }
        }
      }
    }

    note_entry(edit findings, line, entry, shifted[i], gains[i], policy)
  }

  // If a strict run has refused an entry, `shifted` isn't what would be saved.
  is_accepted_so_far = findings.refusals.size == earlier_refusals
  has_drop = shifted.any(kept => kept is none)
  if not acl.is_complete(entries) {
    findings.refuse(first_line, :incomplete_list)
  } else if is_accepted_so_far
      and has_drop
      and acl.drop_would_grant_access(entries, shifted, scope) {
    findings.refuse(first_line, :drop_would_grant_access)
  }

  prove if findings.refusals.size == old findings.refusals.size {
    linux.keeps_access(entries, shifted, scope, policy.mapping)
  } by {
    linux.shift_keeps_access(entries, shifted, scope, policy.mapping)
  }

  prove every request: linux.Request {
    if findings.refusals.size == old findings.refusals.size
        and request.is_gained(entries, shifted, scope, policy.mapping) {
      any i, entry in entries {
        entry.tag is :named(kind, id) and request.is_foretold_by(kind, id, gains[i], scope)
      }
    }
  } by {
    linux.a_gain_is_foretold(entries, shifted, gains, scope, policy.mapping, request)
  }

  shifted
}

fn note_entry(
  edit findings: Findings,
  line: Int,
  before: Entry,
  after: Entry?,
  gain: Gain?,
  policy: Policy,
) {
  if before.tag is :named(kind, id) {
    role: Role = match kind {
      :user => :named_user
      :group => :named_group
    }

    if after is none {
      if policy.mapping.is_retired(kind, id) {
        findings.note(line, :retired(id), gain)
      } else {
        findings.note_unmapped(line, role, id, policy, gain)
      }
    }

    if after?.tag is some(:named(_, image)) and image != id {
      findings.note(line, :shifted(role, id, image))
    }
  }

  if after is some(kept) and kept.permissions != before.permissions {
    findings.note(
      line,
      if kept.tag == :mask {
        :mask_recomputed(before.permissions, kept.permissions)
      } else {
        :limited_to_old_mask(before.permissions, kept.permissions)
      },
    )
  }
}
