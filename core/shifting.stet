// Shifts each sort of line in one record.
import ./acl { Scope }
import ./attributes { Attribute }
import ./capability
import ./findings { Findings, Role }
import ./lines
import ./linux
import ./lists
import ./mapping { Policy }
import ./packed_acl
import ./record_terms {
  are_lines_as_read, has_list_for_copies, has_only_entry_shifted, is_as_read, is_in, is_one_record,
  is_shifted_text, places_in, shows_entry, shows_packed_list, shows_shifted_capability,
  shows_shifted_entry, text_of,
}
import ./records { RecordLine }
import ./syntax { EntryLine, Ownership }

// Adds the shifted record to `out`.
pub fn add_record(
  edit findings: Findings,
  edit out: List<u8>,
  take record: List<RecordLine>,
  policy: Policy,
) {
  proved require are_lines_as_read(record) and is_one_record(record)
  claim findings.refusals.size >= old findings.refusals.size and (old out).is_prefix_of(out)
  claim if findings.refusals.size == old findings.refusals.size {
    is_shifted_text(text_of(old record), out[old out.size..], policy.mapping)
  }

  claim if findings.refusals.size == old findings.refusals.size {
    every scope: Scope { has_list_for_copies(old record, scope) }
  }

  earlier_changes = findings.changes.size
  note_xfs_copies(edit findings, record, :access)
  note_xfs_copies(edit findings, record, :default)
  shift_listed_entries(edit findings, edit record, :access, policy)
  shift_listed_entries(edit findings, edit record, :default, policy)
  for at, edit line in record {
    invariant every i in at..record.size {
      has_only_entry_shifted(record[i], (old record)[i], policy.mapping)
    }

    invariant if findings.refusals.size == old findings.refusals.size {
      is_shifted_text(text_of((old record)[..at]), out[old out.size..], policy.mapping)
    }

    match line.parsed {
      :ownership(ownership) => shift_ownership(edit findings, edit line, ownership, policy)
      :attribute(attribute) => match attribute.kind {
        :capability => shift_capability(edit findings, edit line, attribute, policy)
        :access_list(scope) => shift_packed_list(edit findings, edit line, attribute, scope, policy)
      }
      :xfs_copy(_) => line.text.clear()
      :refused(flaw) => findings.refuse(line.number, flaw.reason())
      :entry(_) | :blank | :file_name | :comment | :kept_attribute => {}
    }

    proof record_terms.one_more_line(
      text_of((old record)[..at]),
      out[old out.size..],
      (old record)[at].text,
      line.text,
      policy.mapping,
    )
    out.extend(line.text)
  }

  // To sort a whole file's changes at once would take a second copy of them.
  findings.changes[earlier_changes..].sort_by_int(change => change.line)
}

// A copy has the source host's IDs, so it's never saved. That loses nothing, even in a strict run,
// if the record has the attribute that restores the list.
fn note_xfs_copies(edit findings: Findings, record: [RecordLine], scope: Scope) {
  proved require are_lines_as_read(record)
  claim findings.refusals.size >= old findings.refusals.size
  claim if findings.refusals.size == old findings.refusals.size {
    has_list_for_copies(record, scope)
  }

  if not record.any(line => line.parsed.is_copy_of(scope)) { return }
  has_list = record.any(line => line.parsed.is_packed_list(scope))
  for at, line in record {
    invariant findings.refusals.size >= old findings.refusals.size
    invariant if findings.refusals.size == old findings.refusals.size and not has_list {
      every earlier in record[..at] { not earlier.parsed.is_copy_of(scope) }
    }

    if not line.parsed.is_copy_of(scope) { continue }
    if has_list {
      findings.note(line.number, :left_out_xfs_copy)
    } else {
      findings.refuse(line.number, :unsupported_attribute)
    }
  }
}

fn shift_ownership(
  edit findings: Findings,
  edit line: RecordLine,
  ownership: Ownership,
  policy: Policy,
) {
  proved require syntax.says(line.text, :ownership(ownership))
  claim if policy.mapping.image(ownership.kind, ownership.id) is some(image) {
    syntax.says_ownership(line.text, ownership.kind, image)
      and findings.refusals == old findings.refusals
  } else {
    findings.refusals.size > old findings.refusals.size
  }

  claim lines.can_replace(line.text, old line.text)

  role: Role = match ownership.kind {
    :user => :owner
    :group => :owning_group
  }

  // This is never dropped, since the file would then belong to whoever unpacked it.
  image = policy.mapping.image(ownership.kind, ownership.id) else {
    findings.refuse(line.number, :unmapped(role, ownership.id))
    return
  }

  if image == ownership.id { return }
  findings.note(line.number, :shifted(role, ownership.id, image))
  proof syntax.an_owner_can_be_replaced(line.text, ownership.kind, ownership.id, image)
  replace_field(edit line, ownership.field, "{image}")
}

fn shift_capability(
  edit findings: Findings,
  edit line: RecordLine,
  attribute: Attribute,
  policy: Policy,
) {
  proved require syntax.says(line.text, :attribute(attribute)) and attribute.kind == :capability
  claim if findings.refusals.size == old findings.refusals.size {
    shows_shifted_capability(line.text, attribute.value, policy.mapping)
  }

  claim lines.can_replace(line.text, old line.text)

  match capability.shift(attribute.value, policy.mapping) {
    :malformed => findings.refuse(line.number, :bad_value)
    :unmapped(root) => {
      findings.note_unmapped(line.number, :capability_root, root, policy)
      line.text.clear()
    }
    :shifted(new) => {
      if new.value == attribute.value { return }
      findings.note(
        line.number,
        if new.is_upgraded {
          :upgraded(new.new_root)
        } else {
          :shifted(:capability_root, new.old_root, new.new_root)
        },
      )

      replace_value(edit line, attribute, new.value)
    }
  }
}

fn shift_packed_list(
  edit findings: Findings,
  edit line: RecordLine,
  attribute: Attribute,
  scope: Scope,
  policy: Policy,
) {
  proved require syntax.says(line.text, :attribute(attribute))
  proved require attribute.kind == :access_list(scope)
  claim if findings.refusals.size == old findings.refusals.size {
    packed_acl.decode(attribute.value) is some(entries)
      and shows_packed_list(line.text, scope, acl.shift(entries, policy.mapping))
      and linux.keeps_access(entries, acl.shift(entries, policy.mapping), scope, policy.mapping)
  }

  claim lines.can_replace(line.text, old line.text)

  entries = packed_acl.decode(attribute.value) else {
    findings.refuse(line.number, :bad_value)
    return
  }

  kept = lists.shift(edit findings, entries.map(entry => (line.number, entry)), scope, policy)
    .filter_map(each => each)
  if kept == entries { return }
  replace_value(edit line, attribute, packed_acl.encode(kept))
}

// Shifts one of a record's two lists, which has an entry on each line.
fn shift_listed_entries(
  edit findings: Findings,
  edit record: [RecordLine],
  scope: Scope,
  policy: Policy,
) {
  proved require every line in record {
    if is_in(line, scope) { is_as_read(line) }
  }

  spec places = places_in(old record, scope)
  spec entries = places.map(place => place.1.entry)

  claim every i, line in old record {
    record[i].parsed == line.parsed
      and (is_in(line, scope) or record[i].text == line.text)
      and lines.can_replace(record[i].text, line.text)
  }

  // Each line is left saying what `acl.shift` made of its entry.
  claim every i, place in places {
    shows_entry(record[place.0], scope, acl.shift(entries, policy.mapping)[i])
  }

  claim every i, line in old record {
    if is_in(line, scope) and line.parsed is :entry(found) {
      shows_shifted_entry(record[i].text, found, policy.mapping)
    }
  }

  claim findings.refusals.size >= old findings.refusals.size
  claim if findings.refusals.size == old findings.refusals.size and not places.is_empty() {
    linux.keeps_access(entries, acl.shift(entries, policy.mapping), scope, policy.mapping)
  }

  var listed = List<(Size, EntryLine)>()
  for at, line in record {
    invariant listed == places_in(record[..at], scope)

    if line.parsed is :entry(found) and found.scope == scope { listed.push((at, found)) }
  }

  if listed.is_empty() { return }
  numbered = listed.map(((at, found)) => (record[at].number, found.entry))

  // Without this step, the claims about `entries` take a long search.
  prove numbered.map(((_, entry)) => entry) == entries
  shifted = lists.shift(edit findings, numbered, scope, policy)
  for i, (at, found) in listed {
    invariant every k in 0..i { shows_entry(record[listed[k].0], scope, shifted[k]) }
    invariant every k in i..listed.size { record[listed[k].0] == (old record)[listed[k].0] }

    match shifted[i] {
      none => record[at].text.clear()
      some(entry) => {
        proof syntax.spelling_is_one_word(entry)
        proof syntax.an_entry_can_be_replaced(record[at].text, scope, found.entry, entry)
        replace_field(edit record[at], found.field, syntax.entry_text(entry))
      }
    }
  }
}

fn replace_value(edit line: RecordLine, attribute: Attribute, value: [u8]) {
  proved require syntax.says(line.text, :attribute(attribute))
  claim attributes.says(line.text, attribute.kind, value)
    and lines.can_replace(line.text, old line.text)

  field = attribute.encoding.encode(value)
  proof attributes.a_value_can_be_replaced(line.text, field)
  replace_field(edit line, attribute.field, field)
}

// Only the first match is the field. A later one would be in a comment.
fn replace_field(edit line: RecordLine, field: [u8], replacement: [u8]) {
  claim line.text == lines.replaced(old line.text, field, replacement)
  claim if lines.is_trimmed(field)
      and replacement.size > 0
      and not replacement.has('\n')
      and not replacement.has('\r') {
    lines.can_replace(line.text, old line.text)
  }

  (before, after) = line.text.cut_bytes(field)
  line.text = concat([before, replacement, after else panic("a field is part of its line")])
}
