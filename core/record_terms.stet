// The terms in which the claims on rewriting an export are written. Nothing here is built into a
// program.
part proofs/record_terms

import ./acl { Entry, Scope }
import ./attributes
import ./capability
import ./lines
import ./mapping { Mapping }
import ./packed_acl
import ./records { Reader, RecordLine }
import ./syntax { EntryLine, Line }

// What a saved export has to be.

// Whether `after` has the lines of `before`, in order, each of them shifted or dropped.
pub spec fn is_shifted_text(before: [u8], after: [u8], mapping: Mapping) -> Bool {
  decreases before.size
  claim if result and lines.is_ended(before) { lines.is_ended(after) }

  if before.size == 0 { return after.size == 0 }
  (earlier, line) = lines.cut_last_line(before)
  if is_shifted_line(line, [], mapping) and is_shifted_text(earlier, after, mapping) { return true }
  after.size > 0
    and is_shifted_line(line, lines.cut_last_line(after).1, mapping)
    and is_shifted_text(earlier, lines.cut_last_line(after).0, mapping)
}

// `after` is empty if the line is dropped.
spec fn is_shifted_line(before: [u8], after: [u8], mapping: Mapping) -> Bool {
  not lines.has_inner_cr(before)
    and not lines.has_inner_cr(after)
    and lines.can_replace(after, before)
    and any parsed: Line {
      syntax.says(before, parsed) and shows_shifted(before, parsed, after, mapping)
    }
}

spec fn shows_shifted(before: [u8], parsed: Line, after: [u8], mapping: Mapping) -> Bool {
  match parsed {
    :blank | :file_name | :comment | :kept_attribute => after == before
    :xfs_copy(_) => after.size == 0
    :refused(_) => false
    :ownership(found) => mapping.image(found.kind, found.id) is some(image)
      and syntax.says_ownership(after, found.kind, image)
    :entry(found) => shows_shifted_entry(after, found, mapping)
    :attribute(found) => match found.kind {
      :capability => shows_shifted_capability(after, found.value, mapping)
      :access_list(scope) => any entries: List<Entry> {
        packed_acl.spells(found.value, entries) and any shifted: List<Entry?> {
          shows_packed_list(after, scope, shifted)
            and shifted.size == entries.size
            and every i, entry in entries { shifted[i]?.tag == acl.shifted_tag(entry.tag, mapping) }
        }
      }
    }
  }
}

pub spec fn shows_shifted_entry(line: [u8], before: EntryLine, mapping: Mapping) -> Bool {
  tag = acl.shifted_tag(before.entry.tag, mapping) else return line.size == 0
  any entry: Entry {
    entry.tag == tag and syntax.says_entry(line, before.scope, entry)
  }
}

pub spec fn shows_shifted_capability(line: [u8], before: [u8], mapping: Mapping) -> Bool {
  if capability.has_unmapped_root(before, mapping) { return line.size == 0 }
  attributes.kind_of(line) == :capability
    and attributes.decoded(attributes.field_of(line)) is some(after)
    and capability.is_shifted(before, after, mapping)
}

pub spec fn shows_packed_list(line: [u8], scope: Scope, shifted: [Entry?]) -> Bool {
  attributes.kind_of(line) == :access_list(scope)
    and attributes.decoded(attributes.field_of(line)) is some(value)
    and packed_acl.spells(value, shifted.filter_map(kept => kept))
}

// What a record has to be.

// The lines of two files are never taken together.
pub spec fn is_one_record(record: [RecordLine]) -> Bool {
  every at in 1..record.size { not syntax.starts_record(record[at].text) }
}

// No list is lost by leaving out its copy, since a packed list's own line is never dropped.
pub spec fn has_list_for_copies(record: [RecordLine], scope: Scope) -> Bool {
  if any line in record { attributes.is_copy_of(line.text, scope) } {
    any line in record { attributes.kind_of(line.text) == :access_list(scope) }
  } else {
    true
  }
}

pub spec fn are_lines_as_read(record: [RecordLine]) -> Bool {
  every at, line in record {
    is_as_read(line)
      and line.parsed is not :refused(:junk | :stamp)
      and lines.is_line(line.text)
      and not lines.has_inner_cr(line.text)
      and (at == record.size - 1 or lines.is_ended(line.text))
  }
}

pub spec fn text_of(record: [RecordLine]) -> [u8] {
  claim if every line in record { lines.is_ended(line.text) } { lines.is_ended(result) }

  last = record.last() else return []
  text_of(record[..record.size - 1]) + last.text
}

pub spec fn is_as_read(line: RecordLine) -> Bool { syntax.says(line.text, line.parsed) }

// How a Reader stands between records.

pub spec fn is_between_records(reader: Reader) -> Bool {
  line = reader.opening else return true
  are_lines_as_read([line]) and (reader.rest.is_empty() or lines.is_ended(line.text))
}

pub spec fn unread_text(reader: Reader) -> [u8] {
  if reader.opening is some(line) { line.text + reader.rest } else { reader.rest }
}

// How a record stands while its lists are shifted.

pub spec fn is_in(line: RecordLine, scope: Scope) -> Bool {
  line.parsed is :entry(found) and found.scope == scope
}

pub spec fn shows_entry(line: RecordLine, scope: Scope, kept: Entry?) -> Bool {
  if kept is some(entry) { syntax.says_entry(line.text, scope, entry) } else { line.text.size == 0 }
}

// How a line stands once both of its record's lists have been shifted.
pub spec fn has_only_entry_shifted(line: RecordLine, before: RecordLine, mapping: Mapping) -> Bool {
  if line.parsed != before.parsed { return false }
  if line.parsed is :entry(_) {
    is_shifted_line(before.text, line.text, mapping)
  } else {
    line.text == before.text
  }
}

// The entries of one of a record's lists, in order, and where each is.
pub spec fn places_in(record: [RecordLine], scope: Scope) -> List<(Int, EntryLine)> {
  claim every (at, found) in result {
    0 <= at < record.size and record[at].parsed == :entry(found) and found.scope == scope
  }

  claim every i in 0..result.size {
    every j in 0..i { result[j].0 < result[i].0 }
  }

  claim every at, line in record {
    if is_in(line, scope) {
      any place in result { place.0 == at }
    }
  }

  last = record.last() else return []
  earlier = places_in(record[..record.size - 1], scope)
  if last.parsed is :entry(found) and found.scope == scope {
    earlier + [(record.size - 1, found)]
  } else {
    earlier
  }
}
