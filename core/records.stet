// Rewrites the records in one file's contents. Every byte that needn't change is kept.
import ./acl { Entry, Gain, Scope }
import ./attributes { Attribute }
import ./capability
import ./findings { Change, LineChange, Reason, Refusal, Role }
import ./id_map { Id }
import ./lines
import ./linux
import ./mapping { IdKind, Mapping }
import ./packed_acl
import ./paths { FilePath }
import ./record_terms {
  are_lines_as_read, has_list_for_copies, has_only_entry_shifted, is_as_read, is_in, is_one_record,
  is_shifted_text, places_in, shows_entry, shows_packed_list, shows_shifted_capability,
  shows_shifted_entry, text_of,
}
import ./syntax { EntryLine, Line, Ownership }

// If there are refusals, `contents` still has IDs of the source host, and mustn't be saved.
// `path` is that of the record that's being read, and is none at the end.
pub data Rewrite {
  contents: List<u8> = [],
  changes: List<LineChange> = [],
  refusals: List<Refusal> = [],
  path: FilePath? = none,
}

pub data Policy { mapping: read Mapping, is_strict: Bool }

// `text` includes the line's ending, so a line is dropped by clearing it.
pub data RecordLine { number: Int, text: List<u8>, parsed: Line }

pub fn rewrite(contents: [u8], policy: Policy) -> Rewrite {
  claim if result.refusals.is_empty() { is_shifted_text(contents, result.contents, policy.mapping) }

  spec var done = contents[..0]
  var out = Rewrite {}, record = List<RecordLine>(), rest = contents, number = 0
  while not rest.is_empty() {
    decreases rest.size
    invariant is_one_record(record)
    invariant are_lines_as_read(record)
      and (rest.is_empty() or every line in record { lines.is_ended(line.text) })
    invariant if out.refusals.is_empty() {
      contents == done + text_of(record) + rest
        and is_shifted_text(done, out.contents, policy.mapping)
        and lines.is_ended(done)
    }

    size = min(rest.find_or_end('\n') + 1, rest.size)
    text = rest[..size]
    rest = rest[size..]
    number += 1
    parsed = syntax.parse_line(text)
    if parsed is :refused(flaw) and flaw.is_stray() {
      out.refuse(number, flaw.reason())
      continue
    }

    if parsed.starts_record() {
      spec (saved, text_read) = (out.contents, text_of(record))
      out.add_record(replace(edit record, []), policy)
      proof record_terms.shifted_texts_join(
        done,
        saved,
        text_read,
        out.contents[saved.size..],
        policy.mapping,
      )
      spec done = done + text_read
      out.path = paths.of_record(text)
    }

    record.push(RecordLine { number, text, parsed })
  }

  if is_only_heading(record) { out.refuse(record[0].number, :cut_short) }

  spec (saved, text_read) = (out.contents, text_of(record))
  out.add_record(record, policy)
  proof record_terms.shifted_texts_join(
    done,
    saved,
    text_read,
    out.contents[saved.size..],
    policy.mapping,
  )
  out.path = none

  // A stamped export has the target host's IDs, so its other refusals would point at the wrong
  // cure.
  if out.refusals.any(refusal => refusal.reason == :shifted_before) {
    out.refusals.retain(refusal => refusal.reason == :shifted_before)
  }

  out.refusals.sort_by_int(refusal => refusal.line else panic("these are all on a line"))
  out
}

// Whether a record names a file and its owner or group, and has no entry or attribute. An owner's
// ID that has lost its last digits is still an ID, but someone else's.
fn is_only_heading(record: [RecordLine]) -> Bool {
  record.first()?.parsed is some(:file_name)
    and record.all(line => line.parsed.is_heading())
    and record.any(line => line.parsed.is_ownership())
}

fn Rewrite.add_record(edit self, take record: List<RecordLine>, policy: Policy) {
  proved require are_lines_as_read(record) and is_one_record(record)
  claim @refusals.size >= old @refusals.size and (old @contents).is_prefix_of(@contents)
  claim if @refusals.size == old @refusals.size {
    is_shifted_text(text_of(old record), @contents[old @contents.size..], policy.mapping)
  }

  claim if @refusals.size == old @refusals.size {
    every scope: Scope { has_list_for_copies(old record, scope) }
  }

  earlier_changes = @changes.size
  @note_xfs_copies(record, :access)
  @note_xfs_copies(record, :default)
  @shift_listed_entries(edit record, :access, policy)
  @shift_listed_entries(edit record, :default, policy)
  for at, edit line in record {
    invariant every i in at..record.size {
      has_only_entry_shifted(record[i], (old record)[i], policy.mapping)
    }

    invariant if @refusals.size == old @refusals.size {
      is_shifted_text(text_of((old record)[..at]), @contents[old @contents.size..], policy.mapping)
    }

    match line.parsed {
      :ownership(ownership) => @shift_ownership(edit line, ownership, policy)
      :attribute(attribute) => match attribute.kind {
        :capability => @shift_capability(edit line, attribute, policy)
        :access_list(scope) => @shift_packed_list(edit line, attribute, scope, policy)
      }
      :xfs_copy(_) => line.text.clear()
      :refused(flaw) => @refuse(line.number, flaw.reason())
      :entry(_) | :blank | :file_name | :comment | :kept_attribute => {}
    }

    proof record_terms.one_more_line(
      text_of((old record)[..at]),
      @contents[old @contents.size..],
      (old record)[at].text,
      line.text,
      policy.mapping,
    )
    @contents.extend(line.text)
  }

  // To sort a whole file's changes at once would take a second copy of them.
  @changes[earlier_changes..].sort_by_int(change => change.line)
}

// A copy has the source host's IDs, so it's never saved. That loses nothing, even in a strict run,
// if the record has the attribute that restores the list.
fn Rewrite.note_xfs_copies(edit self, record: [RecordLine], scope: Scope) {
  proved require are_lines_as_read(record)
  claim @refusals.size >= old @refusals.size
  claim if @refusals.size == old @refusals.size { has_list_for_copies(record, scope) }

  if not record.any(line => line.is_copy_of(scope)) { return }
  has_list = record.any(line => line.parsed.is_packed_list(scope))
  for at, line in record {
    invariant @refusals.size >= old @refusals.size
    invariant if @refusals.size == old @refusals.size and not has_list {
      every earlier in record[..at] { not earlier.is_copy_of(scope) }
    }

    if not line.is_copy_of(scope) { continue }
    if has_list {
      @note(line.number, :left_out_xfs_copy)
    } else {
      @refuse(line.number, :unsupported_attribute)
    }
  }
}

fn RecordLine.is_copy_of(self, scope: Scope) -> Bool {
  @parsed is :xfs_copy(copied) and copied == scope
}

fn Rewrite.shift_ownership(edit self, edit line: RecordLine, ownership: Ownership, policy: Policy) {
  proved require syntax.says(line.text, :ownership(ownership))
  claim if policy.mapping.image(ownership.kind, ownership.id) is some(image) {
    syntax.says_ownership(line.text, ownership.kind, image) and @refusals == old @refusals
  } else {
    @refusals.size > old @refusals.size
  }

  claim lines.can_replace(line.text, old line.text)

  role: Role = match ownership.kind {
    :user => :owner
    :group => :owning_group
  }

  // This is never dropped, since the file would then belong to whoever unpacked it.
  image = policy.mapping.image(ownership.kind, ownership.id) else {
    @refuse(line.number, :unmapped(role, ownership.id))
    return
  }

  if image == ownership.id { return }
  @note(line.number, :shifted(role, ownership.id, image))
  proof syntax.an_owner_can_be_replaced(line.text, ownership.kind, ownership.id, image)
  line.replace_field(ownership.field, "{image}")
}

fn Rewrite.shift_capability(
  edit self,
  edit line: RecordLine,
  attribute: Attribute,
  policy: Policy,
) {
  proved require syntax.says(line.text, :attribute(attribute)) and attribute.kind == :capability
  claim if @refusals.size == old @refusals.size {
    shows_shifted_capability(line.text, attribute.value, policy.mapping)
  }

  claim lines.can_replace(line.text, old line.text)

  match capability.shift(attribute.value, policy.mapping) {
    :malformed => @refuse(line.number, :bad_value)
    :unmapped(root) => {
      @note_unmapped(line.number, :capability_root, root, policy)
      line.text.clear()
    }
    :shifted(new) => {
      if new.value == attribute.value { return }
      @note(
        line.number,
        if new.is_upgraded {
          :upgraded(new.new_root)
        } else {
          :shifted(:capability_root, new.old_root, new.new_root)
        },
      )

      line.replace_value(attribute, new.value)
    }
  }
}

fn Rewrite.shift_packed_list(
  edit self,
  edit line: RecordLine,
  attribute: Attribute,
  scope: Scope,
  policy: Policy,
) {
  proved require syntax.says(line.text, :attribute(attribute))
  proved require attribute.kind == :access_list(scope)
  claim if @refusals.size == old @refusals.size {
    packed_acl.decode(attribute.value) is some(entries)
      and shows_packed_list(line.text, scope, acl.shift(entries, policy.mapping))
      and linux.keeps_access(entries, acl.shift(entries, policy.mapping), scope, policy.mapping)
  }

  claim lines.can_replace(line.text, old line.text)

  entries = packed_acl.decode(attribute.value) else {
    @refuse(line.number, :bad_value)
    return
  }

  kept =
    @shift_list(entries.map(entry => (line.number, entry)), scope, policy).filter_map(each => each)
  if kept == entries { return }
  line.replace_value(attribute, packed_acl.encode(kept))
}

// Shifts one of a record's two lists, which has an entry on each line.
fn Rewrite.shift_listed_entries(
  edit self,
  edit record: [RecordLine],
  scope: Scope,
  policy: Policy,
) {
  proved require every line in record {
    if is_in(line, scope) { is_as_read(line) }
  }

  spec places = places_in(old record, scope)
  spec entries = places.map(place => place.1.entry)

  claim every i, line in old record {
    record[i].parsed == line.parsed
      and (is_in(line, scope) or record[i].text == line.text)
      and lines.can_replace(record[i].text, line.text)
  }

  // Each line is left saying what `acl.shift` made of its entry.
  claim every i, place in places {
    shows_entry(record[place.0], scope, acl.shift(entries, policy.mapping)[i])
  }

  claim every i, line in old record {
    if is_in(line, scope) and line.parsed is :entry(found) {
      shows_shifted_entry(record[i].text, found, policy.mapping)
    }
  }

  claim @refusals.size >= old @refusals.size
  claim if @refusals.size == old @refusals.size and not places.is_empty() {
    linux.keeps_access(entries, acl.shift(entries, policy.mapping), scope, policy.mapping)
  }

  var listed = List<(Size, EntryLine)>()
  for at, line in record {
    invariant listed == places_in(record[..at], scope)

    if line.parsed is :entry(found) and found.scope == scope { listed.push((at, found)) }
  }

  if listed.is_empty() { return }
  shifted =
    @shift_list(listed.map(((at, found)) => (record[at].number, found.entry)), scope, policy)
  for i, (at, found) in listed {
    invariant every j, line in old record {
      record[j].parsed == line.parsed
        and (is_in(line, scope) or record[j].text == line.text)
        and lines.can_replace(record[j].text, line.text)
    }

    invariant every k in 0..i { shows_entry(record[listed[k].0], scope, shifted[k]) }
    invariant every k in i..listed.size { record[listed[k].0] == (old record)[listed[k].0] }

    match shifted[i] {
      none => record[at].text.clear()
      some(entry) => {
        proof syntax.spelling_is_one_word(entry)
        proof syntax.an_entry_can_be_replaced(record[at].text, scope, found.entry, entry)
        record[at].replace_field(found.field, syntax.entry_text(entry))
      }
    }
  }
}

// Takes each entry with its line number, and returns what it becomes, as `acl.shift` does.
fn Rewrite.shift_list(
  edit self,
  numbered: [(Int, Entry)],
  scope: Scope,
  policy: Policy,
) -> List<Entry?> {
  require not numbered.is_empty()
  claim result.size == numbered.size
  claim result == acl.shift(numbered.map(((_, entry)) => entry), policy.mapping)

  // Unless the list is refused, nobody whose IDs have a mapping gains or loses access, but for a
  // retired user whom it names.
  claim if @refusals.size == old @refusals.size {
    linux.keeps_access(numbered.map(((_, entry)) => entry), result, scope, policy.mapping)
  }

  // Anyone else whose user has a mapping gains only where the drop of their own entry, or of one of
  // their groups, says so.
  claim if @refusals.size == old @refusals.size {
    every request: linux.Request {
      if request.is_gained(numbered.map(((_, entry)) => entry), result, scope, policy.mapping) {
        any each in @changes[old @changes.size..] {
          each.path == old @path and match each.change {
            :dropped(:named_group, group) => request.is_foretold_by(:group, group, each.gain, scope)
            :retired(user) => request.is_foretold_by(:user, user, each.gain, scope)
            else => false
          }
        }
      }
    }
  }

  first_line = numbered[0].0
  earlier_refusals = @refusals.size
  entries = numbered.map(((_, entry)) => entry)
  shifted = acl.shift(entries, policy.mapping)
  gains = acl.gains(entries, shifted, scope, policy.mapping)
  for i, (line, entry) in numbered {
    invariant @refusals.size >= old @refusals.size
    invariant @changes.size >= old @changes.size and @path == old @path
    invariant if @refusals.size == old @refusals.size {
      every k in 0..i {
        if entries[k].tag is :named(kind, id) and gains[k] is not none {
          any each in @changes[old @changes.size..] {
            each.change
                == (if kind == :user { Change.retired(id) } else { :dropped(:named_group, id) })
              and each.path == @path
              and each.gain == gains[k]
          }
        }
      }
    }

    @note_entry(line, entry, shifted[i], gains[i], policy)
  }

  // If a strict run has refused an entry, `shifted` isn't what would be saved.
  has_drop = @refusals.size == earlier_refusals and shifted.any(kept => kept is none)
  if not acl.is_complete(entries) {
    @refuse(first_line, :incomplete_list)
  } else if has_drop and acl.drop_would_grant_access(entries, shifted, scope) {
    @refuse(first_line, :drop_would_grant_access)
  }

  prove if @refusals.size == old @refusals.size {
    linux.keeps_access(entries, shifted, scope, policy.mapping)
  } by {
    linux.shift_keeps_access(entries, shifted, scope, policy.mapping)
  }

  prove every request: linux.Request {
    if @refusals.size == old @refusals.size
        and request.is_gained(entries, shifted, scope, policy.mapping) {
      any i, entry in entries {
        entry.tag is :named(kind, id) and request.is_foretold_by(kind, id, gains[i], scope)
      }
    }
  } by {
    linux.a_gain_is_foretold(entries, shifted, gains, scope, policy.mapping, request)
  }

  shifted
}

fn Rewrite.note_entry(
  edit self,
  line: Int,
  before: Entry,
  after: Entry?,
  gain: Gain?,
  policy: Policy,
) {
  if before.tag is :named(kind, id) {
    role: Role = match kind {
      :user => :named_user
      :group => :named_group
    }

    if after is none {
      if policy.mapping.is_retired(kind, id) {
        @note(line, :retired(id), gain)
      } else {
        @note_unmapped(line, role, id, policy, gain)
      }
    }

    if after?.tag is some(:named(_, image)) and image != id {
      @note(line, :shifted(role, id, image))
    }
  }

  if after is some(kept) and kept.permissions != before.permissions {
    @note(
      line,
      if kept.tag == :mask {
        :mask_recomputed(before.permissions, kept.permissions)
      } else {
        :limited_to_old_mask(before.permissions, kept.permissions)
      },
    )
  }
}

fn Rewrite.note_unmapped(
  edit self,
  line: Int,
  role: Role,
  id: Id,
  policy: Policy,
  gain: Gain? = none,
) {
  if policy.is_strict {
    @refuse(line, :unmapped(role, id))
  } else {
    @note(line, :dropped(role, id), gain)
  }
}

fn Rewrite.note(edit self, line: Int, change: Change, gain: Gain? = none) {
  @changes.push(LineChange { line, change, path: @path, gain })
}

fn Rewrite.refuse(edit self, line: Int, reason: Reason) {
  @refusals.push(Refusal { line, reason, path: @path })
}

fn RecordLine.replace_value(edit self, attribute: Attribute, value: [u8]) {
  proved require syntax.says(@text, :attribute(attribute))
  claim attributes.says(@text, attribute.kind, value) and lines.can_replace(@text, old @text)

  field = attribute.encoding.encode(value)
  proof attributes.a_value_can_be_replaced(@text, field)
  @replace_field(attribute.field, field)
}

// Only the first match is the field. A later one would be in a comment.
fn RecordLine.replace_field(edit self, field: [u8], replacement: [u8]) {
  claim @text == lines.replaced(old @text, field, replacement)
  claim if lines.is_trimmed(field)
      and replacement.size > 0
      and not replacement.has('\n')
      and not replacement.has('\r') {
    lines.can_replace(@text, old @text)
  }

  (before, after) = @text.cut_bytes(field)
  @text = concat([before, replacement, after else panic("a field is part of its line")])
}
