// Reads single lines of what `getfacl -n` and `getfattr -d` print. Lines are bytes, since the file
// names in them needn't be UTF-8.
part proofs/syntax

import ./acl { Entry, Permissions, Scope, Tag }
import ./attributes { Attribute }
import ./findings { Reason }
import ./id_map { Id }
import ./lines
import ./mapping { IdKind }
import ./stamp

pub type Line =
  | blank
  | file_name
  | ownership(Ownership)
  | comment
  | entry(EntryLine)
  | attribute(Attribute)
  | kept_attribute
  | xfs_copy(Scope)
  | refused(Flaw)

// What's wrong with a line. `owner_id` is for an owning group's too.
pub type Flaw = junk | stamp | owner_id | entry_id | attribute(attributes.Problem)

pub table Flaw.reason(self) -> Reason {
  :junk                     => :unknown_line
  :stamp                    => :shifted_before
  :owner_id or :entry_id    => :not_an_id
  :attribute(:bad_value(_)) => :bad_value
  :attribute(:unsupported)  => :unsupported_attribute
}

// Junk and stamps are no part of any record. Any other line still counts as what it was meant to
// be.
pub fn Flaw.is_stray(self) -> Bool { self is :junk | :stamp }

pub fn Line.starts_record(self) -> Bool { self is :blank | :file_name }

// Whether the line gives an owner or an owning group, even if its ID is refused.
pub fn Line.is_ownership(self) -> Bool { self is :ownership(_) | :refused(:owner_id) }

// Whether the line is of a sort that comes before a record's list.
pub fn Line.is_heading(self) -> Bool { self is :file_name | :comment or @is_ownership() }

pub fn Line.is_copy_of(self, scope: Scope) -> Bool { self is :xfs_copy(copied) and copied == scope }

// Whether the line is this list's attribute, even if its value is refused.
pub fn Line.is_packed_list(self, scope: Scope) -> Bool {
  match self {
    :attribute(found) => found.kind == :access_list(scope)
    :refused(:attribute(:bad_value(kind))) => kind == :access_list(scope)
    else => false
  }
}

// `field` is the part of the line that a rewrite replaces.
pub data Ownership { kind: IdKind, id: Id, field: [u8] }
pub data EntryLine { scope: Scope, entry: Entry, field: [u8] }

pub fn parse_line(line: [u8]) -> Line {
  claim says(line, result)
  claim if result is not :refused(:junk | :stamp) {
    (result is :blank | :file_name) == starts_record(line)
  }

  claim if lines.has_inner_cr(line) { result is :refused(:junk | :stamp) }

  claim every scope: Scope {
    if attributes.is_copy_of(line, scope) and not lines.has_inner_cr(line) {
      result == :xfs_copy(scope)
    }
  }

  text = line.trim()
  if text.is_empty() { return :blank }
  comment = text.strip_prefix("#")?.trim()

  // A stamp counts even with a CR in its line, or the IDs below it would be taken for old ones.
  if comment is some(words) and stamp.is_stamp(words) { return :refused(:stamp) }

  // What follows a CR may have been a line of its own, whose IDs would go unshifted.
  if line.trim_end().has('\r') { return :refused(:junk) }
  if comment is some(words) { return parse_comment(words) }
  if attributes.is_attribute(text) { return parse_attribute(line) }
  :entry(parse_entry(line) catch flaw { return :refused(flaw) })
}

fn parse_comment(comment: [u8]) -> Line {
  if comment.starts_with("file:") { return :file_name }
  if comment.strip_prefix("owner:") is some(id) { return parse_ownership(:user, id.trim()) }
  if comment.strip_prefix("group:") is some(id) { return parse_ownership(:group, id.trim()) }
  :comment
}

fn parse_ownership(kind: IdKind, field: [u8]) -> Line {
  id = parse_id(field) else return :refused(:owner_id)
  :ownership(Ownership { kind, id, field })
}

fn parse_attribute(line: [u8]) -> Line {
  if attributes.copied_list(line) is some(scope) { return :xfs_copy(scope) }
  found = attributes.parse(line) catch problem { return :refused(:attribute(problem)) }
  if found is some(attribute) { :attribute(attribute) } else { :kept_attribute }
}

fn parse_entry(line: [u8]) -> EntryLine fails Flaw {
  claim if succeeds { says(line, :entry(result)) } else { fails :junk | :entry_id }

  whole = line.cut('#').0.trim()
  scope: Scope = if whole.starts_with("default:") { :default } else { :access }
  field = whole.strip_prefix("default:") else whole
  [word, qualifier, letters] = field.split(':').list() else fail :junk
  proof lines.three_parts_join(field, ':')
  permissions = parse_permissions(letters) else fail :junk
  EntryLine { scope, entry: Entry { tag: parse_tag(word, qualifier), permissions }, field }
}

fn parse_tag(word: [u8], qualifier: [u8]) -> Tag fails Flaw {
  claim if succeeds {
    word == word_of(result) and qualifier == qualifier_of(result)
  }

  claim every tag: Tag {
    if word == word_of(tag) and qualifier == qualifier_of(tag) { succeeds and result == tag }
  }

  match (word, qualifier) {
    ("user", []) => :owner
    ("user", id) => :named(:user, parse_id(id) else fail :entry_id)
    ("group", []) => :owning_group
    ("group", id) => :named(:group, parse_id(id) else fail :entry_id)
    ("mask", []) => :mask
    ("other", []) => :other
    else => fail :junk
  }
}

fn parse_permissions(letters: [u8]) -> Permissions? {
  claim if result is some(permissions) { letters == letters_of(permissions) }
  claim every permissions: Permissions {
    if letters == letters_of(permissions) { result == permissions }
  }

  ['r' | '-', 'w' | '-', 'x' | '-'] = letters else return none
  Permissions {
    can_read: letters[0] == 'r',
    can_write: letters[1] == 'w',
    can_execute: letters[2] == 'x',
  }
}

fn parse_id(digits: [u8]) -> Id? {
  claim if result is some(id) { digits == decimal(id) }
  claim every id: Id {
    if digits == decimal(id) { result == id }
  }

  proof one_decimal(digits)

  // setfacl reads a leading zero as octal, so it isn't clear who 010 is.
  if digits is ['0', _, ..] { return none }
  Id.of(try digits.parse_digits(10))
}

// Writes the `field` of an EntryLine.
pub fn entry_text(entry: Entry) -> Text {
  claim result == spelling(entry)

  match entry.tag {
    :owner => "user::{entry.permissions}"
    :named(kind, id) => "{kind.name}:{id}:{entry.permissions}"
    :owning_group => "group::{entry.permissions}"
    :mask => "mask::{entry.permissions}"
    :other => "other::{entry.permissions}"
  }
}

pub proof fn an_owner_reads_back(line: [u8], kind: IdKind, id: Id) {
  require says_ownership(line, kind, id), not lines.has_inner_cr(line)

  claim parse_line(line) is :ownership(found) and found.kind == kind and found.id == id
}

pub proof fn an_entry_reads_back(line: [u8], scope: Scope, entry: Entry) {
  require says_entry(line, scope, entry), not lines.has_inner_cr(line)

  claim parse_line(line) is :entry(found) and found.scope == scope and found.entry == entry

  spelling_splits(entry)
  lines.trimmed_line_starts_with_head(line, '#')
  prove line.cut('#').0.trim().starts_with("default:") == (scope == :default)
  prove parse_entry(line)
    == EntryLine { scope, entry, field: line.cut('#').0.trim()[prefix_of(scope).size..] }
  prove line.trim()
    .starts_with(if scope == :default { "default:" } else { word_of(entry.tag) + ":" })
  prove not attributes.is_attribute(line.trim())
}

pub proof fn an_attribute_reads_back(line: [u8], kind: attributes.Kind, value: [u8]) {
  require attributes.says(line, kind, value), not lines.has_inner_cr(line)

  claim parse_line(line) is :attribute(found) and found.kind == kind and found.value == value

  prove line.trim().starts_with("security.") or line.trim().starts_with("system.")
}

// The claims above are written in these terms, which share no code with the reader or the writer.

pub spec fn says(line: [u8], parsed: Line) -> Bool {
  match parsed {
    :ownership(found) =>
      says_ownership(line, found.kind, found.id) and found.field == decimal(found.id)
    :entry(found) =>
      says_entry(line, found.scope, found.entry) and found.field == spelling(found.entry)
    :attribute(found) =>
      attributes.says(line, found.kind, found.value) and found.field == attributes.field_of(line)
    :xfs_copy(scope) => attributes.is_copy_of(line, scope)
    :refused(:junk | :stamp) => true
    :refused(:attribute(:bad_value(kind))) => attributes.kind_of(line) == kind
    :refused(_) => every scope: Scope { not attributes.is_copy_of(line, scope) }
    :blank | :file_name => starts_record(line)
    :comment => is_plain_comment(line)
    :kept_attribute => is_kept_attribute(line)
  }
}

pub spec fn starts_record(line: [u8]) -> Bool {
  line.trim().size == 0
    or (line.trim().strip_prefix("#") is some(comment) and comment.trim().starts_with("file:"))
}

spec fn is_plain_comment(line: [u8]) -> Bool {
  line.trim().starts_with("#")
    and not starts_record(line)
    and ownership_value(line, :user) is none
    and ownership_value(line, :group) is none
}

// It may still have IDs inside it, as security.nfs4_acl does.
spec fn is_kept_attribute(line: [u8]) -> Bool {
  attributes.has_namespace(line.trim())
    and attributes.kind_of(line) is none
    and not attributes.is_from_xfs(line)
}

pub spec fn says_ownership(line: [u8], kind: IdKind, id: Id) -> Bool {
  ownership_value(line, kind) == some(decimal(id))
}

spec fn ownership_value(line: [u8], kind: IdKind) -> [u8]? {
  comment = try line.trim().strip_prefix("#")
  (try comment.trim().strip_prefix(ownership_word(kind))).trim()
}

spec fn ownership_word(kind: IdKind) -> [u8] {
  if kind == :user { "owner:" } else { "group:" }
}

// A comment may follow the entry.
pub spec fn says_entry(line: [u8], scope: Scope, entry: Entry) -> Bool {
  line.cut('#').0.trim() == prefix_of(scope) + spelling(entry)
}

spec fn prefix_of(scope: Scope) -> [u8] {
  if scope == :default { "default:" } else { "" }
}

pub spec fn spelling(entry: Entry) -> [u8] {
  word_of(entry.tag) + ":" + qualifier_of(entry.tag) + ":" + letters_of(entry.permissions)
}

spec fn word_of(tag: Tag) -> [u8] {
  match tag {
    :owner | :named(:user, _) => "user"
    :owning_group | :named(:group, _) => "group"
    :mask => "mask"
    :other => "other"
  }
}

spec fn qualifier_of(tag: Tag) -> [u8] {
  if tag is :named(_, id) { decimal(id) } else { "" }
}

spec fn letters_of(permissions: Permissions) -> [u8] {
  [
    if permissions.can_read { 'r' } else { '-' },
    if permissions.can_write { 'w' } else { '-' },
    if permissions.can_execute { 'x' } else { '-' },
  ]
}
