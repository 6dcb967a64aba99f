part of syntax

pub proof fn an_owner_can_be_replaced(line: [u8], kind: IdKind, id: Id, new: Id) {
  require says_ownership(line, kind, id)

  claim line.find_bytes(decimal(id)) is not none
  claim says_ownership(lines.replaced(line, decimal(id), decimal(new)), kind, new)

  spec word = ownership_word(kind)
  spec comment = line.trim()[1..]
  spec value = comment.trim()[word.size..]
  spec (indent, ending) = lines.margins(line)
  spec (gap, after_comment) = lines.margins(comment)
  spec (space, after_value) = lines.margins(value)
  spec left = indent + "#" + gap + word + space
  spec right = after_value + after_comment + ending
  prove line == left + decimal(id) + right

  // No digit comes before the ID, so its first match is the right one.
  prove every byte in left { not byte.is_digit() }
  lines.replaces_first(left, decimal(id), right, decimal(new))
  lines.trims_to(indent, "#" + gap + word + space + decimal(new), right)
  lines.trims_to(gap, word + space + decimal(new), [])
  lines.trims_to(space, decimal(new), [])
  prove (left + decimal(new) + right).trim().strip_prefix("#")
    == some(gap + word + space + decimal(new))
  prove (gap + word + space + decimal(new)).trim().strip_prefix(word) == some(space + decimal(new))
}

proof fn spelling_splits(entry: Entry) {
  claim spelling(entry).parts(':')
    == [word_of(entry.tag), qualifier_of(entry.tag), letters_of(entry.permissions)]
}

pub proof fn spelling_is_one_word(entry: Entry) {
  claim lines.is_trimmed(spelling(entry))
  claim not spelling(entry).has('#')
    and not spelling(entry).has('\n')
    and not spelling(entry).has('\r')
  claim spelling(entry).starts_with(word_of(entry.tag))
}

pub proof fn an_entry_can_be_replaced(line: [u8], scope: Scope, entry: Entry, new: Entry) {
  require says_entry(line, scope, entry)

  claim line.find_bytes(spelling(entry)) is not none
  claim says_entry(lines.replaced(line, spelling(entry), spelling(new)), scope, new)

  spec head = line.cut('#').0
  spec comment = line[head.size..]
  spec (indent, gap) = lines.margins(head)
  spec left = indent + prefix_of(scope)
  spec right = gap + comment
  prove line == left + spelling(entry) + right

  // No entry begins with two letters that are in "default:".
  prove every at in 0..left.size {
    line[at] != spelling(entry)[0] or line[at + 1] != spelling(entry)[1]
  }

  lines.replaces_first(left, spelling(entry), right, spelling(new))
  spec new_head = indent + (prefix_of(scope) + spelling(new)) + gap
  prove not new_head.has('#')
  if comment.size > 0 { cut_join(new_head, '#', comment[1..]) }
  prove (new_head + comment).cut('#').0 == new_head
  lines.trims_to(indent, prefix_of(scope) + spelling(new), gap)
}
