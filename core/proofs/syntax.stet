part of syntax

pub proof fn an_owner_can_be_replaced(line: [u8], kind: IdKind, id: Id, new: Id) {
  require says_ownership(line, kind, id)

  claim line.find_bytes(decimal(id)) is not none
  claim says_ownership(lines.replaced(line, decimal(id), decimal(new)), kind, new)

  spec word = ownership_word(kind)
  spec comment = line.trim()[1..]
  spec value = comment.trim()[word.size..]
  spec (indent, ending) = lines.margins(line)
  spec (gap, after_comment) = lines.margins(comment)
  spec (space, after_value) = lines.margins(value)
  spec left = indent + "#" + gap + word + space
  spec right = after_value + after_comment + ending
  prove line.trim() == "#" + comment
  prove comment.trim() == word + value
  prove line == left + decimal(id) + right
  prove every byte in left { not byte.is_digit() }
  prove decimal(id)[0].is_digit()
  prove every at in 0..left.size { (left + decimal(id) + right)[at] != decimal(id)[0] }
  lines.replaces_first(left, decimal(id), right, decimal(new))
  lines.trims_to(indent, "#" + gap + word + space + decimal(new), right)
  lines.trims_to(gap, word + space + decimal(new), [])
  lines.trims_to(space, decimal(new), [])
  prove (left + decimal(new) + right).trim() == "#" + gap + word + space + decimal(new)
  prove (left + decimal(new) + right).trim().strip_prefix("#")
    == some(gap + word + space + decimal(new))
  prove (gap + word + space + decimal(new)).trim().strip_prefix(word) == some(space + decimal(new))
}
