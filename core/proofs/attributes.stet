part of attributes

pub proof fn a_value_can_be_replaced(line: [u8], new: [u8]) {
  require kind_of(line) is not none, decoded(field_of(line)) is not none
  require decoded(new) is not none, not new.any(byte => byte.is_space())

  claim kind_of(lines.replaced(line, field_of(line), new)) == kind_of(line)
  claim field_of(lines.replaced(line, field_of(line), new)) == new

  spec name = line.cut('=').0
  spec value = line.cut('=').1 else []
  spec field = field_of(line)
  spec (gap, ending) = lines.margins(value)
  spec (indent, after_name) = lines.margins(name)
  spec left = name + "=" + gap
  cut_is(line, '=')
  prove line == left + field + ending

  // A value begins with a 0, and there's none in the name.
  prove not name.trim().has('0')
  prove not (indent + name.trim() + after_name).has('0')
  lines.replaces_first(left, field, ending, new)
  prove left + new + ending == name + "=" + (gap + new + ending)
  lines.trims_to(gap, new, ending)
}
