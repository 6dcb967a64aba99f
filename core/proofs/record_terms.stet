part of record_terms

pub proof fn one_more_line(before: [u8], after: [u8], line: [u8], shifted: [u8], mapping: Mapping) {
  claim if is_shifted_text(before, after, mapping)
      and lines.is_ended(before)
      and lines.is_line(line)
      and is_shifted_line(line, shifted, mapping) {
    is_shifted_text(before + line, after + shifted, mapping)
  }

  // `is_shifted_text` works back from the last line, which is the one that was added.
  if lines.is_ended(before) and lines.is_line(line) { lines.last_line_is(before, line) }
}

pub proof fn shifted_texts_join(
  before: [u8],
  after: [u8],
  more: [u8],
  shifted: [u8],
  mapping: Mapping,
) {
  decreases more.size
  claim if is_shifted_text(before, after, mapping)
      and lines.is_ended(before)
      and is_shifted_text(more, shifted, mapping) {
    is_shifted_text(before + more, after + shifted, mapping)
  }

  if more.size == 0 { return }
  spec (earlier, line) = lines.cut_last_line(more)
  shifted_texts_join(before, after, earlier, shifted, mapping)
  one_more_line(before + earlier, after + shifted, line, [], mapping)
  if shifted.size == 0 { return }
  spec (front, last) = lines.cut_last_line(shifted)
  shifted_texts_join(before, after, earlier, front, mapping)
  one_more_line(before + earlier, after + front, line, last, mapping)
}
