part of records

spec fn text_of(record: [RecordLine]) -> [u8] {
  claim if every line in record { lines.is_ended(line.text) } { lines.is_ended(result) }

  last = record.last() else return []
  text_of(record[..record.size - 1]) + last.text
}

spec fn are_lines_as_read(record: [RecordLine]) -> Bool {
  every at, line in record {
    line.is_as_read()
      and line.parsed is not :refused(:junk | :stamp)
      and lines.is_line(line.text)
      and not lines.has_inner_cr(line.text)
      and (at == record.size - 1 or lines.is_ended(line.text))
  }
}

proof fn one_more_line(before: [u8], after: [u8], line: [u8], shifted: [u8], mapping: Mapping) {
  claim if is_shifted_text(before, after, mapping)
      and lines.is_ended(before)
      and lines.is_line(line)
      and is_shifted_line(line, shifted, mapping) {
    is_shifted_text(before + line, after + shifted, mapping)
  }

  // `is_shifted_text` works back from the last line, which is the one that was added.
  if lines.is_ended(before) and lines.is_line(line) { lines.last_line_is(before, line) }
}

proof fn shifted_texts_join(
  before: [u8],
  after: [u8],
  more: [u8],
  shifted: [u8],
  mapping: Mapping,
) {
  decreases more.size
  claim if is_shifted_text(before, after, mapping)
      and lines.is_ended(before)
      and is_shifted_text(more, shifted, mapping) {
    is_shifted_text(before + more, after + shifted, mapping)
  }

  if more.size == 0 { return }
  spec (earlier, line) = lines.cut_last_line(more)
  shifted_texts_join(before, after, earlier, shifted, mapping)
  one_more_line(before + earlier, after + shifted, line, [], mapping)
  if shifted.size == 0 { return }
  spec (front, last) = lines.cut_last_line(shifted)
  shifted_texts_join(before, after, earlier, front, mapping)
  one_more_line(before + earlier, after + front, line, last, mapping)
}

// How a line stands once both of its record's lists have been shifted.
spec fn RecordLine.has_only_entry_shifted(self, before: RecordLine, mapping: Mapping) -> Bool {
  if @parsed != before.parsed { return false }
  if @parsed is :entry(_) {
    is_shifted_line(before.text, @text, mapping)
  } else {
    @text == before.text
  }
}
