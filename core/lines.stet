// Terms and lemmas about the bytes of a line, for the claims on what's read and written.
// Nothing here is built into a program.

// The line with `new` in place of the first match of `field`.
pub spec fn replaced(line: [u8], field: [u8], new: [u8]) -> [u8] {
  at = line.find_bytes(field) else return line
  line[..at] + new + line[at + field.size..]
}

pub spec fn is_blank(bytes: [u8]) -> Bool {
  every byte in bytes { byte.is_space() }
}

pub spec fn is_trimmed(bytes: [u8]) -> Bool {
  bytes.size > 0 and not bytes[0].is_space() and not bytes[bytes.size - 1].is_space()
}

// What `trim` takes off each end.
pub spec fn margins(bytes: [u8]) -> ([u8], [u8]) {
  claim bytes == result.0 + bytes.trim() + result.1
  claim is_blank(result.0) and is_blank(result.1)

  start = spaces_from(bytes, 0)
  (bytes[..start], bytes[start + bytes.trim().size..])
}

pub proof fn trims_to(left: [u8], middle: [u8], right: [u8]) {
  require is_blank(left), is_trimmed(middle), is_blank(right)

  claim (left + middle + right).trim() == middle
}

pub proof fn replaces_first(left: [u8], field: [u8], right: [u8], new: [u8]) {
  require every at in 0..left.size { not appears_at(left + field + right, field, at) }

  claim (left + field + right).find_bytes(field) == left.size
  claim replaced(left + field + right, field, new) == left + new + right

  prove appears_at(left + field + right, field, left.size)
}

pub proof fn three_parts_join(bytes: [u8], separator: u8) {
  claim if bytes.parts(separator) is [a, b, c] { bytes == a + [separator] + b + [separator] + c }
}

pub proof fn trimmed_line_starts_with_head(line: [u8], separator: u8) {
  claim line.trim().starts_with(line.cut(separator).0.trim())
}

// Whether the bytes end where a line may begin.
pub spec fn is_ended(bytes: [u8]) -> Bool { bytes.size == 0 or bytes[bytes.size - 1] == '\n' }

// A line includes its ending, if it has one.
pub spec fn is_line(bytes: [u8]) -> Bool {
  bytes.size > 0 and every at in 0..bytes.size - 1 { bytes[at] != '\n' }
}

// Whether a CR is followed by anything more than white space, which may have been another line.
pub spec fn has_inner_cr(line: [u8]) -> Bool {
  any later in 0..line.size {
    not line[later].is_space() and any at in 0..later { line[at] == '\r' }
  }
}

// Whether `after` can stand where the line `before` did, without joining or splitting any lines.
pub spec fn can_replace(after: [u8], before: [u8]) -> Bool {
  not is_line(before)
    or after.size == 0
    or (is_line(after)
      and is_ended(after) == is_ended(before)
      and (has_inner_cr(before) or not has_inner_cr(after)))
}

// Returns all the lines but the last, and the last.
pub spec fn cut_last_line(bytes: [u8]) -> ([u8], [u8]) {
  require bytes.size > 0
  claim bytes == result.0 + result.1 and is_ended(result.0) and is_line(result.1)

  front = bytes[..bytes.size - 1]
  if is_ended(front) { return (front, bytes[front.size..]) }
  (earlier, last) = cut_last_line(front)
  (earlier, last + bytes[front.size..])
}

pub proof fn last_line_is(earlier: [u8], line: [u8]) {
  require is_ended(earlier), is_line(line)

  claim cut_last_line(earlier + line).0 == earlier and cut_last_line(earlier + line).1 == line
}
