// Shows the bytes of a name or a path as text that's safe to print.
import system

pub fn of_name(name: Str) -> Text {
  var text = ""
  add(edit text, system.raw_name_bytes(name))
  text
}

const plain_ascii = ascii_set_where(byte => byte is ' '..='~' and byte != '\\')
const hex_digits: [Ascii] = "0123456789abcdef"

// Escapes what's unsafe, since a name with a line break in it could otherwise pass for a line of a
// report. It adds to `text`, so that a long path isn't held twice.
pub fn add(edit text: Text, bytes: [u8]) {
  var rest = bytes
  while not rest.is_empty() {
    decreases rest.size

    size_of_plain = rest.skip(0, plain_ascii)
    if size_of_plain > 0 and rest[..size_of_plain].utf8() is some(plain) {
      text.add(plain)
      rest = rest[size_of_plain..]
    } else if rest.decode_char(0) is some((char, size))
        and not char.is_unsafe_to_print()
        and (char != '\\' or begins_with_escape(rest)) {
      text.push_char(char)
      rest = rest[size..]
    } else {
      add_escape(edit text, rest[0])
      rest = rest[1..]
    }
  }
}

fn begins_with_escape(bytes: [u8]) -> Bool {
  bytes is ['\\', 'x', '0'..='9' | 'a'..='f', '0'..='9' | 'a'..='f', ..]
}

// Shows the first character as an escape.
pub fn escape_first(edit text: Text) {
  require text.size > 0 and text[0] < 0x80

  var escape = ""
  add_escape(edit escape, text[0])
  text.replace_range(0, 1, escape)
}

fn add_escape(edit text: Text, byte: u8) {
  text.add("\\x")
  text.push(hex_digits[byte >> 4])
  text.push(hex_digits[byte & 15])
}
