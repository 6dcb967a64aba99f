// Reads the path that a record is for.

// A path's bytes, which needn't be UTF-8. All that's reported of a record shares one copy, so a
// long path costs its size only once.
pub type FilePath = Frozen<List<u8>>

// Takes the line that starts a record, with its ending. Returns none if it's a blank one.
pub fn of_record(line: [u8]) -> FilePath? {
  text = line.strip_suffix("\r\n") else line.strip_suffix("\n") else line
  value = try text.cut(':').1

  // Any further space is part of the path.
  Frozen.of(unescaped(value.strip_prefix(" ") else value))
}

fn unescaped(spelled: [u8]) -> List<u8> {
  var path = List<u8>(), rest = spelled
  while rest.cut('\\') is (plain, some(after)) {
    decreases rest.size

    path.extend(plain)
    (byte, size) = read_escape(after)
    path.push(byte)
    rest = after[size..]
  }

  path.extend(rest)
  path
}

// Takes what follows a backslash. Returns the byte that's meant, and how much of this it uses up.
fn read_escape(after: [u8]) -> (u8, Size) {
  match after {
    ['\\', ..] => ('\\', 1)
    ['0'..='3', '0'..='7', '0'..='7', ..] =>
      (64 * (after[0] - '0') + 8 * (after[1] - '0') + (after[2] - '0'), 3)
    else => ('\\', 0)
  }
}
