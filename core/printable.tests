import grants
import ./findings { LineChange, Refusal }
import ./report { FileReport, Halted, Report }

type HighByte = u8 where it >= 0x80
type Piece = sample(Size) | stray(HighByte)

// Parts of a name, and how each is shown. None can join with a neighbor to make a character.
const samples: List<(List<u8>, Text)> = [
  (['a'], "a"),
  (['/'], "/"),
  (['\n'], `\x0a`),
  (['\\'], `\x5c`),
  ([0xc3, 0xa9], "é"),
  ([0xf0, 0x9f, 0x98, 0x80], "😀"),
  ([0xef, 0xbf, 0xbd], "\u{fffd}"),
  ([0xe2, 0x80, 0xae], `\xe2\x80\xae`),            // It would reverse the rest of the line.
  ([0xf4, 0x8f, 0xbb, 0xa9], `\xf4\x8f\xbb\xa9`),  // This is what stands for E9 in a listed name.
  ([0xe9], `\xe9`),
  ([0xf0, 0x9f, 0x98], `\xf0\x9f\x98`),  // cut off
  ([0xc0, 0xaf], `\xc0\xaf`),            // an overlong slash
  ([0xed, 0xa0, 0x80], `\xed\xa0\x80`),  // a surrogate
]

fn Piece.bytes_and_shown(self) -> (List<u8>, Text) {
  match self {
    :sample(at) => samples[at % samples.size]
    :stray(byte) => (['.', byte], ".\\x{Int(byte).hex(2)}")
  }
}

fn expect_shown(pieces: [Piece]) {
  parts = pieces.map(piece => piece.bytes_and_shown())
  shown = parts.map(part => part.1).join("")
  file = FileReport {
    name: system.decode_file_name(parts.flat_map(part => part.0)),
    status: :halted,
    changes: [LineChange { line: 1, change: :upgraded(0) }],
    refusals: [
      Refusal { line: 2, reason: :bad_value },
      Refusal { line: none, reason: :not_a_file },
    ],
  }

  report = Report { files: [file] }
  expect report.lines().map(line => "{line.cut(':').0}") == [shown, shown, shown]
  expect "{Halted { report }}".starts_with("halted at {shown}:2: ")
}

test "every line shows a name's safe characters, and each other byte as itself" (
  pieces: List<Piece>,
) {
  expect_shown(pieces)
}

test "each byte that isn't UTF-8 is shown by its own digits" {
  expect_shown([:stray(u8(each(0x80..=0xff)))])
}

// Escapes what isn't UTF-8, and leaves the rest to the standard library.
fn plainly_shown(bytes: [u8]) -> Text {
  var text = "", at = 0
  while at < bytes.size {
    if bytes.decode_char(at) is some((char, size)) {
      text.push_char(char)
      at += size
    } else {
      text.add("\\x{Int(bytes[at]).hex(2)}")
      at += 1
    }
  }

  grants.escaped(text, system.no_limit)
}

fn expect_plainly_shown(bytes: [u8]) {
  var text = ""
  add(edit text, bytes)
  expect text == plainly_shown(bytes)
}

test "any bytes are shown as the standard library would" (bytes: List<u8>, text: Text) {
  expect_plainly_shown(concat([bytes, text, bytes]))
}

test "so is every pair of bytes, alone or where an escape could be" {
  opening = each("", `\`, `\x`)
  for pair in 0..=0xffff {
    expect_plainly_shown(concat([opening, u16(pair).be_bytes()]))
  }
}
