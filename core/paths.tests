fn path_in(line: [u8]) -> List<u8>? { of_record(line)?.into_owned() }

test "a path runs from the first space to the line's ending" {
  path = each("a", "", " a ", "a: b # c", "a\rb", "a\t")
  expect path_in("# file: {path}{each("", "\n", "\r\n")}") == concat([path])
  expect path_in("# file: a\r\r\n") == concat(["a\r"])
  expect path_in(each("#file:a\n", " #  file: a\n")) == concat(["a"])
  expect path_in(each("\n", " \r\n")) is none
}

test "only a second backslash or three octal digits up to 377 make an escape" {
  (spelled, path) = each(
    (`\\012`, `\012`),
    (`\134\134`, `\\`),
    (`\134101`, `\101`),
    (`\\\101`, `\A`),
    (`\1011`, "A1"),
    (`\\\`, `\\`),
  )

  expect path_in("# file: {spelled}\n") == concat([path])

  kept = each(`\`, `\1`, `\10`, `\400`, `\081`, `\018`, `\+12`, `\n`, `\x41`)
  expect path_in("# file: a{kept}\n") == concat(["a{kept}"])
}

test "any path reads back, whichever of its bytes are escaped" (bytes: List<(u8, Bool)>) {
  spelled = bytes.flat_map(((byte, is_octal)) => {
    if is_octal or byte is '\n' | '\r' { return concat(["\\{Int(byte).to_radix(8, 3)}"]) }
    List.filled(if byte == '\\' { 2 } else { 1 }, byte)
  })

  expect path_in(concat(["# file: ", spelled, "\n"])) == bytes.map(((byte, _)) => byte)
}

test "every byte has an octal escape" {
  byte = each(0..256)
  expect path_in("# file: \\{byte.to_radix(8, 3)}") == [u8(byte)]
}
