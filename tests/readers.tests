// Models of the tools that restore an export. They follow the rules that README.md assumes, and
// share no code with the package.

pub data SetAttribute { file: Text, name: Text, value: Text }

// Returns what `setfattr --restore` would set, or none if it would abort.
pub fn setfattr(contents: [u8]) -> List<SetAttribute>? {
  var set = List<SetAttribute>(), current: Text? = none
  text = contents.utf8_lossy()
  for line in text.lines() {
    if line.is_empty() {
      current = none
    } else if current is some(file) {
      (name, value) = line.cut('=')
      set.push(SetAttribute { file, name, value: value else "" })
    } else {
      current = try line.strip_prefix("# file: ")
    }
  }

  set
}
