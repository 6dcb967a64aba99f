// Models of the tools that restore an export, which share no code with the package. These rules are
// assumed, and haven't been tried on the real tools:
//
// `setfacl --restore` skips comments that it doesn't know. It looks up every `# file:` name, and
// fails on a missing file or an incomplete list.
//
// `setfattr --restore` reads blocks, set apart by blank lines, and aborts at one that doesn't begin
// with `# file: `. It takes every further line of a block as an attribute, even one that begins
// with `#`, and a block with no further line does nothing.

pub data SetAttribute { file: Text, name: Text, value: Text }

// Returns what `setfattr --restore` would set, or none if it would abort.
pub fn setfattr(contents: [u8]) -> List<SetAttribute>? {
  var set = List<SetAttribute>(), current: Text? = none
  text = contents.utf8_lossy()
  for line in text.lines() {
    if line.is_empty() {
      current = none
    } else if current is some(file) {
      (name, value) = line.cut('=')
      set.push(SetAttribute { file, name, value: value else "" })
    } else {
      current = try line.strip_prefix("# file: ")
    }
  }

  set
}

// `settings` has the record's owner, group and flags lines, and the entries of its lists.
pub data SetAccess { file: Text, settings: List<Text> }

// Returns what `setfacl --restore` would set in a tree that has just these files, or none if it
// would fail.
pub fn setfacl(contents: [u8], tree: [Str]) -> List<SetAccess>? {
  var set = List<SetAccess>()
  text = contents.utf8_lossy()
  for line in text.lines() {
    if line.strip_prefix("# file: ") is some(file) {
      if not tree.has(file) { return none }
      set.push(SetAccess { file, settings: [] })
    } else if line is not "" and not is_unknown_comment(line) {
      if not line.starts_with("#") and line.count(":") < 2 { return none }
      edit record = set.get(set.size - 1) else return none
      record.settings.push(line)
    }
  }

  if set.all(record => record.is_complete()) { set } else { none }
}

fn is_unknown_comment(line: Str) -> Bool {
  line.starts_with("#") and line.cut(':').0 is not "# owner" | "# group" | "# flags"
}

fn SetAccess.is_complete(self) -> Bool {
  @has_complete_list("") and (not @has("default:") or @has_complete_list("default:"))
}

fn SetAccess.has_complete_list(self, scope: Str) -> Bool {
  names_anyone = @settings.any(line => {
    line.strip_prefix(scope) is some(entry) and entry.split(':').list() is [_, id, _] and id != ""
  })

  ["user::", "group::", "other::"].all(tag => @has("{scope}{tag}"))
    and (not names_anyone or @has("{scope}mask::"))
}

fn SetAccess.has(self, prefix: Str) -> Bool { @settings.any(line => line.starts_with(prefix)) }
