// Rewrites a folder of exports. Everything that can be found wrong beforehand is, so that a refusal
// leaves the whole folder as it was.
import grants
import io
import ./findings { LineChange, Reason, Refusal }
import ./records { Policy }
import ./report { FileReport, Halted, Report }

// A file's new contents, which haven't been saved yet. `at` is the file's place in the report.
data Pending { at: Size, contents: List<u8>, changes: List<LineChange> }

pub fn shift(folder: grants.Writable, policy: Policy) -> Report fails Halted {
  entries = folder.readable.walk(_ => true) catch e {
    fail Halted { report: Report { files: [refused(e.path, :disk(e.reason))] } }
  }

  var files = List<FileReport>(), pending = List<Pending>()
  for entry in entries {
    if entry.stat.kind == :folder { continue }
    rewrite = prepare(folder, entry, policy) catch reason {
      files.push(refused(entry.name, reason))
      continue
    }

    if rewrite.changes.is_empty() and rewrite.refusals.is_empty() {
      files.push(FileReport { name: entry.name, status: :nothing_to_change })
    } else {
      pending.push(Pending { at: files.size, contents: rewrite.contents, changes: rewrite.changes })
      files.push(FileReport { name: entry.name, status: :halted, refusals: rewrite.refusals })
    }
  }

  if files.any(file => not file.refusals.is_empty()) { fail Halted { report: Report { files } } }

  for next in take pending {
    edit file = files.get(next.at) else panic("each pending file is in the report")
    folder.save(file.name, next.contents) catch e {
      file = refused(file.name, :disk(e.reason))
      fail Halted { report: Report { files } }
    }

    file.status = :rewritten
    file.changes = next.changes
  }

  Report { files }
}

fn prepare(folder: grants.Writable, entry: io.Entry, policy: Policy) -> records.Rewrite
    fails Reason {
  // To pass over a link would leave the records behind it unshifted, with nothing said.
  if entry.stat.kind != :file { fail :not_a_file }

  {
    rewrite = records.rewrite(folder.readable.read(entry.name), policy)
    if not rewrite.changes.is_empty() { rehearse_save(folder, entry.name, rewrite.contents) }
    rewrite
  } catch io.Error(e) {
    fail Reason.disk(e.reason)
  }
}

data Abandoned {}

// Starts a save and abandons it. Shifted IDs are often longer, so a file can outgrow the grant's
// size cap, and a handle has no other way to tell what that is.
fn rehearse_save(folder: grants.Writable, name: Str, contents: [u8]) fails io.Error {
  folder.save_with(name, add => {
    add(contents)
    fail Abandoned {}
  }) catch Abandoned(_) {}
}

fn refused(name: Str, reason: Reason) -> FileReport {
  FileReport { name, status: :halted, refusals: [Refusal { line: none, reason }] }
}
