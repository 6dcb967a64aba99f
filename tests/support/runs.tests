// Runs the package on the fake disk of whichever test calls these.
import grants { fake_folder }
import idshift { Halted, Id, Mapping, Range, Report }
import system { FakeDisk }

with Fs, Disk, FileInfo, FileControl = FakeDisk.new()

// Maps users and groups 0 to 65535.
pub fn up_by(step: Int, retired: [Id] = []) -> Mapping {
  ids = [Range { source: 0, target: step, count: 65_536 }]
  Mapping(ids, ids, retired) catch _ { panic("one range can't overlap") }
}

pub fn usual_mapping() -> Mapping { up_by(100_000) }

pub fn retiring(users: [Id]) -> Mapping { up_by(100_000, users) }

// Maps users 0 to 3999, and no groups. Its targets are sources too, so a second shift would
// succeed, and give the wrong IDs.
pub fn users_up_by(step: Int) -> Mapping {
  Mapping([Range { source: 0, target: step, count: 4000 }], []) catch _ {
    panic("one range can't overlap")
  }
}

pub fn run(mapping: Mapping = usual_mapping(), strict: Bool = false) -> Report {
  idshift.shift(fake_folder(), mapping, strict)
}

pub fn preview(mapping: Mapping = usual_mapping(), strict: Bool = false) -> Report {
  idshift.preview(fake_folder().readable, mapping, strict)
}

// Returns the report of a run that has to halt and change nothing, and whose preview has to say the
// same.
pub fn halted(
  mapping: Mapping = usual_mapping(),
  strict: Bool = false,
  folder: grants.Writable = fake_folder(),
) -> Report {
  report = halted_with_no_preview(mapping, strict, folder)
  expect idshift.preview(folder.readable, mapping, strict) fails Halted {
    report: as_preview(report),
  }

  report
}

// This is for a refusal that only writing can show.
pub fn halted_with_no_preview(
  mapping: Mapping = usual_mapping(),
  strict: Bool = false,
  folder: grants.Writable = fake_folder(),
) -> Report {
  before = copy Fs.files
  _ = idshift.shift(folder, mapping, strict) catch Halted(e) {
    expect Fs.files == before and not e.report.is_preview
    return e.report
  }

  panic("the run didn't halt")
}

// Turns a halted run's report into its preview's.
pub fn as_preview(report: Report) -> Report { Report { ..report, is_preview: true } }

pub fn summed(report: Report) -> List<Text> { report.summary().lines().list() }

// What comes before and after the digest in an export's stamp.
pub fn stamp_of(name: Str) -> (Str, Str) {
  if name.ends_with(".attr") { return ("# file: /dev/null/shifted by idshift ", "\n\n") }
  ("# shifted by idshift ", "\n")
}

// A rewritten export's text, without its stamp.
pub fn saved(name: Str) -> Text {
  (opening, ending) = stamp_of(name)
  (stamp, records) = Fs.files[name].cut_bytes(ending)
  expect stamp.starts_with(opening) and stamp.size == opening.size + 32
  (records else panic("a stamp has its ending")).utf8_lossy()
}
