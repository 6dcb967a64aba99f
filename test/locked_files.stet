// Runs the package on a folder whose last export is locked by chattr, which a fake disk can't do.
import exec
import grants
import idshift { Mapping, Range }
import io

const record = "# owner: 0\n"

// Returns false if it didn't work, as without root.
fn chattr(dir: Path, command: exec.Command) -> Bool {
  (exec.run(command, exec.Start { folder: dir }).code() == 0) catch _ { false }
}

// Returns false if the file can't be locked on this machine.
fn changes_nothing(dir: Path, lock: exec.Command) -> Bool {
  io.save("{dir}/a", record)
  io.save("{dir}/z", record)
  if not chattr(dir, lock) { return false }

  mapping = Mapping([Range { source: 0, target: 1, count: 1 }], [])
  report = idshift.shift(grants.writable(dir), mapping) catch halted { halted.report }
  if not chattr(dir, "chattr -i -a z") { panic("the file couldn't be unlocked") }

  if io.read_text("{dir}/a") != record { panic("a run that refused one file changed another") }
  if report.lines() != ["z: refused: it couldn't be read or saved (denied)"] {
    panic("the locked file wasn't refused")
  }

  true
}

fn main() {
  has_run = io.with_temp_folder(dir => {
    changes_nothing(dir, "chattr +i z") and changes_nothing(dir, "chattr +a z")
  })

  if not has_run and Env.get("SKIP_FILE") is some(file) {
    io.save("{file}", "chattr can't lock a file here")
  }
}
