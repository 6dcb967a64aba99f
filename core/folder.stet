// Rewrites a folder of exports. Everything that can be found wrong beforehand is, so that a refusal
// leaves the whole folder as it was.
import grants
import io
import ./exports
import ./findings { LineChange, Reason, Refusal }
import ./mapping { Policy }
import ./record_terms
import ./report { FileReport, Halted, Report, Status }
import ./stamp { Stamper }

type Plan =
  | leave(Status)
  | refuse(List<Refusal>)
  | save(contents: List<u8>, changes: List<LineChange>)

pub fn shift(folder: grants.Writable, policy: Policy) -> Report fails Halted {
  // A refusal comes before any save, and rules them all out. Only what was planned is saved.
  claim before grants.Writable.save(_, _, _) {
    plan_for never failed and every plan_for(_, _, _, _) returned plan { plan is not :refuse(_) }
  }

  claim before plan_for(_, _, _, _) { grants.Writable.save never called }
  claim before grants.Writable.save(_, name, contents) { was_planned(name, contents, policy) }
  claim never uses files except [
    files.read,
    grants.Writable.save,
    grants.Writable.sync_parent,
    rehearse_save,
  ]

  entries = list_exports(folder.readable, is_preview: false)
  stamper = Stamper(policy.mapping)
  var plans = List<(Str, Plan)>()
  for entry in entries {
    invariant every (name, plan) in plans {
      if plan is :save(contents, _) { was_planned(name, contents, policy) }
    }

    plan = plan_for(folder, entry, policy, stamper) catch e { refuse_file(:disk(e.reason)) }
    plans.push((entry.name, plan))
  }

  var files = plans.map(((name, plan)) => untouched(name, plan))
  if plans.any(((_, plan)) => plan is :refuse(_)) { fail Halted { report: Report { files } } }

  for at, (name, plan) in take plans {
    :save(contents, changes) = take plan else continue
    folder.save(name, contents) catch e {
      // A save can fail once the file is replaced, and no later run would report these changes.
      files[at] = FileReport {
        name,
        status: :halted,
        changes: if may_hold(folder, name, contents) { changes } else { [] },
        refusals: [Refusal { line: none, reason: :disk(e.reason) }],
      }

      fail Halted { report: Report { files } }
    }

    files[at] = FileReport { name, status: :rewritten, changes }
  }

  Report { files }
}

pub fn preview(folder: grants.Readable, policy: Policy) -> Report fails Halted {
  claim never uses files except [files.read]

  stamper = Stamper(policy.mapping)
  var files = List<FileReport>()
  for entry in list_exports(folder, is_preview: true) {
    plan = read_plan(folder, entry, policy, stamper) catch e { refuse_file(:disk(e.reason)) }
    files.push(match take plan {
      :save(_, changes) => FileReport { name: entry.name, status: :to_rewrite, changes }
      other => untouched(entry.name, other)
    })
  }

  if files.all(file => file.status != :halted) { return Report { files, is_preview: true } }

  // A run would halt before its first save, and so have no changes to report.
  for edit file in files {
    if file.status == :to_rewrite { file = FileReport { name: file.name, status: :halted } }
  }

  fail Halted { report: Report { files, is_preview: true } }
}

fn list_exports(folder: grants.Readable, is_preview: Bool) -> List<io.Entry> fails Halted {
  entries = folder.walk(_ => true) catch e {
    files = [untouched(e.path, refuse_file(:disk(e.reason)))]
    fail Halted { report: Report { files, is_preview } }
  }

  entries.filter(entry => is_export(entry))
}

// A save that's in progress, or was cut off, keeps its data in a hidden file that a handle can't
// read. The file that it was meant to replace is still whole.
fn is_export(entry: io.Entry) -> Bool {
  name = entry.name.cut_last('/').1 else entry.name
  entry.stat.kind != :folder and not (name.starts_with(".") and name.ends_with(".saving~"))
}

// Adds the checks that only writing can make.
fn plan_for(folder: grants.Writable, entry: io.Entry, policy: Policy, stamper: Stamper) -> Plan
    fails io.Error {
  claim if succeeds and result is :save(contents, _) {
    any grants.Readable.read(_, name) returned held {
      name == entry.name and is_saved_for(held, contents, policy, stamper)
    }
  }

  plan = read_plan(folder.readable, entry, policy, stamper)
  match plan {
    // The run that saved it may have been cut off before the save was durable.
    :leave(:already_shifted) => folder.sync_parent(entry.name)
    :save(contents, _) => rehearse_save(folder, entry.name, contents)
    :leave(_) | :refuse(_) => {}
  }

  plan
}

// A run and a preview both go by this.
fn read_plan(folder: grants.Readable, entry: io.Entry, policy: Policy, stamper: Stamper) -> Plan
    fails io.Error {
  // To pass over a link would leave the records behind it unshifted, with nothing said.
  if entry.stat.kind != :file { return refuse_file(:not_a_file) }

  before = folder.read(entry.name)
  if stamper.has_stamped(before) { return :leave(:already_shifted) }

  rewrite = exports.rewrite(before, policy)
  if not rewrite.refusals.is_empty() { return :refuse(rewrite.refusals) }
  if rewrite.changes.is_empty() { return :leave(:nothing_to_change) }

  // The old contents are freed first, so that the file is never held three times.
  form = stamp.form_for(before)
  _ = take before
  :save(stamper.stamped(rewrite.contents, form), rewrite.changes)
}

data Abandoned {}

// Starts a save and abandons it. Shifted IDs are often longer, so a file can outgrow the grant's
// size cap, and a handle has no other way to tell what that is.
fn rehearse_save(folder: grants.Writable, name: Str, contents: [u8]) fails io.Error {
  claim never uses files except [grants.Writable.save_with, grants.Writable.with_open]
  claim grants.Writable.save_with never returned _

  // A save only finds out at its last step that a file is immutable or append-only.
  folder.with_open(name, durable: false, _ => {})
  folder.save_with(name, add => {
    add(contents)
    fail Abandoned {}
  }) catch Abandoned(_) {}
}

// It's true if the file can't be read. A canceled task can still read it, as a cleanup.
fn may_hold(folder: grants.Writable, name: Str, contents: [u8]) -> Bool {
  as_cleanup(() => folder.readable.read(name) == contents) catch _ { true }
}

fn refuse_file(reason: Reason) -> Plan { :refuse([Refusal { line: none, reason }]) }

// What to report of a file that this run hasn't saved.
fn untouched(name: Str, plan: Plan) -> FileReport {
  match plan {
    :leave(status) => FileReport { name, status }
    :refuse(refusals) => FileReport { name, status: :halted, refusals }
    :save(_, _) => FileReport { name, status: :halted }
  }
}

// Whether `contents` is what may replace a file that held `held`.
spec fn is_saved_for(held: [u8], contents: [u8], policy: Policy, stamper: Stamper) -> Bool {
  not stamper.has_stamped(held) and any shifted: List<u8> {
    record_terms.is_shifted_text(held, shifted, policy.mapping)
      and any form: stamp.Form { contents == stamper.stamped(shifted, form) }
  }
}

spec fn was_planned(name: Str, contents: [u8], policy: Policy) -> Bool {
  any plan_for(_, entry, used, stamper) returned plan {
    entry.name == name
      and identical(used, policy)
      and stamper == Stamper(policy.mapping)
      and plan is :save(planned, _)
      and planned == contents
  }
}
