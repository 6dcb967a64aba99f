// Shifts the IDs in exported access lists and file capabilities from one host's ranges to
// another's.

pub module

must be proved
must only panic explicitly

import grants
import ./core/acl
import ./core/findings
import ./core/folder as folders
import ./core/id_map
import ./core/mapping as mappings
import ./core/paths
import ./core/report
import ./core/summary

pub type Id = id_map.Id
pub type Range = id_map.Range
pub type RangeProblem = id_map.RangeProblem
pub type IdKind = mappings.IdKind
pub type Mapping = mappings.Mapping
pub type BadMapping = mappings.BadMapping

pub type Report = report.Report
pub type FileReport = report.FileReport
pub type Status = report.Status
pub type Halted = report.Halted
pub type FilePath = paths.FilePath
pub type LineChange = findings.LineChange
pub type Change = findings.Change
pub type Refusal = findings.Refusal
pub type Reason = findings.Reason
pub type Role = findings.Role
pub type Permissions = acl.Permissions
pub type Gain = acl.Gain
pub type Scope = acl.Scope

pub type Summary = summary.Summary
pub type SummaryLines = summary.SummaryLines
pub type UnmappedId = summary.UnmappedId
pub type LimitedFiles = summary.LimitedFiles
pub type GroupGain = summary.GroupGain
pub type UserGain = summary.UserGain
pub type Place = summary.Place

// Rewrites every file in `folder` and below it. Each has to hold what `getfacl -n` or `getfattr -d`
// prints.
//
// An access-list entry or a capability whose ID has no mapping is dropped, or with `strict` it's
// refused. The named entries of the mapping's retired users are dropped either way.
//
// If anything is refused, the call fails and no file has changed, unless it was a save that failed.
// The failure's report then has the changes that were made.
//
// A rewritten file begins with a stamp, by which a later call with the same mapping knows to leave
// it alone. So after any failure or crash, it's safe to call this again. The tool that restores the
// file passes over the stamp.
pub fn shift(folder: grants.Writable, mapping: Mapping, strict: Bool = false) -> Report fails Halted
    uses files {
  folders.shift(folder, mappings.Policy { mapping, is_strict: strict })
}

// Returns the report that `shift` would, or fails as it would, and only reads the folder. An export
// that would be rewritten has the status `to_rewrite`.
//
// What only writing can show is left to `shift`, such as a locked export, or one that would outgrow
// the size cap.
pub fn preview(folder: grants.Readable, mapping: Mapping, strict: Bool = false) -> Report
    fails Halted uses files.read {
  folders.preview(folder, mappings.Policy { mapping, is_strict: strict })
}
