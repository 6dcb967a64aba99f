// What a report can say about a file, or one line of it.
import system
import ./acl { Gain, Permissions }
import ./id_map { Id }
import ./mapping { IdKind, Policy }
import ./paths { FilePath }

// What an ID stood for in its record.
pub table Role    | description: Str  | kind: IdKind {
  owner           | "owner"           | :user
  owning_group    | "owning group"    | :group
  named_user      | "named user"      | :user
  named_group     | "named group"     | :group
  capability_root | "capability root" | :user
}

// Where a case has two values, they're the old one and the new one. `upgraded` has the root ID
// that an old-style capability was given. `dropped` is for an ID that has no mapping, and `retired`
// is the drop of a retired user's named entry.
pub type Change =
  | shifted(Role, Id, Id)
  | dropped(Role, Id)
  | retired(Id)
  | upgraded(Id)
  | mask_recomputed(Permissions, Permissions)
  | limited_to_old_mask(Permissions, Permissions)
  | left_out_xfs_copy

pub Change is Shown {
  fn text(self) -> Text {
    match self {
      :shifted(role, from, to) => "shifted {role.description} {from} to {to}"
      :dropped(role, id) => "dropped: {role.description} {id} has no mapping"
      :retired(user) => "dropped: named user {user} is retired"
      :upgraded(root) => "upgraded the capability, with root {root}"
      :mask_recomputed(from, to) => "recomputed the mask from {from} to {to}"
      :limited_to_old_mask(from, to) => "limited {from} to {to}, as the old mask did"
      :left_out_xfs_copy => "left out XFS's copy of the list"
    }
  }
}

pub type Reason =
  | unmapped(Role, Id)
  | not_an_id
  | unknown_line
  | bad_value
  | unsupported_attribute
  | incomplete_list
  | cut_short
  | drop_would_grant_access
  | shifted_before
  | not_a_file
  | disk(system.FsError)

pub Reason is Shown {
  fn text(self) -> Text {
    match self {
      :unmapped(role, id) => "{role.description} {id} has no mapping"
      :not_an_id => "expected a numeric ID, as getfacl -n writes"
      :unknown_line => "this isn't a line of an exported record"
      :bad_value => "the value is malformed, or isn't in hex or base64"
      :unsupported_attribute => "this attribute may hold IDs, in a form that can't be shifted"
      :incomplete_list => "the list lacks or repeats its user::, group::, mask:: or other:: entry"
      :cut_short => "the export ends before this record's list"
      :drop_would_grant_access =>
        "a drop would empty the mask, and Linux would then ignore the list"
      :shifted_before =>
        "it was shifted by another mapping, or has been edited since it was shifted"
      :not_a_file => "this is a link or a special file"
      :disk(:too_large) => "it's over the size cap, or would be once it's shifted"
      :disk(reason) => "it couldn't be read or saved ({reason.name})"
    }
  }
}

// Lines count from 1, in the file as it was before the run. There's no path if the line's record
// has no `# file:` line. Only the drop of a named group or a retired user can have a gain.
pub data LineChange { line: Int, change: Change, path: FilePath? = none, gain: Gain? = none }

// There's no line or path if the whole file was refused.
pub data Refusal { line: Int?, reason: Reason, path: FilePath? = none }

// What has been found so far in one export. Each finding gets `path`, which is that of the record
// that's being read.
pub data Findings {
  changes: List<LineChange> = [],
  refusals: List<Refusal> = [],
  path: FilePath? = none,
}

pub fn Findings.note(edit self, line: Int, change: Change, gain: Gain? = none) {
  @changes.push(LineChange { line, change, path: @path, gain })
}

pub fn Findings.refuse(edit self, line: Int, reason: Reason) {
  @refusals.push(Refusal { line, reason, path: @path })
}

pub fn Findings.note_unmapped(
  edit self,
  line: Int,
  role: Role,
  id: Id,
  policy: Policy,
  gain: Gain? = none,
) {
  if policy.is_strict {
    @refuse(line, :unmapped(role, id))
  } else {
    @note(line, :dropped(role, id), gain)
  }
}
