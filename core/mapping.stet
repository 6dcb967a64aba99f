import ./id_map { Id, IdMap, Range, RangeProblem }

pub type IdKind = user | group

// Says what each user ID and each group ID becomes, and which users are retired. The two kinds are
// mapped separately.
pub type Mapping {
  internal readonly users: IdMap,
  internal readonly groups: IdMap,
  internal readonly retired: Set<Id>,
}

pub data BadMapping { kind: IdKind, problem: RangeProblem }

pub BadMapping is Shown {
  fn text(self) -> Text { "bad {@kind} mapping: {@problem}" }
}

// Fails if a range is empty or goes outside the IDs, or if two of a kind share a source ID or a
// target ID. The ranges may be in any order.
//
// `retired` has the source IDs of users whose named entries are to be dropped from every list. They
// needn't be in a range, and their order and any repeats don't matter.
pub fn Mapping.new(users: [Range], groups: [Range], retired: [Id] = []) -> Mapping
    fails BadMapping {
  claim succeeds == (id_map.is_sound(users) and id_map.is_sound(groups))
  claim if succeeds {
    is_permutation(result.users.ranges, users) and is_permutation(result.groups.ranges, groups)
  }

  claim if succeeds {
    every user: Id { result.retired.has(user) == retired.has(user) }
  }

  Mapping {
    users: IdMap(users) catch problem { fail BadMapping { kind: :user, problem } },
    groups: IdMap(groups) catch problem { fail BadMapping { kind: :group, problem } },
    retired: Set.of(retired),
  }
}

// Returns the ID that `id` becomes, or none if it has no mapping. A retired user keeps theirs, for
// the files that they own.
pub fn Mapping.image(self, kind: IdKind, id: Id) -> Id? {
  claim result == if kind == :user { @users.image(id) } else { @groups.image(id) }

  match kind {
    :user => @users.image(id)
    :group => @groups.image(id)
  }
}

// Whether a list's entries that name this ID are to be dropped, even if it has a mapping.
pub fn Mapping.is_retired(self, kind: IdKind, id: Id) -> Bool { kind == :user and @retired.has(id) }

// How a run treats IDs. A strict one refuses an entry or a capability that has no mapping, where a
// lenient one drops it.
pub data Policy { mapping: read Mapping, is_strict: Bool }
