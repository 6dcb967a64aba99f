import ./id_map { IdMap, Range, RangeProblem }

pub type IdKind = user | group

// Says what each user ID and each group ID becomes. The two kinds are mapped separately.
pub type Mapping { internal readonly users: IdMap, internal readonly groups: IdMap }

pub data BadMapping { kind: IdKind, problem: RangeProblem }

pub BadMapping is Shown {
  fn text(self) -> Text { "bad {@kind} mapping: {@problem}" }
}

// Fails if a range is empty or goes outside the IDs, or if two of a kind share a source ID or a
// target ID. The ranges may be in any order.
pub fn Mapping.new(users: [Range], groups: [Range]) -> Mapping fails BadMapping {
  claim succeeds == (id_map.is_sound(users) and id_map.is_sound(groups))
  claim if succeeds {
    is_permutation(result.users.ranges, users) and is_permutation(result.groups.ranges, groups)
  }

  Mapping {
    users: IdMap(users) catch problem { fail BadMapping { kind: :user, problem } },
    groups: IdMap(groups) catch problem { fail BadMapping { kind: :group, problem } },
  }
}

// Returns the ID that `id` becomes, or none if it has no mapping.
pub fn Mapping.image(self, kind: IdKind, id: id_map.Id) -> id_map.Id? {
  claim result == if kind == :user { @users.image(id) } else { @groups.image(id) }

  match kind {
    :user => @users.image(id)
    :group => @groups.image(id)
  }
}
