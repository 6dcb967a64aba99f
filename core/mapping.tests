fn range(source: Int, target: Int, count: Int) -> Range { Range { source, target, count } }

test "a range maps its first and last IDs, and not their neighbors" {
  mapping = Mapping([range(500, 7000, 10), range(0, 100_000, 100)], [range(0, 200_000, 1)])
  expect [0, 99, 100, 499, 500, 509, 510].map(id => mapping.image(:user, id))
    == [100_000, 100_099, none, none, 7000, 7009, none]

  expect mapping.image(:group, 0) == 200_000 and mapping.image(:group, 1) is none
}

test "ranges that share one ID are refused, and ranges that touch aren't" {
  first = range(0, 100, 10)
  expect Mapping([range(9, 200, 5), first], []) fails BadMapping {
    kind: :user,
    problem: :sources_overlap(first, range(9, 200, 5)),
  }

  expect Mapping([], [first, range(50, 109, 5)]) fails BadMapping {
    kind: :group,
    problem: :targets_overlap(first, range(50, 109, 5)),
  }

  expect Mapping([first, first], []) fails BadMapping { .. }
  expect Mapping([first, range(10, 110, 5)], [first]) succeeds
}

test "a source range may overlap a target range" {
  expect Mapping([range(0, 1000, 65_536)], []).image(:user, 1000) == 2000
}

test "a range has to hold at least one ID, and only IDs" {
  bad = each(
    range(0, 0, 0),
    range(-1, 0, 5),
    range(0, -1, 5),
    range(1, 0, 4_294_967_295),
    range(0, 4_294_967_295, 1),
    range(Int.max_value(), 0, Int.max_value()),
    range(0, 0, Int.min_value()),
  )

  expect Mapping([bad], []) fails BadMapping { kind: :user, problem: :invalid(bad) }
  expect Mapping([range(0, 0, 4_294_967_295)], []).image(:user, 4_294_967_294) == 4_294_967_294
}

fn refusal_of(users: [Range], groups: [Range]) -> Text? {
  _ = Mapping(users, groups) catch e { return "{e}" }
  none
}

test "a refusal names both ranges" {
  expect refusal_of([range(0, 100, 10), range(5, 200, 1)], [])
    == "bad user mapping: the sources of 0:100:10 and 5:200:1 overlap"
}

test "the users' ranges are judged before the groups'" {
  groups = [range(0, 0, 0)]
  expect refusal_of([range(0, 100, 10), range(5, 105, 10)], groups)
    == "bad user mapping: the targets of 0:100:10 and 5:105:10 overlap"

  expect refusal_of([range(0, 100, 10)], groups)
    == "bad group mapping: 0:0:0 is empty, or has an ID outside 0 to 4294967294"
}
