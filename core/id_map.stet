// Maps one kind of ID, users or groups, from the source host's ranges to the target host's.

// Linux keeps the next number, which is -1 in 32 bits, to mean "no ID".
pub const max_id = 4_294_967_294

pub type Id = Int where 0 <= it <= max_id

// Maps `count` IDs from `source` on to as many from `target` on, like a line of /proc/PID/uid_map.
pub data Range { source: Int, target: Int, count: Int }

Range is Shown {
  fn text(self) -> Text { "{@source}:{@target}:{@count}" }
}

pub type RangeProblem =
  | invalid(Range)
  | sources_overlap(Range, Range)
  | targets_overlap(Range, Range)

RangeProblem is Shown {
  fn text(self) -> Text {
    match self {
      :invalid(range) => "{range} is empty, or has an ID outside 0 to {max_id}"
      :sources_overlap(a, b) => "the sources of {a} and {b} overlap"
      :targets_overlap(a, b) => "the targets of {a} and {b} overlap"
    }
  }
}

// The ranges are sorted by source.
pub type IdMap { pub readonly ranges: List<Range> }
  claim is_sound(@ranges) and sources_ascend(@ranges)

pub fn IdMap.new(ranges: [Range]) -> IdMap fails RangeProblem {
  claim succeeds == is_sound(ranges)
  claim if succeeds { is_permutation(result.ranges, ranges) }

  if ranges.first_where(range => not range.is_valid()) is some(range) { fail :invalid(range) }

  // Once ranges are in order, if any two overlap then two neighbors do.
  by_target = ranges.sorted_by(range => range.target)
  for i in 1..by_target.size {
    invariant targets_ascend(by_target[..min(i, by_target.size)])

    (low, high) = (by_target[i - 1], by_target[i])
    if high.target - low.target < low.count { fail :targets_overlap(low, high) }
  }

  by_source = ranges.sorted_by(range => range.source)
  proof reordering_keeps_soundness(by_source, ranges)
  for i in 1..by_source.size {
    invariant sources_ascend(by_source[..min(i, by_source.size)])

    (low, high) = (by_source[i - 1], by_source[i])
    if high.source - low.source < low.count { fail :sources_overlap(low, high) }
  }

  IdMap { ranges: by_source }
}

fn Range.is_valid(self) -> Bool {
  1 <= @count <= max_id + 1
    and 0 <= @source <= max_id + 1 - @count
    and 0 <= @target <= max_id + 1 - @count
}

// Returns the ID that `id` becomes, or none if no source range has it.
pub fn IdMap.image(self, id: Id) -> Id? {
  claim (result is not none) == any range in @ranges { has_source(range, id) }
  claim every range in @ranges {
    if has_source(range, id) {
      result is some(image) and image == range.target + id - range.source
    }
  }

  after = @ranges.partition_point(range => range.source <= id)
  if after == 0 { return none }
  range = @ranges[after - 1]
  offset = id - range.source
  if offset < range.count { range.target + offset } else { none }
}

pub proof fn images_lie_in_a_target_range(map: IdMap, id: Id) {
  claim if map.image(id) is some(image) {
    any range in map.ranges { has_target(range, image) }
  }
}

// Otherwise one person would get another's files.
pub proof fn no_two_ids_share_an_image(map: IdMap, a: Id, b: Id) {
  claim if map.image(a) is not none and map.image(a) == map.image(b) { a == b }
}

proof fn reordering_keeps_soundness(a: [Range], b: [Range]) {
  require is_permutation(a, b)

  claim a.all(range => holds_only_ids(range)) == b.all(range => holds_only_ids(range))
  claim sources_are_apart(a) == sources_are_apart(b)
  claim targets_are_apart(a) == targets_are_apart(b)
}

pub spec fn is_sound(ranges: [Range]) -> Bool {
  ranges.all(range => holds_only_ids(range))
    and sources_are_apart(ranges)
    and targets_are_apart(ranges)
}

spec fn holds_only_ids(range: Range) -> Bool {
  range.count > 0
    and min(range.source, range.target) >= 0
    and max(range.source, range.target) + range.count < 1 << 32
}

spec fn has_source(range: Range, id: Int) -> Bool { 0 <= id - range.source < range.count }
spec fn has_target(range: Range, id: Int) -> Bool { 0 <= id - range.target < range.count }

spec fn share_a_source(a: Range, b: Range) -> Bool {
  has_source(a, b.source) or has_source(b, a.source)
}

spec fn share_a_target(a: Range, b: Range) -> Bool {
  has_target(a, b.target) or has_target(b, a.target)
}

spec fn sources_are_apart(ranges: [Range]) -> Bool {
  every i in 0..ranges.size {
    every j in 0..i { not share_a_source(ranges[j], ranges[i]) }
  }
}

spec fn targets_are_apart(ranges: [Range]) -> Bool {
  every i in 0..ranges.size {
    every j in 0..i { not share_a_target(ranges[j], ranges[i]) }
  }
}

spec fn sources_ascend(ranges: [Range]) -> Bool {
  every i in 0..ranges.size {
    every j in 0..i { ranges[j].source + ranges[j].count <= ranges[i].source }
  }
}

spec fn targets_ascend(ranges: [Range]) -> Bool {
  every i in 0..ranges.size {
    every j in 0..i { ranges[j].target + ranges[j].count <= ranges[i].target }
  }
}
