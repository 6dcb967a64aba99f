// Turns generated values into a sound mapping, and into IDs that are in or near its ranges.
import idshift { Id, Range }

const id_count = 0xffff_ffff

pub data Span { source: Id, target: Id, extra: Id }
pub data Spans { first: Span, others: List<Span> }

fn overlap(a: Range, b: Range) -> Bool {
  (a.source < b.source + b.count and b.source < a.source + a.count)
    or (a.target < b.target + b.count and b.target < a.target + a.count)
}

// Each span ends by the last ID, and one that overlaps an earlier one is left out.
pub fn Spans.ranges(self) -> List<Range> {
  var ranges = List<Range>()
  for span in [@first] + @others {
    count = min(1 + span.extra, id_count - max(span.source, span.target))
    range = Range { source: span.source, target: span.target, count }
    if not ranges.any(earlier => overlap(earlier, range)) { ranges.push(range) }
  }

  ranges
}

// An ID that has a mapping, counted from either end of one of the ranges.
pub data Mapped { range: Size, offset: Id, is_from_end: Bool }

pub fn Mapped.id(self, ranges: [Range]) -> Int {
  range = ranges[@range % ranges.size]
  offset = @offset % range.count
  range.source + if @is_from_end { range.count - 1 - offset } else { offset }
}

// An ID that may have none.
pub type Someone = mapped(Mapped) | just_below(Size) | just_above(Size) | anyone(Id)

pub fn Someone.id(self, ranges: [Range]) -> Int {
  match self {
    :mapped(mapped) => mapped.id(ranges)
    :just_below(at) => (ranges[at % ranges.size].source - 1).floor_mod(id_count)
    :just_above(at) => {
      range = ranges[at % ranges.size]
      (range.source + range.count) % id_count
    }
    :anyone(id) => id
  }
}
