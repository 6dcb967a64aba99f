// Rewrites one export's contents, a record at a time. Every byte that needn't change is kept.
import ./findings { Findings, LineChange, Refusal }
import ./lines
import ./mapping { Policy }
import ./record_terms { is_between_records, is_shifted_text, text_of, unread_text }
import ./records { Reader }
import ./shifting

// If there are refusals, `contents` still has IDs of the source host, and mustn't be saved.
pub data Rewrite {
  contents: List<u8> = [],
  changes: List<LineChange> = [],
  refusals: List<Refusal> = [],
}

pub fn rewrite(contents: [u8], policy: Policy) -> Rewrite {
  claim if result.refusals.is_empty() { is_shifted_text(contents, result.contents, policy.mapping) }

  spec var done = contents[..0]
  var reader = Reader { rest: contents }, findings = Findings {}, out = List<u8>()
  while not reader.is_done() {
    decreases reader.rest.size + (if reader.is_done() { 0 } else { 1 })
    invariant if findings.refusals.is_empty() {
      contents == done + unread_text(reader)
        and is_shifted_text(done, out, policy.mapping)
        and (reader.is_done() or lines.is_ended(done))
    }

    record = reader.next_record(edit findings)
    spec (saved, text_read) = (out, text_of(record))
    shifting.add_record(edit findings, edit out, record, policy)
    proof record_terms.shifted_texts_join(done, saved, text_read, out[saved.size..], policy.mapping)
    spec done = done + text_read
  }

  Rewrite { contents: out, changes: findings.changes, refusals: to_report(findings.refusals) }
}

// Puts refusals in order of line. An export with a stamp keeps only those of its stamps, since it
// has the target host's IDs, and its other refusals would point at the wrong cure.
fn to_report(take refusals: List<Refusal>) -> List<Refusal> {
  claim result.is_empty() == (old refusals).is_empty()

  if refusals.any(refusal => refusal.reason == :shifted_before) {
    refusals.retain(refusal => refusal.reason == :shifted_before)
  }

  refusals.sort_by_int(refusal => refusal.line else panic("these are all on a line"))
  refusals
}
