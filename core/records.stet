// Splits an export into records, each of which has the lines about one file of the tree.
import ./findings { Findings }
import ./lines
import ./paths
import ./record_terms { are_lines_as_read, is_between_records, is_one_record, text_of, unread_text }
import ./syntax { Line }

// `text` includes the line's ending, so a line is dropped by clearing it.
pub data RecordLine { number: Int, text: List<u8>, parsed: Line }

// Most records have no more lines than this, so their lists needn't grow.
const usual_record_size = 8

// A record ends where another starts, so that line is read early, and waits in `opening`.
pub data Reader { rest: [u8], lines_read: Int = 0, opening: RecordLine? = none }

pub fn Reader.is_done(self) -> Bool { @opening is none and @rest.is_empty() }

// Reads one record, and gives `findings` its path. It refuses any stray line on the way, and a
// record that the export's end has cut short. The first record is empty if the export begins with a
// blank or `# file:` line.
pub fn Reader.next_record(edit self, edit findings: Findings) -> List<RecordLine> {
  proved require is_between_records(self)
  claim @is_done() or @rest.size < old @rest.size
  claim is_between_records(self)
  claim are_lines_as_read(result) and is_one_record(result)
  claim findings.refusals.size >= old findings.refusals.size
  claim if findings.refusals.size == old findings.refusals.size {
    unread_text(old self) == text_of(result) + unread_text(self)
      and (@is_done() or lines.is_ended(text_of(result)))
  }

  var record = List<RecordLine>()
  record.reserve(usual_record_size)
  if @opening.take() is some(line) {
    findings.path = paths.of_record(line.text)
    record.push(line)
  }

  while not @rest.is_empty() {
    decreases @rest.size
    invariant are_lines_as_read(record)
      and (@rest.is_empty() or every line in record { lines.is_ended(line.text) })

    // Only a stray line is left out of the record, and that's refused.
    invariant if findings.refusals.size == old findings.refusals.size {
      unread_text(old self) == text_of(record) + @rest
    }

    text = @rest[..min(@rest.find_or_end('\n') + 1, @rest.size)]
    @rest = @rest[text.size..]
    @lines_read += 1
    parsed = syntax.parse_line(text)
    if parsed is :refused(flaw) and flaw.is_stray() {
      findings.refuse(@lines_read, flaw.reason())
    } else if parsed.starts_record() {
      @opening = RecordLine { number: @lines_read, text, parsed }
      return record
    } else {
      record.push(RecordLine { number: @lines_read, text, parsed })
    }
  }

  if is_only_heading(record) { findings.refuse(record[0].number, :cut_short) }
  record
}

// Whether a record names a file and its owner or group, and has no entry or attribute. An owner's
// ID that has lost its last digits is still an ID, but someone else's.
fn is_only_heading(record: [RecordLine]) -> Bool {
  record.first()?.parsed is some(:file_name)
    and record.all(line => line.parsed.is_heading())
    and record.any(line => line.parsed.is_ownership())
}
