// Shifting isn't safe to repeat, and the IDs alone can't say whether it's been done. So a rewritten
// file begins with a stamp that says so, which is saved in the same atomic step as its records.
import codec
import sha256
import ./attributes
import ./id_map { IdMap }
import ./lines
import ./mapping { Mapping }

const label = "shifted by idshift"

// No real file has this name, since /dev/null isn't a folder.
const impossible_name = "/dev/null/{label}"

// The tool that restores a file has to pass over its stamp, and no one form suits both. setfacl
// skips a comment, but looks up every name. setfattr has no comments, but does nothing for a name
// with no attributes. A digest goes between the opening and the ending.
pub table Form | opening: Str                 | ending: Str {
  comment      | "# {label} "                 | "\n"
  empty_block  | "# file: {impossible_name} " | "\n\n"
}

// Takes the file as it was before the run, since a drop may take away its only attribute.
pub fn form_for(contents: [u8]) -> Form {
  has_attribute = contents.split('\n').any(line => attributes.is_attribute(line.trim()))
  if has_attribute { :empty_block } else { :comment }
}

// Whether a line is the stamp of any mapping, in either form. `comment` is what follows its #.
pub fn is_stamp(comment: [u8]) -> Bool {
  comment.starts_with(label)
    or (comment.strip_prefix("file:") is some(name) and name.trim().starts_with(impossible_name))
}

// Makes and recognizes the stamps of one mapping.
pub type Stamper { mapping_digest: [u8; 32] }

pub fn Stamper.new(mapping: Mapping) -> Stamper {
  // Stamps outlive a run, so a change to this text would strand any folder that's partly done.
  var text = "users {listed(mapping.users)} groups {listed(mapping.groups)}"
  for user in mapping.retired.keys().sorted() { text.add(" retired {user}") }
  Stamper { mapping_digest: sha256.sha256(text) }
}

fn listed(map: IdMap) -> Text {
  map.ranges.map(r => "{r.source}:{r.target}:{r.count}").join(",")
}

pub fn Stamper.stamped(self, records: [u8], form: Form) -> List<u8> {
  claim result == form.opening + @digest_of(records) + form.ending + records

  concat([form.opening, @digest_of(records), form.ending, records])
}

// Whether this is just what a run with this mapping saved. Either form counts, whatever the records
// are, since earlier versions gave every file the comment.
pub fn Stamper.has_stamped(self, contents: [u8]) -> Bool {
  Form.all.any(form => {
    contents.strip_prefix(form.opening) is some(rest)
      and rest.cut_bytes(form.ending) is (digest, some(records))
      and digest == @digest_of(records)
  })
}

// The records are hashed too, so that ones which are appended later don't pass as shifted.
fn Stamper.digest_of(self, records: [u8]) -> Text {
  claim not result.bytes.has('\n')

  var hash = sha256.Sha256.new()
  hash.add(@mapping_digest)
  hash.add(records)
  codec.hex(hash.digest()[..16])
}

// Otherwise a run that was cut off couldn't be finished.
pub proof fn what_is_stamped_is_recognized(stamper: Stamper, records: [u8], form: Form) {
  claim stamper.has_stamped(stamper.stamped(records, form))

  spec digest = stamper.digest_of(records)
  lines.replaces_first(digest, form.ending, records, [])
  spec rest = stamper.stamped(records, form)[form.opening.size..]
  prove rest.cut_bytes(form.ending).0 == digest and rest.cut_bytes(form.ending).1 == some(records)
}
