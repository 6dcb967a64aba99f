// Shifting isn't safe to repeat, and the IDs alone can't say whether it's been done. So a rewritten
// file begins with a comment that says so, which is saved in the same atomic step as its records.
import codec
import sha256
import ./id_map { IdMap }
import ./mapping { Mapping }

// What the comment says after its #.
pub const label = "shifted by idshift"

// Makes and recognizes the stamps of one mapping.
pub type Stamper { mapping_digest: [u8; 32] }

pub fn Stamper.new(mapping: Mapping) -> Stamper {
  // Stamps outlive a run, so a change to this text would strand any folder that's partly done.
  text = "users {listed(mapping.users)} groups {listed(mapping.groups)}"
  Stamper { mapping_digest: sha256.sha256(text) }
}

fn listed(map: IdMap) -> Text {
  map.ranges.map(r => "{r.source}:{r.target}:{r.count}").join(",")
}

pub fn Stamper.stamped(self, records: [u8]) -> List<u8> {
  concat([@stamp_for(records), "\n", records])
}

// Whether this is just what a run with this mapping saved.
pub fn Stamper.has_stamped(self, contents: [u8]) -> Bool {
  (first_line, rest) = contents.cut('\n')
  first_line.starts_with("# {label}")
    and rest is some(records)
    and first_line == @stamp_for(records)
}

// The records are hashed too, so that ones which are appended later don't pass as shifted.
fn Stamper.stamp_for(self, records: [u8]) -> Text {
  var hash = sha256.Sha256.new()
  hash.add(@mapping_digest)
  hash.add(records)
  "# {label} {codec.hex(hash.digest()[..16])}"
}
