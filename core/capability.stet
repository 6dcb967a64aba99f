// Shifts the value of a security.capability attribute. Its layout, in little-endian words, is:
//
//     0   the revision in the top byte, and the effective bit in the lowest bit
//     4   permitted capabilities 0 to 31       8   inheritable capabilities 0 to 31
//     12  permitted capabilities 32 to 63      16  inheritable capabilities 32 to 63
//     20  the user ID of the namespace's root
//
// Revision 1 ends at byte 12, and revision 2 at byte 20.
import ./id_map { Id }
import ./mapping { Mapping }

pub data Shifted { value: List<u8>, is_upgraded: Bool, old_root: Id, new_root: Id }

pub type Outcome = shifted(Shifted) | unmapped(Id) | malformed

// The result is always of revision 3.
pub fn shift(value: [u8], mapping: Mapping) -> Outcome {
  claim (result is :malformed) == not is_well_formed(value)
  claim (result is :unmapped(_)) == has_unmapped_root(value, mapping)
  claim if result is :shifted(new) { is_shifted(value, new.value, mapping) }

  old_root = read_root(value) else return :malformed
  new_root = mapping.image(:user, old_root) else return :unmapped(old_root)

  var shifted: List<u8> = [value[0], 0, 0, 3]
  shifted.extend(value[4..min(value.size, 20)])
  shifted.grow_to(20, 0)
  shifted.put_le32(u32(new_root))
  :shifted(Shifted { value: shifted, is_upgraded: value.size < 24, old_root, new_root })
}

// Returns none if the value is malformed. That includes one with an unknown flag, which Linux would
// refuse to restore.
fn read_root(value: [u8]) -> Id? {
  [0 | 1, 0, 0, revision, ..] = value else return none
  match (revision, value.size) {
    (1, 12) | (2, 20) => 0
    (3, 24) => Id.of(try value.le32(20))
    else => none
  }
}

// The claims above are written in these terms, which share no code with `shift`.

pub spec fn is_shifted(before: [u8], after: [u8], mapping: Mapping) -> Bool {
  is_well_formed(before)
    and is_well_formed(after)
    and after[3] == 3
    and is_effective(after) == is_effective(before)
    and permitted(after) == permitted(before)
    and inheritable(after) == inheritable(before)
    and mapping.image(:user, Id(root(before))) is some(image)
    and root(after) == image
}

pub spec fn has_unmapped_root(value: [u8], mapping: Mapping) -> Bool {
  is_well_formed(value) and mapping.image(:user, Id(root(value))) is none
}

// A word that an older revision lacks is 0, so it has no high capabilities, and its root is user 0.
spec fn word(value: [u8], at: Size) -> Int { Int(value.le32(at) else 0) }

spec fn is_effective(value: [u8]) -> Bool { word(value, 0) % 2 == 1 }
spec fn permitted(value: [u8]) -> (Int, Int) { (word(value, 4), word(value, 12)) }
spec fn inheritable(value: [u8]) -> (Int, Int) { (word(value, 8), word(value, 16)) }
spec fn root(value: [u8]) -> Int { word(value, 20) }

spec fn is_well_formed(value: [u8]) -> Bool {
  revision = word(value, 0) - word(value, 0) % 2
  (revision == 0x0100_0000 and value.size == 12)
    or (revision == 0x0200_0000 and value.size == 20)
    or (revision == 0x0300_0000 and value.size == 24 and root(value) != 0xffff_ffff)
}
