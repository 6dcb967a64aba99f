import codec
import ./exports { Rewrite }
import ./id_map { Range }
import ./mapping { Mapping, Policy }
import ./paths { FilePath }

// Maps users 0 to 1999 up by 100,000, and groups 0 to 999 up by 200,000.
pub fn sample_mapping() -> Mapping {
  Mapping(
    [Range { source: 0, target: 100_000, count: 2000 }],
    [Range { source: 0, target: 200_000, count: 1000 }],
  )
}

pub fn from_hex(hex: Str) -> List<u8> { codec.from_hex(hex.replace(" ", "")) else panic("bad hex") }

pub fn path_of(text: [u8]) -> FilePath { Frozen.of(copy text) }

// Rewrites one export's contents, with no folder and no stamp.
pub fn lenient(text: [u8]) -> Rewrite {
  exports.rewrite(text, Policy { mapping: sample_mapping(), is_strict: false })
}

pub fn strictly(text: [u8]) -> Rewrite {
  exports.rewrite(text, Policy { mapping: sample_mapping(), is_strict: true })
}

pub fn change_lines(rewrite: Rewrite) -> List<Text> {
  rewrite.changes.map(each => "{each.line}: {each.change}")
}
