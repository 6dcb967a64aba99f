import ./helpers { from_hex, sample_mapping }
import ./id_map { Range }

fn shifted(hex: Str) -> Outcome { shift(from_hex(hex), sample_mapping()) }

// Both values were read from a real file, after `setcap cap_net_raw,cap_bpf+ep` without and with
// `-n 100000`.
test "revision 2 is upgraded to what setcap writes" {
  value = from_hex("01000003 00200000 00000000 80000000 00000000 a0860100")
  expect shifted("01000002 00200000 00000000 80000000 00000000")
    == :shifted(Shifted { value, is_upgraded: true, old_root: 0, new_root: 100_000 })
}

test "revision 1 gains no high capabilities" {
  value = from_hex("00000003 ffffffff 01020304 00000000 00000000 a0860100")
  expect shifted("00000001 ffffffff 01020304")
    == :shifted(Shifted { value, is_upgraded: true, old_root: 0, new_root: 100_000 })
}

test "revision 3 has its own root shifted" {
  value = from_hex("00000003 01020304 05060708 090a0b0c 0d0e0f10 a7860100")
  expect shifted("00000003 01020304 05060708 090a0b0c 0d0e0f10 07000000")
    == :shifted(Shifted { value, is_upgraded: false, old_root: 7, new_root: 100_007 })

  expect shifted("00000003 01020304 05060708 090a0b0c 0d0e0f10 d0070000") == :unmapped(2000)
}

test "an upgrade needs user 0, and group 0 won't do" {
  mapping =
    Mapping([Range { source: 1, target: 1, count: 9 }], [Range { source: 0, target: 0, count: 9 }])
  expect shift(from_hex("00000001 ffffffff 01020304"), mapping) == :unmapped(0)
}

test "a value with the wrong size, revision, flags or root is malformed" {
  hex = each(
    "",
    "01000002 00200000 00000000",
    "01000003 00200000 00000000 00000000 00000000",
    "01000004 00200000 00000000 00000000 00000000 00000000",
    "03000002 00200000 00000000 00000000 00000000",
    "01000003 00200000 00000000 00000000 00000000 ffffffff",
  )

  expect shifted(hex) == :malformed
}
