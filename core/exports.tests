import ./helpers { change_lines, lenient, path_of, strictly }

const shared_folder = """
  # file: srv/shared
  # owner: 0
  # group: 50
  # flags: -s-
  user::rwx
  user:1000:rwx\t#effective:r-x
  group::r--
  group:5000:r--
  mask::r-x
  other::---
  default:user::rwx
  default:group::r--
  default:group:7:r--
  default:mask::rwx
  default:other::---

  """

test "a record's IDs are shifted, and only the list that loses an entry gets a new mask" {
  out = lenient(shared_folder)
  expect out.refusals == []
  expect out.contents.utf8() == """
    # file: srv/shared
    # owner: 100000
    # group: 200050
    # flags: -s-
    user::rwx
    user:101000:r-x\t#effective:r-x
    group::r--
    mask::r-x
    other::---
    default:user::rwx
    default:group::r--
    default:group:200007:r--
    default:mask::rwx
    default:other::---

    """

  expect change_lines(out) == [
    "2: shifted owner 0 to 100000",
    "3: shifted owning group 50 to 200050",
    "6: shifted named user 1000 to 101000",
    "6: limited rwx to r-x, as the old mask did",
    "8: dropped: named group 5000 has no mapping",
    "13: shifted named group 7 to 200007",
  ]
}

test "an empty export has nothing to report" { expect lenient("") == Rewrite {} }

test "a strict run refuses an entry that it would have dropped" {
  expect strictly(shared_folder).refusals
    == [Refusal { line: 8, reason: :unmapped(:named_group, 5000), path: path_of("srv/shared") }]
}

test "each record has its own lists, whichever way it's set apart" {
  gap = each("\n", "# file: b\n")
  second = "user::rw-\ngroup::r--\nmask::rwx\nother::---\n"
  out = lenient("user::rw-\nuser:2000:rwx\ngroup::r--\nmask::rwx\nother::---\n{gap}{second}")
  expect out.contents.utf8() == "user::rw-\ngroup::r--\nmask::r--\nother::---\n{gap}{second}"
  expect change_lines(out)
    == ["2: dropped: named user 2000 has no mapping", "4: recomputed the mask from rwx to r--"]
}

test "an owner or an owning group with no mapping is never dropped" {
  expect lenient("# owner: 2000\n# group: 1000\n").refusals == [
    Refusal { line: 1, reason: :unmapped(:owner, 2000) },
    Refusal { line: 2, reason: :unmapped(:owning_group, 1000) },
  ]
}

test "every bad line is reported, and so is a list that was cut off" {
  expect lenient("# owner: root\nuser::rw-\ngroup::r--\noth").refusals == [
    Refusal { line: 1, reason: :not_an_id },
    Refusal { line: 2, reason: :incomplete_list },
    Refusal { line: 4, reason: :unknown_line },
  ]
}

test "the spaces and the comment around what's changed are kept" {
  (left, right) = (each("", " ", "\t "), each("\n", "  \n", " \t\r\n"))
  (before, after) = each(
    ("#  owner:  7", "#  owner:  100007"),
    ("user:7:r-- # user:7:r--", "user:100007:r-- # user:7:r--"),
    (
      "security.capability = 0sAQAAAgAgAAAAAAAAAAAAAAAAAAA=",
      "security.capability = 0sAQAAAwAgAAAAAAAAAAAAAAAAAACghgEA",
    ),
  )

  list = "user::rw-\ngroup::r--\nmask::r--\nother::---\n"
  out = lenient("{list}{left}{before}{right}")
  expect out.refusals == [] and out.contents.utf8() == "{list}{left}{after}{right}"
}
