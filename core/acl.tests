import ./helpers { sample_mapping }

fn entry(tag: Tag, letters: Str) -> Entry {
  Entry {
    tag,
    permissions: Permissions {
      can_read: letters.has('r'),
      can_write: letters.has('w'),
      can_execute: letters.has('x'),
    },
  }
}

fn list_of(named: [Entry], group: Str, mask: Str, other: Str = "---") -> List<Entry> {
  [entry(:owner, "rwx")]
    + named
    + [entry(:owning_group, group), entry(:mask, mask), entry(:other, other)]
}

fn remaining(entries: [Entry]) -> List<Entry> {
  shift(entries, sample_mapping()).filter_map(kept => kept)
}

test "users and groups go by their own ranges, and the mask stays if nothing drops" {
  before = list_of([entry(:named(:user, 7), "rwx"), entry(:named(:group, 7), "r--")], "r--", "r--")
  expect remaining(before) == list_of(
    [entry(:named(:user, 100_007), "rwx"), entry(:named(:group, 200_007), "r--")],
    "r--",
    "r--",
  )
}

test "after a drop the mask is the union of the named entries and the owning group" {
  named = [entry(:named(:user, 7), "r--"), entry(:named(:group, 1000), "rwx")]
  expect remaining(list_of(named, "--x", "rwx", other: "-w-"))
    == list_of([entry(:named(:user, 100_007), "r--")], "--x", "r-x", other: "-w-")
}

test "the mask stays when the last named entry drops" {
  expect remaining(list_of([entry(:named(:user, 2000), "rwx")], "r--", "rwx"))
    == list_of([], "r--", "r--")
}

test "a drop doesn't bring back what the old mask held back" {
  named = [entry(:named(:user, 7), "rwx"), entry(:named(:user, 2000), "r--")]
  expect remaining(list_of(named, "rw-", "r--"))
    == list_of([entry(:named(:user, 100_007), "r--")], "r--", "r--")
}

test "a complete list has each base entry once, and a mask if it names anyone" {
  full = list_of([entry(:named(:user, 7), "r--")], "r--", "r--")
  expect is_complete(full)
  expect is_complete(full.filter(entry => entry.tag is :owner | :owning_group | :other))

  tag = each(Tag.owner, :owning_group, :mask, :other)
  expect not is_complete(full.filter(entry => entry.tag != tag))
  expect not is_complete(full + [entry(tag, "r--")])
}

test "an empty mask lets a named user pass as others, if others have any access" {
  denied = [entry(:named(:user, 7), "---")]
  expect lets_named_pass_as_others(list_of(denied, "---", "---", other: "r--"), full_access)
  expect not lets_named_pass_as_others(list_of(denied, "r--", "r--", other: "r--"), full_access)
  expect not lets_named_pass_as_others(list_of(denied, "---", "---"), full_access)
  expect not lets_named_pass_as_others(list_of([], "---", "---", other: "r--"), full_access)
}
