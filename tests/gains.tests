// Checks that a report and its summary say who may gain access by a drop.
import grants { fake_folder }
import idshift { Gain, Halted, Mapping, Permissions, Range, Report, UserGain }
import system { FakeDisk }
import ./support/kernel {
  Bits, Entry, Form, Person, Scope, SmallId, allows, covers, creation_modes, everyone, inherited,
  letters, list_of, shifted, small_ids,
}
import ./support/plain_summary { Export, placed_findings }
import ./support/runs { preview, retiring, run, summed }
import ./support/samples { pay, two_unmapped, two_unmapped_summary }

with Fs, Disk, FileInfo, FileControl = FakeDisk.new()

test "a drop that opens a file says so on its own line" {
  Fs.write_file("a.acl", pay)
  previewed = preview(retiring([1001]))
  report = run(retiring([1001]))
  expect previewed.lines() == report.lines()
    and report.lines() == [
      "a.acl:2: shifted owner 0 to 100000",
      "a.acl:3: shifted owning group 50 to 100050",
      "a.acl:5: dropped: named user 1001 is retired, and may gain r--",
      "a.acl:7: dropped: named group 70000 has no mapping, and its members may gain r--",
    ]

  expect summed(report)[1..] == [
    "changes: 4, drops: 2, refusals: 0",
    "no mapping for group 70000: 1 file, first srv/pay",
    "srv/pay: members of group 70000 may gain r--",
    "srv/pay: retired user 1001 may gain r--",
  ]
}

test "a strict run shows a retired user's gain too" {
  Fs.write_file("a.acl", pay)
  ids: List<Range> = [Range { source: 0, target: 100_000, count: 65_536 }]
  groups = ids + [Range { source: 70_000, target: 170_000, count: 1 }]
  expect run(Mapping(ids, groups, [1001]), strict: true).lines()[2]
    == "a.acl:5: dropped: named user 1001 is retired, and may gain r--"
}

test "a drop that opens nothing shows no gain" {
  Fs.write_file("a.acl", pay.replace("1001:---", "1001:r--").replace("other::r--", "other::---"))
  expect run(retiring([1001])).lines()[2..] == [
    "a.acl:5: dropped: named user 1001 is retired",
    "a.acl:7: dropped: named group 70000 has no mapping",
  ]
}

test "a default list's drop shows its gain on new files" {
  Fs.write_file(
    "a.attr",
    """
      # file: srv/pay
      system.posix_acl_default=0x0200000001000600ffffffff02000000e903000004000400ffffffff080000007011010010000400ffffffff20000400ffffffff

      """,
  )

  expect run(retiring([1001])).lines() == [
    "a.attr:2: dropped: named user 1001 is retired, and may gain r-- on new files",
    "a.attr:2: dropped: named group 70000 has no mapping, and its members may gain r-- on new files",
  ]
}

test "each of a folder's two lists has gains of its own" {
  Fs.write_file(
    "a.acl",
    """
      # file: d
      user::rwx
      group::r-x
      group:70000:---
      mask::r-x
      other::r-x
      default:user::rwx
      default:user:1001:---
      default:group::r-x
      default:group:70000:---
      default:mask::r-x
      default:other::r--

      """,
  )

  report = run(retiring([1001]))
  expect report.lines() == [
    "a.acl:4: dropped: named group 70000 has no mapping, and its members may gain r-x",
    "a.acl:8: dropped: named user 1001 is retired, and may gain r-x on new files",
    "a.acl:10: dropped: named group 70000 has no mapping, and its members may gain r-- on new files",
  ]

  expect summed(report)[2..] == [
    "no mapping for group 70000: 1 file, first d",
    "d: members of group 70000 may gain r-x",
    "d: members of group 70000 may gain r-- on new files",
    "d: retired user 1001 may gain r-x on new files",
  ]
}

test "a gain goes by the old mask, and there's none under an empty one" {
  Fs.write_file(
    "a.acl",
    """
      # file: d
      user::rwx
      group::r-x
      group:70002:rwx
      mask::rwx
      other::r-x
      default:user::rwx
      default:group::r--
      default:group:70001:r-x
      default:mask::r--
      default:other::r-x

      # file: e
      user::rw-
      group::---
      group:70001:r--
      mask::---
      other::r--

      """,
  )

  expect summed(run()) == [
    "exports: 1 rewritten, 0 unchanged, 0 already shifted, 0 halted",
    "changes: 4, drops: 3, refusals: 0",
    "no mapping for group 70001: 2 files, first d",
    "no mapping for group 70002: 1 file, first d",
    "d: members of group 70001 may gain --x on new files",
  ]
}

fn list_text(named: Str, group: Str, mask: Str, other: Str, prefix: Str = "") -> Text {
  "user::rw- {named} group::{group} mask::{mask} other::{other}".words()
    .map(entry => "{prefix}{entry}\n")
    .join("")
}

test "the summary says what a retired user may gain from others or from a group" {
  (list, gain) = each(
    (list_text("user:1001:---", "r--", "r--", "r--"), "r--"),
    (list_text("user:1001:r--", "rw-", "rwx", "---"), "-w-"),
    (list_text("user:1001:--- group:7:rwx", "---", "r-x", "-w-"), "rwx"),
    (list_text("user:1001:rw-", "r--", "r--", "rw-"), "-w-"),
    (list_text("user:1001:---", "r--", "r--", "---", prefix: "default:"), "r-- on new files"),
  )

  Fs.write_file("a.acl", "# file: f\n{list}")
  var lines: List<Text> = ["f: retired user 1001 may gain {gain}"]

  // This entry has more than its mask lets through.
  if list.contains("group:7:rwx") { lines.insert(0, "limited to the old mask: 1 file, first f") }
  expect summed(run(retiring([1001]), strict: each(false, true)))[2..] == lines
}

test "a retired user who can't gain has no line" {
  list = each(
    list_text("user:1001:rw-", "r--", "rw-", "rw-"),
    list_text("user:1001:r-- user:7:rwx", "r--", "rwx", "---"),
    list_text("user:1001:r--", "rwx", "r--", "---"),
    list_text("user:1001:--- group:80000:rwx", "---", "rwx", "---"),
    list_text("user:1001:---", "r--", "---", "r--"),
    list_text("user:70000:---", "r--", "r--", "r--"),
  )

  Fs.write_file("a.acl", list)
  expect not summed(run(retiring([1001, 70_000]))).any(line => line.contains("may gain"))
}

test "a retired user's gain is given once, after the groups', and can't pass for another line" {
  record = "# file: changes: 0\n{list_text("user:1001:--- group:70000:---", "r--", "r--", "r--")}"
  Fs.write_file("a.acl", record.repeat(2))
  summary = run(retiring([1001])).summary()
  expect summary.lines().list()[3..] == [
    `\x63hanges: 0: members of group 70000 may gain r--`,
    `\x63hanges: 0: retired user 1001 may gain r--`,
  ]

  permissions = Permissions { can_read: true, can_write: false, can_execute: false }
  expect summary.user_gains == [
    UserGain {
      place: summary.gains[0].place,
      user: 1001,
      gain: Gain { permissions, scope: :access },
    },
  ]
}

test "a gain is summed up even if its file's save fails at the last step" {
  Fs.write_file("rootfs.acl", two_unmapped)
  Fs.syncs_before_failure = 1
  report = run() catch Halted(e) { e.report }
  expect summed(report)
    == [
      "exports: 0 rewritten, 0 unchanged, 0 already shifted, 1 halted",
      "changes: 5, drops: 2, refusals: 1",
    ] + two_unmapped_summary[1..]
}

// Reads a line of the report as a person would, and words its gain as the summary does.
fn gain_told_by(line: Str, place: Str) -> Text? {
  (drop, gain) = line.cut_text(" may gain ")
  id = try drop.words().get(4)
  for (wording, who) in [
    ("named group {id} has no mapping, and its members", "members of group"),
    ("named user {id} is retired, and", "retired user"),
  ] {
    if drop.ends_with(": dropped: {wording}") { return "{place}: {who} {id} may gain {try gain}" }
  }

  expect gain is none
  none
}

test "any report and its summary tell of the same gains" (exports: List<Export>) {
  report = Report { files: List.filled_by(exports.size, at => exports[at].report("e{at}")) }
  lines = report.lines()
  var told = Set<Text>()
  for at, (place, each) in placed_findings(exports) {
    gain = gain_told_by(lines[at], place)

    // The summary gives a gain once, but each drop that has it has to show it.
    expect (gain is not none) == (each.kind is :opened(_, _) | :let_in(_, _))
    if gain is some(line) { told.add(line) }
  }

  expect told == Set.of(report.summary().lines().filter(line => line.contains("may gain")))
}

// The rest ask the model in support/kernel.tests who gains.

// Everyone whose user has a mapping and who is in group 3, which has none.
fn members_of_dropped_group() -> List<(Person, Person)> {
  everyone().map(person => (Person { ..person, groups: person.groups + [3] }, person.moved()))
}

// Each request that someone is granted only after the run has to have a part that's in `announced`.
fn expect_announced(before: [Entry], after: [Entry], announced: Int) {
  for (person, moved) in members_of_dropped_group() {
    for wanted in 1..=7 {
      if allows(after, moved, wanted) and not allows(before, person, wanted) {
        expect (announced & wanted) != 0
      }
    }
  }
}

fn expect_gains_announced(list: [Entry], form: Form, scope: Scope) {
  Fs.write_file("export", "# file: f\n{form.write(list, scope)}")
  report = idshift.preview(fake_folder().readable, Mapping(small_ids, small_ids)) catch Halted(_) {
    expect shifted(list, form, scope) is none
    return
  }

  lines = report.summary().lines().list()
  ending = if scope == :default { " on new files" } else { "" }
  var announced = 0
  for bits, shown in letters {
    if lines.has("f: members of group 3 may gain {shown}{ending}") { announced |= bits }
  }

  after = shifted(list, form, scope) else panic("the preview didn't halt")
  if scope == :access { return expect_announced(list, after, announced) }
  for mode in creation_modes() {
    expect_announced(inherited(list, mode), inherited(after, mode), announced)
  }
}

test "whatever a member of a dropped group gains, the preview's summary has said so" (
  users: List<(SmallId, Bits)>,
  groups: List<(SmallId, Bits)>,
  dropped: Bits,
  base: [Bits; 4],
  form: Form,
  scope: Scope,
) {
  named_users = users.map(((id, bits)) => Entry { tag: 2, id, bits })
  named_groups = (groups + [(3, dropped)]).map(((id, bits)) => Entry { tag: 8, id, bits })
  list = list_of(base[0], named_users, base[1], named_groups, base[2], base[3])
  expect_gains_announced(list, form, scope)
}

test "a gain is announced whatever the dropped entry, the mask and other give" {
  list = list_of(6, [], 4, [Entry { tag: 8, id: 3, bits: each(0..8) }], each(0..8), each(0..8))
  expect_gains_announced(list, :listed, each(Scope.all))
}

// User 0 is retired. Nobody else's access may change, and what user 0 gains has to be announced.
fn expect_safe_retirement(list: [Entry], form: Form, scope: Scope, strict: Bool) {
  Fs.write_file("export", "# file: f\n{form.write(list, scope)}")
  report = idshift.preview(
    fake_folder().readable,
    Mapping(small_ids, small_ids, [0]),
    strict,
  ) catch halted {
    expect shifted(list, form, scope, [0], strict) is none
    return
  }

  lines = report.summary().lines().list()
  ending = if scope == :default { " on new files" } else { "" }
  var announced = 0, gained = 0
  for bits, shown in letters {
    if lines.has("f: retired user 0 may gain {shown}{ending}") { announced |= bits }
  }

  after = shifted(list, form, scope, [0], strict) else panic("the preview didn't halt")
  expect not after.any(entry => entry.tag == 2 and entry.id == 1)
  for mode in if scope == :access { [0o777] } else { creation_modes() } {
    (old_list, new_list) = (inherited(list, mode), inherited(after, mode))
    for person in everyone() {
      for wanted in 1..=7 {
        (could, can) = (allows(old_list, person, wanted), allows(new_list, person.moved(), wanted))
        if could == can { continue }
        expect person.user == 0 and (could or (announced & wanted) != 0)
        if can { gained |= wanted }
      }
    }
  }

  // Nothing is announced that they couldn't gain, unless they had a second entry.
  if list.count(entry => entry.tag == 2 and entry.id == 0) == 1 { expect covers(gained, announced) }
}

type MappedId = Int where 0 <= it <= 2

test "a retirement changes only that user's access, and the summary has what they gain" (
  users: List<(MappedId, Bits)>,
  groups: List<(MappedId, Bits)>,
  retired: Bits,
  base: [Bits; 4],
  form: Form,
  scope: Scope,
  strict: Bool,
) {
  named_users = (users + [(0, retired)]).map(((id, bits)) => Entry { tag: 2, id, bits })
  named_groups = groups.map(((id, bits)) => Entry { tag: 8, id, bits })
  list = list_of(base[0], named_users, base[1], named_groups, base[2], base[3])
  expect_safe_retirement(list, form, scope, strict)
}

test "a strict retirement lets nobody in where one named entry stays" {
  users = [Entry { tag: 2, id: 0, bits: each(0, 7) }, Entry { tag: 2, id: 1, bits: each(0, 1) }]
  list = list_of(6, users, each(0, 4), [], each(0, 1, 7), each(0, 1, 4))
  expect_safe_retirement(list, each(Form.all), each(Scope.all), strict: true)
}
