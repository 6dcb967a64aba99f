// Checks that a stamp keeps an export from being shifted twice, and when it has one refused.
import idshift { FileReport, Id, Mapping, Range, Refusal }
import system { FakeDisk }
import ./support/drawn { Spans }
import ./support/plain { Ranges }
import ./support/plain_runs { Owners, text_before }
import ./support/readers { setfattr }
import ./support/runs { halted, retiring, run, saved, summed, up_by, users_up_by, usual_mapping }
import ./support/samples {
  disk_with_exports, doc, pay, ping, ping_with_root, shifted_etc_list, two_unmapped,
}

with Fs, Disk, FileInfo, FileControl = FakeDisk.new()

fn expect_already_shifted(mapping: Mapping) {
  before = copy Fs.files
  report = run(mapping)
  expect report.lines() == [] and report.files.map(file => file.status) == [:already_shifted]
  expect Fs.files == before
}

const stamp_refused =
  "refused: it was shifted by another mapping, or has been edited since it was shifted"

// The folder has just this export.
fn expect_refused_at_stamp(name: Str, mapping: Mapping, line: Int = 1) {
  report = halted(mapping)
  refusals = [Refusal { line, reason: :shifted_before }]
  expect report.files == [FileReport { name, status: :halted, refusals }]
  expect report.lines() == ["{name}:{line}: {stamp_refused}"] and report.summary().unmapped == []
}

// Running again with the same mapping.

test "a second run shifts only the files that are new"
    with Fs, Disk, FileInfo, FileControl = disk_with_exports() {
  _ = run(users_up_by(1000))
  Fs.write_file("new", "# owner: 1007\n")
  again = run(users_up_by(1000))
  expect again.lines() == ["new:1: shifted owner 1007 to 2007"]
  expect again.files.map(file => file.status)
    == [:already_shifted, :nothing_to_change, :already_shifted, :rewritten]

  expect saved("etc.acl") == shifted_etc_list.replace("100007", "1007")
}

// Root 1000 is a source too, so a second shift would succeed, and make it 2000.
fn ping_shifted_by_1000() -> List<u8> {
  Fs.write_file("rootfs.attr", ping)
  expect run(up_by(1000)).lines() == ["rootfs.attr:2: upgraded the capability, with root 1000"]
  expect setfattr(Fs.files["rootfs.attr"]) == ping_with_root("e8030000")
  Fs.files["rootfs.attr"]
}

test "a second run changes nothing, even if the export was renamed" {
  shifted = ping_shifted_by_1000()
  Fs.files.clear()
  Fs.write_file(each("rootfs.attr", "renamed.acl"), shifted)
  expect_already_shifted(up_by(1000))
}

test "a fresh export over a shifted one is shifted" {
  first = ping_shifted_by_1000()
  expect ping_shifted_by_1000() == first
}

test "an attribute export is shifted again once its first line is deleted" {
  shifted = ping_shifted_by_1000()
  Fs.write_file("rootfs.attr", shifted.cut('\n').1 else panic("it has a stamp"))
  expect run(up_by(1000)).lines() == ["rootfs.attr:3: shifted capability root 1000 to 2000"]
  expect setfattr(Fs.files["rootfs.attr"]) == ping_with_root("d0070000")
}

// Another mapping, other retired users, or an edit.

test "a file that another mapping shifted, or that has been added to, is refused" {
  Fs.write_file("a", "# owner: 7\n")
  _ = run(users_up_by(1000))
  expect Fs.files["a"].utf8()
    == "# shifted by idshift 0d82f2e8edaf6c8e6867f0145d25c20b\n# owner: 1007\n"

  is_edited = each(false, true)
  if is_edited {
    Fs.write_file("a", concat([Fs.files["a"], "\n# owner: 8\n"]))
  }

  expect_refused_at_stamp("a", users_up_by(if is_edited { 1000 } else { 999 }))
}

test "an attribute export that another mapping shifted is refused" {
  _ = ping_shifted_by_1000()
  expect_refused_at_stamp("rootfs.attr", up_by(999))
}

test "an attribute export that has been added to, at either end, is refused" {
  shifted = ping_shifted_by_1000()
  Fs.write_file("rootfs.attr", concat([shifted, "\n", ping]))
  expect_refused_at_stamp("rootfs.attr", up_by(1000))
  Fs.write_file("rootfs.attr", concat([ping, "\n", shifted]))
  expect_refused_at_stamp("rootfs.attr", up_by(1000), line: 4)
}

test "an export is already shifted only for the same set of retired users" {
  Fs.write_file("a.acl", doc)
  _ = run(retiring([1001, 3000]))
  expect_already_shifted(retiring([3000, 1001, 1001]))
  expect_refused_at_stamp("a.acl", retiring([1001]))
  expect_refused_at_stamp("a.acl", usual_mapping())
  expect_refused_at_stamp("a.acl", retiring([1001, 3000, 3001]))
  expect_refused_at_stamp("a.acl", retiring([10_013_000]))
}

// Saves an export in either form, and shifts it. Returns whether that rewrote it.
fn is_rewritten(owners: Owners, has_attribute: Bool, ranges: Ranges) -> Bool {
  attribute = if has_attribute { "user.note=1\n" } else { "" }
  Fs.write_file("export", "# file: f\n{text_before(owners.lines(ranges))}{attribute}\n")
  report = run(Mapping(ranges.users, ranges.groups))
  report.files[0].status == :rewritten
}

fn differ(a: [Range], b: [Range]) -> Bool { a.size != b.size or not a.all(range => b.has(range)) }

test "a shifted file is left alone by its own mapping, and refused by any that differs" (
  users: Spans,
  groups: Spans,
  owners: Owners,
  has_attribute: Bool,
  other: Spans,
) {
  ranges = Ranges(users, groups)
  if not is_rewritten(owners, has_attribute, ranges) { return }

  // The order of the ranges doesn't make it another mapping.
  before = copy Fs.files
  again = run(Mapping(ranges.users.reversed(), ranges.groups.reversed()))
  expect again.files == [FileReport { name: "export", status: :already_shifted }]
  expect Fs.files == before

  changed = other.ranges()
  if differ(changed, ranges.users) {
    expect_refused_at_stamp("export", Mapping(changed, ranges.groups))
  }

  if differ(changed, ranges.groups) {
    expect_refused_at_stamp("export", Mapping(ranges.users, changed))
  }

  if differ(ranges.users, ranges.groups) {
    expect_refused_at_stamp("export", Mapping(ranges.groups, ranges.users))
  }
}

test "a shifted file is left alone just where the same users are retired" (
  users: Spans,
  owners: Owners,
  retired: List<Id>,
  extra: Id,
) {
  ranges = Ranges { ..Ranges(users, users), retired }
  Fs.write_file("export", "{text_before(owners.lines(ranges))}{each("", "user.note=1\n")}")
  if run(ranges.mapping()).files[0].status != :rewritten { return }

  same = Ranges { ..ranges, retired: retired.reversed() + retired }
  expect run(same.mapping()).files[0].status == :already_shifted

  if not retired.has(extra) {
    expect_refused_at_stamp("export", Ranges { ..ranges, retired: retired + [extra] }.mapping())
  }

  for user in retired {
    expect_refused_at_stamp(
      "export",
      Ranges { ..ranges, retired: retired.filter(id => id != user) }.mapping(),
    )
  }
}

test "a shifted file is refused once any byte of its records has changed" (
  users: Spans,
  groups: Spans,
  owners: Owners,
  has_attribute: Bool,
  at: Size,
  byte: u8,
) {
  ranges = Ranges(users, groups)
  if not is_rewritten(owners, has_attribute, ranges) { return }

  var saved = copy Fs.files["export"]
  stamp_size = if has_attribute { 71 } else { 54 }
  saved[stamp_size + at % (saved.size - stamp_size)] ^= max(byte, 1)
  Fs.write_file("export", saved)
  expect_refused_at_stamp("export", Mapping(ranges.users, ranges.groups))
}

// An export with a stamp is refused for nothing else.

// Leaves a.acl as a run that retires 1001 saves it, and returns its text.
fn shift_pay() -> Text {
  Fs.write_file("a.acl", pay)
  _ = run(retiring([1001]))
  Fs.files["a.acl"].utf8_lossy()
}

test "an export that's already shifted isn't said to need more ranges" {
  _ = shift_pay()
  report = halted(strict: each(false, true))
  expect report.lines() == ["a.acl:1: {stamp_refused}"]
  expect summed(report) == [
    "exports: 0 rewritten, 0 unchanged, 0 already shifted, 1 halted",
    "changes: 0, drops: 0, refusals: 1",
  ]
}

const stray = pay.replace("owner: 0", "owner: 70000")

test "a stamp takes nothing from another export's refusals" {
  _ = shift_pay()
  Fs.write_file("b.acl", stray)
  report = halted()
  expect report.lines()
    == ["a.acl:1: {stamp_refused}", "b.acl:2: refused: owner 70000 has no mapping"]

  expect summed(report)[2..] == ["no mapping for user 70000: 1 file, first srv/pay"]
}

test "an export is refused only at its stamps, wherever they are" {
  done = shift_pay()
  Fs.write_file("a.acl", stray + done)
  expect halted().lines() == ["a.acl:11: {stamp_refused}"]

  Fs.write_file("a.acl", done + stray + done)
  expect halted().lines() == ["a.acl:1: {stamp_refused}", "a.acl:20: {stamp_refused}"]
}

test "a stamp is still a stamp where its line feed has become a CR" {
  done = shift_pay()
  Fs.write_file("a.acl", each(done.replace("\n", "\r"), done.replace("\n# file:", "\r# file:")))
  expect halted().lines() == ["a.acl:1: {stamp_refused}"]
}

// Stamps outlive a version, so these tests have the very bytes that are saved.

// The digest was worked out apart from this package.
test "a stamp depends on the whole of every range" {
  users = [
    Range { source: 3_000_000_000, target: 7, count: 1_234_567_890 },
    Range { source: 0, target: 4_000_000_000, count: 10 },
  ]
  groups = [Range { source: 5, target: 2_147_483_648, count: 2_000_000_000 }]
  Fs.write_file("a", "# owner: 7\n")
  _ = run(Mapping(users, groups))
  expect Fs.files["a"].utf8()
    == "# shifted by idshift 84edb9b5cc92b638d9a6753e61ff1800\n# owner: 4000000007\n"
}

// The digest was worked out apart from this package.
test "a stamp with retired users stays as it is" {
  Fs.write_file("a.acl", "# owner: 7\n")
  _ = run(retiring([3000, 999, 3000]))
  expect Fs.files["a.acl"].utf8()
    == "# shifted by idshift 82409111977dd4301735442f8151cdd5\n# owner: 100007\n"
}

// The last version that couldn't retire users saved these bytes.
const shifted_doc = """
  # shifted by idshift 924be81b326ba7453ced1c343c7722af
  # file: srv/doc
  # owner: 100000
  # group: 100050
  user::rw-
  user:101001:rw-
  user:101002:r--
  group::r--
  mask::rw-
  other::---


  """

test "an export that an earlier version shifted had no retired users" {
  Fs.write_file("a.acl", shifted_doc)
  expect_already_shifted(usual_mapping())
  expect_refused_at_stamp("a.acl", retiring([1001]))
}

test "with no retired users, the same bytes are saved as before" {
  Fs.write_file("a.acl", doc)
  _ = run()
  expect Fs.files["a.acl"].utf8() == shifted_doc
}

// The version before previews saved these bytes.
test "an export with drops has the same stamp as ever, which other user ranges refuse" {
  Fs.write_file("rootfs.acl", two_unmapped)
  _ = run()
  expect Fs.files["rootfs.acl"].utf8() == """
    # shifted by idshift 258b2741f6cca45876b13985664ef39e
    # file: rootfs/srv/pay
    # owner: 100000
    # group: 100000
    user::rw-
    group::r--
    mask::r--
    other::r--


    """

  other = Mapping(
    [Range { source: 0, target: 200_000, count: 65_536 }],
    [Range { source: 0, target: 100_000, count: 65_536 }],
  )

  expect_refused_at_stamp("rootfs.acl", other)
}

test "an owner that an earlier version stamped isn't shifted again" {
  Fs.write_file("a", "# shifted by idshift 0d82f2e8edaf6c8e6867f0145d25c20b\n# owner: 1007\n")
  expect_already_shifted(users_up_by(1000))
}

test "a capability isn't shifted again, whichever version stamped it" {
  digest = "7a66196bef95757cb7d9ce364b06792c"
  stamp =
    each("# shifted by idshift {digest}\n", "# file: /dev/null/shifted by idshift {digest}\n\n")
  capability = "security.capability=0x0100000300200000000000000000000000000000e8030000"
  Fs.write_file("rootfs.attr", "{stamp}# file: rootfs/usr/bin/ping\n{capability}\n")
  expect_already_shifted(up_by(1000))
  expect_refused_at_stamp("rootfs.attr", up_by(999))
}

// An earlier version saved these bytes.
test "an export that was cut short, and is already shifted, stays so" {
  shifted = "# shifted by idshift 5c2bafcfaab2e26a7380365950711855\n# file: b\n# owner: 100010"
  Fs.write_file("a.acl", shifted)
  expect run().files.map(file => file.status) == [:already_shifted]

  expect Fs.files["a.acl"].utf8() == shifted
}

// An earlier version saved these bytes.
const shifted_with_cr = "# shifted by idshift 6c0273e5fe7a1c9cbc55b6efa1d6ad2b\n"
  + "# file: a\r# owner: 0\n# group: 100050\nuser::rw-\ngroup::r--\nother::r--\n"

test "an export with a CR that's already shifted stays so" {
  Fs.write_file("a.acl", shifted_with_cr)
  expect run().files.map(file => file.status) == [:already_shifted]
  expect Fs.files["a.acl"].utf8() == shifted_with_cr
}
