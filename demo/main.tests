import system { FakeDisk, FakeEnv, FakeLog, FakeStdout }

const exports = embed "exports/"

fn disk_with_exports() -> FakeDisk {
  var disk = FakeDisk.new()
  for (name, contents) in exports { disk.write_file("exports/{name}", contents) }
  disk
}

with Fs, Disk, FileInfo, FileControl = disk_with_exports()

// Returns the exit code and what was printed.
fn run(arguments: Str) -> (u8, Text) {
  var stdout = FakeStdout.new()
  env = FakeEnv { arguments: arguments.words().map(word => "{word}") }
  code = with Console = edit stdout, Log = FakeLog.new(), Env = env { main() }
  (code, stdout.out.utf8_lossy())
}

const ranges = "--users 0:100000:65536 --groups 0:100000:65536"

test "the sample folder is shifted" {
  expect run("exports {ranges}")
    == (
      0,
      """
        rootfs.acl:2: shifted owner 0 to 100000
        rootfs.acl:3: shifted owning group 50 to 100050
        rootfs.acl:6: shifted named user 1000 to 101000
        rootfs.acl:7: dropped: named user 70000 has no mapping
        rootfs.acl:9: recomputed the mask from rwx to r-x
        rootfs.attr:2: upgraded the capability, with root 100000

        """,
    )
}

const readme: [u8] = embed "../README.md"
const gains = embed "gains/"

test "each of README.md's commands prints what it shows" {
  for (name, contents) in exports { Fs.write_file("tmp/exports/{name}", contents) }
  for (name, contents) in gains { Fs.write_file("demo/gains/{name}", contents) }
  text = readme.utf8_lossy()
  examples = text.split_text("\n    $ tmp/demo ").list()[1..]
  expect examples.size == 4
  for example in examples {
    (arguments, shown) = example.cut_text("\n\n").0.cut('\n')
    expect run(arguments).1.lines() == shown?.lines().map(line => line.trim())
  }
}

test "a strict run, overlapping ranges or a bad command line changes nothing" {
  before = copy Fs.files
  expect run("exports {ranges} --strict")
    == (1, "rootfs.acl:7: refused: named user 70000 has no mapping\n")
  expect run("exports {ranges} --users 5:5:1") == (1, "")
  expect run("exports {ranges} --users 5:5") == (2, "")
  expect run("exports --users 0:100000:65536") == (2, "")
  expect Fs.files == before
}

test "a preview prints what the run then does, and changes nothing" {
  command = "exports {ranges} {each("", "--strict")}"
  before = copy Fs.files
  previewed = run("{command} --preview")
  expect Fs.files == before
  expect run(command) == previewed
}

test "a summary is printed in place of the report" {
  unmapped = "no mapping for user 70000: 1 file, first srv/shared\n"
  expect run("exports {ranges} --preview --strict --summary")
    == (
      1,
      "exports: 0 to rewrite, 0 unchanged, 0 already shifted, 2 halted\n"
        + "changes: 0, drops: 0, refusals: 1\n{unmapped}",
    )

  expect run("exports {ranges} --summary")
    == (
      0,
      "exports: 2 rewritten, 0 unchanged, 0 already shifted, 0 halted\n"
        + "changes: 6, drops: 1, refusals: 0\n{unmapped}",
    )
}

test "previews find the IDs that need ranges, and then who may gain" {
  Fs.files.clear()
  Fs.write_file(
    "exports/rootfs.acl",
    "# file: rootfs/srv/pay\n# owner: 0\n# group: 0\nuser::rw-\nuser:70000:rw-\ngroup::r--\n"
      + "group:70001:---\nmask::rw-\nother::r--\n\n",
  )

  (code, text) = run("exports {ranges} --preview --strict --summary")
  expect code == 1 and text == """
    exports: 0 to rewrite, 0 unchanged, 0 already shifted, 1 halted
    changes: 0, drops: 0, refusals: 2
    no mapping for user 70000: 1 file, first rootfs/srv/pay
    no mapping for group 70001: 1 file, first rootfs/srv/pay

    """

  command = "exports {ranges} --users 70000:170000:1"
  expect run("{command} --preview --summary").1 == """
    exports: 1 to rewrite, 0 unchanged, 0 already shifted, 0 halted
    changes: 4, drops: 1, refusals: 0
    no mapping for group 70001: 1 file, first rootfs/srv/pay
    rootfs/srv/pay: members of group 70001 may gain r--

    """

  expect run(command).0 == 0
}

test "retired users are taken off the lists" {
  Fs.files.clear()
  Fs.write_file(
    "exports/a.acl",
    "# file: srv/doc\n# owner: 0\n# group: 50\nuser::rw-\nuser:1001:rw-\nuser:1002:r--\n"
      + "group::r--\nmask::rw-\nother::---\n\n",
  )

  flags = each("", "--strict", "--preview", "--retire 0 --retire 4294967294")
  (code, text) = run("exports {ranges} --retire 1001 --retire 3000 {flags}")
  expect code == 0 and text == """
    a.acl:2: shifted owner 0 to 100000
    a.acl:3: shifted owning group 50 to 100050
    a.acl:5: dropped: named user 1001 is retired
    a.acl:6: shifted named user 1002 to 101002
    a.acl:8: recomputed the mask from rw- to r--

    """
}

test "anything but an ID after --retire is a bad argument, and changes nothing" {
  before = copy Fs.files
  id = each("bob", "-1", "4294967295", "99999999999999999999", "01000", "+1000", "1,2", "")
  expect run("exports {ranges} --retire 1000 --retire{each(" ", "=")}{id}") == (2, "")
  expect Fs.files == before
}
