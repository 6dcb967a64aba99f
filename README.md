# idshift
idshift is a Stet package for moving a container's file tree between hosts with different user ID ranges. You export the tree's owners, access lists and capabilities as text. idshift rewrites those exports in place, by a mapping of old ranges to new ones, and you restore them on the new host.

- Owners, groups and named access-list entries are shifted, even in a packed list, which is one that's stored as a `system.posix_acl_…` attribute.
- An old-style capability is upgraded to the form that carries the ID of the namespace's root, and a new-style one has its root shifted.
- An entry or a capability whose ID has no mapping is dropped, or halts a strict run. A list that loses an entry has its mask recomputed.
- Users whom you retire are taken off every list.
- XFS's second copy of a list is left out, since the packed list restores it.

Every change and refusal is reported by file and line.

## A whole move
A move has four steps: export, preview, run and restore. These examples use a small command that comes with the package. Build it from this folder:

    stet build demo/main.stet -o tmp/demo

### 1. Export
On the old host, in the folder that holds your tree, run these:

    mkdir exports
    getfacl -R -n rootfs > exports/rootfs.acl
    getfattr -R -h -d -m - -e hex rootfs > exports/rootfs.attr

The next two steps use sample exports in place of those. A run changes its folder, so make a fresh copy:

    rm -rf tmp/exports && cp -r demo/exports tmp/exports

Every file in the folder, and below it, has to hold the output of one of the two tools. A file that has both is shifted too, but setfacl can't restore it.

- **Keep one tree's exports in a folder.** A summary counts equal paths once, so it would take two trees' `rootfs/etc/x` for one file.
- **Keep a copy of the exports.** A dropped entry is gone from its file, and a run that's killed returns no report of what it had dropped.
- **Check that they were written in full.** An export halts the run if it ends in a bad line or an incomplete list, or if its last record names a file and an owner or a group, and ends before its list with no blank line. Other cuts aren't noticed, such as one between two records, before a record's owner, between a file's two lists or in the value of an attribute that's kept. What's left is shifted, and the files that it leaves out keep the old host's IDs.
- **Lines have to end in LF or CR LF.** A CR with more text after it on its line halts the run, since that text may have been a line of its own.

### 2. Preview
A preview reports what a run would do, and only reads. Each range is written as SOURCE:TARGET:COUNT. Start with a strict preview, whose summary has the IDs that need ranges:

    $ tmp/demo tmp/exports --users 0:100000:65536 --groups 0:100000:65536 --preview --strict --summary
    exports: 0 to rewrite, 0 unchanged, 0 already shifted, 2 halted
    changes: 0, drops: 0, refusals: 1
    no mapping for user 70000: 1 file, first srv/shared

Give a range to each ID that you want to keep, as by adding `--users 70000:170000:1`. Here we let that user go. Then preview without `--strict`, to see what dropping the rest would do:

    $ tmp/demo tmp/exports --users 0:100000:65536 --groups 0:100000:65536 --preview --summary
    exports: 2 to rewrite, 0 unchanged, 0 already shifted, 0 halted
    changes: 6, drops: 1, refusals: 0
    no mapping for user 70000: 1 file, first srv/shared

If your summary has a `may gain` or a `limited` line, read "What a drop can do" below.

- **A preview that halts lists no changes, and so no gains.** Mend its refusals, and preview again.
- **A run can halt after a preview that didn't,** for what only writing can show, such as a locked export, a read-only folder or an export that would outgrow the size cap.

### 3. Run
Leave out `--preview` to rewrite the exports, and `--summary` to get the whole report:

    $ tmp/demo tmp/exports --users 0:100000:65536 --groups 0:100000:65536
    rootfs.acl:2: shifted owner 0 to 100000
    rootfs.acl:3: shifted owning group 50 to 100050
    rootfs.acl:6: shifted named user 1000 to 101000
    rootfs.acl:7: dropped: named user 70000 has no mapping
    rootfs.acl:9: recomputed the mask from rwx to r-x
    rootfs.attr:2: upgraded the capability, with root 100000

If anything is refused, the run halts and no file changes. It can still stop between two saves: at a crash, a cancel or a failing or full disk, or at a rare file that can be written but not replaced, as in an append-only folder. Then run it again. Each rewritten file begins with a stamp that says `shifted by idshift …`, so none is shifted twice.

- **Use the same ranges and retired users if you run it again.** An export that was shifted with others is refused.
- **Let nothing else write to the folder during a run,** including a run with another mapping. What it writes may be overwritten without warning.
- **Allow memory of up to seven times the folder's size,** with or without a summary, however long the paths. A dense report takes more: eight times with twenty changed entries on every file, and thirteen for a summary of five million different IDs. A large file that isn't an export can take far more, since each of its lines is reported.

### 4. Restore
On the new host, hand your shifted exports to the tools as they are. Run these as root, in the folder that holds rootfs:

    setfacl --restore=exports/rootfs.acl
    setfattr -h --restore=exports/rootfs.attr

- **Keep that order.** The first sets the owners, and Linux clears a file's capability when its owner is set.
- **Shift the owners of symbolic links some other way.** `getfacl -R` passes over links, so they aren't in the export.
- **IDs inside other attributes aren't shifted.** `security.nfs4_acl`, `security.NTACL`, `user.containers.override_stat` and their like are kept as they are. So is `security.evm`, whose signature has to be made again after the move.

## Retiring users
To take people who have left off the lists, give their source IDs, each with its own `--retire`. Their named entries are dropped even in a strict run, and whether or not they have a mapping. An owner, a capability's root or a group with the same number is treated like any other, so a retired user who owns files still needs a range.

## What a drop can do
This preview retires user 1001 from a second sample, and has no range for group 70000:

    $ tmp/demo demo/gains --users 0:100000:65536 --groups 0:100000:65536 --retire 1001 --preview --summary
    exports: 1 to rewrite, 0 unchanged, 0 already shifted, 0 halted
    changes: 10, drops: 3, refusals: 0
    no mapping for group 70000: 1 file, first srv/pay
    limited to the old mask: 1 file, first srv/closed
    srv/pay: members of group 70000 may gain r--
    srv/pay: retired user 1001 may gain r--

**A drop can let people in, and retiring a user doesn't shut them out.** srv/pay has `group:70000:---` and `user:1001:---`. Without those entries, they get what `other::` or their other groups give. The report shows each gain too. To avoid one, give the group a range, or don't retire the user.

**A drop can cut other people's entries for good.** Those that stay on its list are limited to what the old mask let through, so that the new mask gives nobody more. `chmod 700` has closed srv/closed, so there that's nothing, and reopening it won't give them their access back. The report has each cut.

**A drop can halt the run,** if it would empty the list's mask so that Linux let in someone who stays on the list.

## Calling it from a program
Add the package with `stet add PATH/TO/THIS/FOLDER acme/idshift`, and put `may use files` below its entry in your package.stet. If your program has limits, this example also needs `may edit exports`. The package can reach only the folder that you hand it.

```stet
import acme/idshift { Mapping, Range }
import grants

fn main() -> u8 {
  ids = [Range { source: 0, target: 100_000, count: 65_536 }]
  mapping = Mapping(users: ids, groups: ids, retired: [1001])  // This fails if ranges overlap.
  folder = grants.writable("exports").with_max_file_size(256 << 20)

  report = idshift.shift(folder, mapping, strict: false) catch halted {
    halted.report.each_line(line => Console.print(line))
    return 1
  }

  for line in report.summary().lines() { Console.print(line) }
  0
}
```
`idshift.preview(folder.readable, mapping, strict)` returns the report that `shift` would, or fails as it would. `grants.readable("exports")` will do as its folder too, but has no size cap.

`report.files` and `report.summary()` have the same as their text, as data. `report.each_line` makes a report's text a line at a time, and `report.lines()` lists it all, which takes extra memory.

## Exports from earlier versions
Don't run an earlier version on files that this one shifted. It may not know the stamp, and would then shift an attribute export again. An export that was shifted before users could be retired counts as having none.

An attribute export that begins with `# shifted by idshift` is from an earlier version. A run leaves it alone, and setfattr aborts at that line. The line keeps it from being shifted twice, so skip it without deleting it:

    tail -n +2 exports/rootfs.attr | setfattr -h --restore=-

## What's proved
The compiler proves these rules for every input. An ID's image is the ID that it has on the new host.

**The mapping**
- A mapping is accepted exactly when each range is a non-empty run of valid IDs, and no two user ranges, or two group ranges, share a source or a target. Nothing can be shifted without one. Its retired users are just those that it was given.
- An ID has an image exactly when a source range holds it. The image is at the same offset in that range's target, and no other ID has it.

**The text that's saved**
- A saved file is a stamp, and then the lines that were read from that file, in order. Each owner, owning group, named entry and capability root is written as its image, in a packed list too, and reads back as it was written.
- Three things are always left out, and nothing else: XFS's copy of a list, a retired user's named entry, and an entry or a capability whose ID has no image.
- Blank lines are kept byte for byte. So are comments that don't give an owner or a group, and attributes other than packed lists, XFS's copies and capabilities.
- No line of a saved file's records has a CR that's followed by more than white space, and none had one when it was read.
- No attribute whose name is spelled `trusted.SGI_ACL_…` is saved. A record with a copy is refused unless it has that same list packed.
- A capability is saved in the new form, with the same permitted, inheritable and effective bits. An old-style one's root is the image of user 0.

**A list that isn't refused, packed or not**
- After a drop, its mask is the union of its remaining named users, owning group and named groups. With no drop, no permissions change.
- Each entry that stays gives the same access as before, once the mask is applied.
- Nobody gains or loses access if their user and groups all have a mapping, except a retired user whom the list names.
- If anyone whose user has a mapping gains access, the drop of their own entry, or of one of their groups, is noted with a gain. It shows at least one of the permissions that they're now granted.
- A group's gain is just what `other::` gives and its entry, under the old mask, didn't. A retired user's also counts what the groups that stay give, and they have one only if they have a mapping. There's none under an empty mask.

Those rules on lists have three limits:
- They cover the access that a list gives, and not root's privileges or a later `chmod`. Root can no longer execute a file if a drop takes the last `x` out of its mode.
- For a default list, they cover a new file whose mode gives others no more than its group, as 0666, 0755 and 0711 do, or gives its group nothing.
- They stop at the list's own lines. It's proved that a list never runs on past a blank line or a `# file:` line, unless that line is itself refused. It's only tested that a list has all of its record's entries, that its new permissions reach the saved file, and that a noted gain reaches the report's text, and the summary with the right path.

**A run and a preview**
- A run saves no file if it has refused one that it looked at, or couldn't read it, and it looks at none after its first save.
- A file that a run stamps is recognized by the same mapping, and a file that's recognized isn't saved again.
- A preview does nothing to any file but read it.

The proofs rest on definitions that were written by hand. core/linux.stet says how Linux decides access, core/record_terms.stet says what a shifted export is, and the formats are at the ends of core/syntax.stet, attributes.stet, packed_acl.stet and capability.stet. The proofs also assume the claims of Stet's standard library.

## What's only tested
A run that refused every file, or passed over one, would still meet the rules above. So the rest is tested, mostly against plain models, under generated mappings and IDs of any size.

- A good export is rewritten, and the rest of a changed line, such as its comment and its ending, is kept.
- Bad lines, stray CRs, NFS's own lists and the cuts that are noticed halt a run, as an ID with no mapping does a strict one. No cut of a getfacl export gets the wrong owner or group saved.
- A drop is refused for granting access only when it would.
- XFS's copy is accepted wherever its record has the list, unless its name is spelled with escapes.
- The report has every change and refusal, with its file, line and path, and a preview gives a run's report.
- A summary is right and announces every gain, and no path can pass for another of its lines.
- A stamp is recognized with its ranges and retired users in any order. A file is refused if those differ, or if it has been edited since.
- No file is shifted twice or left half written, under simulated crashes, power cuts, disk failures and overlapping runs. A run that's canceled, or whose disk fails, reports every change that it saved. An immutable or append-only file is refused before any save.
- A shifted export still restores, and sets only what its records say.

Three things are checked as it runs, and would panic: that a field is found in its own line, that a record's refusal has a line number, and that a summary's counts fit in an Int.

The binary layouts were checked by hand against values from Linux and setcap, and a running kernel gave one user the same answers before and after a shift of 800 small packed lists. **The package hasn't been tried with getfacl, getfattr, setfacl, setfattr or a real XFS.** Restoring is tested against models, which assume the rules in tests/support/readers.tests.

## Working on the package
Run `stet prove` and `stet test --scripts` to check a change. NOTES.md has the rules that must always hold, and the finer ones that this page leaves out.

To read the code, start at idshift.stet. In core/, folder.stet plans and saves a run, and exports.stet rewrites one export. For that, syntax.stet reads a line, records.stet gathers lines into records, and shifting.stet shifts each record. The longer lemmas are in core/proofs/.

A module's own tests are beside it. tests/ has a file for each subject, tests/support/ has their helpers and models, and the scripts in test/ use a real disk.
