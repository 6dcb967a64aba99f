# idshift
A Stet package for moving a container's file tree between hosts with different user ID ranges. Give it a folder of exported attributes and a mapping, and it rewrites each file in place:

- Owners, groups and named access-list entries are shifted.
- An old-style file capability is upgraded to the form that carries the ID of the namespace's root, and a new-style one has its root shifted.
- An entry or a capability whose ID has no mapping is dropped, or with `strict: true` halts the run. A list that loses an entry has its mask recomputed.
- The named entries of users whom you retire are dropped, strict or not.
- XFS's second copy of a list, `trusted.SGI_ACL_FILE` or `trusted.SGI_ACL_DEFAULT`, is left out, since the `system.` attribute in the same record restores the list. A copy without that attribute halts the run.

It reports every change and refusal by file and line. It can preview a move without writing anything, and sum up a report by ID and by file.

## Using it
Add it with `stet add PATH/TO/THIS/FOLDER acme/idshift`, and put `may use files` below its entry in your package.stet. If your program has limits, this example also needs `may edit exports`. The package can reach only the folder that you hand it.

```stet
import acme/idshift { Mapping, Range }
import grants

fn main() -> u8 {
  ids = [Range { source: 0, target: 100_000, count: 65_536 }]
  mapping = Mapping(users: ids, groups: ids)  // This fails if ranges overlap.
  folder = grants.writable("exports").with_max_file_size(256 << 20)

  report = idshift.shift(folder, mapping, strict: false) catch halted {
    halted.report.each_line(line => Console.print(line))
    return 1
  }

  for line in report.summary().lines() { Console.print(line) }
  0
}
```
`report.each_line` gives a line for each change and refusal, and `report.lines()` lists them. `report.files` has the same as data: each file's `name`, `status`, `changes` and `refusals`. Each change and refusal has its `line`, and a `path` if its record has a `# file:` line. That's the path's bytes, with their escapes decoded. A copy that's left out is the change `:left_out_xfs_copy`, and never `:dropped`.

Every file in the folder, and below it, has to hold the output of one of these. A file that has both is shifted too, but setfacl can't restore it.

    getfacl -R -n rootfs > exports/rootfs.acl
    getfattr -R -h -d -m - -e hex rootfs > exports/rootfs.attr

**Keep one tree's exports in a folder.** A summary counts equal paths once, so it would take two trees' `rootfs/etc/x` for one file.

**If anything is refused, `shift` fails and no file changes.** It can still stop between two saves: at a crash, a cancel or a failing or full disk, or at a rare file that can be written but not replaced, as in an append-only folder. Then you call it again with the same mapping. Each rewritten file begins with a stamp that says `shifted by idshift …`, so none is shifted twice.

**Check that the exports were written in full.** One that was cut short halts the run if its last record has a `# file:` line and an owner or a group, and ends before its list, with no blank line. So does one that ends in a bad line or an incomplete list. Other cuts, such as one between two records, before a record's owner, between a file's two lists or in the value of an attribute that's kept, can't be told from whole exports. What's left is shifted, and the files that it leaves out keep the old host's IDs.

**Lines have to end in LF or CR LF.** A CR with more text after it on its line halts the run, since that text may have been a line of its own.

**Keep a copy of the exports.** A dropped entry is gone from its file, and a run that's killed returns no report of what it had dropped by then.

**Let nothing else write to the folder during a run,** including a run with another mapping. What it writes may be overwritten without warning.

The new contents and the report are held in memory, so allow up to seven times the folder's size, with or without a summary, however long the paths. What takes more is a report that's unusually dense. With twenty named entries on every file, each with two changes or a gain, a run took eight times, and a summary of five million different IDs took thirteen. A large file that isn't an export can take far more, since each of its lines is reported. A list of all the lines, as from `report.lines()`, is extra.

## Previews and summaries
`idshift.preview(folder.readable, mapping, strict)` returns the report that `shift` would, or fails as it would, and only reads. An export that would be rewritten has the status `:to_rewrite`. `grants.readable("exports")` will do as the folder too, but has no size cap.

**What only writing can show is left to the run,** such as a locked export, a read-only folder or an export that would outgrow the size cap. So a run can halt after a preview that didn't.

`report.summary()` sums up any report, halted or not. It has the counts, `unmapped`, `limited` and `gains` as data, and its `lines()` makes the text a line at a time. Where a record has no path, the export's name and the line stand for it, as in `a.acl:7`.

A whole move goes like this, with the demo below. First, a strict preview finds the IDs that need ranges:

    $ ids="--users 0:100000:65536 --groups 0:100000:65536"
    $ tmp/demo exports $ids --preview --strict --summary
    exports: 0 to rewrite, 0 unchanged, 0 already shifted, 1 halted
    changes: 0, drops: 0, refusals: 2
    no mapping for user 70000: 1 file, first rootfs/srv/pay
    no mapping for group 70001: 1 file, first rootfs/srv/pay

Give ranges to those that you want to keep. Then a lenient preview shows who may gain when the rest are dropped:

    $ ids="$ids --users 70000:170000:1"
    $ tmp/demo exports $ids --preview --summary
    exports: 1 to rewrite, 0 unchanged, 0 already shifted, 0 halted
    changes: 4, drops: 1, refusals: 0
    no mapping for group 70001: 1 file, first rootfs/srv/pay
    rootfs/srv/pay: members of group 70001 may gain r--

That file has `group:70001:---`, and without it the group's members get what `other::r--` gives. The report says so too, where the drop's line ends in `and its members may gain r--`. For a default list, both lines end in `on new files`. **A preview that halts lists no changes, and so no gains.** Mend its refusals, and preview again.

Map that group too, or accept the gain. Then run it:

    $ tmp/demo exports $ids > report.txt

**A drop can cut other people's entries for good.** Those that stay on its list are limited to what the old mask let through. On a folder that `chmod 700` has closed, that's nothing, so reopening it won't give them their access back. The report has each cut, and the summary counts the files:

    limited to the old mask: 2 files, first d

## Retiring users
To take people who have left off the lists, give the mapping their source IDs. A run and a preview both go by it:

    mapping = Mapping(users: ids, groups: ids, retired: [1001, 3000])

Or with the demo:

    $ tmp/demo exports --users 0:100000:65536 --groups 0:100000:65536 --retire 1001 --retire 3000
    a.acl:2: shifted owner 0 to 100000
    a.acl:3: shifted owning group 50 to 100050
    a.acl:5: dropped: named user 1001 is retired
    a.acl:6: shifted named user 1002 to 101002
    a.acl:8: recomputed the mask from rw- to r--

Their named entries are dropped from every list, in a strict run too, and whether or not they have a mapping. In the data, that's the change `:retired`, and never `:dropped`. The summary counts it as a drop, but not toward a `no mapping` line. An owner, a capability's root or a group with the same number is treated like any other, so a retired user who owns files still needs a range.

**Retiring a user doesn't shut them out.** Without their entry, they get what their groups or `other::` give. If that may be more, and they have a mapping, the report and the summary both say so, and the summary has it as data in `user_gains`:

    a.acl:5: dropped: named user 1001 is retired, and may gain r--
    srv/pay: retired user 1001 may gain r--

As with any drop, the run halts if the list's mask would be emptied so that Linux let in someone who stays on it.

**Retire the same users if you run it again.** An export that was shifted with a different set is refused, as one that another mapping shifted is. It's refused only at its stamp, since no range would help. One that an earlier version shifted had none.

## Restoring
Hand the shifted files to the tools as they are. Run these as root, in the folder that holds rootfs:

    setfacl --restore=exports/rootfs.acl
    setfattr -h --restore=exports/rootfs.attr

**Keep that order.** The first sets the owners, and Linux clears a file's capability when its owner is set.

`getfacl -R` passes over symbolic links, so their owners aren't in the export, and have to be shifted some other way.

**IDs inside other attributes aren't shifted.** `security.nfs4_acl`, `security.NTACL`, `user.containers.override_stat` and their like are kept as they are. So is `security.evm`, whose signature has to be made again after the move.

These rules of the two readers are assumed, and haven't been tried:

- `setfacl --restore` skips comments that it doesn't know. It looks up every `# file:` name, and fails on a missing file or an incomplete list. So an access-list export's stamp is a comment.
- `setfattr --restore` reads blocks, set apart by blank lines, and aborts at one that doesn't begin with `# file: `. It takes every further line of a block as an attribute, even one that begins with `#`, and a block with no further line does nothing. So an attribute export's stamp is such a block, `# file: /dev/null/shifted by idshift …`.

An attribute export that begins with `# shifted by idshift` is from an earlier version. `shift` leaves it alone, and setfattr aborts at that line. The line keeps it from being shifted twice, so skip it without deleting it:

    tail -n +2 exports/rootfs.attr | setfattr -h --restore=-

Don't run an earlier version on files that this one shifted. It doesn't know the new stamp, and would shift an attribute export again.

## The demo
demo/main.stet is a small tool that uses the package. It changes its folder, so try it on a copy:

    stet build demo/main.stet -o tmp/demo
    cp -r demo/exports tmp/exports
    tmp/demo tmp/exports --users 0:100000:65536 --groups 0:100000:65536

It prints:

    rootfs.acl:2: shifted owner 0 to 100000
    rootfs.acl:3: shifted owning group 50 to 100050
    rootfs.acl:6: shifted named user 1000 to 101000
    rootfs.acl:7: dropped: named user 70000 has no mapping
    rootfs.acl:9: recomputed the mask from rwx to r-x
    rootfs.attr:2: upgraded the capability, with root 100000

It also takes `--strict`, `--retire ID`, which may be repeated, `--preview`, and `--summary`, which prints the summary in place of the report.

## What's proved
Of the mapping:

- A mapping is accepted exactly when each range is a non-empty run of valid IDs, and no two user ranges, or two group ranges, share a source or a target. `shift` can't be called without one.
- An ID has an image, meaning an ID on the new host, exactly when a source range holds it. The image is at the same offset in that range's target, and no other ID has it.
- Its retired users are just those that it was given.

Of the text that's saved:

- A saved file is a stamp, and then the lines that were read from that file, in order. Each owner, owning group, named entry and capability root is written as the image of the ID that was there, in a packed list too. A packed list is one that's stored as a `system.posix_acl_…` attribute.
- Only three things are left out: XFS's copy of a list, a retired user's named entry, and an entry or a capability whose ID has no image.
- A blank line or a comment line is kept byte for byte, unless it gives an owner or a group. So is an attribute that isn't a packed list, XFS's copy or a capability, even if it has IDs inside it.
- No line of a saved file's records has a CR that's followed by more than white space, and none had one when it was read.
- No named entry of a retired user is saved, shifted or not, in a packed list either.
- No attribute whose name is spelled `trusted.SGI_ACL_…` is saved. A record with a copy is refused unless it has the `system.` attribute of that same list, which is never left out.
- An owner's line, a line of a list, an attribute's value and a packed list each read back as they were written.
- A capability is saved in the new form, with the same permitted, inheritable and effective bits. An old-style one's root is the image of user 0.

Of a list that isn't refused, packed or not, as its lines are rewritten:

- After a drop, its mask is the union of its remaining named users, owning group and named groups. With no drop, no permissions change.
- Each entry that stays gives the same access as before, once the mask is applied.
- Nobody gains or loses access if their user and groups all have a mapping, except a retired user whom the list names.
- If anyone whose user has a mapping gains access, the drop of their own entry, or of one of their groups, is noted with a gain. It shows at least one of the permissions that they're now granted.
- A group's gain is just what `other::` gives and its entry, under the old mask, didn't. A retired user's also counts what the groups that stay give, and they have one only if they have a mapping.

Those rules have three limits:

- They cover the access that a list gives, and not root's privileges or a later `chmod`. Root can no longer execute a file if a drop takes the last `x` out of its mode.
- For a default list, they cover a new file whose mode gives others no more than its group, as 0666, 0755 and 0711 do, or gives its group nothing.
- They stop at the list's own lines. It's proved that a list never runs on past a blank line or a `# file:` line, unless that line is itself refused. It's only tested that a list has all of its record's entries, that its new permissions reach the saved file, and that a noted gain reaches the report's text, and the summary with the right path.

Of a run:

- It saves no file if it has refused one that it looked at, or couldn't read it, and it looks at none after its first save.
- A file that it stamps is recognized by the same mapping, and a file that's recognized isn't saved again. That the ranges and retired users may then be given in another order is only tested.

Of a preview:

- It does nothing to any file but read it.

The proofs take Linux's way of deciding access from core/linux.stet, and the formats from the definitions at the ends of core/syntax.stet, attributes.stet, packed_acl.stet and capability.stet. Those were written by hand. The proofs also assume the claims of Stet's standard library.

## What's only tested
A run that refused every file, or passed over one, would still meet the claims about saved text, lists and runs. These are tested:

- That a good export is accepted and rewritten, that strict runs and bad lines halt, and that the report has every change and refusal by file and line. Whole folders are compared with a plain model, under drawn mappings and IDs of any size.
- That a retired user's drop is reported as such, and doesn't halt a strict run, against the same model.
- That a preview gives a run's report, and halts when a run does, against the same model.
- That each change and refusal has its record's path, with its escapes decoded.
- That a summary's counts and lines are right, against a plain model, and that it announces every gain that a second model of Linux's decision finds. That no path can pass for another of its lines has examples, and each prefix of each other kind of line is tried as a path.
- That the summary counts a file as limited just where an entry that stays is saved with less, for drawn lists.
- That a report's lines and its summary's tell of the same gains, for drawn reports.
- That XFS's copy is accepted and reported wherever its record has the list, against the model of a run. Also that a copy is refused if its name is spelled with escapes. No real XFS was tried.
- That an export which ends before its last record's list is refused, and that no cut of a getfacl export gets the wrong owner or group saved. Drawn exports are cut at every byte.
- That a line is refused for a CR just where more than white space follows it. Drawn exports have some of their line feeds turned into CRs.
- That the text shows each byte of a name or a path that isn't UTF-8 as `\x` and its own two digits.
- That a drop is refused for granting access only when it would, against that second model of Linux's decision.
- That the rest of a changed line, such as its comment, is kept, and that NFS's own access lists are refused. These have examples. NOTES.md says which attributes are kept as they are.
- That a file is refused if it was stamped with another mapping or another set of retired users, or its records have been edited since, and that it's then refused only at its stamps. That an earlier version's stamp counts as having none has an example.
- That a shifted export still restores, and sets only what its records say, against models of the two readers' assumed rules.
- That no file is shifted twice or left half written, under simulated crashes, power cuts, disk failures and overlapping runs.
- That a run which is canceled, or whose disk fails, reports every change that it saved, and that an immutable or append-only file is refused before any save.

Three things are checked as it runs, and would panic: that a field is found in its own line, that a record's refusal has a line number, and that a summary's counts fit in an Int.

The binary layouts were checked against values from Linux and setcap. A running kernel gave one user the same answers before and after a shift, on 800 small packed lists, each used as an access list, and as a default list under 14 of the modes above. That was done by hand, and leaves out the lists that were refused. The package hasn't been tried with getfacl, getfattr or their `--restore` counterparts themselves.
