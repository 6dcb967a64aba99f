# Reviews

## 2027-01-07, of 5be150b
**No bug found.**

### What was tried
All of it went through the built demo, but for README's example, which was added to a new project and run with retired users and a preview.

- 4,000 drawn exports against a separate model: listed and packed lists, all three forms of capability, hex and base64, CR LF, retired users, strict runs, and mappings that reorder IDs or reach 4294967294. The saved bytes and the halts agreed, and each preview printed its run's report. Every gain that a search of requests found had its summary line. A rerun with the ranges and retired users shuffled found the export already shifted. A running kernel accepted all 11,681 shifted lists and capabilities.
- Names and values that look like records or stamps, a record given twice, and a stamped export that was cut, doubled, added to or put inside another.
- 40 odd export names, hard and symbolic links, a pipe, a folder 600 deep, and a missing folder. A saved export kept its mode, owner and attributes.
- 60 runs stopped by a signal, alone or beside one or two others, and then run again. No export was shifted twice or left half written.
- Exports of up to 246 MB took at most 7.2 s, and 32,000 small ones took 17 s. 20,000 ranges with 20,000 retired users weren't slow. Memory was 3.6 to 6 times the folder's size, and 8 to 11 times with 20 to 8,000 dropped groups on every file, much as README says.

This machine has no getfacl, getfattr, setfacl, setfattr or XFS, so none was tried. Nor was a user other than root.

### Gaps, for the owner to decide
README.md or NOTES.md already names all but the last. Users and groups are mapped 0:100000:65536 unless it says otherwise.

1. **Most cuts of an export go unnoticed.** An empty export passes, and so does one that ends in `# file: srv/se`, or after a folder's access list and before its default list. One that ends in `security.capab` is stamped with that line kept and the capability lost. Each run succeeds. Both tools end every record with a blank line, so all but a cut between records could be told. Should an export have to end in one?
2. **A strict run can open a file to a retired user.** With `user:1001:---`, `mask::r--`, `other::r--` and 1001 retired, the report says only `dropped: named user 1001 is retired`. Just the summary says `may gain r--`, and the demo prints one or the other. A lenient run does the same to the members of `group:70000:---`. Should the report's line show the gain?
3. **A default list can let in someone who stays on it, with no warning.** Take the defaults `user::rwx`, `user:70000:r--`, `user:1002:---`, `group::--x`, `mask::r-x` and `other::--x`. The mask becomes `--x`, so by Linux's rule 1002 can then execute a file that's created with mode 0745. The summary has no `may gain` line.
4. **Other attributes keep the old host's IDs, and nothing says so.** An export with `security.nfs4_acl` and `user.containers.override_stat="1001:1001:0644"` is counted as unchanged, with 1001 retired too. Should such an attribute be reported?
5. **A killed run's drops are never reported.** One was killed after 103 of 3,000 exports, and printed nothing. The rerun listed the other 2,897 drops.
6. **What's written during a run is lost.** A record that was appended to one export while the run read another was gone afterwards, and the run succeeded.
7. **A preview can pass where the run halts.** A 246 MB export previews as `to rewrite`, and the run refuses it for outgrowing the demo's 256 MB cap. Nothing is changed.
8. **Root can lose the right to execute a file.** Linux lets root execute one only if its mode has some `x`, and the mask is part of the mode. Map 0:0:65536, retire 1001, and pack `user::rw-`, `user:1001:r-x`, `group::r--`, `mask::r-x` and `other::---`. On a running kernel the mode went from 0650 to 0640, and root could execute the file before but not after. SPEC.md asks for that mask, so it isn't counted as a bug. Should rule 4 in NOTES.md leave out root's privileges?

## 2027-01-07, of 7d671cf
**No bug found.** This review looked where the one above didn't. Gap 1 comes closest.

### What was tried
- 30,000 drawn exports, most of them damaged by a stray byte, a cut or a moved line, through this demo and that of 3f0b1d1, from before users could be retired. None panicked. With nobody retired, the reports, summaries and saved bytes were the same. Each of the old version's stamps was recognized, and was refused once a user was retired.
- 1,284 runs on a real disk, with an error put into each file system call in turn. No export was damaged, every saved drop was reported, and a rerun finished the job. A run only passed over an export when it was told that the file or its folder was gone.
- Root with all its privileges given up, on read-only, unreadable, sticky and other people's files and folders. Also immutable and append-only folders, a folder with a default list, limits on open files and file size, and a full or closed output.
- A caller of the package, with grants that are restricted to some names or deny all, the size cap at its exact edges, deadlines that end a run midway, and four tasks on one folder.
- 29 odd names of files and folders, and nine ways to spell the folder itself. One path in both tools' escapes, and paths that imitate the summary's lines.
- 143,000 one-record exports took 28 s and 83 MB, which is 7.8 times their bytes. A million records in one export took 1 s and about 4 times its size. Lists of 8,000 entries weren't slow.

The real getfacl, getfattr, setfacl and setfattr, XFS and other users still haven't been tried.

### Gaps, for the owner to decide
Users and groups are mapped 0:100000:65536 unless it says otherwise.

1. **A path that's just `exports` or `changes` begins its gain line as the summary's counts do.** Take `# file: exports`, `user::rwx`, `group::r-x`, `group:70000:---`, `mask::r-x` and `other::r-x`. The summary has a second line that begins `exports: `, which is `exports: members of group 70000 may gain r-x`. A script that tells lines by their first word would misread it, and miss the gain. NOTES.md can be read as asking for `\x65xports` here. But a test expects the plain name, and the whole line can't be taken for a count, so it isn't counted as a bug. Should rule 12 cover it?
2. **Retiring a user wipes everyone's entries on a folder that's been closed by `chmod 700`.** With `user:1001:rwx`, `user:1002:rwx`, `group::r-x`, `mask::---` and 1001 retired, 1002 and the group are saved as `---`. Nobody's access changes today, but a later `chmod 770` would no longer give it back. The report has each cut, as NOTES.md says. The summary only counts them among the changes. Should it name such files?
3. **Two trees in one folder are summed up as one.** `c1/r.acl` and `c2/r.acl` each have `rootfs/etc/x` with `group:70000:---` and `other::r--`. The summary says `1 file`, and has one `may gain` line, which names neither export. NOTES.md has that rule, so that a tree's two exports count once. Should README.md say to keep one tree in a folder?
4. **A run that finds nothing to do succeeds with no warning.** That goes for an empty folder, a preview whose grant names a subfolder and not its files, and an export whose line feeds have all become CRs, which is read as one long path. `--retire 101001`, given for 1001 by mistake, leaves that user on every list, and nothing says that it matched no entry. Should any of these be reported?
5. **The check before the first save misses two more things.** One is an export that someone else owns in their sticky folder, for a caller without root's privileges. The other is a limit on file size: under one of 1,050 bytes, a 990-byte export was refused as `over the size cap` only at its save. Both runs halted after earlier exports had been rewritten, and reported those. Rule 6 allows that, but README.md says in bold that no file changes if anything is refused, and names neither case.
6. **If the demo can't print, the drops are saved and the report is lost.** With its output on a full disk it rewrote the export, said that it couldn't write, and exited with 101. A rerun has no drops to list. A preview beforehand gives the same report.
