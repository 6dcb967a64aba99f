# Notes

## Open questions
1. **Does setfattr "accept" an export that has no attributes?** By its assumed rules it wouldn't abort at getfacl's output, but would try to set `# owner: 0` and `user::rwx` as attributes. Taken as no, since Linux allows no such names. No stamp line suits both tools, so such a file gets setfacl's.
2. **For which new files does a default list have to keep its access?** A new file's mask is the default list's, cut down to the mode that the file is created with, so a smaller mask can come out empty. Taken as any mode that gives others no more than the group, such as 0666, 0755 and 0711, or gives the group nothing. Under any other, such as 0745, someone whom the list shuts out can still get what `other::` gives. To cover every mode would refuse ordinary drops, such as one that takes `mask::rwx` to `r-x` beside `other::r-x`.
3. **May an entry that shuts people out be dropped?** With `group:70000:---` beside `other::r--`, dropping the entry lets that group's members read the file, even those whose users have a mapping. Taken as yes, since the spec drops any entry with no mapping, and the group doesn't exist on the target. The report calls it an ordinary drop. The alternative is to refuse to drop an entry that gives less than its holder would then get.
4. **Does a killed run's report have to survive?** A report exists only once `shift` returns, so the drops that a killed run saved are never reported, and their old text is gone. Taken as no. The alternatives are a dry run whose report the caller saves first, or a journal in the folder.
5. **May anything else write to the folder during a run?** Taken as no. Every file is read before any is saved, so what's written to one in between is overwritten, and the run succeeds. Reading each again before its save would catch most such writes, but would halt a run that has already saved other files.
6. **Which other attributes hold IDs?** Only the names below are refused. `security.nfs4_acl`, `security.NTACL` and `user.containers.override_stat` are kept with their IDs as they were, and so is `security.evm`, which signs the old owner. The opposite case is XFS, whose `trusted.SGI_ACL_` copies of each list halt a run, though they could be dropped.
7. **Should an export that was cut short be refused?** It is if the cut leaves a bad line or an incomplete list. Otherwise it's shifted, even if it ends in `# owner: 10` that was `# owner: 1000`. To ask for the blank line that ends each record would catch most cuts, but refuse some exports that were made by hand.

## What must always hold
1. A mapping whose source ranges or target ranges overlap is refused before any record changes.
2. Every ID that's written lies in a target range, and is the image of exactly one source ID.
3. After a drop, the list's mask is the union of its remaining named users, owning group and named groups.
4. Nobody who stays on an access list gains or loses access, if their groups all have a mapping (question 3). For a default list, that's on the files that are created under it (question 2).
5. An upgraded capability keeps its permitted, inheritable and effective bits, and its root ID is the image of user 0.
6. A run that refuses anything changes nothing, unless a save itself fails.
7. No file is shifted twice or left half written, even if a run is cut off and started again.
8. An export that `setfacl --restore` or `setfattr --restore` accepted before a run is accepted by it afterwards, with no editing, and sets only what its own shifted records say.

## Other rules
- Records are in the text formats that `getfacl -n` and `getfattr -d` print.
- A source range may overlap a target range, as when 0..65535 moves up by 1000. Only two sources, or two targets, are refused.
- An owner or an owning group is never dropped, since the file would be restored as whoever unpacked it, usually root. One that has no mapping is refused, strict or not.
- A recomputed mask gives nobody more access. The remaining entries are first cut down to what the old mask let through, so `user:1000:rwx` under `mask::r--` becomes `user:1000:r--`, and the mask is then their union. Each cut is reported.
- Linux doesn't consult a list whose mask is `---`, so someone shut out by `user:1000:---` gets what `other::` gives. A drop that would let them in that way is refused. So is one that would let them into a default list's new files, as when the mask becomes `--x` beside `other::r-x`.
- IDs run from 0 to 4294967294. In text they have to be decimal with no leading zero, so an export with user names is refused.
- A record starts at a blank line or a `# file:` line. Its access list and its default list are separate, and only one that loses an entry has its mask recomputed. The mask stays when the last named entry goes.
- A list has to have one `user::`, `group::` and `other::` entry, and one mask if it names anyone.
- `system.posix_acl_access` and `system.posix_acl_default` attributes are shifted like any other list. Their values, and a capability's, have to be in hex or base64, and keep that encoding.
- Other `system.` attributes and `trusted.SGI_ACL_` ones are refused, as is a `security.` one with an escape in its name, since they may hold IDs. The remaining `user.`, `trusted.`, `security.` and `btrfs.` attributes are kept as they are, and so are comments, line endings and the order of entries. Any other line is refused.
- A file that had any attribute before the run is stamped for setfattr, with an empty block: `# file: /dev/null/shifted by idshift …` and a blank line, 71 bytes in all. Any other file is stamped for setfacl, with the 54-byte comment `# shifted by idshift …`.
- Either stamp counts on any file. So an attribute export that an earlier version gave the comment is already shifted, and is left as it is.
- A file that needs no change isn't rewritten or stamped.
- A file that another mapping stamped, or that was edited after it was stamped, is refused. To shift it again on purpose, delete its first line.
- A link or a special file is refused. So is a file that's over the grant's size cap, or would be once it's shifted and stamped, and one that needs a change but can't be opened for writing.
- A crash may leave a hidden `.NAME.….saving~` file. Runs pass over these, and they can be deleted.
- A run that halts goes on reading, so its report has every file's refusals. A report lists only the changes that were saved by its own run, and its line numbers are those from before the run.
- A save can fail after the file has been replaced. That file is then `halted`, with both its changes and the refusal. If it can't be read back to find out, its changes are listed all the same.
