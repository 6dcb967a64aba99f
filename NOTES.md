# Notes

## Open questions
None.

## What must always hold
1. A mapping whose source ranges or target ranges overlap is refused before any record changes.
2. Every ID that's written lies in a target range, and is the image of exactly one source ID.
3. After a drop, the list's mask is the union of its remaining named users, owning group and named groups.
4. Nobody who stays on an access list gains or loses access, if their groups all have a mapping. For a default list, that's on the files that are created under it with a mode that gives others no more than the group, such as 0666, 0755 and 0711, or gives the group nothing. Root's privileges are left out.
5. An upgraded capability keeps its permitted, inheritable and effective bits, and its root ID is the image of user 0.
6. A run that refuses anything changes nothing, unless a save itself fails.
7. No file is shifted twice or left half written, even if a run is cut off and started again.
8. An export that `setfacl --restore` or `setfattr --restore` accepted before a run is accepted by it afterwards, with no editing, and sets only what its own shifted records say.
9. No copy of a list carries the old host's IDs into a shifted export, and no list is lost by leaving out its copy.
10. A preview writes nothing. A run straight after it reports the same changes and refusals, but for what only writing can show.
11. If a drop gives more access to anyone whose user has a mapping, the summary has a `may gain` line for that file. For a default list, that's under the modes of rule 4.
12. No path can pass for another line of the summary, or make a `may gain` line begin as another kind of line does.
13. No named entry of a retired user is saved, shifted or not.
14. With no retired users, a run that succeeds saves the same bytes as before users could be retired.
15. A report and its summary tell of the same gains.

## Other rules
- Records are in the text formats that `getfacl -n` and `getfattr -d` print.
- A source range may overlap a target range, as when 0..65535 moves up by 1000. Only two sources, or two targets, are refused.
- An owner or an owning group is never dropped, since the file would be restored as whoever unpacked it, usually root. One that has no mapping is refused, strict or not.
- Users are retired by their source IDs, in any order and with any repeats. Their named entries are dropped from every list, in a strict run too, and whether or not they have a mapping. The line is `dropped: named user 1001 is retired`. An owner, a capability's root or a group with the same number isn't retired.
- A recomputed mask gives nobody more access. The remaining entries are first cut down to what the old mask let through, so `user:1000:rwx` under `mask::r--` becomes `user:1000:r--`, and the mask is then their union. Each cut is reported.
- Linux doesn't consult a list whose mask is `---`, so someone shut out by `user:1000:---` gets what `other::` gives. A drop that would let them in that way is refused, even a retired user's. So is one that would let them into a default list's new files, as when the mask becomes `--x` beside `other::r-x`. A strict run checks a list for this only if it refuses none of that list's entries for having no mapping.
- A drop isn't refused for what it does under any other mode than those of rule 4. Under 0745, say, someone whom a default list shuts out can still get what `other::` gives.
- An entry with no mapping is dropped even if it shuts people out. Without `group:70000:---`, that group's members get what `other::` gives.
- Each drop that has a `may gain` line in the summary shows that gain on its own line of the report, even where the summary gives it once for several. A retired user's line ends in `, and may gain r--`, and a group's in `, and its members may gain r--`. For a default list, ` on new files` follows.
- IDs run from 0 to 4294967294. In text they have to be decimal with no leading zero, so an export with user names is refused. That goes for the demo's `--retire` too.
- A line in which a CR is followed by anything more than white space is refused, with `this isn't a line of an exported record`, and is no part of any record. If it begins with a stamp, it's refused as a stamp. An export that's already shifted stays so.
- A record starts at a blank line or a `# file:` line. Its access list and its default list are separate, and only one that loses an entry has its mask recomputed. The mask stays when the last named entry goes.
- A file is refused as cut short, on its last record's `# file:` line, if that record has an `# owner:` or `# group:` line, no entry or attribute, and no blank line after it. Such lines count even if their values are refused, and half an entry doesn't. A file that's already shifted stays so.
- A list has to have one `user::`, `group::` and `other::` entry, and one mask if it names anyone.
- `system.posix_acl_access` and `system.posix_acl_default` attributes are shifted like any other list. Their values, and a capability's, have to be in hex or base64, and keep that encoding.
- `trusted.SGI_ACL_FILE` is XFS's copy of `system.posix_acl_access`, and `trusted.SGI_ACL_DEFAULT` of `system.posix_acl_default`. A copy is left out if its own record has that attribute, before or after it, whatever the copy's value and in a strict run too, unless its line is refused for a CR. Otherwise it's refused. If the list's value is malformed, only the list is refused.
- Other `system.` attributes and `trusted.SGI_ACL_` ones are refused, since they may hold IDs. So is a `security.` one with an escape in its name, and a `trusted.SGI_ACL_` one that's spelled with an escape, even beside its list. The remaining `user.`, `trusted.`, `security.` and `btrfs.` attributes are kept as they are, and so are comments, line endings and the order of entries. Any other line is refused.
- `security.nfs4_acl`, `security.NTACL`, `user.containers.override_stat`, `security.evm` and their like are among those that are kept, whatever IDs they hold.
- A file that had any attribute before the run is stamped for setfattr, with an empty block: `# file: /dev/null/shifted by idshift …` and a blank line, 71 bytes in all. Any other file is stamped for setfacl, with the 54-byte comment `# shifted by idshift …`.
- For rule 8, setfattr doesn't count as accepting an export that has no attributes.
- Either stamp counts on any file. So an attribute export that an earlier version gave the comment is already shifted, and is left as it is.
- A file that needs no change isn't rewritten or stamped.
- A file that was stamped with another mapping or another set of retired users, or that was edited after it was stamped, is refused. It's refused at each of its stamps, wherever they are in it, and for nothing else. A stamp from before users could be retired counts as having none. To shift it again on purpose, delete its first line.
- A link or a special file is refused. So is a file that's over the grant's size cap, or would be once it's shifted and stamped, and one that needs a change but can't be opened for writing.
- A crash may leave a hidden `.NAME.….saving~` file. Runs pass over these, and they can be deleted.
- A run that halts goes on reading, so its report has every file's refusals. A run's report lists only the changes that it saved, and its line numbers are those from before the run. So a preview that halts lists no changes, and its summary has no `may gain` lines.
- In the text of a report, a summary or a failure, each byte of a name or a path that isn't part of valid UTF-8 is shown as `\x` and its own two digits, as in `caf\xe9`. So are the bytes of a character that's unsafe to print, such as a line feed, and a backslash that doesn't begin such an escape. So one that really has the characters `\xe9` looks the same as one with the byte E9, and only the data tells them apart.
- A change's or a refusal's path is what follows `# file: `, up to the LF or CR LF, on the nearest such line at or above its own, with no blank line between. A stamp isn't such a line, and nor is one that's refused for a CR. Any other line that starts a record is, however it's spaced, as in `#file:a`, and just one space after the colon is left out.
- In a path, two backslashes stand for one, and a backslash with three octal digits up to 377 for that byte. Any other backslash is kept.
- A summary counts the report's exports by status, and its lines as changes and refusals. Drops are among the changes. A retired user's entry is one, and leaving out XFS's copy isn't.
- A summary lists each ID that the report drops or refuses for having no mapping, and not for being retired: users and then groups, each by rising ID. Owners and capability roots are users. A path counts once, by its bytes, however many lines or exports have it, and the first is the first in the report. Where there's no path, the export's name and the line stand for it, so each such line counts as a file.
- If the report has any `limited … as the old mask did` line, its summary has one line such as `limited to the old mask: 2 files, first d`. It follows the `no mapping` lines, counts and names files as they do, and comes before the `may gain` lines.
- A summary has a `may gain` line for each dropped named group whose list's `other::` gives something that its entry, under the old mask, didn't, unless that mask was `---`. They're in the report's order, and identical lines are given once. Two files that only look the same share a line, and each is in the summary's data.
- After those, and in the same way, a summary has a `may gain` line for each dropped entry of a retired user who has a mapping, if `other::` or a group that stays on the list gives something that the entry didn't. All are taken under the old mask, and there's no line if that was `---`. An export doesn't say who is in which group, so every group counts, and so does an entry for the file's own owner.
- Where a `may gain` line would begin with `exports: `, `changes: `, `no mapping for ` or `limited to the old mask: `, its first letter is shown as an escape, as in `\x6eo mapping for …`. That's so even if the colon is the line's own, as for the path `exports`, and for a name that stands for a path.
- A report exists only once `shift` returns, so the changes that a killed run saved are never reported.
- Nothing else may write to the folder during a run. What's written to a file between its read and its save is overwritten, and the run succeeds.
- A save can fail after the file has been replaced. That file is then `halted`, with both its changes and the refusal. If it can't be read back to find out, its changes are listed all the same.
