# Notes

## Open questions
None.

## What must always hold
1. A mapping whose source ranges or target ranges overlap is refused before any record changes.
2. Every ID that's written lies in a target range, and is the image of exactly one source ID.
3. After a drop, the list's mask is the union of its remaining named users, owning group and named groups.
4. Nobody who stays on an access list gains or loses access, if their groups all have a mapping. For a default list, that's on the files that are created under it with a mode that gives others no more than the group, such as 0666, 0755 and 0711, or gives the group nothing. Root's privileges are left out.
5. An upgraded capability keeps its permitted, inheritable and effective bits, and its root ID is the image of user 0.
6. A run that refuses anything changes nothing, unless a save itself fails.
7. No file is shifted twice or left half written, even if a run is cut off and started again.
8. An export that `setfacl --restore` or `setfattr --restore` accepted before a run is accepted by it afterwards, with no editing, and sets only what its own shifted records say. setfattr doesn't count as accepting an export that has no attributes.
9. No copy of a list carries the old host's IDs into a shifted export, and no list is lost by leaving out its copy.
10. A preview writes nothing. A run straight after it reports the same changes and refusals, but for what only writing can show.
11. If a drop gives more access to anyone whose user has a mapping, the summary has a `may gain` line for that file, and a report and its summary tell of the same gains. For a default list, that's under the modes of rule 4.
12. No path can pass for another line of the summary, or make a `may gain` line begin as another kind of line does.
13. No named entry of a retired user is saved, shifted or not.

## Other rules
These are the ones that neither SPEC.md nor README.md gives.

### IDs and ranges
- IDs run from 0 to 4294967294. In text they have to be decimal with no leading zero, so an export with user names is refused. That goes for the demo's `--retire` too.
- The order of ranges and of retired users doesn't matter, and nor does a retired user who's given twice.
- A retired user's entry is reported as `dropped: named user 1001 is retired`. In the data that's the change `:retired`, and `:dropped` is only for an ID with no mapping.
- A source range may overlap a target range, as when 0..65535 moves up by 1000.
- An owner or an owning group that has no mapping is refused, strict or not. If it were dropped, the file would be restored as whoever unpacked it, usually root.

### Lines and records
- A record starts at a blank line or a `# file:` line, however that's spaced, as in `#file:a`.
- A line that isn't blank, a comment, an entry or an attribute is refused, with `this isn't a line of an exported record`. So is one with text after a CR, though if it begins with a stamp it's refused as a stamp. Those lines and stamps are no part of any record, so they don't start one, give a path or count as its list.
- An export is refused as cut short on its last record's `# file:` line. An owner, a group, an entry or an attribute counts toward that even if its value is refused, and half an entry doesn't.
- A change's or a refusal's path is what follows the colon on its record's `# file:` line, less one space and the LF or CR LF. In it, two backslashes stand for one, and a backslash with three octal digits up to 377 for that byte. Any other backslash is kept.

### Lists
- A list has to have one `user::`, `group::` and `other::` entry, and one mask if it names anyone.
- A record's access list and its default list are separate, and only one that loses an entry has its mask recomputed. The mask stays when the last named entry goes.
- Linux doesn't consult a list whose mask is `---`, so someone shut out by `user:1000:---` gets what `other::` gives. That's why a drop can be refused for emptying the mask. It's also refused if it would let them into a default list's new files, as when the mask becomes `--x` beside `other::r-x`. Only the modes of rule 4 count, so under 0745, say, they can still get in. A strict run checks a list for this only if it refuses none of that list's entries for having no mapping.

### Attributes
- The value of a packed list or a capability has to be in hex or base64, and keeps that encoding.
- `trusted.SGI_ACL_FILE` is XFS's copy of `system.posix_acl_access`, and `trusted.SGI_ACL_DEFAULT` of `system.posix_acl_default`. A copy is left out if its own record has that attribute, before or after it, whatever the copy's value and in a strict run too. Otherwise it's refused. If the list's value is malformed, only the list is refused.
- Other `system.` attributes and `trusted.SGI_ACL_` ones are refused, since they may hold IDs. So is a `security.` one with an escape in its name, and a `trusted.SGI_ACL_` one that's spelled with an escape, even beside its list. The remaining `user.`, `trusted.`, `security.` and `btrfs.` attributes are kept as they are.

### Files
- A link or a special file is refused. So is a file that's over the grant's size cap, or would be once it's shifted and stamped, and one that needs a change but can't be opened for writing.
- A file that needs no change isn't rewritten or stamped.
- A rewritten file that had any attribute before the run is stamped for setfattr, with `# file: /dev/null/shifted by idshift …` and a blank line, 71 bytes in all. Any other is stamped for setfacl, with the 54-byte comment `# shifted by idshift …`. A file that begins with either stamp, made for this mapping and for just what follows it, is already shifted, whatever that is. Any other file with a stamp is refused at each of its stamps, wherever they are, and for nothing else. To shift it again on purpose, delete its first line.
- A crash may leave a hidden `.NAME.….saving~` file. Runs pass over these, and they can be deleted.
- A save can fail after the file has been replaced. That file is then `halted`, with both its changes and the refusal. If it can't be read back to find out, its changes are listed all the same.

### Reports and summaries
- A run that halts goes on reading, so its report has every file's refusals. It lists only the changes that were saved. Line numbers are those from before the run. A preview gives the status `to_rewrite` where a run would give `rewritten`.
- In the text of a report, a summary or a failure, each byte of a name or a path that isn't part of valid UTF-8 is shown as `\x` and its own two digits, as in `caf\xe9`. So are the bytes of a character that's unsafe to print, such as a line feed, and a backslash that doesn't begin such an escape. So one that really has the characters `\xe9` looks the same as one with the byte E9, and only the data tells them apart.
- A summary counts the report's exports by status, and its lines as changes and refusals. Drops are among the changes. A retired user's entry is one, though it doesn't count toward a `no mapping` line, and leaving out XFS's copy isn't. Then come its `no mapping` lines, its one `limited` line if any entry was limited, and its `may gain` lines.
- The `no mapping` lines have each ID that the report drops or refuses for having no mapping: users and then groups, each by rising ID. Owners and capability roots are users. In those and the `limited` line, a path counts once by its bytes, and the first is the first in the report. Where a record has no path, the export's name and the line stand for it, as in `a.acl:7`, so each such line counts as a file.
- A dropped entry has a gain if those whom it named can fall back on something that it didn't give. A group's members fall back on `other::`. A retired user who has a mapping falls back on that and on every group that stays, since an export doesn't say who is in which, and even if they own the file. Entries are taken under the old mask, and there's no gain if that was `---`. Each such drop's line of the report ends in its gain, as in `, and may gain r--` or `, and its members may gain r--`. For a default list, ` on new files` follows, in the summary too. The summary has the groups' gains and then the users', each in the report's order, and gives identical lines once. So two files that only look the same share a line, though each is in its data.
- Where a `may gain` line would begin with `exports: `, `changes: `, `no mapping for ` or `limited to the old mask: `, its first letter is shown as an escape, as in `\x6eo mapping for …`. That's so even if the colon is the line's own, as for the path `exports`, and for a name that stands for a path.
