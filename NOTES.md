# Notes

## Open questions
- The ticket on replacing says that the old file is deleted. Should it be, if it has other names? Rule 2 says that its charge moves, so it loses just the name that's replaced, and stays in the volume's totals. Otherwise one pupil's save would destroy another's copy.
- It doesn't say what happens if the two paths are different names of one file. The second name is removed and the first takes its place, so the first path is free, as after any replace. POSIX's `rename` would keep both.

## Rules that must always hold
1. A folder's bytes, file count and largest file are what I'd get by walking all of it, even with updates pending.
2. A file with several names is charged to exactly one of them, and the charge moves if that name is removed.
3. The search for the biggest files never skips a larger file.
4. Moving a folder shifts its totals whole. Nothing is lost or counted twice, and nothing inside it is opened.
5. A question opens only the branches that could matter, however big the volume is.
6. A change that's refused changes nothing.
7. A report is what I'd get by comparing full walks from the mark and from now, whatever was pending and whichever other marks were set or dropped.
8. Marks change no total, name or charge.
9. After a replace, the second path has the moved file, at the size that it had.
10. A replace that's refused leaves both files as they were.

## Other rules
- A file is charged to the oldest name that it still has, so making a link to someone's file never takes the charge off their folder.
- The volume is tables of records in memory. Files have sizes and no contents, and nothing is saved.
- `traffic` counts what a volume with no cache and a record for each file would do. A folder is one record however many names it has.
- `growth` matches by name, so a home that was renamed between two listings looks new. A report since a mark follows the folder.
- A name keeps its age, and any charge, when it's moved or renamed.
- A replace onto another name has the effect of removing that name and then moving the first, and counts no more reads or writes than those two would, at any batch size. The moved name keeps its own age.
- If a replace passes the old file's charge to another name, that's a handover from its second path, even if the heir is the name that then moves there.
- A name that isn't charged adds nothing to any total, not even to the file count, and the search never returns it.
- Only files can have several names. Folders take no bytes, and aren't counted as files.
- Files of equal size come out of the search in no particular order, and any of them may take the last place.
- Names that grew by the same amount come out of `growth` in the order that the later listing has them, which is by name unless the caller has reordered it. If a caller puts a name in the earlier listing twice, the later one counts.
- Names are compared byte for byte, and have no limit on their length or depth.
- A write is refused if it would take the volume past 2^63 - 1 bytes.
- Records have 32-bit numbers, so more than 2^32 folders, files with links, links or names in one folder is a panic, as running out of memory is.
- Any text can name a mark, even an empty one, and there may be any number of marks. Setting a name that's in use is refused, as is dropping or asking about one that isn't. The mark is checked before the path.
- A folder is the same one when it's renamed or moved. One that's removed and made again is another, so a subfolder that's moved out of the first and into the second has arrived.
- A report's rows are for folders that stayed, are new, arrived or are gone. It leaves out one that stayed and has the same bytes, and any row with 0 bytes both then and now. The greatest gain is first, then they go by name, and then a gone row is last.
- A handover is a file that still exists, and whose charge has passed to another name since the mark, even if it was made after the mark. It has the path that was given to the latest removal that passed the charge, as that was spelled then. The largest is first, and ties go by present path. A move is no handover.
- Setting a mark carries what's pending, and opens nothing else. A report carries only what's pending under its folder, and then looks only at the folders directly in it that have come, gone or had a change under them. Handovers looks only at files whose charge has passed, and their paths.
- What's kept for marks is in memory, so it adds nothing to `record_count`, and a change counts the same with marks as without.
- Memory for marks follows what has changed since them, and dropping them releases it. Changes don't get slower with each mark kept.
