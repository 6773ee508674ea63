# Notes

## Rules that must always hold
1. A folder's bytes, file count and largest file are what I'd get by walking all of it, even with updates pending.
2. A file with several names is charged to exactly one of them, and the charge moves if that name is removed.
3. The search for the biggest files never skips a larger file.
4. Moving a folder shifts its totals whole. Nothing is lost or counted twice, and nothing inside it is opened.
5. A question opens only the branches that could matter, however big the volume is.
6. A change that's refused changes nothing.
7. A report is what I'd get by comparing full walks from the mark and from now, whatever was pending and whichever other marks were set or dropped.
8. Marks change no total, name or charge.
9. After a replace, the second path has the moved file, at the size that it had.

## Other rules
### Names and files
- Names are compared byte for byte, and have no limit on their length or depth.
- Only files can have several names. Folders take no bytes, and aren't counted as files.
- A name that isn't charged adds nothing to any total, not even to the file count, and the search never returns it.
- A name keeps its age, and any charge, when it's moved, renamed or put over another.
- A replace onto another name has the effect of removing that name and then moving the first, and counts no more reads or writes than those two would, at any batch size. So if the paths are different names of one file, the second name goes, and the first takes its place.
- A write is refused if it would take the volume past 2^63 - 1 bytes.
- Records have 32-bit numbers, so more than 2^32 folders, files with links, links or names in one folder is a panic, as running out of memory is.

### Searches and listings
- Files of equal size come out of the search in no particular order, and any of them may take the last place.
- If a caller puts a name twice in the earlier listing that it gives to `growth`, the later one counts.

### Marks
- Any text can name a mark, even an empty one, and there may be any number of marks. Setting a name that's in use is refused, as is dropping or asking about one that isn't. The mark is checked before the path.
- A folder that's removed and made again is another folder, so a subfolder that's moved out of the first and into the second has arrived.
- A report's rows that have the same gain go by name, and then a gone row is last.
- A handover is a file that still exists, and whose charge has passed to another name since the mark, even if it was made after the mark. It has the path that was given to the latest removal that passed the charge, as that was spelled then. For a replace, that's its second path, even if the heir is the name that then moves there. A move is no handover.
- Setting a mark carries what's pending, and opens nothing else. A report carries only what's pending under its folder, and then looks only at the folders directly in it that have come, gone or had a change under them. Handovers looks only at files whose charge has passed, and their paths.
