# Notes

## Open questions
- The spec doesn't say which name a file is charged to. It's the oldest name that the file still has, so making a link to someone's file never takes the charge off their folder.
- The spec doesn't say how much of a volume to simulate. It's tables of records in memory that count their reads and writes. Files have sizes and no contents, and nothing is saved.
- The spec doesn't say whether the count of reads should fall when the package gets quicker in memory. It doesn't: `traffic` counts what a volume with no cache and a record for each file would do.
- The spec doesn't say whether a renamed home grew. `growth` matches by name, so a home that was renamed between two listings looks new, and can come first though it gained nothing. Following a rename would need an id for each folder in a listing.
- The spec doesn't say how much one read can fetch. A folder counts as one record however many names it has, though 50,000 homes fill 782 pages. Counting pages would be closer to a real disk, and would raise the counts for wide folders.

## Rules that must always hold
1. A folder's bytes, file count and largest file are what I'd get by walking all of it, even with updates pending.
2. A file with several names is charged to exactly one of them, and the charge moves if that name is removed.
3. The search for the biggest files never skips a larger file.
4. Moving a folder shifts its totals whole. Nothing is lost or counted twice, and nothing inside it is opened.
5. A question opens only the branches that could matter, however big the volume is.
6. A change that's refused changes nothing.

## Other rules
- A name keeps its age, and any charge, when it's moved or renamed.
- A name that isn't charged adds nothing to any total, not even to the file count, and the search never returns it.
- Only files can have several names. Folders take no bytes, and aren't counted as files.
- Files of equal size come out of the search in no particular order, and any of them may take the last place.
- Names that grew by the same amount come out of `growth` in the order that the later listing has them, which is by name unless the caller has reordered it. If a caller puts a name in the earlier listing twice, the later one counts.
- Names are compared byte for byte, and have no limit on their length or depth.
- A write is refused if it would take the volume past 2^63 - 1 bytes.
- Records have 32-bit numbers, so more than 2^32 folders, files with links, links or names in one folder is a panic, as running out of memory is.
