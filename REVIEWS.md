# Reviews

## 2027-01-08, at a239670
**I found no bug.**

### What I tried
I read the code, and drove the package from a program that adds it.
- 2,160 random histories, against a separate model that walks everything. All 17 million calls agreed, including the reason and path of the 7 million that were refused. They mixed every change and question, at batch sizes from 1 to 2^63 - 1, with up to 30 marks, folders of up to 2,900 names, bad and stale paths, ties, sizes around 2^38 and 2^63, and names that are very long or have dots, NULs or emoji. Some replaces were between two names of one file.
- Extremes, by the clock: a file with 500,000 names, 500,000 files of one size in a folder, a branch 200,000 deep, 100,000 marks dropped in three orders, a name of 10 MB, saves in folders whose pages or index are just full, and moves with 300,000 folders pending. No step took 2 s.
- The README's example, the demo and slow/as_a_dependency.sh all work.

### For the owner to decide
These follow NOTES.md, so they aren't bugs, but each could hurt or puzzle a user. The first two are its open questions.
1. **Saving over a file that someone has linked to charges them for the old version.** /ann/film has 900 bytes and the later name /bo/film. Put /ann/draft, of 55 bytes, over /ann/film. /bo goes from 0 to 900, and the volume stays at 955. The ticket says that the old file is deleted and that its bytes come off the totals, which would leave 55. It shows as a handover.
2. **A pupil can keep a file at the same path and pass its charge to someone else.** From the same two names, link /ann/film as /ann/tmp, and put /ann/tmp over /ann/film. The paths and the file are as they were, but /ann has 0 bytes and /bo has 900. With no third name the charge stays, and the handover reads "/ann/film, from /ann/film". A removal and a move would do the same.
3. **A later mark can slow a report since an earlier one.** Set "m", make 200,000 folders with a file each in /t, set "n", and remove them. A report on /t since "m" has no rows, but reads each of those folders, in 17 ms. Once "n" is dropped it reads none. The answer is right either way.

### What's called proved
README.md said that dropping one mark is proved to keep what's saved for the others. That's proved only inside src/marks.stet. In a scratch copy, I had `drop_mark` throw away both marks when there are two, and all 437 claims still passed. tests/agreement.tests caught it. The README now calls that part tested.

## 2027-01-08, a second look, at ed3dddf
**I found no bug.** I have nothing to add to the three points above for the owner, which are still open.

### What I tried
I read the code and the tickets on tuning, marks and replacing, and kept to what the first review left out. Answers were checked against a new model that walks everything, and all of them agreed.
- **Marks on a large volume:** 2.2 million calls on 50,000 homes, over ten days with a mark for each, some of them dropped. Every other day moved and removed no folder, so that the memory of recent paths could fill up.
- **Input aimed at the tables:** 1,500 names built to have the same 64-bit hash, added to one folder, moved and removed again. Also paths on both sides of 255 names and 65,535 bytes, where they stop being remembered.
- **"Counts as it does today":** about 270,000 calls each on the versions from before replacing and before marks. Every answer, read, write and pending count was the same as now. The version from before tuning counts the same too, but for 35 searches.
- **A replace beside a removal and a move:** every ordered pair of file names in 600 small volumes, 20,970 pairs in all, at batch sizes from 1 to 1,024. The totals, sizes and names, and any report and handovers, were the same, and the replace never counted more. Each pair ran on a copy of its volume, and the original never changed.
- **Other builds:** one caller gave the same answers and counts as an optimized program, a development build, and a library for JavaScript, WebAssembly and Python. `stet release` passes.
- **Memory over time:** 2 million rounds of saving, linking, moving and removing on a volume of steady size stayed within 14 MB, with no mark, one old mark, or a week of rolling marks.
- Four tasks saving over the same files through a shared port, `growth` on unsorted and repeated names and the largest sizes, and the wording of errors for odd paths. The counts in the README's table match what test/district.stet prints.
