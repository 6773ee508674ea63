# Reviews

## 2027-01-08, at a239670
**I found no bug.**

### What I tried
I read the code, and drove the package from a program that adds it.
- 2,160 random histories, against a separate model that walks everything. All 17 million calls agreed, including the reason and path of the 7 million that were refused. They mixed every change and question, at batch sizes from 1 to 2^63 - 1, with up to 30 marks, folders of up to 2,900 names, bad and stale paths, ties, sizes around 2^38 and 2^63, and names that are very long or have dots, NULs or emoji. Some replaces were between two names of one file.
- Extremes, by the clock: a file with 500,000 names, 500,000 files of one size in a folder, a branch 200,000 deep, 100,000 marks dropped in three orders, a name of 10 MB, saves in folders whose pages or index are just full, and moves with 300,000 folders pending. No step took 2 s.
- The README's example, the demo and slow/as_a_dependency.sh all work.

### For the owner to decide
These follow NOTES.md, so they aren't bugs, but each could hurt or puzzle a user. The first two are its open questions.
1. **Saving over a file that someone has linked to charges them for the old version.** /ann/film has 900 bytes and the later name /bo/film. Put /ann/draft, of 55 bytes, over /ann/film. /bo goes from 0 to 900, and the volume stays at 955. The ticket says that the old file is deleted and that its bytes come off the totals, which would leave 55. It shows as a handover.
2. **A pupil can keep a file at the same path and pass its charge to someone else.** From the same two names, link /ann/film as /ann/tmp, and put /ann/tmp over /ann/film. The paths and the file are as they were, but /ann has 0 bytes and /bo has 900. With no third name the charge stays, and the handover reads "/ann/film, from /ann/film". A removal and a move would do the same.
3. **A later mark can slow a report since an earlier one.** Set "m", make 200,000 folders with a file each in /t, set "n", and remove them. A report on /t since "m" has no rows, but reads each of those folders, in 17 ms. Once "n" is dropped it reads none. The answer is right either way.

### What's called proved
README.md said that dropping one mark is proved to keep what's saved for the others. That's proved only inside src/marks.stet. In a scratch copy, I had `drop_mark` throw away both marks when there are two, and all 437 claims still passed. tests/agreement.tests caught it. The README now calls that part tested.
