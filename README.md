# Instant Folder Sizes

This package tells you quickly what fills a huge volume, such as which of a school district's fifty thousand home folders grew overnight. It's a simulated file system that keeps the total bytes, the file count and the largest file's size in every folder's record, so a question takes a few reads and not a full walk. The volume lives in memory. Its files have sizes and no contents, and nothing is saved.

## Find which homes grew, and their biggest files
Add the package to a program with `stet add PATH-TO-THIS-FOLDER school/foldersizes`. Set a *mark* at the moment that you want to compare with. Later, ask for a report on the folder of homes, and then for the biggest files of each home that grew.

```stet
import school/foldersizes { Volume }

fn main() {
  var volume = Volume.new()
  volume.make_folder("/home")
  for pupil in ["ann", "bo", "cy"] {
    volume.make_folder("/home/{pupil}")
    volume.write("/home/{pupil}/essay.txt", 40)
  }

  volume.set_mark("monday")
  volume.write("/home/ann/notes.txt", 5)
  volume.write("/home/cy/film.mov", 900)
  volume.write("/home/cy/song.mp3", 70)

  // The home that gained the most comes first, and one that didn't change has no row.
  for home in volume.report("monday", "/home").rows {
    if home.bytes_now <= home.bytes_then { continue }
    Console.print("{home.name} grew from {home.bytes_then} to {home.bytes_now} bytes")
    for file in volume.biggest("/home/{home.name}", 2) {
      Console.print("  {file.path} has {file.size}")
    }
  }
}
```

Save that as your program's src/main.stet, and `stet run src/main.stet` prints:

```text
cy grew from 40 to 1010 bytes
  /home/cy/film.mov has 900
  /home/cy/song.mp3 has 70
ann grew from 40 to 45 bytes
  /home/ann/essay.txt has 40
  /home/ann/notes.txt has 5
```

demo/main.stet is a longer example, with links and moves. Run it from this folder with `stet run demo/main.stet`.

## Calls
| Call | What it does |
|-|-|
| `Volume.new(batch_size: 1024)` | Makes an empty volume, which carries its updates whenever that many folders have some pending. |
| `make_folder(path)` | Makes a folder inside one that exists. |
| `write(path, size)` | Creates a file, or sets its size. |
| `link(path, new_path)` | Gives a file another name. |
| `move(path, new_path)` | Moves or renames a file or a folder. It never replaces anything. |
| `replace(path, new_path)` | Moves a file, which takes the place of any file at `new_path`, as when a draft is saved over its original. The old file is deleted, unless it has another name. A folder at either path is refused as `not_a_file`, and putting a path over itself changes nothing. |
| `remove(path)`, `remove_all(path)` | Remove a file's name or an empty folder, or a whole branch. |
| `totals(path)` | Returns a folder's exact bytes, file count and largest size. |
| `list(path)` | Returns each name in a folder with its totals, in order of name. |
| `biggest(path, count)` | Returns the biggest files under a folder. |
| `file_size(path)`, `paths(path)` | Return a file's size, or all its names with the charged one first. |
| `set_mark(name)`, `drop_mark(name)`, `marks()` | Mark this moment, drop a mark, or list the marks, oldest first. |
| `report(mark, path)` | Returns a folder's `bytes_then` and `bytes_now`, the `own_change` in its own files' bytes, and `rows` for its subfolders, greatest gain first. It follows folders through renames and moves. |
| `handovers(mark)` | Returns each file whose charge has passed since a mark, largest first: its `path` and `size` now, and the path that was `removed`. |
| `foldersizes.growth(before, after)` | Compares two listings, and returns the names that grew, most first. It needs no mark, but it matches by name, so a home that was renamed looks new. |
| `flush()`, `pending()` | Carry all pending updates now, or count the folders that have some. |
| `traffic()`, `record_count()` | Count the records read and written so far, or those that the volume holds. |

A path is `/` or looks like `/home/ann`, with no name that's empty, `.` or `..`. A call that's refused fails with an `Error`, which has a `reason` and a `path`, and changes nothing. If the reason is `mark_in_use` or `unknown_mark`, `path` is the mark's name. A negative size or count, or a batch size below 1, is the caller's mistake, and panics.

A report's row has a `name`, `bytes_then`, `bytes_now` and a `kind`. A subfolder `stayed` if it was here at the mark and is now, is `new` if it was made since, `arrived` if it was elsewhere then, and is `gone` if it's been moved away or removed. There's no row for one that stayed and has the same bytes, or for any that has none both then and now.

A file with several names counts only once. It's *charged* to the oldest name that it still has, so linking to someone's file never takes it off their totals. When that name is removed, the charge passes to the next oldest.

**Saving over a file can pass its charge to someone who linked to it.** A replaced file that has other names loses just that name, and its charge passes as it does for a removal. If Bo has linked to Ann's film and Ann saves a new one over it, Bo's home grows by the old film's size. `handovers` shows when that has happened.

## What it costs
These times are from a shared machine, and vary by a third or more. test/month.stet runs a school district's month. To repeat it, use `stet build test/month.stet -o tmp/month && tmp/month`.

| Job | Cost |
|-|-:|
| Filling 50,000 homes with about 5 million files | 1.1 s |
| 5 million changes | 1.6 s |
| A home's totals and 10 biggest files, 50,000 times | 0.2 s |
| Listing the homes and seeing which grew, 20 times | 0.12 s |
| The rest of each day's end | 0.07 s |
| In all | 3.1 s |
| Peak memory, of which the caller has about 130 MB | 392 MB |

test/district.stet counts the records that each job touches, on 50,000 homes with 5,000,000 files.

| Job | Records read | Records written | Time |
|-|-:|-:|-:|
| A full walk, for comparison | 5,250,003 | | |
| The volume's total, with nothing pending | 1 | 0 | 0.002 ms |
| The same, with 687 folders pending | 688 | 345 | 0.03 ms |
| The 100 biggest files | 702 | 0 | 0.2 ms |
| Which homes grew, by two listings | 50,602 | 301 | 6 ms |
| Setting a mark, with nothing pending | 0 | 0 | 0.005 ms |
| A report on all the homes, when nothing has changed | 2 | 0 | 0.01 ms |
| The same, after 300 writes that are still pending | 900 | 300 | 0.9 ms |
| The same, after a million writes | 50,736 | 368 | 100 ms |
| Moving the folder of all the homes | 9 | 5 | 0.01 ms |
| A million writes to random files, with no mark | 8,990,164 | 2,998,333 | 1.3 s |
| Another million, with marks | 8,990,161 | 2,998,333 | 3.6 s |

A record is a folder, a file or a link. A folder's index of names and its heap count as part of its record, however large they are. The counts are those of a volume with no cache: a path costs a read for each name even if it's remembered, and a file counts as a record though it's stored in its folder's page. Pending updates and what's kept for marks are in memory, so neither `traffic` nor `record_count` includes them.

While there's a mark, a change counts the same but takes longer. A folder's first change after a mark takes about 7 microseconds and 160 bytes, and changes don't get slower with each mark that's kept. The memory for marks follows what has changed since them, and dropping them releases it.

**A report may read folders that came and went since its mark,** though they get no row. That happens while you keep a later mark that was set when they were there. The answer is the same either way.

## What's proved, and what's only tested
The proofs hold after any history of calls, for every call that returns. Four things are only tested, for every call:
- **It's only tested that a path leads to the right place.** The proofs start from the folder or the name that a path led to. They don't show that it's the right one, or that a name which exists is always found, so that it's never stored twice.
- **It's only tested which calls are refused,** and for what reason.
- **It's only tested that no call panics or runs forever.** A slip that changed a slot which a folder doesn't have, or found one in a wide folder's index, is checked at run time, and would panic.
- **It's only tested that calls open just the branches that matter,** and that a move opens nothing inside its folder.

| About | This is proved | This is only tested |
|-|-|-|
| Totals | The bytes, the file count and the largest size equal a full walk, whatever is pending. That holds for `totals` and for each row of `list`. | A listing has each name once, and in order. |
| Charges | A file with several names is charged to exactly one of them. A new link leaves the charge where it is. When `remove` or `replace` removes the charged name, the oldest link gets the charge, at the same size. No call changes a link's age. | `paths` and `file_size` return the right answers. |
| `biggest` | It skips no larger file. It returns the sizes of as many different files as you asked for, or of all there are, biggest first. | The paths that it spells out are right. |
| `write` | Its file gets the size given, even through a link, and every other name and file stays as it was. | |
| `link`, `move`, `remove` | They add, move or remove just the name that you gave. A move never cuts a folder off from the root. | |
| `make_folder`, `remove_all` | They keep totals exact, and each file charged once. | They do the rest of their jobs. That includes that `remove_all` takes nothing outside its branch, and that the right name inherits a charge from it. |
| `replace` | The second path has the moved file, at the size that it had, even if either name is a link, or both are names of one file. No third name is moved or removed. | |
| Refusals | A call that's refused changes no name, size, charge, total or mark. Its error names a path or a mark that you gave. | The error names the right one of two, and the call counts no write. |
| Questions | `totals`, `list`, `biggest` and `report` change no name or size. Any folder outside the one that you asked about is still waiting to be carried, if it was before. | |
| `growth` | It returns just the names that gained bytes, with the exact amounts. The largest gain is first, and ties are in the later listing's order. | |
| Using marks | Setting one, dropping one or asking about one changes no name, size, charge or total. Setting one leaves nothing pending, and dropping one or asking for handovers carries nothing. | |
| What marks remember | src/marks.stet never alters or releases what it has saved for a mark that it still has. | A mark remembers the volume as it was, whichever other marks are set or dropped. That includes that the right thing is saved and found again, and that `set_mark` and `drop_mark` keep the other marks. |
| `report` | Its `bytes_now` equals a full walk of the folder that you asked about. Its rows are in the right order. No row is for a folder that stayed with the same bytes, or has 0 bytes both then and now. | `bytes_then` and `own_change` are right. It has the rows that it should, and all that's in them is right. |
| `handovers` | They come largest first, and then by path. | They're the right files, with the right paths and sizes. |

To review the proofs, read the claims in foldersizes.stet, what each change does in src/names.stet and src/files.stet, the walk in src/walk.stet, and the rules that hold between calls in src/model.stet, src/ledger.stet and src/marks.stet. What's in src/proofs/ only serves the prover. A program that adds the package goes through many of these proofs again in its first `stet prove`, which takes a minute or two.

This is how the rest is tested:
- tests/agreement.tests runs random histories, which include questions and bad paths, beside a plain volume that walks everything. A refusal has to match in its reason and its path. One test compares every answer after every step. Histories with marks are compared at every fourth step, on every folder since every mark, with a whole copy of the plain volume for each mark. Longer histories, and those with long names that differ in one character, are compared at the end.
- tests/wide.tests searches a folder of 8,320 names, and test/district.stet checks its answers against a flat list of sizes. test/month.stet checks its answers, and its changes' counts, against a recorded digest.
- tests/cost.tests checks what each call opens, by the package's own counts, some of which are added by hand. It and the random histories also check, at several batch sizes, that a replace counts no more than a removal and a move.
- test/scaling.stet checks by the clock, and fails if a question, a move or a replace takes 10 times as long on a volume that's 500 times as large. For marks, reports and handovers, that volume has 500 times as many marks too. Uncounted work that doesn't grow with the volume would pass both this and tests/cost.tests.
- tests/memory.tests checks the memory that marks take and release.

## How it works
A write changes the file's record and its folder's (src/tree/editing.stet), and leaves a difference in the backlog (src/backlog.stet), where it's combined with others. A batch carries differences upward, children first, and writes each folder once (src/tree/carrying.stet). A question first carries just what's pending under the folder that it asks about. src/records.stet says how reads and writes are counted.

A folder's names are packed into pages of up to 64 (src/page.stet), each name beside the size of the largest file under it, and a folder of several pages keeps them in a heap (src/ranking.stet). That finds the runner-up when the largest file shrinks, and leads the search straight to each big file (src/search.stet).

The volume remembers where recent paths led (src/recent.stet), so most calls look up only their last name. Moving or removing a folder forgets them all.

Setting a mark carries what's pending, and copies nothing. The first change to a folder after that saves its parent, name and bytes, once for all the marks that saw them (src/marks.stet). src/tree/marking.stet lists what the marks are told, and when. Each folder's changed subfolders are kept in order of time (src/visits.stet), so a report goes straight to those that changed after its mark (src/report.stet).

## Changing the package
NOTES.md has the rules that must always hold, and the smaller ones that aren't given here. A change has to pass `stet prove --thorough` and then `stet test --thorough --scripts`.

| Where | What's there | How it's run |
|-|-|-|
| A .tests file beside a module | These test that module, and can see inside it. | `stet test` runs them. |
| tests/ | These test the package through its public calls. plain.tests is the plain volume, which has to stay apart from the code that it checks. | `stet test` runs them. |
| test/ | These are programs that check answers and times at full size, which needs an optimized build and a real clock. | `stet test --scripts` runs them too. |
| bench/ | marks.stet and shapes.stet time extreme volumes, and check nothing. The other files are helpers that the benchmarks share with tests/ and test/. | Build one with `stet build`, and run it by hand. |
| slow/ | as_a_dependency.sh adds the package to a new program, runs the example above, and proves a program that makes every call. It takes too long for the gate. | Run it by hand after you change a proof or the example. |
