# Instant Folder Sizes

A simulated file system that keeps total bytes, a file count and the largest file's size in every folder's record, so finding what fills a huge volume takes few reads.

Add it to a program with `stet add PATH-TO-THIS-FOLDER school/foldersizes`, and then:

```stet
import school/foldersizes { Volume }

fn main() {
  var volume = Volume.new()
  for path in ["/home", "/home/ann", "/home/bo"] { volume.make_folder(path) }
  volume.write("/home/ann/film.mov", 900)
  volume.write("/home/bo/essay.txt", 4)
  volume.link("/home/ann/film.mov", "/home/bo/film.mov")
  Console.print("{volume.totals("/home").bytes}")  // 904, since the film counts once

  volume.set_mark("mon")
  volume.remove_all("/home/ann")
  for file in volume.biggest("/", 1) { Console.print(file.path) }  // /home/bo/film.mov
  for row in volume.report("mon", "/home").rows {
    Console.print("{row.name} {row.kind.name}: {row.bytes_now}")  // bo stayed: 904, ann gone: 0
  }
}
```

demo/main.stet is a longer example. Run it with `stet run demo/main.stet`.

## Calls
| Call | What it does |
|-|-|
| `Volume.new(batch_size: 1024)` | Makes an empty volume, which carries its updates whenever that many folders have some pending. |
| `make_folder(path)` | Makes a folder inside one that exists. |
| `write(path, size)` | Creates a file, or sets its size. Files have no contents. |
| `link(path, new_path)` | Gives a file another name. A file is charged to its oldest name. |
| `move(path, new_path)` | Moves or renames a file or a folder. It never replaces anything. |
| `replace(path, new_path)` | Moves a file, which takes the place of any file at `new_path`, as when a draft is saved over its original. The old file is deleted, unless it has another name. A folder at either path is refused as `not_a_file`, and putting a path over itself changes nothing. |
| `remove(path)`, `remove_all(path)` | Remove a file's name or an empty folder, or a whole branch. |
| `totals(path)` | Returns a folder's exact bytes, file count and largest size. |
| `list(path)` | Returns each name in a folder, with its totals. |
| `foldersizes.growth(before, after)` | Compares two listings by name, and returns the names that grew, most first. |
| `set_mark(name)`, `drop_mark(name)`, `marks()` | Mark this moment, drop a mark, or list the marks, oldest first. |
| `report(mark, path)` | Returns a folder's `bytes_then` and `bytes_now`, the `own_change` in its own files' bytes, and `rows` for its subfolders, greatest gain first. It follows folders through renames and moves. |
| `handovers(mark)` | Returns each file whose charge has passed since a mark, largest first: its `path` and `size` now, and the path that was `removed`. |
| `biggest(path, count)` | Returns the biggest files under a folder. |
| `file_size(path)`, `paths(path)` | Return a file's size, or all its names with the charged one first. |
| `flush()`, `pending()` | Carry all pending updates now, or count the folders that have some. |
| `traffic()`, `record_count()` | Count the records read and written so far, or those that the volume holds. |

A path is `/` or looks like `/home/ann`, with no name that's empty, `.` or `..`. A call that's refused fails with an `Error`, which has a `reason` and a `path`, and changes nothing. If the reason is `mark_in_use` or `unknown_mark`, `path` is the mark's name.

A report's row has a `name`, `bytes_then`, `bytes_now` and a `kind`. A subfolder `stayed` if it was here at the mark and is now, is `new` if it was made since, `arrived` if it was elsewhere then, and is `gone` if it's been moved away or removed. There's no row for one that stayed and has the same bytes, or has none both then and now.

## How it works
A write changes the file's record and its folder's, and leaves a difference in the backlog (src/backlog.stet), where it's combined with others. A batch carries differences upward, children first, and writes each folder once (src/tree.stet). A question first carries just what's pending under the folder that it asks about.

A folder's names are packed into pages of up to 64 (src/page.stet), each name beside the size of the largest file under it, and a folder of several pages keeps them in a heap (src/ranking.stet). That finds the runner-up when the largest file shrinks, and leads the search straight to each big file (src/search.stet).

The volume remembers where recent paths led (src/recent.stet), so most calls look up only their last name. Moving or removing a folder forgets them all.

Setting a mark carries what's pending, and copies nothing. The first change to a folder after that saves its parent, name and bytes, once for all the marks that saw them (src/marks.stet). Each folder's changed subfolders are kept in order of time (src/visits.stet), so a report goes straight to those that changed after its mark (src/report.stet).

## What it costs
test/month.stet runs a school district's month. To repeat it, use `stet build test/month.stet -o tmp/month && tmp/month`. These times are from a shared machine, and vary by a third or more.

| Job | Before tuning | Now |
|-|-:|-:|
| Filling 50,000 homes with about 5 million files | 1.9 s | 0.8 s |
| 5 million changes | 4.5 s | 1.2 s |
| A home's totals and 10 biggest files, 50,000 times | 0.41 s | 0.15 s |
| Listing the homes and seeing which grew, 20 times | 0.35 s | 0.10 s |
| The rest of each day's end | 0.07 s | 0.06 s |
| In all | 7.2 s | 2.3 s |
| Peak memory, of which the caller has about 130 MB | 1,071 MB | 392 MB |

bench/shapes.stet times other kinds of volume, which tuning helped less or not at all. Three got slower: a tiny volume and files of terabytes by up to 15%, and a branch 200 deep that's renamed after every write by 40%.

test/district.stet counts the records that each job touches, on 50,000 homes with 5,000,000 files.

| Job | Records read | Records written | Time |
|-|-:|-:|-:|
| A full walk, for comparison | 5,250,003 | | |
| The volume's total, with nothing pending | 1 | 0 | 0.001 ms |
| The same, with 687 folders pending | 688 | 345 | 0.02 ms |
| The 100 biggest files | 702 | 0 | 0.1 ms |
| Which homes grew, by two listings | 50,602 | 301 | 4 ms |
| Setting a mark, with nothing pending | 0 | 0 | 0.005 ms |
| A report on all the homes, when nothing has changed | 2 | 0 | 0.01 ms |
| The same, after 300 writes that are still pending | 900 | 300 | 0.9 ms |
| Moving the folder of all the homes | 9 | 5 | 0.005 ms |
| A million writes to random files | 8,990,164 | 2,998,333 | 0.7 s |

A record is a folder, a file or a link. A folder's index of names and its heap count as part of its record, however large they are. The backlog and what's kept for marks are in memory, and aren't counted. The counts are those of a volume with no cache: a path costs a read for each name even if it's remembered, and a file counts as a record though it's stored in its folder's page.

With no mark, the month and the shapes take the time that they did before there were marks. While there is one, a change counts the same but takes longer: the million writes take about 2.6 times as long, and a folder's first change after a mark takes about 7 microseconds and 160 bytes. That was no slower with 100 marks than with 20. bench/marks.stet times it, and a million marks and handovers too.

## What's proved, and what's tested
The proofs hold after any history of calls, for every call that returns. Three things are only tested, for all the rules below:
- **Following a path.** The proofs start from the folder or the name that a path led to. They don't show that it's the right one, or that a name which exists is always found, so that it's never stored twice.
- **Which calls are refused,** and for what reason.
- **That no call panics or runs forever.**

Proved:
- **Totals equal a full walk, whatever is pending.** That's the bytes, the file count and the largest size, from `totals` and in each row of `list`. That a listing has each name once, and in order, is only tested.
- **A file with several names is charged to exactly one of them.** A new link leaves the charge where it is. When `remove` or `replace` removes the charged name, the oldest link gets the charge, at the same size. No call changes a link's age. What `paths` and `file_size` return is only tested.
- **The search skips no larger file.** `biggest` returns the sizes of as many different files as you asked for, or of all there are, biggest first. No file that it leaves out is larger than one that it returns. The paths that it spells out are only tested.
- **A `write` overwrites no other file.** Its file gets the size given, even through a link, and every other name and file stays as it was.
- **`link`, `move` and `remove` add, move or remove just the name that you gave,** and a move never cuts a folder off from the root.
- **`make_folder` and `remove_all` keep totals exact, and each file charged once.** The rest of what they do is only tested, including that `remove_all` takes nothing outside its branch, and which name inherits a charge from it.
- **After a `replace`, the second path has the moved file, at the size that it had,** even if either name is a link, or both are names of one file. No third name is moved or removed.
- **A call that's refused changes no name, size, charge, total or mark.** Its error names a path or a mark that you gave. Which of two it names, and that the call counts no write, are only tested.
- **`totals`, `list`, `biggest` and `report` change no name or size.** Any folder outside the one that you asked about is still waiting to be carried, if it was before.
- **`growth` returns just the names that gained bytes,** with the exact amounts, largest gain first, and ties in the later listing's order.
- **Marks change no name, size, charge or total,** whether you set one, drop one or ask about one. Setting one leaves nothing pending, and dropping one or asking for handovers carries nothing.
- **A report's `bytes_now` equals a full walk of the folder that you asked about.** Its rows are in the right order. No row is for a folder that stayed with the same bytes, or has 0 bytes both then and now. The rest is only tested: `bytes_then`, `own_change`, which rows there are, and all that's in them.
- **Handovers come largest first, and then by path.** Which files they are, and their paths and sizes, are only tested.

That a mark remembers the volume as it was, whichever other marks are set or dropped, is only tested. One part of it is proved: src/marks.stet never alters or releases what it has saved for a mark that it still has. That doesn't show that the right thing is saved and found again, or that `set_mark` and `drop_mark` keep the other marks.

To review these, read the claims in foldersizes.stet, what each change does in src/names.stet and src/files.stet, the walk in src/walk.stet, and the rules that hold between calls in src/model.stet, src/ledger.stet and src/marks.stet. What's in src/proofs/ only serves the prover. A program that adds the package goes through many of these proofs again in its first `stet prove`, which takes a minute or two. slow/as_a_dependency.sh checks that they pass there, so run it after you change one.

How the rest is tested:
- Random histories, which include questions and bad paths, are compared after every step with a plain volume that walks everything (tests/agreement.tests). A refusal has to match in its reason and its path. Histories with marks are compared at every fourth step, on every folder since every mark, with a whole copy of the plain volume for each mark. Some histories use long names that differ in one character. tests/wide.tests searches a folder of 8,320 names, and the district run checks its answers too.
- That calls open only the branches that matter, and that a move opens nothing inside its folder, isn't proved. tests/cost.tests checks it by the package's own counts, some of which are added by hand. test/scaling.stet checks it by the clock, and fails if a question, a move or a replace takes 10 times as long on a volume that's 500 times as large. For marks, reports and handovers, that volume has 500 times as many marks too. Uncounted work that doesn't grow with the volume would pass both.
- That a replace counts no more than a removal and a move is checked at several batch sizes, in tests/cost.tests and in random histories.
- tests/memory.tests checks that a mark's memory follows what has changed, and that dropping it releases that.
- The month gives the same totals, sizes and growth as it did before tuning, and its changes count the same reads and writes.

Checked at run time: a negative size or count, or a batch size below 1, is the caller's mistake, and panics. So would a slip that changed a slot which a folder doesn't have, or found one in a wide folder's index.
