// What each call reads and writes. The counts are the same on a small volume and a larger one.

import foldersizes { BatchSize, Row, Totals, Traffic, Volume }
import /bench/numbered { Contents, numbered_homes }

// These tests start with nothing pending.
fn settled(
  homes: Int,
  contents: Contents = :work_files(10),
  batch_size: BatchSize = 1024,
) -> Volume {
  var volume = numbered_homes(homes, contents, batch_size)
  volume.flush()
  volume
}

fn cost(edit volume: Volume, work: fn(edit Volume) fails foldersizes.Error) -> Traffic {
  before = volume.traffic()
  work(edit volume)
  volume.traffic().since(before)
}

test "with nothing pending, the volume's total reads only the root" {
  var volume = settled(each(5, 300))
  expect cost(edit volume, asked => _ = asked.totals("/")) == Traffic { reads: 1 }
}

type Question = totals | list | biggest | report

fn ask(edit volume: Volume, question: Question, path: Str) {
  match question {
    :totals => _ = volume.totals(path)
    :list => _ = volume.list(path)
    :biggest => _ = volume.biggest(path, 3)
    :report => _ = volume.report("mon", path)
  }
}

test "no question touches what's pending in other branches" {
  (homes, question) = (each(5, 300), each(Question.all))
  var volume = settled(homes)
  if question is :report { volume.set_mark("mon") }
  is_changed = each(true, false)
  if is_changed { volume.write("/home/0/work/0", 7) }
  var quiet = copy volume
  for home in 1..homes { volume.write("/home/{home}/work/0", 7) }

  expected = cost(edit quiet, asked => ask(edit asked, question, "/home/0"))
  expect cost(edit volume, asked => ask(edit asked, question, "/home/0")) == expected

  // Each of the other homes still waits with its subfolder. So does /home, and /home/0 if it has
  // news for /home.
  expect volume.pending() == 2 * (homes - 1) + 1 + Int(is_changed)
  expect volume.totals("/").files == 10 * homes and volume.pending() == 0
}

test "any number of writes to a folder are carried as one difference, along one branch" {
  var volume = settled(each(5, 300))
  for size in 0..each(1, 1000) { volume.write("/home/3/work/{size % 10}", size) }
  expect volume.pending() == 3
  expect cost(edit volume, asked => _ = asked.totals("/")) == Traffic { reads: 4, writes: 3 }
}

test "a batch writes each folder above the changes once" {
  homes = each(5, 300)
  var volume = settled(homes)
  for home in 0..homes { volume.write("/home/{home}/work/0", 7) }
  expect cost(edit volume, flushed => flushed.flush()).writes == homes + 2
}

test "a write changes only its file and its folder, in a busy branch or a quiet one" {
  var volume = settled(5)
  if each(true, false) { volume.write("/home/3/work/0", 1) }
  expect cost(edit volume, changed => changed.write("/home/3/work/1", 2)).writes == 2
}

test "a move costs the same whatever is in the folder, and whatever is pending there" {
  homes = each(5, 300)
  var volume = settled(homes)
  if each(false, true) { volume.set_mark("mon") }
  for home in 0..homes { volume.write("/home/{home}/work/0", 7) }
  spent = cost(edit volume, changed => changed.move("/home", "/archive/home"))
  expect spent == Traffic { reads: 9, writes: 5 }
  expect volume.totals("/archive") == Totals { bytes: 907 * homes, files: 10 * homes, largest: 100 }
}

test "a replace counts no more than a removal and a move, even if the removal fills a batch" {
  var volume = settled(5, batch_size: each(1..10))
  for home in 2..each(2..=5) { volume.write("/home/{home}/work/0", 7) }
  var other = copy volume
  apart = cost(edit other, changed => {
    changed.remove("/home/1/work/0")
    changed.move("/home/0/work/0", "/home/1/work/0")
  })

  spent = cost(edit volume, changed => changed.replace("/home/0/work/0", "/home/1/work/0"))
  expect spent.reads <= apart.reads and spent.writes <= apart.writes
}

test "the search reads at most each path that it returns, down and back up, even when sizes tie" {
  var volume = settled(each(5, 300))
  count = each(1, 30)
  spent = cost(edit volume, asked => _ = asked.biggest("/", count))
  expect spent.reads <= 1 + count * 8 and spent.writes == 0
}

test "the search doesn't open branches that have no files charged to them" {
  var volume = settled(1)
  for number in 0..50 {
    volume.make_folder("/archive/{number}")
    volume.link("/home/0/work/0", "/archive/{number}/link")
  }

  // The first file is four folders down and four up. The other nine start from its folder.
  expect cost(edit volume, asked => _ = asked.biggest("/", 99)) == Traffic { reads: 1 + 8 + 9 * 5 }
}

test "a listing reads one record for each home" {
  homes = each(5, 300)
  var volume = settled(homes)
  expect cost(edit volume, asked => _ = asked.list("/home")) == Traffic { reads: 2 + homes }
}

test "among 50,000 homes, saving over a file reads only its own branch" {
  set_time_limit(120s)
  var volume = settled(50_000, :one_file)
  volume.write("/home/7/draft", 30)
  volume.flush()
  spent = cost(edit volume, changed => changed.replace("/home/7/draft", "/home/7/file"))
  expect spent.reads == 11
  expect volume.totals("/home") == Totals { bytes: 4_999_930, files: 50_000, largest: 100 }
}

test "among 50,000 homes, a report reads only those that changed" {
  set_time_limit(120s)
  var volume = settled(50_000, :one_file)
  expect cost(edit volume, marked => marked.set_mark("mon")) == Traffic {}
  expect cost(edit volume, asked => expect asked.report("mon", "/home").rows.is_empty()).reads == 2

  volume.write("/home/7/file", 4000)
  volume.move("/home/8", "/home/eight")
  grown = Row { name: "7", kind: :stayed, bytes_then: 100, bytes_now: 4000 }
  expect cost(edit volume, asked => expect asked.report("mon", "/home").rows == [grown]).reads == 6
}

test "a report reads a home once, and not at all for what it did before the mark" {
  var volume = settled(each(5, 300))
  volume.set_mark("start")
  for home in 0..5 { volume.write("/home/{home}/work/0", 7) }
  for day in 0..each(1, 100) {
    volume.set_mark("{day}")
    volume.write("/home/3/work/0", day)
    volume.move("/home/3", "/archive/3")
    volume.set_mark("{day} away")
    volume.move("/archive/3", "/home/3")
  }

  volume.flush()
  expect cost(edit volume, asked => _ = asked.report("0", "/home")) == Traffic { reads: 2 + 1 }
  expect cost(edit volume, asked => _ = asked.report("start", "/home")) == Traffic { reads: 2 + 5 }
}

test "a report on a new folder reads nothing of the removed one that had its record" {
  homes = each(5, 300)
  var volume = settled(homes)
  volume.set_mark("mon")
  volume.remove_all("/home")
  volume.make_folder("/home")
  expect cost(edit volume, asked => _ = asked.report("mon", "/home")) == Traffic { reads: 2 }
}

test "a report reads a folder that's gone, and the new one that has its record" {
  var volume = settled(5)
  volume.set_mark("mon")
  volume.remove_all("/home/3")
  volume.make_folder("/home/new")
  volume.flush()
  expect cost(edit volume, asked => _ = asked.report("mon", "/home")) == Traffic { reads: 2 + 2 }
}

test "handovers reads only the files whose charge has passed since the mark, and their paths" {
  homes = each(5, 300)
  var volume = settled(homes)
  volume.set_mark("mon")
  for home in 0..homes {
    volume.link("/home/{home}/work/0", "/archive/{home}")
    if home > 0 { volume.remove("/home/{home}/work/0") }
  }

  volume.set_mark("tue")
  volume.remove("/home/0/work/0")
  expect cost(edit volume, asked => _ = asked.handovers("tue")) == Traffic { reads: 1 + 2 }
}
