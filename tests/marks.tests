// Marks, and what's reported since them.

import foldersizes { Error, Handover, Report, Row, RowKind, Volume }

fn monday() -> Volume {
  var volume = Volume.new(batch_size: each(1, 1024))
  for path in ["/home", "/home/ann", "/home/bo", "/home/cy", "/home/cy/work"] {
    volume.make_folder(path)
  }

  for path in ["/shared", "/shared/clips"] { volume.make_folder(path) }
  volume.write("/home/ann/film", 900)
  volume.link("/home/ann/film", "/home/bo/film")
  volume.write("/home/bo/essay", 4)
  volume.write("/home/cy/work/old", 500)
  volume.write("/shared/clips/a", 70)
  volume.set_mark("mon")
  volume
}

fn went(bytes_then: Int, bytes_now: Int, rows: List<Row> = [], own_change: Int = 0) -> Report {
  Report { bytes_then, bytes_now, own_change, rows }
}

fn row(name: Str, kind: RowKind, bytes_then: Int, bytes_now: Int) -> Row {
  Row { name, kind, bytes_then, bytes_now }
}

fn handover(path: Str, size: Int, removed: Str) -> Handover { Handover { path, size, removed } }

test "marks are listed oldest first, and one that's set again is the newest" {
  var volume = monday()
  for name in ["tue", "", "/home"] { volume.set_mark(name) }
  volume.drop_mark("tue")
  expect volume.marks() == ["mon", "", "/home"]
  volume.drop_mark("mon")
  volume.set_mark("mon")
  expect volume.marks() == ["", "/home", "mon"]
}

test "a refusal names its mark, and carries nothing" {
  var volume = monday()
  volume.write("/home/bo/essay", 5)
  (waiting, traffic) = (volume.pending(), volume.traffic())
  expect volume.set_mark("mon") fails Error { reason: :mark_in_use, path: "mon" }
  expect volume.drop_mark("fri") fails Error { reason: :unknown_mark, path: "fri" }
  expect volume.handovers("fri") fails Error { reason: :unknown_mark, path: "fri" }
  expect volume.marks() == ["mon"] and volume.pending() == waiting and volume.traffic() == traffic
  expect "{Error { reason: :mark_in_use, path: "mon" }}" == "there's already a mark named mon"
  expect "{Error { reason: :unknown_mark, path: "" }}" == `there's no mark named ""`
}

test "a report checks its mark before its path" {
  var volume = monday()
  expect volume.report("fri", "home") fails Error { reason: :unknown_mark, path: "fri" }
  expect volume.report("mon", "home") fails Error { reason: :bad_path, path: "home" }
  essay = "/home/bo/essay"
  expect volume.report("mon", essay) fails refusal
    and refusal == Error { reason: :not_a_folder, path: essay }
}

test "a mark that's set again includes what was pending" {
  var volume = monday()
  volume.write("/home/bo/essay", 5)
  volume.drop_mark("mon")
  volume.set_mark("mon")
  expect volume.report("mon", "/home") == went(1405, 1405)
}

test "a home that's only renamed didn't grow" {
  var volume = monday()
  volume.write("/home/bo/essay", 44)
  volume.move("/home/cy", "/home/cyd")
  expect volume.report("mon", "/home") == went(1404, 1444, [row("bo", :stayed, 4, 44)])
  expect volume.report("mon", "/home/cyd") == went(500, 500)
  expect volume.handovers("mon").is_empty()
}

test "a home grows by the charge that it inherits" {
  var volume = monday()
  volume.remove_all("/home/ann")
  expect volume.report("mon", "/home")
    == went(1404, 1404, [row("bo", :stayed, 4, 904), row("ann", :gone, 900, 0)])
  expect volume.report("mon", "/home/bo") == went(4, 904, own_change: 900)
  expect volume.handovers("mon") == [handover("/home/bo/film", 900, "/home/ann")]

  volume.move("/home/bo/film", "/shared/film")
  volume.write("/shared/film", 950)
  expect volume.handovers("mon") == [handover("/shared/film", 950, "/home/ann")]
  volume.remove("/shared/film")
  expect volume.handovers("mon").is_empty()

  // This file gets the record that the film had.
  volume.link("/home/bo/essay", "/essay")
  expect volume.handovers("mon").is_empty()
}

test "a folder that's moved has arrived in one place, and gone from the other" {
  var volume = monday()
  volume.write("/shared/clips/a", 75)
  volume.move("/shared/clips", "/home/cy/video")
  volume.write("/home/cy/work/old", 480)
  volume.write("/home/cy/note", 3)
  expect volume.report("mon", "/home/cy")
    == went(500, 558, [row("video", :arrived, 70, 75), row("work", :stayed, 500, 480)], 3)
  expect volume.report("mon", "/shared") == went(70, 0, [row("clips", :gone, 70, 0)])
}

test "a folder that's made again is another, and one that came back stayed" {
  var volume = monday()
  volume.remove_all("/home/cy")
  volume.make_folder("/home/cy")
  volume.write("/home/cy/x", 500)
  volume.make_folder("/home/dee")
  volume.move("/home/ann", "/shared/ann")
  volume.move("/shared/ann", "/home/ann")
  expect volume.report("mon", "/home")
    == went(1404, 1404, [row("cy", :new, 0, 500), row("cy", :gone, 500, 0)])
  expect volume.report("mon", "/home/cy") == went(0, 500, own_change: 500)
}

test "each mark has its own report, which dropping another leaves alone" {
  var volume = monday()
  volume.write("/home/bo/essay", 10)
  volume.set_mark("tue")
  volume.write("/home/bo/essay", 30)
  volume.write("/home/cy/work/old", 600)
  volume.set_mark("wed")
  volume.write("/home/bo/essay", 4)
  cy = row("cy", :stayed, 500, 600)
  (since_monday, since_wednesday) =
    (went(1404, 1504, [cy]), went(1530, 1504, [row("bo", :stayed, 30, 4)]))
  expect volume.report("mon", "/home") == since_monday
  expect volume.report("tue", "/home").rows == [cy, row("bo", :stayed, 10, 4)]
  expect volume.report("wed", "/home") == since_wednesday

  volume.drop_mark("tue")
  expect volume.marks() == ["mon", "wed"]
  expect volume.report("mon", "/home") == since_monday
  expect volume.report("wed", "/home") == since_wednesday
}

test "a subfolder that's put back in its parent's namesake has arrived" {
  var volume = monday()
  volume.move("/home/cy/work", "/work")
  volume.remove("/home/cy")
  volume.make_folder("/home/cy")
  volume.move("/work", "/home/cy/work")
  expect volume.report("mon", "/home/cy") == went(0, 500, [row("work", :arrived, 500, 500)])
}

test "a folder that's gone has the name that it had at each mark" {
  var volume = monday()
  volume.move("/shared/clips", "/shared/reels")
  volume.set_mark("tue")
  volume.move("/shared/reels", "/shared/junk")
  volume.remove_all("/shared/junk")
  expect volume.report("mon", "/shared").rows == [row("clips", :gone, 70, 0)]
  expect volume.report("tue", "/shared").rows == [row("reels", :gone, 70, 0)]
}

test "rows that tie go by name, byte for byte, and then a gone one is last" {
  var volume = monday()
  volume.move("/home/cy/work", "/work")
  volume.write("/work/old", 430)
  volume.remove_all("/shared/clips")
  volume.move("/work", "/shared/clips")
  for name in ["é", "z", "Z"] {
    volume.make_folder("/shared/{name}")
    volume.write("/shared/{name}/file", 1)
  }

  expect volume.report("mon", "/shared").rows == [
    row("Z", :new, 0, 1),
    row("z", :new, 0, 1),
    row("é", :new, 0, 1),
    row("clips", :arrived, 500, 430),
    row("clips", :gone, 70, 0),
  ]
}

test "a report's sums fit when a full volume's bytes change hands" {
  full = Int.max_value()
  var volume = Volume.new()
  for path in ["/a", "/a/b"] { volume.make_folder(path) }
  volume.write("/a/b/image", full)
  volume.set_mark("mon")
  volume.move("/a/b/image", "/image")
  volume.move("/a/b", "/b")
  rows = [row("a", :stayed, full, 0), row("b", :arrived, full, 0)]
  expect volume.report("mon", "/") == went(full, full, rows, own_change: full)
}

test "a handover names the latest removal that passed the charge, and no other" {
  var volume = monday()
  for path in ["/shared/film", "/film"] { volume.link("/home/ann/film", path) }
  volume.move("/home/ann/film", "/home/cy/film")
  expect volume.handovers("mon").is_empty()

  volume.remove("/home/cy/film")
  volume.set_mark("tue")
  volume.remove("/film")
  expect volume.handovers("mon") == [handover("/home/bo/film", 900, "/home/cy/film")]
  expect volume.handovers("tue").is_empty()

  volume.remove_all("/home")
  expect volume.handovers(each("mon", "tue")) == [handover("/shared/film", 900, "/home")]
}

test "handovers come largest first and then by path, even of files made after the mark" {
  var volume = monday()
  for (name, size) in [("é", 900), ("a", 901), ("Z", 900), ("empty", 0)] {
    volume.write("/home/ann/{name}", size)
    volume.link("/home/ann/{name}", "/{name}")
  }

  volume.remove_all("/home/ann")
  expect volume.handovers("mon").map(file => file.path)
    == ["/a", "/Z", "/home/bo/film", "/é", "/empty"]
}
