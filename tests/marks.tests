// Marks, and what's reported since them.

import foldersizes { Error, Report, Volume }

fn monday() -> Volume {
  var volume = Volume.new(batch_size: each(1, 1024))
  for path in ["/home", "/home/ann", "/home/bo", "/home/cy", "/home/cy/work"] {
    volume.make_folder(path)
  }

  for path in ["/shared", "/shared/clips"] { volume.make_folder(path) }
  volume.write("/home/ann/film", 900)
  volume.link("/home/ann/film", "/home/bo/film")
  volume.write("/home/bo/essay", 4)
  volume.write("/home/cy/work/old", 500)
  volume.write("/shared/clips/a", 70)
  volume.set_mark("mon")
  volume
}

test "marks are listed oldest first, and one that's set again is the newest" {
  var volume = monday()
  for name in ["tue", "", "/home"] { volume.set_mark(name) }
  volume.drop_mark("tue")
  expect volume.marks() == ["mon", "", "/home"]
  volume.drop_mark("mon")
  volume.set_mark("mon")
  expect volume.marks() == ["", "/home", "mon"]
}

test "a refusal names its mark, and carries nothing" {
  var volume = monday()
  volume.write("/home/bo/essay", 5)
  (waiting, traffic) = (volume.pending(), volume.traffic())
  expect volume.set_mark("mon") fails Error { reason: :mark_in_use, path: "mon" }
  expect volume.drop_mark("fri") fails Error { reason: :unknown_mark, path: "fri" }
  expect volume.marks() == ["mon"] and volume.pending() == waiting and volume.traffic() == traffic
  expect "{Error { reason: :mark_in_use, path: "mon" }}" == "there's already a mark named mon"
  expect "{Error { reason: :unknown_mark, path: "" }}" == `there's no mark named ""`
}

test "a report checks its mark before its path" {
  var volume = monday()
  expect volume.report("fri", "home") fails Error { reason: :unknown_mark, path: "fri" }
  expect volume.report("mon", "home") fails Error { reason: :bad_path, path: "home" }
  essay = "/home/bo/essay"
  expect volume.report("mon", essay) fails refusal
    and refusal == Error { reason: :not_a_folder, path: essay }
}

test "a mark that's set again includes what was pending" {
  var volume = monday()
  volume.write("/home/bo/essay", 5)
  volume.drop_mark("mon")
  volume.set_mark("mon")
  expect volume.report("mon", "/home") == Report { bytes_then: 1405, bytes_now: 1405 }
}
