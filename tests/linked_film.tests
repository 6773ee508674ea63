// Links, replacing, marks and the volume's limit together, on two homes that share one film.

import foldersizes { Error, Growth, Handover, Report, Row, Totals, Volume }

fn monday() -> Volume {
  var volume = Volume.new(batch_size: each(1, 1024))
  for path in ["/ann", "/bo"] { volume.make_folder(path) }
  volume.write("/ann/film", 900)
  volume.link("/ann/film", "/bo/film")
  volume.write("/ann/draft", 55)
  volume.set_mark("mon")
  volume
}

const no_change = Report { bytes_then: 955, bytes_now: 955, own_change: 0, rows: [] }

test "putting a new link over the charged name passes the charge to an older link" {
  var volume = monday()
  volume.link("/ann/film", "/ann/tmp")
  volume.replace("/ann/tmp", "/ann/film")
  expect volume.totals("/ann") == Totals { bytes: 55, files: 1, largest: 55 }
  expect volume.totals("/bo") == Totals { bytes: 900, files: 1, largest: 900 }
  expect volume.paths("/ann/film") == ["/bo/film", "/ann/film"]
  expect volume.handovers("mon") == [Handover { path: "/bo/film", size: 900, removed: "/ann/film" }]
}

test "putting the only link over the charged name hands the file to its own path" {
  var volume = monday()
  volume.replace("/bo/film", "/ann/film")
  expect volume.list("/bo").is_empty()
  expect volume.totals("/ann") == Totals { bytes: 955, files: 2, largest: 900 }
  expect volume.paths("/ann/film") == ["/ann/film"]
  expect volume.handovers("mon")
    == [Handover { path: "/ann/film", size: 900, removed: "/ann/film" }]
  expect volume.report("mon", "/") == no_change
}

test "removing a home passes each charge to the oldest name outside it" {
  var volume = monday()
  for path in ["/ann/copy", "/kept"] { volume.link("/ann/draft", path) }
  volume.remove_all("/ann")
  expect volume.paths("/kept") == ["/kept"]
  expect volume.totals("/") == Totals { bytes: 955, files: 2, largest: 900 }
  expect volume.handovers("mon") == [
    Handover { path: "/bo/film", size: 900, removed: "/ann" },
    Handover { path: "/kept", size: 55, removed: "/ann" },
  ]

  rows: List<Row> = [
    Row { name: "bo", kind: :stayed, bytes_then: 0, bytes_now: 900 },
    Row { name: "ann", kind: :gone, bytes_then: 955, bytes_now: 0 },
  ]
  expect volume.report("mon", "/") == Report { ..no_change, own_change: 55, rows }
}

test "saving over a file that has a link frees no room on a full volume" {
  var volume = monday()
  size = Int.max_value() - 55
  volume.write("/bo/film", size)
  expect volume.write("/bo/film", size + 1) fails Error { reason: :too_large, path: "/bo/film" }

  volume.replace("/ann/draft", "/ann/film")
  expect volume.totals("/") == Totals { bytes: Int.max_value(), files: 2, largest: size }
  expect volume.write("/new", 1) fails Error { reason: :too_large, path: "/new" }

  volume.remove("/bo/film")
  volume.write("/new", 1)
  expect volume.totals("/") == Totals { bytes: 56, files: 2, largest: 55 }
}

test "a folder that came and went has a row only since a mark that saw it" {
  var volume = monday()
  volume.make_folder("/bo/tmp")
  volume.write("/bo/tmp/a", 7)
  volume.set_mark("tue")
  volume.remove_all("/bo/tmp")
  empty = Report { bytes_then: 0, bytes_now: 0, own_change: 0, rows: [] }
  gone = Row { name: "tmp", kind: :gone, bytes_then: 7, bytes_now: 0 }
  expect volume.report("mon", "/bo") == empty
  expect volume.report("tue", "/bo") == Report { ..empty, bytes_then: 7, rows: [gone] }

  volume.drop_mark("tue")
  expect volume.report("mon", "/bo") == empty
}

test "when two homes swap names, listings see growth and a report doesn't" {
  var volume = monday()
  before = volume.list("/")
  for (path, new_path) in [("/ann", "/x"), ("/bo", "/ann"), ("/x", "/bo")] {
    volume.move(path, new_path)
  }

  expect foldersizes.growth(before, volume.list("/")) == [Growth { name: "bo", bytes: 955 }]
  expect volume.report("mon", "/") == no_change and volume.handovers("mon").is_empty()
  expect volume.paths("/ann/film") == ["/bo/film", "/ann/film"]
}
