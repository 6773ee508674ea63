// Putting one file over another.

import foldersizes { Error, Handover, Reason, Report, Row, SizedFile, Totals, Volume }

const essay = "/home/ann/essay"
const draft = "/home/ann/draft"
const film = "/home/ann/film"
const clip = "/home/bo/clip"

fn monday() -> Volume {
  var volume = Volume.new(batch_size: each(1, 1024))
  for path in ["/home", "/home/ann", "/home/bo"] { volume.make_folder(path) }
  for (path, size) in [(essay, 40), (draft, 55), (film, 900), (clip, 70)] {
    volume.write(path, size)
  }

  volume.set_mark("mon")
  volume
}

fn totals(bytes: Int, files: Int, largest: Int) -> Totals { Totals { bytes, files, largest } }

fn listed(edit volume: Volume, path: Str) -> List<Text> {
  volume.list(path).map(row => "{row.name} {row.totals.bytes}")
}

test "a draft takes the place of the original, which is deleted" {
  var volume = monday()
  records = volume.record_count()
  volume.replace(draft, essay)
  expect listed(edit volume, "/home/ann") == ["essay 55", "film 900"]
  expect volume.totals("/home/ann") == totals(955, 2, 900)
  expect volume.totals("/home") == totals(1025, 3, 900)
  expect volume.record_count() == records - 1
}

test "a file from another folder takes the place of the largest" {
  var volume = monday()
  volume.replace(clip, film)
  expect volume.totals("/home/ann") == totals(165, 3, 70) and volume.list("/home/bo").is_empty()
  expect volume.biggest("/", 2)
    == [SizedFile { path: film, size: 70 }, SizedFile { path: draft, size: 55 }]

  rows: List<Row> = [
    Row { name: "bo", kind: :stayed, bytes_then: 70, bytes_now: 0 },
    Row { name: "ann", kind: :stayed, bytes_then: 995, bytes_now: 165 },
  ]
  expect volume.report("mon", "/home")
    == Report { bytes_then: 1065, bytes_now: 165, own_change: 0, rows }
}

test "a replace onto a free path is a move" {
  var volume = monday()
  volume.replace(clip, "/home/ann/clip")
  expect volume.totals("/home/ann") == totals(1065, 4, 900) and volume.list("/home/bo").is_empty()
  expect volume.file_size("/home/ann/clip") == 70
}

test "putting a file over itself changes nothing" {
  var volume = monday()
  writes = volume.traffic().writes
  volume.replace(film, film)
  expect volume.traffic().writes == writes and volume.pending() == 0
  expect volume.file_size(film) == 900 and volume.totals("/home") == totals(1065, 4, 900)
}

fn refusal(reason: Reason, path: Str) -> Error { Error { reason, path } }

fn expect_untouched(edit volume: Volume) {
  expect listed(edit volume, "/home/ann") == ["draft 55", "essay 40", "film 900"]
  expect volume.totals("/home") == totals(1065, 4, 900)
}

// Neither path of a replace may be one of these.
fn each_refusal() -> Error {
  each(
    refusal(:bad_path, "essay"),
    refusal(:bad_path, "/home/ann/essay/"),
    refusal(:missing, "/home/cy/essay"),
    refusal(:not_a_folder, "/home/ann/essay/notes"),
    refusal(:not_a_file, "/home/bo"),
    refusal(:not_a_file, "/home/ann"),
    refusal(:not_a_file, "/empty"),
    refusal(:not_a_file, "/"),
  )
}

test "a first path that isn't a file is refused, whatever the second is" {
  var volume = monday()
  volume.make_folder("/empty")
  expected = if each(true, false) { refusal(:missing, "/home/ann/none") } else { each_refusal() }
  for new_path in [essay, expected.path[..], "essay", "/home", "/free"] {
    expect volume.replace(expected.path, new_path) fails error and error == expected
    expect_untouched(edit volume)
  }
}

test "a second path that's neither a file nor free is refused" {
  var volume = monday()
  volume.make_folder("/empty")
  expected = each_refusal()
  expect volume.replace(essay, expected.path) fails error and error == expected
  expect_untouched(edit volume)
}

test "an ordinary move still refuses a name that's taken" {
  var volume = monday()
  expect volume.move(draft, essay) fails error and error == refusal(:exists, essay)
  expect_untouched(edit volume)
}

test "the right file moves, wherever the two are kept in their folder" {
  var volume = monday()
  (path, new_path) = (each(essay, draft, film), each(essay, draft, film))
  sizes = [essay, draft, film].map(name => (name, volume.file_size(name)))
  volume.replace(path, new_path)
  for (name, size) in sizes {
    if name == path { expect volume.file_size(new_path) == size }
    if name != path and name != new_path { expect volume.file_size(name) == size }
  }

  if path != new_path {
    expect volume.file_size(path) fails Error { reason: :missing, .. }
  }
}

test "saving over a file that has another name hands it over, and doesn't delete it" {
  var volume = monday()
  volume.link(essay, "/home/bo/essay")
  volume.replace(draft, essay)
  expect listed(edit volume, "/home/ann") == ["essay 55", "film 900"]
  expect listed(edit volume, "/home/bo") == ["clip 70", "essay 40"]
  expect volume.totals("/home") == totals(1065, 4, 900)
  expect volume.handovers("mon") == [Handover { path: "/home/bo/essay", size: 40, removed: essay }]
}

test "saving over a link leaves its file as it was" {
  var volume = monday()
  volume.link(essay, "/home/bo/essay")
  volume.replace(clip, "/home/bo/essay")
  expect listed(edit volume, "/home/bo") == ["essay 70"] and volume.paths(essay) == [essay]
  expect volume.handovers("mon").is_empty()
  expect_untouched(edit volume)
}

test "a link that's put over a file is still a link" {
  var volume = monday()
  volume.link(film, "/home/bo/film")
  volume.replace("/home/bo/film", clip)
  expect volume.file_size(clip) == 900 and volume.paths(clip) == [film, clip]
  expect listed(edit volume, "/home/bo") == ["clip 0"]
}

test "putting one name of a file over another keeps the file, and frees the first path" {
  var volume = monday()
  link = each("/home/ann/link", "/home/bo/link")
  volume.link(film, link)
  (path, new_path) = each((film, link), (link, film))
  volume.replace(path, new_path)
  expect volume.file_size(new_path) == 900 and volume.paths(new_path) == [new_path]
  expect volume.file_size(path) fails Error { reason: :missing, .. }
  expect volume.totals("/home") == totals(1065, 4, 900)
  expect volume.handovers("mon").size == Int(new_path == film)
}

test "a name that's put over an older one keeps its own age" {
  var volume = monday()
  for link in ["/older", "/newer"] { volume.link(film, link) }
  volume.replace("/newer", film)
  expect volume.file_size(film) == 900 and volume.paths(film) == ["/older", film]
}
