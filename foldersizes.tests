fn school(batch_size: BatchSize = 1024) -> Volume {
  var volume = Volume.new(batch_size)
  for path in ["/home", "/home/ann", "/home/ann/art", "/home/bo"] { volume.make_folder(path) }
  volume.write("/home/ann/essay", 10)
  volume.write("/home/ann/art/film", 900)
  volume.write("/home/bo/song", 50)
  volume
}

test "totals are exact while updates are pending" {
  var volume = school()
  expect volume.pending() == 4
  expect volume.totals("/home/ann") == Totals { bytes: 910, files: 2, largest: 900 }
  expect volume.pending() == 3
  expect volume.totals("/") == Totals { bytes: 960, files: 3, largest: 900 }
  expect volume.pending() == 0
}

test "when the largest file shrinks, the next largest is found in another branch" {
  var volume = school()
  volume.flush()
  volume.write("/home/ann/art/film", 1)
  expect volume.totals("/") == Totals { bytes: 61, files: 3, largest: 50 }
}

test "an empty file isn't the same as no file" {
  var volume = Volume.new()
  expect volume.totals("/") == Totals { bytes: 0, files: 0, largest: none }
  volume.write("/empty", 0)
  expect volume.totals("/") == Totals { bytes: 0, files: 1, largest: 0 }
}

test "a full batch is carried without being asked" {
  expect school(batch_size: 5).pending() == 4
  expect school(batch_size: 4).pending() == 0
}

test "a refusal names its path and its reason" {
  var volume = school()
  expect volume.write("/home", 1) fails Error { reason: :not_a_file, path: "/home" }
  expect volume.write("/home/bo/song/x", 1) fails Error { reason: :not_a_folder, .. }
  expect volume.totals("/home/bo/song") fails Error { reason: :not_a_folder, .. }
  expect volume.make_folder("/home/bo/song") fails Error { reason: :exists, .. }
  expect "{Error { reason: :missing, path: "/etc" }}" == `"/etc": no such file or folder`
}

test "a call with two paths names the one that's at fault, in full" {
  var volume = school()
  (path, new_path, error) = each(
    ("/home", "/home/bo/home", Error { reason: :inside_itself, path: "/home/bo/home" }),
    ("/home/cy/art", "/art", Error { reason: :missing, path: "/home/cy/art" }),
    ("/home/ann", "/home/cy/ann", Error { reason: :missing, path: "/home/cy/ann" }),
    ("/home/ann", "/home/bo", Error { reason: :exists, path: "/home/bo" }),
    ("/home/bo/song/a/b", "/b", Error { reason: :not_a_folder, path: "/home/bo/song/a/b" }),
    ("/home/ann", "/home/bo/song/a/b", Error { reason: :not_a_folder, path: "/home/bo/song/a/b" }),
    ("/", "/all", Error { reason: :is_root, path: "/" }),
  )
  expect volume.move(path, new_path) fails refusal and refusal == error
}

test "the volume fills to the largest Int and no further" {
  var volume = school()
  volume.write("/home/bo/song", Int.max_value() - 910)
  expect volume.write("/more", 1) fails Error { reason: :too_large, .. }
  expect volume.write("/home/ann/essay", 11) fails Error { reason: :too_large, .. }
  expect volume.totals("/").bytes == Int.max_value()
}

test "a sum survives hearing of growth before the shrinking that made room for it" {
  var volume = Volume.new()
  volume.make_folder("/old")
  volume.write("/old/image", Int.max_value())
  volume.flush()
  volume.write("/old/image", 0)
  volume.write("/image", Int.max_value())
  expect volume.totals("/").bytes == Int.max_value()
}

test "a folder can be removed while the removal of its last file is pending" {
  var volume = school()
  volume.flush()
  expect volume.remove("/home/ann/art") fails Error { reason: :not_empty, .. }
  volume.remove("/home/ann/art/film")
  volume.remove("/home/ann/art")
  expect volume.totals("/") == Totals { bytes: 60, files: 2, largest: 50 }
}

test "a whole branch can be removed, but not the root" {
  var volume = school(each(1, 1024))
  expect volume.remove_all("/") fails Error { reason: :is_root, .. }
  volume.remove_all("/home/ann")
  expect volume.totals("/") == Totals { bytes: 50, files: 1, largest: 50 }
}

test "a folder takes its totals and its pending updates with it" {
  var volume = school()
  volume.make_folder("/alumni")
  volume.flush()
  volume.write("/home/ann/art/film", 700)
  volume.write("/home/ann/essay", 20)
  volume.move("/home/ann", "/alumni/ann")
  expect volume.totals("/home") == Totals { bytes: 50, files: 1, largest: 50 }
  expect volume.totals("/alumni") == Totals { bytes: 720, files: 2, largest: 700 }
  expect volume.totals("/") == Totals { bytes: 770, files: 3, largest: 700 }
}

test "a move never cuts a folder off from the root, or replaces anything" {
  var volume = school()
  inner = each("/home/ann/old", "/home/ann/art/old")
  expect volume.move("/home/ann", inner) fails Error { reason: :inside_itself, .. }
  expect volume.move("/home/bo/song", "/home/ann/essay") fails Error { reason: :exists, .. }
  expect volume.move("/home/ann", "/home/anna") succeeds
}

test "a file is charged to its oldest name, and the charge moves when that's removed" {
  var volume = school()
  volume.link("/home/ann/art/film", "/home/bo/film")
  volume.link("/home/bo/film", "/film")
  volume.write("/film", 800)
  expect volume.totals("/home/ann") == Totals { bytes: 810, files: 2, largest: 800 }
  expect volume.totals("/home/bo") == Totals { bytes: 50, files: 1, largest: 50 }

  volume.remove_all(each("/home/ann/art/film", "/home/ann/art"))
  expect volume.paths("/film") == ["/home/bo/film", "/film"]
  expect volume.totals("/home/ann") == Totals { bytes: 10, files: 1, largest: 10 }
  expect volume.totals("/home/bo") == Totals { bytes: 850, files: 2, largest: 800 }

  volume.remove("/home/bo/film")
  expect volume.totals("/") == Totals { bytes: 860, files: 3, largest: 800 }
  volume.remove("/film")
  expect volume.totals("/") == Totals { bytes: 60, files: 2, largest: 50 }
}

test "the search sees a file whose growth is still pending, and names each file once" {
  var volume = school()
  volume.link("/home/bo/song", "/song")
  volume.flush()
  volume.write("/song", 5000)
  expect volume.biggest("/", 2) == [
    SizedFile { path: "/home/bo/song", size: 5000 },
    SizedFile { path: "/home/ann/art/film", size: 900 },
  ]

  expect volume.biggest("/home/ann", Int.max_value()).map(file => file.size) == [900, 10]
  expect volume.biggest("/", 0).is_empty()
}

test "a listing has what's charged to each name, in order of name" {
  var volume = school()
  volume.link("/home/bo/song", "/home/ann/borrowed")
  expect volume.list("/home/ann") == [
    Listed { name: "art", kind: :folder, totals: Totals { bytes: 900, files: 1, largest: 900 } },
    Listed { name: "borrowed", kind: :link, totals: Totals { bytes: 0, files: 0, largest: none } },
    Listed { name: "essay", kind: :file, totals: Totals { bytes: 10, files: 1, largest: 10 } },
  ]
}

test "two listings show which homes grew, and a new home grew by all that it holds" {
  var volume = school()
  volume.make_folder("/home/idle")
  monday = volume.list("/home")
  volume.write("/home/ann/essay", 1)
  volume.write("/home/bo/song", 57)
  volume.make_folder("/home/cy")
  volume.write("/home/cy/game", 300)
  expect growth(monday, volume.list("/home"))
    == [Growth { name: "cy", bytes: 300 }, Growth { name: "bo", bytes: 7 }]

  expect growth(monday, []).is_empty() and growth(monday.reversed(), monday).is_empty()
}

test "no tree is too deep" {
  // Each pass wraps the whole chain in a new folder, which needs no long paths.
  depth = 100_000
  var volume = Volume.new(batch_size: Int.max_value())
  volume.write("/a", 7)
  for _ in 0..depth {
    volume.make_folder("/outer")
    volume.move("/a", "/outer/a")
    volume.move("/outer", "/a")
  }

  expect volume.biggest("/", 2) == [SizedFile { path: "/a".repeat(depth + 1), size: 7 }]
  volume.remove_all("/a")
  expect volume.totals("/") == Totals { bytes: 0, files: 0, largest: none }
}

test "a blank or dotted user's name can't remove everyone's homes" {
  var volume = school()
  user = each("", ".", "..", "ann/..")
  expect volume.remove_all("/home/{user}") fails Error { reason: :bad_path, .. }
  expect volume.totals("/").files == 3
}

test "any text is either refused as a name or kept exactly" (name: Text) {
  var volume = Volume.new()
  if name is "" | "." | ".." or name.has('/') {
    expect volume.write("/{name}", 1) fails Error { .. }
    expect volume.record_count() == 1
  } else {
    volume.write("/{name}", 1)
    expect volume.biggest("/", 1) == [SizedFile { path: "/{name}", size: 1 }]
  }
}

test "a path that was just used leads nowhere once its folder has moved or gone" {
  var volume = school()
  expect volume.file_size("/home/ann/art/film") == 900
  if each(true, false) { volume.move("/home/ann", "/ann") } else { volume.remove_all("/home/ann") }
  expect volume.write("/home/ann/art/film", 1) fails Error { reason: :missing, .. }
  for path in ["/other", "/home/ann", "/home/ann/art"] { volume.make_folder(path) }
  volume.write("/home/ann/art/film", 1)
  expect volume.totals("/home/ann/art") == Totals { bytes: 1, files: 1, largest: 1 }
}

test "a bad path is refused as that, and reads nothing, whatever else is wrong with it" {
  var volume = school()
  volume.write("/notice", 1)  // Now the root is among the recent paths too.
  before = volume.traffic()
  path = each(
    "",
    "x",
    "xhome/x",
    "//x",
    "/home//x",
    "/home/./x",
    "/nowhere/../x",
    "/home/bo/song/./x",
    "/home/bo/",
  )
  expect volume.write(path, 1) fails Error { reason: :bad_path, .. }
  expect volume.totals(path) fails Error { reason: :bad_path, .. }
  expect volume.traffic() == before
}
