// An administrator's morning: what fills the volume, and whose home folder grew overnight?

import foldersizes { Volume }

fn print_totals(edit volume: Volume, path: Str) {
  totals = volume.totals(path)
  Console.print(
    "{path}: {totals.bytes.with_commas()} bytes in {totals.files.with_noun("file", "files")}"
  )
}

fn main() {
  var volume = Volume.new()
  volume.make_folder("/home")
  for pupil in ["ann", "bo", "cy"] {
    volume.make_folder("/home/{pupil}")
    volume.write("/home/{pupil}/essay.txt", 4_000)
  }

  yesterday = volume.list("/home")

  volume.write("/home/ann/film.mov", 900_000_000)
  volume.link("/home/ann/film.mov", "/home/bo/our-film.mov")
  volume.write("/home/cy/essay.txt", 6_500)

  // Those writes are still pending, and the answers are exact anyway.
  print_totals(edit volume, "/home")
  for home in foldersizes.growth(yesterday, volume.list("/home")) {
    Console.print("{home.name} grew by {home.bytes.with_commas()} bytes")
  }

  for file in volume.biggest("/", 2) {
    Console.print("big: {file.path}, {file.size.with_commas()} bytes")
  }

  // Ann leaves. Bo still has a name for the film, so it's now charged to him.
  volume.set_mark("morning")
  volume.remove("/home/ann/film.mov")
  volume.make_folder("/alumni")
  volume.move("/home/ann", "/alumni/ann")
  print_totals(edit volume, "/alumni")
  print_totals(edit volume, "/home/bo")

  // The mark says where the bytes went, and why Bo's home grew.
  for row in volume.report("morning", "/home").rows {
    (then, now) = (row.bytes_then.with_commas(), row.bytes_now.with_commas())
    Console.print("{row.name} ({row.kind.name}): {then} bytes, and now {now}")
  }

  for file in volume.handovers("morning") {
    Console.print("{file.path} took the charge when {file.removed} was removed")
  }
}
