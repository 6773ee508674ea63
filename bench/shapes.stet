// Times volumes that are nothing like a school district, so that tuning for one doesn't slow them.

import foldersizes { Error, Volume }
import random
import ./timing { measure }

// Each shape starts from an empty volume, and its time includes carrying what it leaves pending.
fn run(shape: Str, work: fn(edit Volume) fails Error) {
  var volume = Volume.new()
  bytes = measure(edit volume, shape, timed => {
    work(edit timed)
    timed.totals("/").bytes
  })

  Console.print("  leaving {bytes.with_commas()} bytes")
}

// The reads and writes that are printed for this are just the last volume's.
fn tiny_volumes(edit volume: Volume) {
  for size in 0..200_000 {
    volume = Volume.new()
    volume.make_folder("/a")
    volume.write("/a/b", size)
    volume.write("/c", volume.biggest("/", 1)[0].size)
  }
}

// Fills one folder, and then resizes, searches, lists and half empties it.
fn one_folder(edit volume: Volume, count: Int, prefix: Str, max_size: Int) {
  var rng = random.new(1)
  for file in 0..count { volume.write("/{prefix}{file}", rng.below(max_size)) }
  for _ in 0..count {
    volume.write("/{prefix}{rng.below(count)}", rng.below(max_size))
  }

  for file in volume.biggest("/", volume.list("/").size / 2) { volume.remove(file.path) }
}

// No two calls in a row go to the same folder, and few go to one that was used lately.
fn scattered(edit volume: Volume) {
  var rng = random.new(1)
  for outer in 0..1000 {
    volume.make_folder("/{outer}")
    for inner in 0..500 { volume.make_folder("/{outer}/{inner}") }
  }

  for size in 0..1_000_000 {
    volume.write("/{rng.below(1000)}/{rng.below(500)}/file", size)
  }
}

fn deep_and_renamed(edit volume: Volume) {
  for depth in 0..=200 { volume.make_folder("/0{"/down".repeat(depth)}") }
  below = "/down".repeat(200)
  for turn in 0..20_000 {
    volume.write("/{turn}{below}/file", turn)
    volume.move("/{turn}", "/{turn + 1}")
  }
}

fn main() {
  run("200,000 tiny volumes", tiny_volumes)
  run("a million files in one folder", volume => one_folder(edit volume, 1_000_000, "", 1 << 20))
  run("files of one size", volume => one_folder(edit volume, 200_000, "", 1))
  run("files of terabytes", volume => one_folder(edit volume, 200_000, "", 1 << 44))
  run("names of 2,000 bytes", volume => one_folder(edit volume, 50_000, "x".repeat(2000), 1000))
  run("scattered writes", scattered)
  run("a deep branch, renamed after each write", deep_and_renamed)
}
