// How much memory marks take, going by what a copy of the volume allocates.

import foldersizes { Volume }
import sim
import /bench/numbered { numbered_homes }

const homes = 200

fn memory(volume: Volume) -> Int {
  var copies = List<Volume>()
  sim.bytes_allocated(() => copies.push(volume))
}

// Each day has every kind of change, and leaves one home away and the volume much as it was.
fn live_a_day(edit volume: Volume, day: Int) {
  home = "/home/{day % homes}"
  volume.make_folder("{home}/scratch")
  volume.move("{home}/file", "{home}/scratch/file")
  volume.link("{home}/scratch/file", "{home}/file")
  volume.flush()
  volume.remove_all("{home}/scratch")
  volume.write("{home}/file", day)
  volume.move(home, "/archive/away")
  volume.flush()
  volume.move("/archive/away", home)
  volume.flush()
}

// What marks add to a volume after some days. Each of the `kept` days starts with a mark that's
// still there, and each other day with one that's dropped `lag` days later.
fn memory_for_marks(days: Int, kept: [Int], lag: Int) -> Int {
  var marked = numbered_homes(homes, :one_file), unmarked = numbered_homes(homes, :one_file)
  for day in 0..days + lag {
    if day < days {
      marked.set_mark("{day}")
      unmarked.flush()
      live_a_day(edit marked, day)
      live_a_day(edit unmarked, day)
    }

    if day >= lag and not kept.has(day - lag) { marked.drop_mark("{day - lag}") }
  }

  memory(marked) - memory(unmarked)
}

test "dropping every mark releases all that was kept" {
  expect memory_for_marks(1000, [], each(0, 3, 1000)) == 0
}

// Every home has changed after 200 days. The maps' blocks are split differently until each has
// changed twice, which alters their size by a few headers.
test "marks that were dropped leave nothing behind with one that's kept" {
  lag = each(0, 3, 2000)
  expect memory_for_marks(2000, [0], lag) == memory_for_marks(2 * homes, [0], lag)
}

test "a mark takes memory only for what has changed since" {
  expect memory_for_marks(1000, [999], each(0, 1000)) < 2000
}

test "what a mark took over from later ones is released with it" {
  var marked = numbered_homes(homes, :one_file), unmarked = numbered_homes(homes, :one_file)
  unmarked.flush()
  for day in 0..homes {
    marked.set_mark("{day}")
    live_a_day(edit marked, day)
    live_a_day(edit unmarked, day)
  }

  marked.set_mark("last")
  for day in reverse 0..homes { marked.drop_mark("{day}") }
  expect memory(marked) - memory(unmarked) < 1000
}
