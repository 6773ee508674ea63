// Checks that a call's work doesn't grow with the rest of the volume, going by the clock and not by
// the package's own counts, which can't see a record that's reached uncounted.
//
// Each call is timed on a small district and on one that's 500 times as large, with 500 times as
// many marks if it's about those. A call that did anything for each home would take hundreds of
// times as long there. The fastest of many tries is compared, so a busy machine doesn't matter.

import foldersizes { Volume }
import /bench/numbered { numbered_homes }
import /bench/timing

const few_homes = 100
const many_homes = 50_000
const max_slowdown = 10

const tries = 15
const calls_per_try = 200

type Job =
  | total_of_the_volume
  | total_of_all_homes
  | biggest_of_all_homes
  | total_of_one_home
  | list_of_one_home
  | biggest_of_one_home
  | names_of_a_file
  | move_of_all_homes
  | replace_beside_all_homes
  | mark_set_and_dropped
  | report_since_a_new_mark
  | report_since_an_old_mark
  | handovers_since_a_new_mark

// A question about one home has to pass over the others' updates, so it gets them all pending.
fn volume_for(homes: Int, job: Job) -> Volume {
  var volume = numbered_homes(homes, :work_files(4), batch_size: Int.max_value())
  if job is :total_of_the_volume | :total_of_all_homes | :biggest_of_all_homes { volume.flush() }
  if job is :mark_set_and_dropped | :report_since_a_new_mark | :report_since_an_old_mark
      | :handovers_since_a_new_mark {
    add_marks(edit volume, homes)
  }

  volume
}

// Every home changes and hands over a file. Then come as many marks as homes, with a change to one
// home between each and the next.
fn add_marks(edit volume: Volume, homes: Int) {
  volume.set_mark("first")
  for home in 0..homes {
    volume.link("/home/{home}/work/1", "/home/{home}/kept")
    volume.remove("/home/{home}/work/1")
    volume.write("/home/{home}/work/2", 7)
  }

  volume.set_mark("old")
  for day in 0..homes {
    volume.write("/home/7/work/0", day)
    volume.set_mark("{day}")
  }

  volume.set_mark("new")
}

// Each call follows a write, so that it has something to carry.
fn run(edit volume: Volume, job: Job, size: Int) {
  volume.write("/home/7/work/0", size)
  match job {
    :total_of_the_volume => _ = volume.totals("/")
    :total_of_all_homes => _ = volume.totals("/home")
    :biggest_of_all_homes => _ = volume.biggest("/home", 5)
    :total_of_one_home => _ = volume.totals("/home/7")
    :list_of_one_home => _ = volume.list("/home/7")
    :biggest_of_one_home => _ = volume.biggest("/home/7", 5)
    :names_of_a_file => _ = volume.paths("/home/7/work/0")
    :move_of_all_homes => {
      volume.move("/home", "/old")
      volume.move("/old", "/home")
    }
    :replace_beside_all_homes => {
      volume.write("/home/draft", size)
      volume.replace("/home/draft", "/home/notice")
    }
    :mark_set_and_dropped => {
      volume.set_mark("brief")
      volume.write("/home/7/work/0", size + 1)
      _ = volume.totals("/")
      volume.drop_mark("brief")
    }
    :report_since_a_new_mark => _ = volume.report("new", "/home")
    :report_since_an_old_mark => _ = volume.report("old", "/home")
    :handovers_since_a_new_mark => _ = volume.handovers("new")
  }
}

fn fastest_try(homes: Int, job: Job) -> Duration {
  var volume = volume_for(homes, job), fastest = 1h
  for _ in 0..tries {
    tried = timing.time(edit volume, timed => {
      for call in 0..calls_per_try { run(edit timed, job, call) }
    })

    fastest = min(fastest, tried.elapsed)
  }

  fastest
}

fn main() {
  for job in Job.all {
    (small, large) = (fastest_try(few_homes, job), fastest_try(many_homes, job))
    Console.print("{job.name}: {small} with {few_homes} homes, {large} with {many_homes}")
    if large > small * max_slowdown { panic("a call's work grows with the volume") }
  }
}
