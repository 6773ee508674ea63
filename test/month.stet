// Runs a school district's month, and prints the time that each job spends in the package. Making
// up the calls isn't timed.

import foldersizes { SizedFile, Totals, Volume }
import /bench/load { District, Scale }
import /bench/steps { Step }
import /bench/timing

// What the package answered before it was tuned, with its counts of reads, writes and folders
// pending.
const expected_digest: u64 = 8080716164008152033

type Job = fill | changes | home_questions | retiring | volume_questions | growth

type Run { volume: Volume, spent: Map<Job, Duration> = Map(), digest: u64 = 0 }

// Does some work, and adds its time to its job's.
fn Run.spend<R: Owned, E>(edit self, job: Job, work: fn(edit Volume) -> R fails E) -> R fails E {
  timed = timing.time(edit @volume, work)
  @spent.get_or_insert(job, 0s) += timed.elapsed
  take timed.answer
}

fn Run.note(edit self, numbers: [Int]) {
  for number in numbers {
    @digest = (@digest.rotate_left(5) ^ u64.wrap(number)) *% 0x9e37_79b9_7f4a_7c15
  }
}

fn Run.apply(edit self, job: Job, steps: [Step]) {
  before = @volume.traffic()
  @spend(job, volume => {
    for step in steps { step.run(edit volume) }
  })

  traffic = @volume.traffic().since(before)
  @note([traffic.reads, traffic.writes, @volume.pending(), @volume.record_count()])
}

// Files of equal size may come in any order, so only the sizes go in the digest.
fn Run.ask(edit self, job: Job, path: Str, count: Int) -> List<SizedFile> {
  (totals, biggest) = @spend(job, volume => (volume.totals(path), volume.biggest(path, count)))
  @note([totals.bytes, totals.files, totals.largest else -1])
  @note(biggest.map(file => file.size))
  biggest
}

fn main() {
  scale = Scale {}
  var district = District.new(scale, 1), run = Run { volume: Volume.new() }
  run.apply(:fill, [:make_folder("/home"), :make_folder("/archive")])
  for _ in 0..scale.homes { run.apply(:fill, district.fill_home()) }
  var yesterday = run.spend(:growth, volume => volume.list("/home"))
  for _ in 0..20 {
    district.start_day()
    for _ in 0..2_500 {
      run.apply(:changes, district.changes(100))
      _ = run.ask(:home_questions, district.any_busy_home(), 10)
    }

    run.apply(:retiring, district.retire_homes())
    for file in run.ask(:volume_questions, "/", 1_000) {
      run.note([run.volume.file_size(file.path)])
    }

    grown = run.spend(:growth, volume => {
      before = replace(edit yesterday, volume.list("/home"))
      foldersizes.growth(before, yesterday)
    })

    for home in grown {
      run.note([home.bytes, home.name.bytes.sum(byte => Int(byte))])
    }
  }

  var total = 0s
  for job, spent in run.spent {
    Console.print("{job.name}: {spent.ms()} ms")
    total += spent
  }

  files = run.volume.totals("/").files
  Console.print("in all: {total.ms()} ms, ending with {files.with_commas()} files")
  Console.print("digest: {run.digest}")
  if run.digest != expected_digest { panic("the answers have changed") }
}
