// Times a job on a volume, and counts the records that it touches.

import foldersizes { Traffic, Volume }

pub data Timed<R: Owned> { answer: R, elapsed: Duration, traffic: Traffic }

pub fn time<R: Owned, E>(edit volume: Volume, work: fn(edit Volume) -> R fails E) -> Timed<R>
    fails E {
  before = volume.traffic()
  start = Clock.monotonic()
  answer = work(edit volume)
  elapsed = Clock.monotonic() - start
  Timed { answer, elapsed, traffic: volume.traffic().since(before) }
}

// The same, but it prints the cost under the job's name, and returns just the answer.
pub fn measure<R: Owned, E>(edit volume: Volume, job: Str, work: fn(edit Volume) -> R fails E) -> R
    fails E {
  Timed { answer, elapsed, traffic } = take time(edit volume, work)
  Console.print(
    "{job}: {traffic.reads.with_commas()} reads, {traffic.writes.with_commas()} writes, {elapsed}"
  )
  answer
}
