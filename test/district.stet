// Runs a whole district, fifty thousand homes and five million files. It prints what each job
// costs, and checks the answers against a flat list of the files' sizes.

import foldersizes { Growth, Row, Totals, Volume }
import random { Rng }
import /bench/timing { measure }

const homes = 50_000
const files_per_home = 100
const subfolders: List<Text> = ["art", "mail", "music", "work"]

fn home_name(home: Int) -> Text { "pupil{home.zero_pad(5)}" }

// A file's name is its position in the list of sizes.
fn file_path(file: Int) -> Text {
  "/home/{home_name(file / files_per_home)}/{subfolders[file % subfolders.size]}/{file}"
}

// Most files are small, and a few are gigabytes.
fn random_size(edit rng: Rng) -> Int { rng.below(1 << rng.between(8, 32)) }

fn add_up(sizes: [Int]) -> Totals {
  Totals { bytes: sizes.sum(), files: sizes.size, largest: sizes.max() }
}

fn home_totals(sizes: [Int]) -> List<Totals> { sizes.chunks(files_per_home).map(add_up) }

fn verify(is_right: Bool) {
  if not is_right { panic("the last answer differs from a full walk") }
}

fn fill(edit volume: Volume, sizes: [Int]) {
  for path in ["/home", "/archive"] { volume.make_folder(path) }
  for home in 0..homes {
    path = "/home/{home_name(home)}"
    volume.make_folder(path)
    for name in subfolders { volume.make_folder("{path}/{name}") }
  }

  for file, size in sizes { volume.write(file_path(file), size) }
}

fn rewrite(edit volume: Volume, edit sizes: [Int], edit rng: Rng, count: Int) {
  for _ in 0..count {
    file = rng.below(sizes.size)
    sizes[file] = random_size(edit rng)
    volume.write(file_path(file), sizes[file])
  }
}

fn expected_growth(before: [Totals], after: [Totals]) -> List<Growth> {
  changes = List.filled_by(homes, home => {
    Growth { name: home_name(home), bytes: after[home].bytes - before[home].bytes }
  })

  changes.filter(change => change.bytes > 0).sorted_by(change => -change.bytes)
}

fn expected_rows(before: [Totals], after: [Totals]) -> List<Row> {
  rows = List.filled_by(homes, home => {
    Row {
      name: home_name(home),
      kind: :stayed,
      bytes_then: before[home].bytes,
      bytes_now: after[home].bytes,
    }
  })

  rows
    .filter(row => row.bytes_then != row.bytes_now)
    .sorted_by(row => row.bytes_then - row.bytes_now)
}

// Sets a mark, rewrites some files, and checks the report on all the homes.
fn mark_and_report(edit volume: Volume, edit sizes: [Int], edit rng: Rng, count: Int) {
  (mark, walked) = ("before {count.with_commas()} writes", home_totals(sizes))
  measure(edit volume, "set a mark", timed => timed.set_mark(mark))
  measure(edit volume, "write after it", timed => rewrite(edit timed, edit sizes, edit rng, count))
  report = measure(edit volume, "report since {mark}", timed => timed.report(mark, "/home"))
  verify(report.rows == expected_rows(walked, home_totals(sizes)) and report.own_change == 0)
  verify(report.bytes_then == walked.sum(home => home.bytes) and report.bytes_now == sizes.sum())
}

fn main() {
  var rng = random.new(1), volume = Volume.new()
  var sizes = List.filled_by(homes * files_per_home, _ => random_size(edit rng))
  measure(edit volume, "create every file", timed => fill(edit timed, sizes))
  Console.print("a full walk would read {volume.record_count().with_commas()} records")
  yesterday = volume.list("/home")
  walked_yesterday = home_totals(sizes)
  measure(edit volume, "a million scattered writes", timed => {
    rewrite(edit timed, edit sizes, edit rng, 1_000_000)
  })

  for _ in 0..2 {
    job = "total with {volume.pending()} folders pending"
    verify(measure(edit volume, job, timed => timed.totals("/")) == add_up(sizes))
  }

  biggest = measure(edit volume, "100 biggest files", timed => timed.biggest("/", 100))
  verify(biggest.map(file => file.size) == sizes.sorted().last_items(100).reversed())
  verify(biggest.all(file => volume.file_size(file.path) == file.size))

  rewrite(edit volume, edit sizes, edit rng, 300)
  grown = measure(edit volume, "which homes grew", timed => {
    foldersizes.growth(yesterday, timed.list("/home"))
  })

  verify(grown == expected_growth(walked_yesterday, home_totals(sizes)))

  for count in [0, 300, 1_000_000] { mark_and_report(edit volume, edit sizes, edit rng, count) }
  measure(edit volume, "drop the marks", timed => {
    for mark in timed.marks().reversed() { timed.drop_mark(mark) }
  })

  rewrite(edit volume, edit sizes, edit rng, 300)
  measure(edit volume, "move all the homes", timed => timed.move("/home", "/archive/home"))
  verify(volume.list("/archive/home").map(home => home.totals) == home_totals(sizes))
  verify(volume.totals("/archive") == add_up(sizes))

  measure(edit volume, "remove everything", timed => timed.remove_all("/archive"))
  verify(volume.totals("/") == add_up([]) and volume.record_count() == 1)
}
