// Searches folders of thousands of names, whose pages are ranked several levels deep. The plain
// volume is too slow for those, so the answers come from a flat list of files.

import foldersizes { SizedFile, Volume }
import random

type Order = rising | falling | shuffled | tied

fn expect_biggest(edit volume: Volume, files: [SizedFile]) {
  sizes = files.map(file => file.size).sorted().reversed()
  known = Set.of(files)
  for count in [1, 70, files.size + 1] {
    found = volume.biggest("/", count)
    expect found.map(file => file.size) == sizes.first_items(count)
    expect found.all(file => known.has(file)) and Set.of(found).size == found.size
  }

  expect volume.totals("/").largest == sizes.first()
}

test "the search misses nothing in a folder of 130 pages, as its files change and go" {
  set_time_limit(120s)
  (width, order) = (130 * 64, each(Order.all))
  var rng = random.new(1), volume = Volume.new(), files = List<SizedFile>()
  volume.make_folder("/wide")
  for number in 0..width {
    size = match order {
      :rising => number
      :falling => width - number
      :shuffled => rng.below(width)
      :tied => rng.below(3)
    }

    // Some of the names are folders, so that the search goes on below a page of any rank.
    if number % 7 == 0 { volume.make_folder("/wide/{number}") }
    path = if number % 7 == 0 { "/wide/{number}/file" } else { "/wide/{number}" }
    volume.write(path, size)
    files.push(SizedFile { path, size })
  }

  expect_biggest(edit volume, files)

  for _ in 0..width / 4 {
    edit file = files[rng.below(files.size)]
    file.size = rng.below(2 * width)
    volume.write(file.path, file.size)
    volume.remove(files.swap_remove(rng.below(files.size)).path)
  }

  expect_biggest(edit volume, files)
}
