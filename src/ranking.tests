test "the runner-up takes over when the highest peak shrinks or goes" {
  var ranking = Ranking.new()
  expect ranking.peak() == no_file
  for peak in [30, 90, 50] { ranking.push(peak) }
  ranking.set(1, 10)
  expect ranking.at(0) == Ranked { peak: 50, page: 2 }
  ranking.swap_remove(2)
  expect ranking.at(0) == Ranked { peak: 30, page: 0 }
}

// A u8 picks one of the pages.
type Step = push(Peak) | set(u8, Peak) | remove(u8)

test "it agrees with a plain list of peaks" (first: List<Peak>, steps: List<Step>) {
  var ranking = Ranking.new(), peaks = copy first
  for peak in first { ranking.push(peak) }
  for step in steps {
    match step {
      :push(peak) => {
        ranking.push(peak)
        peaks.push(peak)
      }
      :set(pick, peak) => if not peaks.is_empty() {
        page = u32(Int(pick) % peaks.size)
        ranking.set(page, peak)
        peaks[page] = peak
      }
      :remove(pick) => if not peaks.is_empty() {
        page = u32(Int(pick) % peaks.size)
        ranking.swap_remove(page)
        peaks.swap_remove(page)
      }
    }

    expect ranking.peak() == (peaks.max() else no_file)
    expect ranking.heap.sorted_by(ranked => ranked.page).map(ranked => ranked.peak) == peaks
  }
}
