// Ranks a wide folder's pages by the largest file in each.
//
// A sum can be mended by a difference, but a maximum can't: when the largest file shrinks, the
// runner-up has to be found. This binary max-heap finds it in a logarithmic number of steps, where
// a folder of fifty thousand homes would otherwise be read in full.

// The size of the largest file under something, or `no_file`.
pub type Peak = Int where it >= no_file

// Ranks below an empty file, so a search never opens a branch that has no files.
pub const no_file = -1

// A page, by its number in its folder, and the highest peak on it.
pub data Ranked { peak: Peak, page: u32 }

// A rank is a position in `heap`, and `ranks` has the rank of each page.
pub type Ranking { heap: List<Ranked>, ranks: List<u32> }
  claim is_indexed(@heap, @ranks)
  claim is_ordered(@heap)

pub fn Ranking.new() -> Ranking {
  claim result.page_count() == 0

  Ranking { heap: [], ranks: [] }
}

// The highest peak of any page.
pub fn Ranking.peak(self) -> Peak {
  claim every page in 0..@page_count() { @peak_of(page) <= result }
  claim if @page_count() == 0 { result == no_file } else { result == @peak_of(@heap[0].page) }

  prove every rank in 0..@heap.size { @heap[rank].peak <= @heap[0].peak }

  @heap.first()?.peak else no_file
}

pub fn Ranking.get(self, page: u32) -> Peak {
  claim result == @peak_of(page)

  @heap[@ranks[page]].peak
}

// The entry at a rank. The highest is at 0, and the two below rank r are at 2r + 1 and 2r + 2.
pub fn Ranking.at(self, rank: Int) -> Ranked? {
  claim (result is not none) == (0 <= rank < @page_count())
  claim if result is some(ranked) { ranked.peak == @peak_of(ranked.page) }
  claim result == @chart().heap.get(rank)

  @heap.get(rank)
}

// Adds a page after the last one.
pub fn Ranking.push(edit self, peak: Peak) {
  spec added = (old self).page_count()

  claim @page_count() == added + 1 and @peak_of(added) == peak
  claim every page in 0..added { @peak_of(page) == (old self).peak_of(page) }

  last = u32(@ranks.size)
  @heap.push(Ranked { peak, page: last })
  @ranks.push(last)
  raise(edit @heap, edit @ranks, last)
}

pub fn Ranking.set(edit self, page: u32, peak: Peak) {
  claim @page_count() == (old self).page_count()
  claim every other in 0..@page_count() {
    @peak_of(other) == if other == page { peak } else { (old self).peak_of(other) }
  }

  rank = @ranks[page]
  before = replace(edit @heap[rank].peak, peak)
  if peak > before {
    raise(edit @heap, edit @ranks, rank)
  } else if peak < before {
    lower(edit @heap, edit @ranks, rank)
  }
}

// Removes a page and gives its number to the last one.
pub fn Ranking.swap_remove(edit self, page: u32) {
  require page < @ranks.size
  claim @page_count() == (old self).page_count() - 1
  claim every other in 0..@page_count() {
    @peak_of(other) == (old self).peak_of(if other == page { @page_count() } else { other })
  }

  peak = @pop()
  if page < @ranks.size { @set(page, peak) }
}

// Removes the last page, and returns its peak.
fn Ranking.pop(edit self) -> Peak {
  require @ranks.size > 0
  claim @page_count() == (old self).page_count() - 1 and result == (old self).peak_of(@page_count())
  claim every page in 0..@page_count() { @peak_of(page) == (old self).peak_of(page) }

  // The heap's last item is the only one that can go without leaving a hole, so its page takes
  // over the rank of the one that's removed.
  end = @ranks.size - 1
  rank = @ranks[end]
  peak = @heap[rank].peak
  last = @heap[end]
  @heap.truncate(end)
  @ranks.truncate(end)
  if rank != end {
    @heap[rank].page = last.page
    @ranks[last.page] = rank
    @set(last.page, last.peak)
  }

  peak
}

// Restores the order after the peak at `start` has grown.
fn raise(edit heap: [Ranked], edit ranks: [u32], start: Size) {
  proved require start < heap.size and is_indexed(heap, ranks) and may_only_rise(heap, start)
  claim is_indexed(heap, ranks)
    and is_ordered(heap)
    and same_peaks(heap, ranks, old heap, old ranks)

  var rank = start
  while rank > 0 and heap[(rank - 1) / 2].peak < heap[rank].peak {
    invariant rank < heap.size and is_indexed(heap, ranks) and may_only_rise(heap, rank)

    swap_ranks(edit heap, edit ranks, rank, (rank - 1) / 2)
    rank = (rank - 1) / 2
  }
}

// Restores the order after the peak at `start` has shrunk.
fn lower(edit heap: [Ranked], edit ranks: [u32], start: Size) {
  proved require start < heap.size and is_indexed(heap, ranks) and may_only_sink(heap, start)
  claim is_indexed(heap, ranks)
    and is_ordered(heap)
    and same_peaks(heap, ranks, old heap, old ranks)

  var rank = start
  while 2 * rank + 1 < heap.size {
    invariant rank < heap.size and is_indexed(heap, ranks) and may_only_sink(heap, rank)

    var child = 2 * rank + 1
    if child + 1 < heap.size and heap[child + 1].peak > heap[child].peak { child += 1 }
    if heap[child].peak <= heap[rank].peak { break }
    swap_ranks(edit heap, edit ranks, rank, child)
    rank = child
  }
}

fn swap_ranks(edit heap: [Ranked], edit ranks: [u32], a: Size, b: Size) {
  heap.swap(a, b)
  ranks[heap[a].page] = u32(a)
  ranks[heap[b].page] = u32(b)
}

pub spec fn Ranking.page_count(self) -> Int { @ranks.size }

pub spec fn Ranking.peak_of(self, page: Int) -> Int { @heap[@ranks[page]].peak }

// A ranking, as the search's proof sees it.
pub spec data Chart { heap: List<Ranked>, ranks: List<u32> }

pub spec fn Ranking.chart(self) -> Chart { Chart { heap: @heap, ranks: @ranks } }

pub spec fn Chart.is_valid(self) -> Bool { is_indexed(@heap, @ranks) and is_ordered(@heap) }

pub spec fn Chart.peak_at(self, rank: Int) -> Int { @heap.get(rank)?.peak else no_file }

// Whether `rank` is `top`, or hangs from it.
pub spec fn is_under(rank: Int, top: Int) -> Bool {
  decreases max(rank, 0)
  claim if result { rank >= top }

  rank == top or (rank > max(top, 0) and is_under(above(rank), top))
}

pub proof fn all_are_under_the_top(rank: Int) {
  require rank >= 0
  claim is_under(rank, 0)
}

// Any other rank that hangs from `top` does so from just one of the two below it.
pub proof fn under_one_side(rank: Int, top: Int) {
  require top >= 0
  decreases max(rank, 0)
  claim Int(is_under(rank, top))
    == Int(rank == top) + Int(is_under(rank, 2 * top + 1)) + Int(is_under(rank, 2 * top + 2))

  if rank > 0 { under_one_side(above(rank), top) }
}

pub proof fn under_is_no_higher(chart: Chart, rank: Int, top: Int) {
  require chart.is_valid(), top >= 0
  decreases max(rank, 0)
  claim if is_under(rank, top) { chart.peak_at(rank) <= chart.peak_at(top) }

  if rank > 0 { under_is_no_higher(chart, above(rank), top) }
}

// Each page is in the heap exactly once, where `ranks` says that it is.
spec fn is_indexed(heap: [Ranked], ranks: [u32]) -> Bool {
  heap.size == ranks.size
    and (every rank in 0..heap.size {
      heap[rank].page < ranks.size and ranks[heap[rank].page] == rank
    })
    and every page in 0..ranks.size { ranks[page] < heap.size and heap[ranks[page]].page == page }
}

spec fn same_peaks(heap: [Ranked], ranks: [u32], old_heap: [Ranked], old_ranks: [u32]) -> Bool {
  every page in 0..ranks.size { heap[ranks[page]].peak == old_heap[old_ranks[page]].peak }
}

spec fn above(rank: Int) -> Int { (rank - 1) / 2 }

spec fn is_ordered(heap: [Ranked]) -> Bool {
  every rank in 1..heap.size { heap[rank].peak <= heap[above(rank)].peak }
}

// The heap is ordered, except that one item may be higher than the one above it.
spec fn may_only_rise(heap: [Ranked], moving: Int) -> Bool {
  is_ordered_across(heap, moving)
    and every rank in 1..heap.size { rank == moving or heap[rank].peak <= heap[above(rank)].peak }
}

// The heap is ordered, except that one item may be lower than those below it.
spec fn may_only_sink(heap: [Ranked], moving: Int) -> Bool {
  is_ordered_across(heap, moving) and every rank in 1..heap.size {
    above(rank) == moving or heap[rank].peak <= heap[above(rank)].peak
  }
}

// The items just below `moving` are no higher than the one above it.
spec fn is_ordered_across(heap: [Ranked], moving: Int) -> Bool {
  moving == 0 or every rank in 1..heap.size {
    above(rank) != moving or heap[rank].peak <= heap[above(moving)].peak
  }
}
