// Ranks a wide folder's pages by the largest file in each.
//
// A sum can be mended by a difference, but a maximum can't: when the largest file shrinks, the
// runner-up has to be found. This binary max-heap finds it in a logarithmic number of steps, where
// a folder of fifty thousand homes would otherwise be read in full.

// The size of the largest file under something, or `no_file`.
pub type Peak = Int where it >= no_file

// Ranks below an empty file, so a search never opens a branch that has no files.
pub const no_file = -1

// Here, a slot is a page's number.
pub data Ranked { peak: Peak, slot: u32 }

// A rank is a position in `heap`, and `ranks` has the rank of each slot.
pub type Ranking { heap: List<Ranked>, ranks: List<u32> }
  claim is_indexed(@heap, @ranks)
  claim is_ordered(@heap)

pub fn Ranking.new() -> Ranking {
  claim result.slot_count() == 0

  Ranking { heap: [], ranks: [] }
}

// The highest peak of any slot.
pub fn Ranking.peak(self) -> Peak {
  claim every slot in 0..@slot_count() { @peak_of(slot) <= result }
  claim if @slot_count() == 0 { result == no_file } else { result == @peak_of(@heap[0].slot) }

  prove every rank in 0..@heap.size { @heap[rank].peak <= @heap[0].peak }

  @heap.first()?.peak else no_file
}

pub fn Ranking.get(self, slot: u32) -> Peak {
  claim result == @peak_of(slot)

  @heap[@ranks[slot]].peak
}

// The entry at a rank. The highest is at 0, and the two below rank r are at 2r + 1 and 2r + 2.
pub fn Ranking.at(self, rank: Int) -> Ranked? {
  claim (result is not none) == (0 <= rank < @slot_count())
  claim if result is some(ranked) { ranked.peak == @peak_of(ranked.slot) }
  claim result == @chart().heap.get(rank)

  @heap.get(rank)
}

// Adds a slot after the last one.
pub fn Ranking.push(edit self, peak: Peak) {
  spec added = (old self).slot_count()

  claim @slot_count() == added + 1 and @peak_of(added) == peak
  claim every slot in 0..added { @peak_of(slot) == (old self).peak_of(slot) }

  last = u32(@ranks.size)
  @heap.push(Ranked { peak, slot: last })
  @ranks.push(last)
  raise(edit @heap, edit @ranks, last)
}

pub fn Ranking.set(edit self, slot: u32, peak: Peak) {
  claim @slot_count() == (old self).slot_count()
  claim every other in 0..@slot_count() {
    @peak_of(other) == if other == slot { peak } else { (old self).peak_of(other) }
  }

  rank = @ranks[slot]
  before = replace(edit @heap[rank].peak, peak)
  if peak > before {
    raise(edit @heap, edit @ranks, rank)
  } else if peak < before {
    lower(edit @heap, edit @ranks, rank)
  }
}

// Removes a slot and gives its number to the last one.
pub fn Ranking.swap_remove(edit self, slot: u32) {
  require slot < @ranks.size
  claim @slot_count() == (old self).slot_count() - 1
  claim every other in 0..@slot_count() {
    @peak_of(other) == (old self).peak_of(if other == slot { @slot_count() } else { other })
  }

  peak = @pop()
  if slot < @ranks.size { @set(slot, peak) }
}

// Removes the last slot, and returns its peak.
fn Ranking.pop(edit self) -> Peak {
  require @ranks.size > 0
  claim @slot_count() == (old self).slot_count() - 1 and result == (old self).peak_of(@slot_count())
  claim every slot in 0..@slot_count() { @peak_of(slot) == (old self).peak_of(slot) }

  // The heap's last item is the only one that can go without leaving a hole, so its slot takes
  // over the rank of the one that's removed.
  end = @ranks.size - 1
  rank = @ranks[end]
  peak = @heap[rank].peak
  last = @heap[end]
  @heap.truncate(end)
  @ranks.truncate(end)
  if rank != end {
    @heap[rank].slot = last.slot
    @ranks[last.slot] = rank
    @set(last.slot, last.peak)
  }

  peak
}

// Restores the order after the peak at `start` has grown.
fn raise(edit heap: [Ranked], edit ranks: [u32], start: Size) {
  proved require start < heap.size and is_indexed(heap, ranks) and may_only_rise(heap, start)
  claim is_indexed(heap, ranks)
    and is_ordered(heap)
    and same_peaks(heap, ranks, old heap, old ranks)

  var rank = start
  while rank > 0 and heap[(rank - 1) / 2].peak < heap[rank].peak {
    invariant rank < heap.size and is_indexed(heap, ranks) and may_only_rise(heap, rank)

    swap_ranks(edit heap, edit ranks, rank, (rank - 1) / 2)
    rank = (rank - 1) / 2
  }
}

// Restores the order after the peak at `start` has shrunk.
fn lower(edit heap: [Ranked], edit ranks: [u32], start: Size) {
  proved require start < heap.size and is_indexed(heap, ranks) and may_only_sink(heap, start)
  claim is_indexed(heap, ranks)
    and is_ordered(heap)
    and same_peaks(heap, ranks, old heap, old ranks)

  var rank = start
  while 2 * rank + 1 < heap.size {
    invariant rank < heap.size and is_indexed(heap, ranks) and may_only_sink(heap, rank)

    var child = 2 * rank + 1
    if child + 1 < heap.size and heap[child + 1].peak > heap[child].peak { child += 1 }
    if heap[child].peak <= heap[rank].peak { break }
    swap_ranks(edit heap, edit ranks, rank, child)
    rank = child
  }
}

fn swap_ranks(edit heap: [Ranked], edit ranks: [u32], a: Size, b: Size) {
  heap.swap(a, b)
  ranks[heap[a].slot] = u32(a)
  ranks[heap[b].slot] = u32(b)
}

pub spec fn Ranking.slot_count(self) -> Int { @ranks.size }

pub spec fn Ranking.peak_of(self, slot: Int) -> Int { @heap[@ranks[slot]].peak }

// A ranking, as the search's proof sees it.
pub spec data Chart { heap: List<Ranked>, ranks: List<u32> }

pub spec fn Ranking.chart(self) -> Chart { Chart { heap: @heap, ranks: @ranks } }

pub spec fn Chart.is_valid(self) -> Bool { is_indexed(@heap, @ranks) and is_ordered(@heap) }

pub spec fn Chart.peak_at(self, rank: Int) -> Int { @heap.get(rank)?.peak else no_file }

// Whether `rank` is `top`, or hangs from it.
pub spec fn is_under(rank: Int, top: Int) -> Bool {
  decreases max(rank, 0)
  claim if result { rank >= top }

  rank == top or (rank > max(top, 0) and is_under(above(rank), top))
}

pub proof fn all_are_under_the_top(rank: Int) {
  require rank >= 0
  claim is_under(rank, 0)
}

// Any other rank that hangs from `top` does so from just one of the two below it.
pub proof fn under_one_side(rank: Int, top: Int) {
  require top >= 0
  decreases max(rank, 0)
  claim Int(is_under(rank, top))
    == Int(rank == top) + Int(is_under(rank, 2 * top + 1)) + Int(is_under(rank, 2 * top + 2))

  if rank > 0 { under_one_side(above(rank), top) }
}

pub proof fn under_is_no_higher(chart: Chart, rank: Int, top: Int) {
  require chart.is_valid(), top >= 0
  decreases max(rank, 0)
  claim if is_under(rank, top) { chart.peak_at(rank) <= chart.peak_at(top) }

  if rank > 0 { under_is_no_higher(chart, above(rank), top) }
}

// Each slot is in the heap exactly once, where `ranks` says that it is.
spec fn is_indexed(heap: [Ranked], ranks: [u32]) -> Bool {
  heap.size == ranks.size
    and (every rank in 0..heap.size {
      heap[rank].slot < ranks.size and ranks[heap[rank].slot] == rank
    })
    and every slot in 0..ranks.size { ranks[slot] < heap.size and heap[ranks[slot]].slot == slot }
}

spec fn same_peaks(heap: [Ranked], ranks: [u32], old_heap: [Ranked], old_ranks: [u32]) -> Bool {
  every slot in 0..ranks.size { heap[ranks[slot]].peak == old_heap[old_ranks[slot]].peak }
}

spec fn above(rank: Int) -> Int { (rank - 1) / 2 }

spec fn is_ordered(heap: [Ranked]) -> Bool {
  every rank in 1..heap.size { heap[rank].peak <= heap[above(rank)].peak }
}

// The heap is ordered, except that one item may be higher than the one above it.
spec fn may_only_rise(heap: [Ranked], moving: Int) -> Bool {
  is_ordered_across(heap, moving)
    and every rank in 1..heap.size { rank == moving or heap[rank].peak <= heap[above(rank)].peak }
}

// The heap is ordered, except that one item may be lower than those below it.
spec fn may_only_sink(heap: [Ranked], moving: Int) -> Bool {
  is_ordered_across(heap, moving) and every rank in 1..heap.size {
    above(rank) == moving or heap[rank].peak <= heap[above(rank)].peak
  }
}

// The items just below `moving` are no higher than the one above it.
spec fn is_ordered_across(heap: [Ranked], moving: Int) -> Bool {
  moving == 0 or every rank in 1..heap.size {
    above(rank) != moving or heap[rank].peak <= heap[above(moving)].peak
  }
}
