// Ranks a folder's entries by the largest file in each.
//
// A sum can be mended by a difference, but a maximum can't: when the largest file shrinks, the
// runner-up has to be found. This binary max-heap finds it in a logarithmic number of steps, where
// a folder of fifty thousand homes would otherwise be read in full.

// The size of the largest file under something, or `no_file`.
pub type Peak = Int where it >= no_file

// Ranks below an empty file, so a search never opens a branch that has no files.
pub const no_file = -1

// A slot is an entry's position in its folder.
pub data Ranked { peak: Peak, slot: u32 }

// A rank is a position in `heap`, and `ranks` has the rank of each slot.
pub type Ranking { heap: List<Ranked>, ranks: List<u32> }

pub fn Ranking.new() -> Ranking { Ranking { heap: [], ranks: [] } }

// The highest peak of any slot.
pub fn Ranking.peak(self) -> Peak { @heap.first()?.peak else no_file }

// The entry at a rank. The highest is at 0, and the two below rank r are at 2r + 1 and 2r + 2.
pub fn Ranking.at(self, rank: Int) -> Ranked? { @heap.get(rank) }

// Adds a slot after the last one.
pub fn Ranking.push(edit self, peak: Peak) {
  slot = u32(@ranks.size)
  @heap.push(Ranked { peak, slot })
  @ranks.push(slot)
  @raise(slot)
}

pub fn Ranking.set(edit self, slot: u32, peak: Peak) {
  rank = @ranks[slot]
  before = replace(edit @heap[rank].peak, peak)
  if peak > before { @raise(rank) } else if peak < before { @lower(rank) }
}

// Removes a slot and gives its number to the last one, as a Map does with its entries.
pub fn Ranking.swap_remove(edit self, slot: u32) {
  // The heap's last item is the only one that can go without leaving a hole, so its slot takes
  // over the rank of the one that's removed.
  last = @heap.pop() else panic("the ranking is empty")
  if last.slot != slot {
    rank = @ranks[slot]
    @heap[rank].slot = last.slot
    @ranks[last.slot] = rank
    @set(last.slot, last.peak)
  }

  @ranks.swap_remove(slot)
  if slot < @ranks.size { @heap[@ranks[slot]].slot = slot }
}

fn Ranking.raise(edit self, start: Size) {
  var rank = start
  while rank > 0 and @heap[(rank - 1) / 2].peak < @heap[rank].peak {
    @swap(rank, (rank - 1) / 2)
    rank = (rank - 1) / 2
  }
}

fn Ranking.lower(edit self, start: Size) {
  var rank = start
  while 2 * rank + 1 < @heap.size {
    var child = 2 * rank + 1
    if child + 1 < @heap.size and @heap[child + 1].peak > @heap[child].peak { child += 1 }
    if @heap[child].peak <= @heap[rank].peak { break }
    @swap(rank, child)
    rank = child
  }
}

fn Ranking.swap(edit self, a: Size, b: Size) {
  @heap.swap(a, b)
  @ranks[@heap[a].slot] = u32(a)
  @ranks[@heap[b].slot] = u32(b)
}
