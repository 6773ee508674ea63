// A folder's entries: each one's name, what it stands for and its peak. They're numbered by slots,
// which have no gaps.
//
// Most folders fit in one page. A wider one ranks its pages, and if it has more than a few, it
// also has an index of its names.

import ./index { Index }
import ./page { Held, Page, capacity }
import ./ranking { Peak, Ranked, Ranking, no_file }
import ./spelling { Name }
import ./tree { Entry }

// `peak` is the highest of any entry.
pub type Directory { pages: Pages, pub readonly peak: Peak }

type Pages = narrow(Page) | wide(Box<Wide>)

// Every page but the last is full, and none is empty.
type Wide {
  pages: List<Page>,
  count: Size,
  index: Box<Index>? = none,
  ranking: Ranking,
  order: List<u32> = [],      // The slots in order of name, as of the last listing.
  unchanged: List<u64> = [],  // For each page, a bit for each slot that's kept its name since then.
}

// Up to this many names, looking in each page is as quick as keeping an index.
const max_unindexed = 4 * capacity

inline fn page_number(slot: u32) -> u32 { slot / capacity }

inline fn in_page(slot: u32) -> u8 { u8(slot % capacity) }

pub fn Directory.new() -> Directory { Directory { pages: :narrow(Page.new()), peak: no_file } }

pub inline fn Directory.count(self) -> Size {
  match @pages {
    :narrow(page) => page.count()
    :wide(wide) => wide.count
  }
}

pub inline fn Directory.page(self, number: u32) -> read Page {
  match @pages {
    :narrow(page) => page
    :wide(wide) => wide.pages[number]
  }
}

pub inline fn Directory.prefetch(self) {
  if @pages is :narrow(page) { page.prefetch() }
}

// The page at a rank, as in `Ranking.at`.
pub inline fn Directory.ranked_page(self, rank: Int) -> Ranked? {
  match @pages {
    :narrow(_) => if rank == 0 { Ranked { peak: @peak, slot: 0 } } else { none }
    :wide(wide) => wide.ranking.at(rank)
  }
}

pub inline fn Directory.name(self, slot: u32) -> Str {
  @page(page_number(slot)).text(in_page(slot))
}

pub inline fn Directory.entry(self, slot: u32) -> Entry {
  @page(page_number(slot)).entry(in_page(slot))
}

pub inline fn Directory.peak_of(self, slot: u32) -> Peak {
  @page(page_number(slot)).peak_of(in_page(slot))
}

pub inline fn Directory.find(self, name: Name) -> Held? {
  match @pages {
    :narrow(page) => page.find(name)
    :wide(wide) => wide.find(name)
  }
}

// Adds a name that the folder doesn't have yet, in the slot after the last.
pub inline fn Directory.push(edit self, name: Name, entry: Entry, peak: Peak) {
  if @pages is :narrow(page) and page.count() == capacity { @widen() }
  match edit @pages {
    :narrow(page) => page.push(name, entry, peak)
    :wide(wide) => wide.push(name, entry, peak)
  }

  @peak = max(@peak, peak)
}

fn Directory.widen(edit self) {
  var ranking = Ranking.new()
  ranking.push(@peak)
  pages: List<Page> = [@page(0)]
  @pages = :wide(Box.of(Wide { pages, count: capacity, ranking }))
}

pub inline fn Directory.set_peak(edit self, slot: u32, peak: Peak) {
  match edit @pages {
    :narrow(page) => {
      before = page.set_peak(u8(slot), peak)
      @peak = page.peak_after_change(@peak, before, peak)
    }
    :wide(wide) => {
      edit page = wide.pages[page_number(slot)]
      page.prefetch_cell(in_page(slot))
      before = page.set_peak(in_page(slot), peak)
      wide.rerank(page_number(slot), before, peak)
      @peak = wide.ranking.peak()
    }
  }
}

pub fn Directory.set_entry(edit self, slot: u32, entry: Entry) {
  match edit @pages {
    :narrow(page) => page.set_entry(u8(slot), entry)
    :wide(wide) => wide.pages[page_number(slot)].set_entry(in_page(slot), entry)
  }
}

// Removes an entry, and gives its slot to the last one.
pub fn Directory.swap_remove(edit self, slot: u32) {
  removed = @peak_of(slot)
  match edit @pages {
    :narrow(page) => {
      page.swap_remove(u8(slot))
      @peak = page.peak_after_change(@peak, removed, no_file)
    }
    :wide(wide) => {
      wide.swap_remove(slot, removed)
      @peak = wide.ranking.peak()

      // Waiting until half of the page is free keeps a folder from changing back and forth.
      if wide.count == capacity / 2 { @pages = :narrow(wide.pages.remove(0)) }
    }
  }
}

// The slots, in order of name.
pub fn Directory.sorted_slots(edit self) -> List<u32> {
  match edit @pages {
    :narrow(page) => {
      List.filled_by(page.count(), slot => u32(slot)).sorted_by(slot => page.name(u8(slot)))
    }
    :wide(wide) => {
      wide.mend_order()
      wide.order
    }
  }
}

// Sorts only the names that are new since the last listing, and merges them into the others.
fn Wide.mend_order(edit self) {
  // Merging a name in costs much more than sorting it, so it's only for a few.
  if @unchanged.sum(bits => bits.count_ones()) < @count - @count / 16 { @unchanged.clear() }

  var fresh = List<u32>(), merged = List<u32>()
  for slot in 0..@count {
    if not @is_unchanged(u32(slot)) { fresh.push(u32(slot)) }
  }

  fresh.sort_by(slot => @name(slot))
  kept = @order.filter(slot => @is_unchanged(slot))
  var rest = kept[..]
  merged.reserve_exact(@count)
  for slot in fresh {
    earlier = rest.partition_point(other => @name(other).less(@name(slot)))
    merged.extend(rest[..earlier])
    merged.push(slot)
    rest = rest[earlier..]
  }

  merged.extend(rest)
  @order = merged
  @unchanged = @pages.map(page => page.slots())
}

inline fn Wide.name(self, slot: u32) -> [u8] { @pages[page_number(slot)].name(in_page(slot)) }

inline fn Wide.is_unchanged(self, slot: u32) -> Bool {
  @unchanged.get(page_number(slot)) is some(bits) and (bits >> in_page(slot)) & 1 != 0
}

fn Wide.mark_changed(edit self, slot: u32) {
  if edit @unchanged.get(page_number(slot)) is some(bits) { bits &= ~(u64(1) << in_page(slot)) }
}

fn Wide.find(self, name: Name) -> Held? {
  if @index is some(index) {
    return index.find(name, slot => {
      page = @pages[page_number(slot)]
      page.prefetch_cell(in_page(slot))
      page.find_at(in_page(slot), name).map(held => Held { ..held, slot })
    })
  }

  for number, page in @pages {
    if page.find(name) is some(held) {
      return Held { ..held, slot: u32(number * capacity) + held.slot }
    }
  }

  none
}

fn index_of(pages: [Page], slots: Size) -> Index {
  var index = Index.new(slots)
  for number, page in pages {
    for at in 0..Int(page.count()) {
      index.add(Name(page.name(u8(at))), u32(number * capacity + at))
    }
  }

  index
}

fn Wide.push(edit self, name: Name, entry: Entry, peak: Peak) {
  slot = u32.of(@count) else panic("a folder holds at most 2^32 names")
  if @count == (@index?.capacity() else max_unindexed) {
    @index = Box.of(index_of(@pages, @count + 1))
  }

  if in_page(slot) == 0 {
    @pages.push(Page.new())
    @ranking.push(no_file)
  }

  number = page_number(slot)
  @pages[number].push(name, entry, peak)
  if peak > @ranking.get(number) { @ranking.set(number, peak) }
  if edit @index is some(index) { index.add(name, slot) }
  @count += 1
}

fn Wide.swap_remove(edit self, slot: u32, removed: Peak) {
  last = u32(@count - 1)
  (number, last_number) = (page_number(slot), page_number(last))
  shifted = @pages[last_number].peak_of(in_page(last))
  if edit @index is some(index) {
    index.remove(Name(@pages[number].name(in_page(slot))), slot)
    if slot != last {
      name = Name(@pages[last_number].name(in_page(last)))
      index.remove(name, last)
      index.add(name, slot)
    }
  }

  if number == last_number {
    @pages[number].swap_remove(in_page(slot))
    @rerank(number, removed, no_file)
  } else {
    @pages.edit_two(number, last_number, (to, from) => {
      to.put(in_page(slot), Name(from.name(in_page(last))), from.entry(in_page(last)), shifted)
      from.swap_remove(in_page(last))
    })

    @rerank(number, removed, shifted)
    @rerank(last_number, shifted, no_file)
  }

  @mark_changed(slot)
  @mark_changed(last)
  @count -= 1
  if in_page(last) == 0 {
    @pages.pop()
    @ranking.swap_remove(last_number)
  }
}

// Mends the ranking after one of a page's peaks has changed.
fn Wide.rerank(edit self, number: u32, before: Peak, after: Peak) {
  highest = @ranking.get(number)
  if max(before, after) >= highest {
    @ranking.set(number, @pages[number].peak_after_change(highest, before, after))
  }
}
