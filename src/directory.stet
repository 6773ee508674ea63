// A folder's entries: each one's name, what it stands for and its peak. They're numbered by slots,
// which have no gaps.
//
// Most folders fit in one page. A wider one ranks its pages, and if it has more than a few, it
// also has an index of its names.

import ./index { Index }
import ./page { Held, Item, Page, capacity, is_nearly_peak, is_peak }
import ./ranking { Chart, Peak, Ranked, Ranking, no_file }
import ./spelling { Name }
import ./tree { Entry }

// `items` is what the pages stand for, by slot.
pub type Directory {
  pages: Pages,
  pub readonly peak: Peak,
  pub readonly items: ProofOnly<List<Item>> = proof_only([]),
}
  // `peak` is the highest of any entry.
  claim is_peak(@items, @peak)
  claim @items.size <= 1 << 32
  claim match @pages {
    :narrow(page) => page.is_valid() and page.items == @items
    :wide(wide) => wide.holds(@items)
  }

type Pages = narrow(Page) | wide(Box<Wide>)

// Every page but the last is full, and none is empty.
type Wide {
  pages: List<Page>,
  count: Size,
  index: Box<Index>? = none,
  ranking: Ranking,
  order: List<u32> = [],      // The slots in order of name, as of the last listing.
  unchanged: List<u64> = [],  // For each page, a bit for each slot that's kept its name since then.
}

spec fn Wide.holds(self, items: [Item]) -> Bool {
  @count == items.size <= 1 << 32
    and @pages.size == page_count(items)
    and @ranking.page_count() == @pages.size
    and every number, page in @pages {
      page.is_valid()
        and page.items == on_page(items, number)
        and is_peak(page.items, @ranking.peak_of(number))
    }
}

pub spec fn page_count(items: [Item]) -> Int { (items.size + capacity - 1) / capacity }

pub spec fn on_page(items: [Item], number: Int) -> [Item] {
  require 0 <= number < page_count(items)

  items[number * capacity..min((number + 1) * capacity, items.size)]
}

// A narrow folder is ranked as one page, even if that's empty.
pub spec fn Directory.chart(self) -> Chart {
  claim is_chart_of(result, @items) and result.peak_at(0) == @peak by {
    if @pages is :wide(wide) {
      top_of_ranking(wide, @items)
      prove wide.ranking.peak() == wide.ranking.chart().peak_at(0)
    }
  }

  match @pages {
    :narrow(_) => Chart { heap: [Ranked { peak: @peak, page: 0 }], ranks: [0] }
    :wide(wide) => wide.ranking.chart()
  }
}

// Each page is ranked by its highest entry.
pub spec fn is_chart_of(chart: Chart, items: [Item]) -> Bool {
  chart.is_valid()
    and (items.is_empty()
      or (chart.ranks.size == page_count(items) and every number, rank in chart.ranks {
        is_peak(on_page(items, number), chart.peak_at(rank))
      }))
}

// The highest of the pages' peaks is the highest of any entry.
proof fn top_of_ranking(wide: Wide, items: [Item]) {
  require wide.holds(items)
  claim is_peak(items, wide.ranking.peak())

  prove every slot, item in items { item.peak <= wide.ranking.peak() } by {
    prove wide.pages[slot / capacity].items[slot % capacity] == item
  }
}

// Up to this many names, looking in each page is as quick as keeping an index.
const max_unindexed = 4 * capacity

inline fn page_number(slot: u32) -> u32 { slot / capacity }

inline fn in_page(slot: u32) -> u8 { u8(slot % capacity) }

pub fn Directory.new() -> Directory {
  claim result.items.is_empty()

  Directory { pages: :narrow(Page.new()), peak: no_file }
}

pub inline fn Directory.count(self) -> Size {
  claim result == @items.size

  match @pages {
    :narrow(page) => page.count()
    :wide(wide) => wide.count
  }
}

pub inline fn Directory.page(self, number: u32) -> read Page {
  claim if number < page_count(@items) {
    result.is_valid() and result.items == on_page(@items, number)
  }

  match @pages {
    :narrow(page) => page
    :wide(wide) => wide.pages[number]
  }
}

pub inline fn Directory.prefetch(self) {
  if @pages is :narrow(page) { page.prefetch() }
}

// The page at a rank, as in `Ranking.at`.
pub inline fn Directory.ranked_page(self, rank: Int) -> Ranked? {
  claim result == @chart().heap.get(rank)

  match @pages {
    :narrow(_) => if rank == 0 { Ranked { peak: @peak, page: 0 } } else { none }
    :wide(wide) => wide.ranking.at(rank)
  }
}

pub inline fn Directory.name(self, slot: u32) -> Str {
  claim if slot < @items.size { result.bytes == @items[slot].name }

  @page(page_number(slot)).text(in_page(slot))
}

pub inline fn Directory.entry(self, slot: u32) -> Entry {
  claim if slot < @items.size { result == @items[slot].entry }

  @page(page_number(slot)).entry(in_page(slot))
}

pub inline fn Directory.peak_of(self, slot: u32) -> Peak {
  claim if slot < @items.size { result == @items[slot].peak }

  @page(page_number(slot)).peak_of(in_page(slot))
}

pub inline fn Directory.find(self, name: Name) -> Held? {
  claim if result is some(held) { held.is_in(@items) }

  match @pages {
    :narrow(page) => page.find(name)
    :wide(wide) => wide.find(name, @items)
  }
}

// Adds a name that the folder doesn't have yet, in the slot after the last.
pub inline fn Directory.push(edit self, name: Name, entry: Entry, peak: Peak) {
  // No entry is overwritten.
  claim @items == old @items + [Item { name: name.bytes, entry, peak }]
  claim @peak == max(old @peak, peak)

  if @pages is :narrow(page) and page.count() == capacity { @widen() }
  match edit @pages {
    :narrow(page) => page.push(name, entry, peak)
    :wide(wide) => wide.push(name, entry, peak, @items)
  }

  @peak = max(@peak, peak)
  @items = proof_only(@items + [Item { name: name.bytes, entry, peak }])
}

fn Directory.widen(edit self) {
  proved require @items.size == capacity and @pages is :narrow(_)
  claim @items == old @items and @pages is :wide(_)

  var ranking = Ranking.new()
  ranking.push(@peak)
  pages: List<Page> = [@page(0)]
  @pages = :wide(Box.of(Wide { pages, count: capacity, ranking }))
}

pub inline fn Directory.set_peak(edit self, slot: u32, peak: Peak) {
  require slot < @count()
  claim @items == (old @items).with_item_at(slot, Item { ..(old @items)[slot], peak })

  @items = proof_only(@items.with_item_at(slot, Item { ..@items[slot], peak }))
  match edit @pages {
    :narrow(page) => {
      before = page.set_peak(u8(slot), peak)
      @peak = page.peak_after_change(@peak, before, peak)
    }
    :wide(wide) => {
      edit page = wide.pages[page_number(slot)]
      page.prefetch_cell(in_page(slot))
      before = page.set_peak(in_page(slot), peak)
      wide.rerank(page_number(slot), before, peak)
      @peak = wide.ranking.peak()
      proof top_of_ranking(wide, @items)
    }
  }
}

pub fn Directory.set_entry(edit self, slot: u32, entry: Entry) {
  require slot < @count()
  claim @items == (old @items).with_item_at(slot, Item { ..(old @items)[slot], entry })
  claim @peak == old @peak

  @items = proof_only(@items.with_item_at(slot, Item { ..@items[slot], entry }))
  match edit @pages {
    :narrow(page) => page.set_entry(u8(slot), entry)
    :wide(wide) => wide.pages[page_number(slot)].set_entry(in_page(slot), entry)
  }
}

// Removes an entry, and gives its slot to the last one.
pub fn Directory.swap_remove(edit self, slot: u32) {
  require slot < @count()
  claim @items == (old @items).swap_removed(slot)
  claim if (old @items)[slot].peak == no_file { @peak == old @peak }

  removed = @peak_of(slot)
  items = replace(edit @items, proof_only(@items.swap_removed(slot)))
  match edit @pages {
    :narrow(page) => {
      page.swap_remove(u8(slot))
      @peak = page.peak_after_change(@peak, removed, no_file)
    }
    :wide(wide) => {
      wide.swap_remove(slot, removed, items)
      @peak = wide.ranking.peak()
      proof top_of_ranking(wide, @items)

      // Waiting until half of the page is free keeps a folder from changing back and forth.
      if wide.count == capacity / 2 { @pages = :narrow(wide.pages.remove(0)) }
    }
  }
}

// The slots, in order of name.
pub fn Directory.sorted_slots(edit self) -> List<u32> {
  claim @items == old @items and @peak == old @peak

  match edit @pages {
    :narrow(page) => {
      List.filled_by(page.count(), slot => u32(slot)).sorted_by(slot => page.name(u8(slot)))
    }
    :wide(wide) => {
      wide.mend_order()
      wide.order
    }
  }
}

// Sorts only the names that are new since the last listing, and merges them into the others.
fn Wide.mend_order(edit self) {
  // Merging a name in costs much more than sorting it, so it's only for a few.
  if @unchanged.sum(bits => bits.count_ones()) < @count - @count / 16 { @unchanged.clear() }

  var fresh = List<u32>(), merged = List<u32>()
  for slot in 0..@count {
    if not @is_unchanged(u32(slot)) { fresh.push(u32(slot)) }
  }

  fresh.sort_by(slot => @name(slot))
  kept = @order.filter(slot => @is_unchanged(slot))
  var rest = kept[..]
  merged.reserve_exact(@count)
  for slot in fresh {
    earlier = rest.partition_point(other => @name(other).less(@name(slot)))
    merged.extend(rest[..earlier])
    merged.push(slot)
    rest = rest[earlier..]
  }

  merged.extend(rest)
  @order = merged
  @unchanged = @pages.map(page => page.slots())
}

inline fn Wide.name(self, slot: u32) -> [u8] { @pages[page_number(slot)].name(in_page(slot)) }

inline fn Wide.is_unchanged(self, slot: u32) -> Bool {
  @unchanged.get(page_number(slot)) is some(bits) and (bits >> in_page(slot)) & 1 != 0
}

fn Wide.forget_order_of(edit self, slot: u32) {
  if edit @unchanged.get(page_number(slot)) is some(bits) { bits &= ~(u64(1) << in_page(slot)) }
}

fn Wide.find(self, name: Name, items: ProofOnly<List<Item>>) -> Held? {
  proved require @holds(items)
  claim if result is some(held) { held.is_in(items) }

  if @index is some(index) {
    return index.find(name, slot => {
      page = @pages[page_number(slot)]
      page.prefetch_cell(in_page(slot))
      if slot >= @count { panic("the index has a slot that's gone") }
      page.find_at(in_page(slot), name).map(held => Held { ..held, slot })
    })
  }

  for number, page in @pages {
    if page.find(name) is some(held) {
      return Held { ..held, slot: u32(number * capacity) + held.slot }
    }
  }

  none
}

fn index_of(pages: [Page], slots: Size) -> Index {
  var index = Index.new(slots)
  for number, page in pages {
    for at in 0..Int(page.count()) {
      index.add(Name(page.name(u8(at))), u32(number * capacity + at))
    }
  }

  index
}

fn Wide.push(edit self, name: Name, entry: Entry, peak: Peak, items: ProofOnly<List<Item>>) {
  proved require @holds(items)
  claim @holds(items + [Item { name: name.bytes, entry, peak }])

  slot = u32.of(@count) else panic("a folder holds at most 2^32 names")
  if @count == (@index?.capacity() else max_unindexed) {
    @index = Box.of(index_of(@pages, @count + 1))
  }

  if in_page(slot) == 0 {
    @pages.push(Page.new())
    @ranking.push(no_file)
  }

  number = page_number(slot)
  @pages[number].push(name, entry, peak)
  if peak > @ranking.get(number) { @ranking.set(number, peak) }
  if edit @index is some(index) { index.add(name, slot) }
  @count += 1
}

fn Wide.swap_remove(edit self, slot: u32, removed: Peak, items: ProofOnly<List<Item>>) {
  proved require @holds(items) and slot < items.size and removed == items[slot].peak
  claim @holds(items.swap_removed(slot))

  last = u32(@count - 1)
  (number, last_number) = (page_number(slot), page_number(last))
  shifted = @pages[last_number].peak_of(in_page(last))
  if edit @index is some(index) {
    index.remove(Name(@pages[number].name(in_page(slot))), slot)
    if slot != last {
      name = Name(@pages[last_number].name(in_page(last)))
      index.remove(name, last)
      index.add(name, slot)
    }
  }

  if number == last_number {
    @pages[number].swap_remove(in_page(slot))
    @rerank(number, removed, no_file)
  } else {
    @pages.edit_two(number, last_number, (to, from) => {
      to.put(in_page(slot), Name(from.name(in_page(last))), from.entry(in_page(last)), shifted)
      from.swap_remove(in_page(last))
    })

    @rerank(number, removed, shifted)
    @rerank(last_number, shifted, no_file)
  }

  @forget_order_of(slot)
  @forget_order_of(last)
  @count -= 1
  if in_page(last) == 0 {
    @pages.pop()
    @ranking.swap_remove(last_number)
  }
}

// Mends the ranking after one of a page's peaks has changed.
fn Wide.rerank(edit self, number: u32, before: Peak, after: Peak) {
  proved require number < @pages.size
    and number < @ranking.page_count()
    and @pages[number].is_valid()
  proved require is_nearly_peak(@pages[number].items, @ranking.peak_of(number), before, after)
  claim identical(self, Wide { ..old self, ranking: @ranking })
  claim @ranking.page_count() == (old @ranking).page_count()
  claim is_peak(@pages[number].items, @ranking.peak_of(number))
  claim every other in 0..@ranking.page_count() {
    other == number or @ranking.peak_of(other) == (old @ranking).peak_of(other)
  }

  highest = @ranking.get(number)
  if max(before, after) >= highest {
    @ranking.set(number, @pages[number].peak_after_change(highest, before, after))
  }
}
