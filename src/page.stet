// Up to 64 entries of a folder, packed into one block of bytes:
//
//     header | a tag for each entry | a cell for each entry ->   free   <- names
//
// A tag is one byte of a name's hash, and a lookup compares all the tags at once. A cell has an
// entry's kind and peak, and says where its name is. A name is followed by the number of the record
// that it stands for, if there is one. So an ordinary file takes nine bytes, besides its name.

part proofs/page

import masks
import ./ranking { Peak, no_file }
import ./spelling { Name }
import ./tree { Entry, FileId, FolderId, LinkId }

pub const capacity = 64

// A page that's empty has no block. `items` is what the block stands for, if the page `is_valid`.
pub type Page { block: List<u8>, pub readonly items: ProofOnly<List<Item>> = proof_only([]) }

// An entry, as proofs see it.
pub spec data Item { name: List<u8>, entry: Entry, peak: Int }

// Whether this is the highest peak of any item, or `no_file` if there are none.
pub spec fn is_peak(items: [Item], peak: Int) -> Bool {
  (every item in items { item.peak <= peak })
    and (peak == no_file or any item in items { item.peak == peak })
}

// Whether `highest` was the peak of these items, until one went from `before` to `after`. An item
// that's gone has `no_file` after.
pub spec fn is_nearly_peak(items: [Item], highest: Int, before: Int, after: Int) -> Bool {
  (every item in items { item.peak <= max(highest, after) })
    and (after == no_file or any item in items { item.peak == after })
    and (highest == no_file or highest == before or any item in items { item.peak == highest })
}

// An entry, with its slot and its peak.
pub data Held { slot: u32, entry: Entry, peak: Peak }

pub spec fn Held.is_in(self, items: [Item]) -> Bool {
  @slot < items.size and items[@slot].entry == @entry and items[@slot].peak == @peak
}

// The header's fields, by their offsets.
const count_at = 0
const tag_room_at = 1  // How many tags fit before the cells.
const is_roomy_at = 2  // Whether the cells are roomy ones, and not packed.
const has_gaps_at = 3  // Whether a name that's gone has left unused bytes among the others.
const names_size_at = 4
const tags_at = 12

// `offset` is how far before the end of the block the name starts.
type Cell { peak: Peak, kind: Kind, name_size: Size, offset: Size }

type Kind = Int where 0 <= it <= 3

const file_kind = 0
const folder_kind = 1
const shared_kind = 2
const link_kind = 3

const number_size = 4

// A packed cell has 38 bits for its peak, then 2, 8 and 16 for the other fields. If one entry needs
// more, as a file of 256 GiB or a name of 256 bytes does, its whole page has roomy cells.
const packed_size = 8
const roomy_size = 25
const max_packed_peak = (1 << 38) - 2
const max_packed_name = 255
const peak_shift = 26

pub fn Page.new() -> Page {
  claim result.is_valid() and result.items.is_empty()

  Page { block: [] }
}

pub inline fn Page.count(self) -> u8 {
  claim if @is_valid() { result == @items.size and result <= capacity }

  @block.get(count_at) else 0
}

// Starts loading the whole of a small block, so that its tags, cell and name aren't waited for in
// turn.
pub inline fn Page.prefetch(self) {
  for line in 0..7 { @block.prefetch(min(64 * line, @block.size - 1)) }
}

// Starts loading a cell from where a full page would have it, without waiting for the header.
pub inline fn Page.prefetch_cell(self, slot: u8) {
  @block.prefetch(tags_at + capacity + 1 + Int(slot) * packed_size)
}

inline fn Page.is_roomy(self) -> Bool { @block[is_roomy_at] != 0 }

inline fn Page.names_size(self) -> Size { Size(@block.load_le64(names_size_at)) }

inline fn Page.cells_at(self) -> Size { tags_at + Int(@block[tag_room_at]) }

inline fn cell_size(is_roomy: Bool) -> Size {
  if is_roomy { roomy_size } else { packed_size }
}

inline fn Page.packed_cells(self) -> [u8] { @block[@cells_at()..][..Int(@count()) * packed_size] }

inline fn packed_peak(bits: u64) -> Peak { Int(bits >> peak_shift) + no_file }

inline fn Page.cell(self, slot: u8) -> Cell {
  claim result.fields() == fields_at(@block, slot)

  if @is_roomy() { return @roomy_cell(slot) }

  bits = @block.load_le64(@cells_at() + Int(slot) * packed_size)
  Cell {
    peak: packed_peak(bits),
    kind: Int((bits >> 24) & 3),
    name_size: Int((bits >> 16) & 0xff),
    offset: Int(bits & 0xffff),
  }
}

inline fn Page.set_cell(edit self, slot: u8, cell: Cell) {
  claim is_same_but_cell(@block, old @block, slot)
  claim fields_at(@block, slot) == cell.fields()

  if @is_roomy() { return @set_roomy_cell(slot, cell) }

  @block.store_le64(@cells_at() + Int(slot) * packed_size, cell.packed())
}

inline fn Cell.packed(self) -> u64 {
  claim unpacked(result) == @fields()

  low_bits = (@kind << 24) | (Int(u8(@name_size)) << 16) | Int(u16(@offset))
  (u64(@peak - no_file) << peak_shift) | u64(low_bits)
}

fn Page.roomy_cell(self, slot: u8) -> Cell {
  claim if @is_roomy() { result.fields() == fields_at(@block, slot) }

  at = @cells_at() + Int(slot) * roomy_size
  Cell {
    peak: Int.wrap(@block.load_le64(at)),
    kind: @block[at + 8],
    name_size: Size(@block.load_le64(at + 9)),
    offset: Size(@block.load_le64(at + 17)),
  }
}

fn Page.set_roomy_cell(edit self, slot: u8, cell: Cell) {
  proved require @block.size > is_roomy_at and @is_roomy()
  claim is_same_but_cell(@block, old @block, slot)
  claim fields_at(@block, slot) == cell.fields()

  at = @cells_at() + Int(slot) * roomy_size
  @block.store_le64(at, u64.wrap(cell.peak))  // In two's complement, for `no_file`.
  @block[at + 8] = u8(cell.kind)
  @block.store_le64(at + 9, u64(cell.name_size))
  @block.store_le64(at + 17, u64(cell.offset))
}

// The bytes that a name takes, with its record's number.
inline fn Cell.stored_size(self) -> Int { @name_size + number_size * Int(@kind != file_kind) }

pub inline fn Page.peak_of(self, slot: u8) -> Peak {
  claim if @has(slot) { result == @items[slot].peak }

  @cell(slot).peak
}

inline fn Page.name_in(self, cell: Cell) -> [u8] {
  @block[@block.size - cell.offset..][..cell.name_size]
}

pub inline fn Page.name(self, slot: u8) -> [u8] {
  claim if @has(slot) { result == @items[slot].name }

  @name_in(@cell(slot))
}

pub inline fn Page.text(self, slot: u8) -> Str { @name(slot).utf8() else panic("a name is text") }

pub inline fn Page.entry(self, slot: u8) -> Entry {
  claim if @has(slot) { result == @items[slot].entry }

  @entry_in(@cell(slot))
}

inline fn Page.entry_in(self, cell: Cell) -> Entry {
  if cell.kind == file_kind { return :file }

  number = @block.load_le32(@block.size - cell.offset + cell.name_size)
  match cell.kind {
    page.folder_kind => :folder(FolderId(number))
    page.shared_kind => :shared(FileId(number))
    else => :link(LinkId(number))  // Only `link_kind` is left.
  }
}

inline fn kind_and_number(entry: Entry) -> (Kind, u32) {
  match entry {
    :file => (file_kind, 0)
    :folder(id) => (folder_kind, u32(id))
    :shared(id) => (shared_kind, u32(id))
    :link(id) => (link_kind, u32(id))
  }
}

inline fn tag_of(name: Name) -> u8 { u8.wrap(name.hash) }

// A mask with a bit for each slot that's in use.
pub inline fn Page.slots(self) -> u64 {
  claim if @is_valid() {
    every slot in 0..capacity { has_bit(result, slot) == (slot < @items.size) }
  }

  if @block.is_empty() { 0 } else { u64.max_value() >> (capacity - Int(@count())) }
}

// What a slot holds, if it has this name.
pub inline fn Page.find_at(self, slot: u8, name: Name) -> Held? {
  claim if @has(slot) and result is some(held) { held.slot == slot and held.is_in(@items) }

  cell = @cell(slot)
  if not name.matches(@name_in(cell)) { return none }
  Held { slot, entry: @entry_in(cell), peak: cell.peak }
}

pub inline fn Page.find(self, name: Name) -> Held? {
  claim if @is_valid() and result is some(held) { held.is_in(@items) }

  if @block.is_empty() { return none }

  tags = @block[tags_at..tags_at + capacity]
  tag = tag_of(name)
  var matches = @slots() & masks.bitmask_x64(slot => tags[slot] == tag)
  while matches != 0 {
    invariant if @is_valid() {
      every slot in @items.size..capacity { not has_bit(matches, slot) }
    }

    if @find_at(u8(masks.first_set_bit(matches)), name) is some(held) { return held }
    matches = masks.clear_first_set_bit(matches)
  }

  none
}

// The highest peak of any slot.
pub fn Page.peak(self) -> Peak {
  claim if @is_valid() { is_peak(@items, result) }

  if @block.is_empty() { return no_file }
  if @is_roomy() { return @peak_of(@best_of(@slots()).0) }

  cells = @packed_cells()
  var highest: u64 = 0
  for slot in 0..cells.size / packed_size {
    invariant if @is_valid() { is_peak(@items[..slot], unpacked(highest).peak) }

    highest = max(highest, cells.load_le64(slot * packed_size))
  }

  packed_peak(highest)
}

// The same, given what it was until one slot's peak went from `before` to `after`.
pub inline fn Page.peak_after_change(self, highest: Peak, before: Peak, after: Peak) -> Peak {
  claim if @is_valid() and is_nearly_peak(@items, highest, before, after) {
    is_peak(@items, result)
  }

  if (before == highest) & (after < before) { @peak() } else { max(highest, after) }
}

// Of a mask of slots, returns the one with the highest peak, and the highest peak of the others.
pub inline fn Page.best_of(self, slots: u64) -> (u8, Peak) {
  claim if @is_valid() and every slot in @items.size..capacity { not has_bit(slots, slot) } {
    is_best(@items, slots, result.0, result.1)
  }

  if @is_roomy() { return best_by(slots, slot => @roomy_cell(slot).peak) }

  cells = @packed_cells()
  best_by(slots, slot => packed_peak(cells.load_le64(Int(slot) * packed_size)))
}

// Of the slots in a mask, `best` has the highest peak unless none has a file, and `second` is the
// highest peak of the others.
pub spec fn is_best(items: [Item], slots: u64, best: Int, second: Int) -> Bool {
  (every slot, item in items {
    not has_bit(slots, slot) or slot == best or item.peak <= second
  })
    and (second == no_file or any slot, item in items {
      has_bit(slots, slot) and slot != best and item.peak == second
    })
    and ((best == 0 and second == no_file)
      or (0 <= best < items.size and has_bit(slots, best) and second <= items[best].peak))
}

inline fn best_by(slots: u64, peak_of: fn(u8) -> Peak) -> (u8, Peak) {
  var left = slots, best: u8 = 0, highest: Peak = no_file, second: Peak = no_file
  while left != 0 {
    invariant every slot in 0..capacity { not has_bit(left, slot) or has_bit(slots, slot) }
    invariant second <= highest
      and if highest == no_file {
        best == 0
      } else {
        has_bit(slots, best) and not has_bit(left, best) and peak_of(best) == highest
      }

    invariant every slot in 0..capacity {
      if has_bit(slots, slot) and not has_bit(left, slot) {
        peak_of(u8(slot)) <= if slot == best { highest } else { second }
      }
    }

    invariant second == no_file or any slot in 0..capacity {
      has_bit(slots, slot)
        and not has_bit(left, slot)
        and slot != best
        and peak_of(u8(slot)) == second
    }

    slot = u8(masks.first_set_bit(left))
    peak = peak_of(slot)
    best = if peak > highest { slot } else { best }
    second = max(second, min(highest, peak))
    highest = max(highest, peak)
    left = masks.clear_first_set_bit(left)
  }

  (best, second)
}

// Returns the peak that the slot had.
pub inline fn Page.set_peak(edit self, slot: u8, peak: Peak) -> Peak {
  spec item = (old @items)[slot]

  proved require @has(slot)
  claim @is_valid() and result == item.peak
  claim @items == (old @items).with_item_at(slot, Item { ..item, peak })

  if peak > max_packed_peak or @is_roomy() { return @set_roomy_peak(slot, peak) }

  at = @cells_at() + Int(slot) * packed_size
  bits = @block.load_le64(at)
  @block.store_le64(at, (u64(peak - no_file) << peak_shift) | (bits % (1 << peak_shift)))
  @items = proof_only(@items.with_item_at(slot, Item { ..item, peak }))
  prove fields_at(@block, slot) == Fields { ..unpacked(bits), peak }
  proof changing_a_peak(old self, self, slot, peak)
  packed_peak(bits)
}

fn Page.set_roomy_peak(edit self, slot: u8, peak: Peak) -> Peak {
  spec item = (old @items)[slot]

  proved require @has(slot)
  claim @is_valid() and result == item.peak
  claim @items == (old @items).with_item_at(slot, Item { ..item, peak })

  if not @is_roomy() { self = @repacked(0, is_roomy: true) }
  spec before = self
  cell = @roomy_cell(slot)
  @set_roomy_cell(slot, Cell { ..cell, peak })
  @items = proof_only(@items.with_item_at(slot, Item { ..item, peak }))
  proof changing_a_peak(before, self, slot, peak)
  cell.peak
}

// Adds an entry in the slot after the last. It's `put`, with a short cut for an ordinary file.
pub inline fn Page.push(edit self, name: Name, entry: Entry, peak: Peak) {
  proved require @is_valid() and @items.size < capacity
  claim @is_valid() and @items == old @items + [Item { name: name.bytes, entry, peak }]

  (slot, name_size) = (@count(), name.bytes.size)
  if @block.size >= tags_at and entry is :file and not needs_roomy(name, peak) and not @is_roomy() {
    cell = Cell { peak, kind: file_kind, name_size, offset: @names_size() + name_size }
    (cell_at, name_at) = (@cells_at() + Int(slot) * packed_size, @block.size - cell.offset)
    if (slot < @block[tag_room_at]) & (cell_at + packed_size <= name_at) {
      edit block = @block[..]
      block[count_at] = slot + 1
      block.store_le64(names_size_at, u64(cell.offset))
      block[tags_at + Int(slot)] = tag_of(name)
      block.store_le64(cell_at, cell.packed())
      spelling.copy_name(edit block[name_at..name_at + name_size], name.bytes)
      @items = proof_only(@items + [Item { name: name.bytes, entry, peak }])
      proof storing_an_item(old self, self, slot, Item { name: name.bytes, entry, peak })
      return
    }
  }

  @put(slot, name, entry, peak)
}

inline fn needs_roomy(name: Name, peak: Peak) -> Bool {
  peak > max_packed_peak or name.bytes.size > max_packed_name
}

// Replaces the entry in a slot, or adds one in the slot after the last.
pub fn Page.put(edit self, slot: u8, name: Name, entry: Entry, peak: Peak) {
  spec item = Item { name: name.bytes, entry, peak }

  require slot <= @count() and slot < capacity
  proved require @is_valid()
  claim @is_valid() and @items == with_item(old @items, slot, item)

  (kind, number) = kind_and_number(entry)
  var cell = Cell { peak, kind, name_size: name.bytes.size, offset: 0 }
  wants_roomy = needs_roomy(name, peak)
  if not @has_room(cell.stored_size(), wants_roomy) { @make_room(cell.stored_size(), wants_roomy) }

  spec before = self
  prove @has_room_for(size_of(item)) and @is_valid() and @items == old @items
  cell.offset = @names_size() + cell.stored_size()
  if slot == @count() { @block[count_at] += 1 } else { @block[has_gaps_at] = 1 }
  @set_cell(slot, cell)
  @block.store_le64(names_size_at, u64(cell.offset))
  @block[tags_at + Int(slot)] = tag_of(name)
  edit stored = @block[@block.size - cell.offset..]
  spelling.copy_name(edit stored[..cell.name_size], name.bytes)
  if kind != file_kind { stored.store_le32(cell.name_size, number) }
  @items = proof_only(with_item(@items, slot, item))
  proof storing_an_item(before, self, slot, item)
}

pub fn Page.set_entry(edit self, slot: u8, entry: Entry) {
  proved require @has(slot)
  claim @is_valid()
  claim @items == (old @items).with_item_at(slot, Item { ..(old @items)[slot], entry })

  name = copy @name(slot)
  @put(slot, Name(name), entry, @peak_of(slot))
}

// Removes an entry, and gives its slot to the last one.
pub fn Page.swap_remove(edit self, slot: u8) {
  require slot < @count()
  proved require @is_valid()
  claim @is_valid() and @items == (old @items).swap_removed(slot)

  last = @count() - 1
  if last == 0 {
    self = Page.new()
    return
  }

  @set_cell(slot, @cell(last))
  @block[tags_at + Int(slot)] = @block[tags_at + Int(last)]
  @block[count_at] = last
  @block[has_gaps_at] = 1
  @items = proof_only(@items.swap_removed(slot))
  proof removing_an_item(old self, self, slot)
}

// Whether the block can take another entry, whose name needs `extra` bytes.
inline fn Page.has_room(self, extra: Size, wants_roomy: Bool) -> Bool {
  not @block.is_empty()
    and @count() < @block[tag_room_at]
    and (not wants_roomy or @is_roomy())
    and @cells_at() + (Int(@count()) + 1) * cell_size(@is_roomy()) + @names_size() + extra
      <= @block.size
}

fn Page.make_room(edit self, extra: Size, wants_roomy: Bool) {
  proved require @is_valid()
  claim @is_valid() and @items == old @items and @has_room_for(extra)

  self = if @block.is_empty() {
    Page.blank(0, extra, wants_roomy)
  } else if wants_roomy or @is_roomy() or @block[has_gaps_at] != 0 {
    @repacked(extra, wants_roomy or @is_roomy())
  } else {
    @enlarged(extra)
  }
}

// A page whose `count` entries are still to be written, with room for at least one more.
fn Page.blank(count: u8, names_size: Size, is_roomy: Bool) -> Page {
  claim if count <= capacity {
    result.block.size >= tags_at
      and result.block[count_at] == count
      and result.block[tag_room_at] > count
      and cell_start(result.block, Int(count) + 1) + names_size <= result.block.size
  }

  claim has_roomy_cells(result.block) == is_roomy and names_size_of(result.block) == 0
  claim result.items.is_empty()

  cells = Int(count) + 1
  needed = tags_at + cells * (1 + cell_size(is_roomy)) + names_size
  var block = List.filled(block_size(needed, cells, is_roomy), u8(0))

  // The spare bytes get tags enough for short names.
  block[tag_room_at] = u8(min(cells + (block.size - needed) / 16, capacity + 1))
  block[count_at] = count
  block[is_roomy_at] = u8(Int(is_roomy))
  Page { block }
}

// The allocator cuts 4 KB into equal blocks, so it would round up any size between these. Even the
// first is long enough for a lookup to load all 64 tags.
const block_sizes = [96, 160, 224, 288, 368, 448, 576, 672, 816, 1024, 1360, 2048]

fn block_size(needed: Size, entries: Size, is_roomy: Bool) -> Int {
  claim if entries > 0 { result >= needed }

  if block_sizes.get(block_sizes.sum(size => Int(size < needed))) is some(size) { return size }

  // It doubles, but not past what a full page would need. Even a full page takes in the entries
  // that shift to it, and one with long names costs more to repack, so that keeps more room for
  // them.
  spare_entries = min(entries, max(capacity - entries, if is_roomy { 8 } else { 1 }))
  (needed + needed / entries * spare_entries).round_up(128)
}

// A copy of a packed page, with room for another entry.
fn Page.enlarged(self, extra: Size) -> Page {
  proved require @is_valid() and not @block.is_empty() and not has_roomy_cells(@block)
  claim result.is_valid() and result.items == @items and result.has_room_for(extra)

  (count, names_size) = (Int(@count()), @names_size())
  var page = Page.blank(@count(), names_size + extra, is_roomy: false)
  cells = @packed_cells()
  cells_at = page.cells_at()
  page.block[names_size_at..tags_at + count].copy_from(@block[names_size_at..tags_at + count])
  page.block[cells_at..][..cells.size].copy_from(cells)
  page.block.last_items(names_size).copy_from(@block.last_items(names_size))
  page.items = @items
  page
}

// A copy that has no gaps, with room for another entry.
fn Page.repacked(self, extra: Size, is_roomy: Bool) -> Page {
  proved require @is_valid()
  claim result.is_valid() and result.items == @items and result.has_room_for(extra)
  claim has_roomy_cells(result.block) == is_roomy

  var in_use = 0, offset = 0
  for slot in 0..Int(@count()) {
    invariant in_use == size_of_all(@items, slot)

    in_use += @cell(u8(slot)).stored_size()
  }

  var page = Page.blank(@count(), in_use + extra, is_roomy)
  spec blank = page.block
  for slot in 0..Int(@count()) {
    invariant offset == size_of_all(@items, slot)
    invariant has_same_header(page.block, blank)
    invariant every done in 0..slot { holds_within(page.block, done, @items[done], offset) }

    spec before = page.block
    cell = @cell(u8(slot))
    stored = @block[@block.size - cell.offset..][..cell.stored_size()]
    offset += stored.size
    prove offset == size_of_all(@items, slot + 1) <= in_use

    spelling.copy_name(edit page.block[page.block.size - offset..][..stored.size], stored)
    spec named = page.block
    prove has_name(named, offset, @items[slot]) and has_same_header(named, blank)
    page.set_cell(u8(slot), Cell { ..cell, offset })
    page.block[tags_at + slot] = @block[tags_at + slot]
    prove has_same_header(page.block, blank)
    prove has_name(page.block, offset, @items[slot])
    prove every done in 0..slot { holds_within(page.block, done, @items[done], offset) } by {
      same_item(before, done, page.block, done, @items[done], offset - stored.size)
    }
  }

  spec filled = page.block
  page.block.store_le64(names_size_at, u64(offset))
  page.items = @items
  prove every slot in 0..@items.size { holds_within(page.block, slot, @items[slot], offset) } by {
    same_item(filled, slot, page.block, slot, @items[slot], offset)
  }

  page
}
