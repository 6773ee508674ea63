// What a page's bytes mean, and why changing some of them leaves its other entries alone.

part of page

// The block holds exactly `items`.
pub spec fn Page.is_valid(self) -> Bool {
  opaque

  if @block.is_empty() { return @items.is_empty() }
  has_layout(@block) and @block[count_at] == @items.size and every slot in 0..@items.size {
    holds_within(@block, slot, @items[slot], names_size_of(@block))
  }
}

pub spec fn Page.has(self, slot: Int) -> Bool { @is_valid() and 0 <= slot < @items.size }

// The tags end before the cells, and the cells before the names.
spec fn has_layout(block: [u8]) -> Bool {
  block.size >= tags_at
    and block[count_at] <= capacity
    and block[count_at] <= block[tag_room_at]
    and cell_start(block, block[count_at]) + names_size_of(block) <= block.size
}

// The slot has this item, whose name is in the block's last `names_size` bytes.
spec fn holds_within(block: [u8], slot: Int, item: Item, names_size: Int) -> Bool {
  fields = fields_at(block, slot)
  fits(fields, item) and fields.offset <= names_size and has_name(block, fields.offset, item)
}

spec fn fits(fields: Fields, item: Item) -> Bool {
  fields.peak == item.peak
    and item.peak >= no_file
    and fields.kind == kind_of(item.entry)
    and fields.name_size == item.name.size
}

// The item's name starts this far before the end of the block, and its number comes next.
spec fn has_name(block: [u8], offset: Int, item: Item) -> Bool {
  (start, end) = (block.size - offset, block.size - offset + item.name.size)
  size_of(item) <= offset <= block.size
    and block[start..end] == item.name
    and (item.entry is :file or block.load_le32(end) == number_of(item.entry))
}

spec fn size_of(item: Item) -> Int {
  if item.entry is :file { item.name.size } else { item.name.size + number_size }
}

spec fn kind_of(entry: Entry) -> Int {
  match entry {
    :file => 0
    :folder(_) => 1
    :shared(_) => 2
    :link(_) => 3
  }
}

spec fn number_of(entry: Entry) -> u32 {
  match entry {
    :file => 0
    :folder(id) => u32(id)
    :shared(id) => u32(id)
    :link(id) => u32(id)
  }
}

// A cell's fields, whether or not they're in range.
spec data Fields { peak: Int, kind: Int, name_size: Int, offset: Int }

spec fn Cell.fields(self) -> Fields {
  Fields { peak: @peak, kind: @kind, name_size: @name_size, offset: @offset }
}

spec fn byte_at(block: [u8], at: Int) -> u8 {
  if 0 <= at < block.size { block[at] } else { 0 }
}

spec fn word_at(block: [u8], at: Int) -> u64 {
  if 0 <= at <= block.size - 8 { block.load_le64(at) } else { 0 }
}

spec fn names_size_of(block: [u8]) -> Int { word_at(block, names_size_at) }

spec fn has_roomy_cells(block: [u8]) -> Bool { byte_at(block, is_roomy_at) != 0 }

spec fn cell_start(block: [u8], slot: Int) -> Int {
  first = tags_at + byte_at(block, tag_room_at)
  if has_roomy_cells(block) { first + slot * roomy_size } else { first + slot * packed_size }
}

spec fn unpacked(bits: u64) -> Fields {
  Fields {
    peak: Int(bits >> peak_shift) + no_file,
    kind: Int((bits >> 24) & 3),
    name_size: Int((bits >> 16) & 0xff),
    offset: Int(bits & 0xffff),
  }
}

spec fn fields_at(block: [u8], slot: Int) -> Fields {
  at = cell_start(block, slot)
  if not has_roomy_cells(block) { return unpacked(word_at(block, at)) }

  Fields {
    peak: Int.wrap(word_at(block, at)),
    kind: byte_at(block, at + 8),
    name_size: word_at(block, at + 9),
    offset: word_at(block, at + 17),
  }
}

spec fn is_same_but_cell(block: [u8], before: [u8], slot: Int) -> Bool {
  (start, end) = (cell_start(before, slot), cell_start(before, slot + 1))
  block.size == before.size
    and tags_at <= start <= end <= block.size
    and block[..start] == before[..start]
    and block[end..] == before[end..]
}

spec fn has_same_header(block: [u8], other: [u8]) -> Bool {
  block.size == other.size
    and block.size >= tags_at
    and block[count_at] == other[count_at]
    and has_same_cell_starts(block, other)
}

spec fn has_same_cell_starts(block: [u8], other: [u8]) -> Bool {
  byte_at(block, tag_room_at) == byte_at(other, tag_room_at)
    and has_roomy_cells(block) == has_roomy_cells(other)
}

// There's room for another tag, another cell and `extra` more bytes of names.
spec fn Page.has_room_for(self, extra: Int) -> Bool {
  @block.size >= tags_at
    and @block[count_at] < @block[tag_room_at]
    and cell_start(@block, @block[count_at] + 1) + names_size_of(@block) + extra <= @block.size
}

spec fn with_item(items: [Item], slot: Int, item: Item) -> [Item] {
  if 0 <= slot < items.size { items.with_item_at(slot, item) } else { items + [item] }
}

// The bytes that the first `count` items' names take.
spec fn size_of_all(items: [Item], count: Int) -> Int {
  claim result >= 0

  if 0 < count <= items.size {
    size_of_all(items, count - 1) + size_of(items[count - 1])
  } else {
    0
  }
}

spec fn has_same_cell(a: [u8], i: Int, b: [u8], j: Int) -> Bool {
  has_roomy_cells(a) == has_roomy_cells(b)
    and 0 <= i
    and cell_start(a, i + 1) <= a.size
    and 0 <= j
    and cell_start(b, j + 1) <= b.size
    and a[cell_start(a, i)..cell_start(a, i + 1)] == b[cell_start(b, j)..cell_start(b, j + 1)]
}

spec fn has_same_names(a: [u8], b: [u8], names_size: Int) -> Bool {
  0 <= names_size <= min(a.size, b.size) and a[a.size - names_size..] == b[b.size - names_size..]
}

proof fn same_item(a: [u8], i: Int, b: [u8], j: Int, item: Item, names_size: Int) {
  require holds_within(a, i, item, names_size)
  require has_same_cell(a, i, b, j), has_same_names(a, b, names_size)
  claim holds_within(b, j, item, names_size)
}

// Two blocks have the same names, and the same cells apart from one.
spec fn differs_in_slot(block: [u8], before: [u8], slot: Int) -> Bool {
  (start, end) = (cell_start(before, 0), cell_start(before, byte_at(before, count_at)))
  block.size == before.size
    and has_same_cell_starts(block, before)
    and has_same_names(before, block, names_size_of(before))
    and 0 <= slot
    and cell_start(before, slot + 1) <= block.size
    and block[start..cell_start(before, slot)] == before[start..cell_start(before, slot)]
    and (cell_start(before, slot + 1) >= end
      or (end <= block.size
        and block[cell_start(before, slot + 1)..end] == before[cell_start(before, slot + 1)..end]))
}

proof fn keeping_the_others(before: Page, block: [u8], slot: Int) {
  require before.is_valid(), not before.block.is_empty(), differs_in_slot(block, before.block, slot)
  claim every other in 0..before.items.size {
    other == slot or holds_within(block, other, before.items[other], names_size_of(before.block))
  } by {
    same_item(before.block, other, block, other, before.items[other], names_size_of(before.block))
  }
}

proof fn changing_a_peak(before: Page, after: Page, slot: Int, peak: Int) {
  require before.has(slot), peak >= no_file, is_same_but_cell(after.block, before.block, slot)
  require fields_at(after.block, slot) == Fields { ..fields_at(before.block, slot), peak }
  require after.items == before.items.with_item_at(slot, Item { ..before.items[slot], peak })
  claim after.is_valid()

  names_size = names_size_of(before.block)
  prove has_layout(before.block)
    and holds_within(before.block, slot, before.items[slot], names_size)
  keeping_the_others(before, after.block, slot)
}

proof fn storing_an_item(before: Page, after: Page, slot: Int, item: Item) {
  require before.is_valid(), before.has_room_for(size_of(item))
  require 0 <= slot <= before.items.size, slot < capacity
  require after.items == with_item(before.items, slot, item)
  require differs_in_slot(after.block, before.block, slot)
  require after.block[count_at] == after.items.size
  require names_size_of(after.block) == names_size_of(before.block) + size_of(item)
  require fits(fields_at(after.block, slot), item)
  require fields_at(after.block, slot).offset == names_size_of(after.block)
  require has_name(after.block, names_size_of(after.block), item)
  claim after.is_valid()

  keeping_the_others(before, after.block, slot)
}

proof fn removing_an_item(before: Page, after: Page, slot: Int) {
  require before.has(slot), after.items == before.items.swap_removed(slot)
  require differs_in_slot(after.block, before.block, slot)
  require after.block.size >= tags_at, after.block[count_at] == after.items.size
  require names_size_of(after.block) == names_size_of(before.block)
  require fields_at(after.block, slot) == fields_at(before.block, after.items.size)
  claim after.is_valid()

  keeping_the_others(before, after.block, slot)
}
