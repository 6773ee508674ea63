// Why each change that the tree makes keeps its rules.

part of model

pub proof fn attaching(before: Model, after: Model, id: Int) {
  parent = before.node(id).parent
  slip = Slip { ..before.slip(id), parent: before.ticket(parent), is_attached: true }

  require before.can_add_pending(),
    before.is_loose(id),
    before.is_in_backlog(parent),
    has_sound_parents(after.slips)
  require 0 <= before.ticket(id) < before.slips.size
  require after == Model { ..before, slips: before.slips.with_item_at(before.ticket(id), slip) }

  claim after.only_starts_waiting(before) and after.has_same_pending(before)
  claim every other in 0..before.nodes.size {
    after.is_loose(other) == (before.is_loose(other) and other != id)
  }
}

pub proof fn detaching(before: Model, after: Model, id: Int) {
  slip = Slip { ..before.slip(id), is_attached: false }

  require before.is_valid(),
    has_sound_parents(after.slips),
    0 <= before.ticket(id) < before.slips.size
  require if before.is_waiting(id) {
    after == Model { ..before, slips: before.slips.with_item_at(before.ticket(id), slip) }
  } else {
    after == before
  }

  claim after.only_starts_waiting(before) and after.has_same_pending(before)
  claim every other in 0..before.nodes.size {
    after.is_loose(other) == (other == id and before.is_waiting(id))
  }
}

pub proof fn adding_pending(
  before: Model,
  waiting: Model,
  after: Model,
  id: Int,
  bytes: Int,
  files: Int,
) {
  require before.can_add_pending(), before.is_live(id)
  require waiting.is_after_pending(before, id, 0, 0)
    or (waiting == before and before.is_in_backlog(id))
  require after == Model {
    ..waiting,
    slips: backlog.with_more(waiting.slips, waiting.ticket(id), bytes, files),
  }

  claim after.is_after_pending(before, id, bytes, files)

  prove waiting.is_after_pending(before, id, 0, 0)
  prove after.is_tracked()
}

pub proof fn going_up(model: Model, inner: Int, outer: Int) {
  require model.has_parents(), model.is_within(inner, outer), model.is_live(outer), outer != 0
  decreases max(model.height(0) - model.height(inner), 0)
  claim model.is_within(inner, model.node(outer).parent)

  if inner != outer { going_up(model, model.node(inner).parent, outer) }
}

proof fn same_load(a: [Node], b: [Node], items: [Item], measure: Measure) {
  require every item in items { share(a, item, measure) == share(b, item, measure) }
  claim load(a, items, measure) == load(b, items, measure)
}

// No load changes if no folder's stored totals do.
proof fn same_loads(a: Model, b: Model, items: [Item]) {
  require every id in 0..max(a.nodes.size, b.nodes.size) {
    a.node(id).bytes == b.node(id).bytes and a.node(id).files == b.node(id).files
  }

  claim load(a.nodes, items, :bytes) == load(b.nodes, items, :bytes)
  claim load(a.nodes, items, :files) == load(b.nodes, items, :files)

  same_load(a.nodes, b.nodes, items, :bytes)
}

pub proof fn load_with_last(nodes: [Node], items: [Item], item: Item) {
  claim every measure: Measure {
    load(nodes, items + [item], measure)
      == load(nodes, items, measure) + share(nodes, item, measure)
  }
}

proof fn load_with_item(nodes: [Node], items: [Item], slot: Int, item: Item) {
  require 0 <= slot < items.size
  claim every measure: Measure {
    load(nodes, items.with_item_at(slot, item), measure)
      == load(nodes, items, measure)
        + share(nodes, item, measure)
        - share(nodes, items[slot], measure)
  }
}

proof fn load_without(nodes: [Node], items: [Item], slot: Int) {
  require 0 <= slot < items.size
  claim every measure: Measure {
    load(nodes, items.swap_removed(slot), measure)
      == load(nodes, items, measure) - share(nodes, items[slot], measure)
  }
}

// The totals still balance if no stored one changes, and each folder's pending difference follows
// its entries.
proof fn staying_balanced(before: Model, after: Model) {
  require before.is_balanced()
  require every id in 0..max(before.nodes.size, after.nodes.size) {
    before.node(id).bytes == after.node(id).bytes and before.node(id).files == after.node(id).files
  }

  require every id, node in after.nodes {
    if node.is_live {
      follows(before, after, id, :bytes) and follows(before, after, id, :files)
    }
  }

  claim after.is_balanced()

  prove every id in 0..after.nodes.size {
    after.balances(id, :bytes) and after.balances(id, :files)
  } by {
    same_loads(before, after, after.node(id).items)
  }
}

spec fn follows(before: Model, after: Model, id: Int, measure: Measure) -> Bool {
  if before.is_live(id) {
    after.pending(id, measure) - before.pending(id, measure)
      == load(before.nodes, after.node(id).items, measure)
        - load(before.nodes, before.node(id).items, measure)
  } else {
    after.node(id).stored(measure) + after.pending(id, measure)
      == load(before.nodes, after.node(id).items, measure)
  }
}

// The backlog only depends on which folders there are, and on their parents.
proof fn staying_tracked(before: Model, after: Model) {
  require before.is_tracked(), after.tickets == before.tickets, after.slips == before.slips
  require after.nodes.size == before.nodes.size
  require every id, node in after.nodes {
    node.is_live == before.nodes[id].is_live and node.parent == before.nodes[id].parent
  }

  claim after.is_tracked()
}

// `queued` is `before` with this much more pending at a folder. It may be the same, if that's 0.
spec fn is_ready(before: Model, queued: Model, id: Int, bytes: Int, files: Int) -> Bool {
  before.is_valid()
    and before.is_live(id)
    and (queued.is_after_pending(before, id, bytes, files)
      or (queued == before and bytes == 0 and files == 0))
}

// Changes a folder's files and links, once the difference is pending at it.
proof fn editing(before: Model, queued: Model, id: Int, items: [Item], peak: Int) {
  (was, after) = (before.node(id).items, queued.with_items(id, items, peak))

  require is_ready(
    before,
    queued,
    id,
    load(before.nodes, items, :bytes) - load(before.nodes, was, :bytes),
    load(before.nodes, items, :files) - load(before.nodes, was, :files),
  )
  require queued.is_in_backlog(id) or peak == before.node(id).peak
  require every slot, item in was { item.entry is not :folder(_) or items.get(slot) == item }
  require every slot, item in items {
    was.get(slot) == item or (item.entry is not :folder(_) and before.is_sound(item, id, slot))
  }

  claim after.is_valid()

  staying_tracked(queued, after)
  prove after.has_parents()
  prove after.has_right_entries()
  prove after.is_at_rest()
  prove every other in 0..after.nodes.size { after.known_peak(other) == before.known_peak(other) }
  prove after.has_right_peaks()
  staying_balanced(before, after)
}

pub proof fn appending(before: Model, queued: Model, after: Model, id: Int, item: Item) {
  (items, peak) = (before.node(id).items + [item], after.node(id).peak)

  require is_ready(
    before,
    queued,
    id,
    share(before.nodes, item, :bytes),
    share(before.nodes, item, :files),
  )
  require after == queued.with_items(id, items, peak)
  require queued.is_in_backlog(id) or peak == before.node(id).peak
  require item.entry is not :folder(_), before.is_sound(item, id, 0)

  claim after.is_valid()

  editing(before, queued, id, items, peak)
}

pub proof fn replacing(before: Model, queued: Model, after: Model, place: Place, item: Item) {
  id = u32(place.folder)
  (was, peak) = (before.item(id, place.slot), after.node(id).peak)

  require before.at(place) is not none, was.entry is not :folder(_)
  require is_ready(
    before,
    queued,
    id,
    share(before.nodes, item, :bytes) - share(before.nodes, was, :bytes),
    share(before.nodes, item, :files) - share(before.nodes, was, :files),
  )
  require after == queued.with_item(id, place.slot, item, peak)
  require queued.is_in_backlog(id) or peak == before.node(id).peak
  require item.entry is not :folder(_), before.is_sound(item, id, 0)

  claim after.is_valid()

  editing(before, queued, id, before.node(id).items.with_item_at(place.slot, item), peak)
}

// What the rules say of one entry.
pub proof fn entry_is_sound(model: Model, id: Int, slot: Int) {
  require model.has_right_entries(), 0 <= slot < model.node(id).items.size
  claim model.is_live(id) and model.is_sound(model.item(id, slot), id, slot)
}

pub proof fn blanking(before: Model, queued: Model, name: Named) {
  id = u32(name.place.folder)

  require before.is_valid(), before.has(name), name.entry is not :folder(_)
  require if name.entry is :link(_) {
    queued == before
  } else {
    queued.is_after_pending(before, id, -name.peak, -1)
  }

  claim queued.can_vacate(name.place)

  entry_is_sound(before, id, name.place.slot)
  replacing(before, queued, queued.blanked(name.place), name.place, blank())
}

// A blank entry can go, if a folder that shifts into its slot is told so.
pub proof fn vacating(before: Model, after: Model, place: Place) {
  id = u32(place.folder)
  blanked = before.blanked(place)

  require before.can_vacate(place), after == before.without(place, after.node(id).peak)
  require before.is_in_backlog(id) or after.node(id).peak == before.node(id).peak

  claim after.is_valid() and after.removes(before, place)

  items = blanked.node(id).items
  entry_is_sound(blanked, id, items.size - 1)
  prove after.node(id).items == items.swap_removed(place.slot)
  prove every other in 0..after.nodes.size {
    (now, was) = (after.nodes[other], blanked.nodes[other])
    now.is_live == was.is_live
      and now.parent == was.parent
      and now.bytes == was.bytes
      and now.files == was.files
      and (other == id or (now.items == was.items and now.peak == was.peak))
      and now.slot == if is_folder(items[items.size - 1], other) { place.slot } else { was.slot }
  }

  staying_tracked(blanked, after)
  prove after.has_parents()
  prove after.has_right_entries()
  prove every other in 0..after.nodes.size { after.known_peak(other) == blanked.known_peak(other) }
  prove after.has_right_peaks()
  load_without(blanked.nodes, items, place.slot)
  staying_balanced(blanked, after)
}

pub proof fn adding_a_folder(
  before: Model,
  after: Model,
  place: Place,
  folder: FolderId,
  name: [u8],
) {
  (id, parent) = (u32(folder), u32(place.folder))
  item = Item { name, entry: :folder(folder), peak: no_file }

  require before.is_valid(), before.is_next(place), not before.is_live(id), id <= before.nodes.size
  require before.node(id) == Node {}
  require after.slips == before.slips, after.heights == before.heights_with_leaf(id)
  require after.nodes.size == max(before.nodes.size, id + 1), after.tickets.size == after.nodes.size
  require after.node(id) == Node { is_live: true, parent, slot: place.slot }, after.ticket(id) == 0
  require after.node(parent)
    == Node { ..before.node(parent), items: before.node(parent).items + [item] }
  require every other in 0..after.nodes.size {
    other == id
      or (after.ticket(other) == before.ticket(other)
        and (other == parent or after.node(other) == before.node(other)))
  }

  claim after.is_valid()

  prove after.has_parents()
  prove after.has_right_entries()
  prove after.is_tracked()
  prove after.is_at_rest()
  prove after.has_right_peaks()
  load_with_last(before.nodes, before.node(parent).items, item)
  prove load(before.nodes, [], :bytes) == 0 and load(before.nodes, [], :files) == 0
  staying_balanced(before, after)
}

// A folder's stored total counts in its parent's load, and in no other.
proof fn load_of_parent(before: Model, after: Model, id: Int, holder: Int, measure: Measure) {
  items = before.node(holder).items
  gained = after.node(id).stored(measure) - before.node(id).stored(measure)

  require before.is_shaped(),
    before.is_live(id),
    after.nodes == before.with_node(id, after.node(id)).nodes

  claim load(after.nodes, items, measure)
    == load(before.nodes, items, measure)
      + if id != 0 and holder == before.node(id).parent { gained } else { 0 }

  if id == 0 or holder != before.node(id).parent {
    same_load(before.nodes, after.nodes, items, measure)
  }
}

// What a folder's record gains is pending at its parent, so both still balance.
proof fn carrying(before: Model, id: Int) {
  after = before.carried(id)

  require before.is_shaped(),
    before.is_tracked(),
    before.has_right_peaks(),
    before.is_balanced(),
    before.can_carry(id)

  claim after.is_shaped() and after.is_tracked() and after.has_right_peaks() and after.is_balanced()

  prove after.has_parents()
  prove after.has_right_entries()
  prove after.is_tracked()
  prove after.has_right_peaks()
  prove every other in 0..after.nodes.size { after.balances(other, :bytes) } by {
    load_of_parent(before, after, id, other, :bytes)
    prove before.balances(other, :bytes)
  }

  prove every other in 0..after.nodes.size { after.balances(other, :files) } by {
    load_of_parent(before, after, id, other, :files)
    prove before.balances(other, :files)
  }
}

// An empty folder has no children that wait, so its update can be carried at once.
pub proof fn emptied(before: Model, id: Int) {
  require before.is_valid(), before.is_live(id), before.node(id).items.is_empty(), id != 0
  claim if before.is_waiting(id) { before.can_carry(id) and before.carried(id).is_valid() }

  if before.is_waiting(id) {
    carrying(before, id)
    prove before.carried(id).is_at_rest()
  }
}

// An empty folder with nothing pending has no totals, so its parent loses nothing with it.
pub proof fn dropping_a_folder(before: Model, left: Model, place: Place, folder: FolderId) {
  (id, parent) = (u32(folder), u32(place.folder))

  require before.is_valid(), before.entry_at(place) == :folder(folder), before.count(folder) == 0
  require before.pending(id, :bytes) == 0,
    before.pending(id, :files) == 0,
    left.is_after_leaving(before, id)

  claim left.dropped(id).can_vacate(place)
  claim if left.is_waiting(id) {
    is_used(left.slips, left.ticket(id))
      and is_childless(left.slips, left.ticket(id))
      and not left.slip(id).is_attached
  }

  after = left.dropped(id).blanked(place)
  entry_is_sound(before, parent, place.slot)
  prove every node in before.nodes[1..] { not node.is_live or node.parent != id }
  prove before.node(id).bytes == 0 and before.node(id).files == 0
  prove not left.is_waiting(id) or is_childless(left.slips, left.ticket(id))
  prove after.has_parents()
  prove after.has_right_entries()
  prove after.is_tracked()
  prove after.is_at_rest()
  prove every other in 0..after.nodes.size {
    other == id
      or (after.known_peak(other) == before.known_peak(other)
        and after.pending(other, :bytes) == before.pending(other, :bytes)
        and after.pending(other, :files) == before.pending(other, :files))
  }

  prove after.has_right_peaks()
  load_with_item(before.nodes, before.node(parent).items, place.slot, blank())
  staying_balanced(before, after)
}

// A folder that's out of its parent's list can hang from any folder that isn't inside it.
pub proof fn rehanging(before: Model, after: Model, id: Int, to: Place) {
  require before.can_add_pending(), before.is_live(id), id != 0, before.is_live(u32(to.folder))
  require not before.is_within(u32(to.folder), id), before.is_loose(id) or not before.is_waiting(id)
  require after == Model { ..before.with_place(id, to), heights: before.heights_above(id) }
  claim after.can_add_pending()

  prove after.has_parents()
}

// Once the new entry is added, the old one is all that's left over.
pub proof fn moving_a_folder(
  before: Model,
  moved: Model,
  added: Model,
  name: Named,
  to: Place,
  item: Item,
) {
  (source, target) = (u32(name.place.folder), u32(to.folder))

  require before.is_valid(),
    before.has(name),
    before.is_next(to),
    item.entry == name.entry,
    item.peak == name.peak
  require name.entry is :folder(id) and moved.is_after_move(before, u32(id), to)
  require added
    == moved.with_items(target, before.node(target).items + [item], added.node(target).peak)

  claim added.can_vacate(name.place)

  after = added.blanked(name.place)
  entry_is_sound(before, source, name.place.slot)
  staying_tracked(moved, after)
  prove after.has_parents()
  prove after.has_right_entries()
  prove after.is_at_rest()
  prove every other in 0..after.nodes.size { after.known_peak(other) == before.known_peak(other) }
  prove after.has_right_peaks()
  load_with_last(before.nodes, before.node(target).items, item)
  load_with_item(before.nodes, added.node(source).items, name.place.slot, blank())
  staying_balanced(before, after)
}

// The backlog mirrors the tree, so what it lists under a folder's update is inside that folder.
proof fn listed_is_below(model: Model, top: Int, update: UpdateId, listed: [UpdateId], at: Int) {
  require model.is_valid(),
    model.is_live(top),
    model.is_in_backlog(top),
    model.ticket(top) == u32(update)
  require backlog.is_below(model.slips, update, listed), 0 <= at < listed.size
  decreases at
  claim model.folder_of(listed[at]) != top and model.is_within(model.folder_of(listed[at]), top)

  id = model.folder_of(listed[at])
  prove every earlier in 0..at { model.is_within(model.folder_of(listed[earlier]), top) } by {
    listed_is_below(model, top, update, listed, earlier)
  }

  prove model.is_live(id) and id != 0 and model.is_joined(id)
}

pub proof fn starting_to_settle(
  before: Model,
  after: Model,
  top: Int,
  update: UpdateId,
  listed: [UpdateId],
) {
  require before.is_valid(),
    before.is_live(top),
    before.is_in_backlog(top),
    before.ticket(top) == u32(update)
  require backlog.is_below(before.slips, update, listed), listed.has(update) or is_distinct(listed)
  require after == Model { ..before, slips: after.slips }, has_sound_parents(after.slips)
  require backlog.is_unhooked(after.slips, before.slips, update, listed)
  claim after.is_settling(before, top, listed)

  prove every at in 0..listed.size {
    before.folder_of(listed[at]) != top and before.is_within(before.folder_of(listed[at]), top)
  } by {
    listed_is_below(before, top, update, listed, at)
  }

  prove not listed.has(update)
  prove after.has_right_entries()
  prove after.is_tracked()
  prove after.has_right_peaks()

  staying_balanced(before, after)
}

// The last one listed has no children left, since they came after it.
pub proof fn next_to_settle(model: Model, before: Model, top: Int, listed: [UpdateId]) {
  update = listed[listed.size - 1]
  id = model.folder_of(update)

  require model.is_settling(before, top, listed), listed.size > 0

  claim model.can_carry(id) and model.ticket(id) == u32(update) and u32(update) != 0 and id != top
  claim not model.slip(id).is_attached
}

// A folder that has nothing pending can stop waiting, once its parent has its peak.
proof fn closing(before: Model, after: Model, id: Int) {
  node = before.node(id)
  item = Item { ..before.item(node.parent, node.slot), peak: node.peak }

  require before.is_shaped(), before.is_tracked(), before.has_right_peaks(), before.is_balanced()
  require before.can_carry(id),
    before.is_loose(id),
    before.pending(id, :bytes) == 0,
    before.pending(id, :files) == 0
  require after
    == before.closed(id).with_item(node.parent, node.slot, item, after.node(node.parent).peak)

  claim after.is_shaped() and after.is_tracked() and after.has_right_peaks() and after.is_balanced()
  claim after.has_same_names(before)

  prove is_folder(item, id) and 0 <= node.slot < before.node(node.parent).items.size
  prove after.has_parents()
  prove after.has_right_entries()
  prove after.is_tracked()
  prove after.has_right_peaks()
  load_with_item(before.nodes, before.node(node.parent).items, node.slot, item)
  staying_balanced(before, after)
}

pub proof fn settling_one(start: Model, before: Model, after: Model, top: Int, listed: [UpdateId]) {
  id = start.folder_of(listed[listed.size - 1])
  (node, closed) = (start.node(id), start.carried(id).closed(id))
  item = Item { ..closed.item(node.parent, node.slot), peak: node.peak }

  require start.is_settling(before, top, listed), listed.size > 0
  require if node.peak == start.slip(id).known_peak {
    after == closed
  } else {
    after == closed.with_item(node.parent, node.slot, item, after.node(node.parent).peak)
  }

  claim after.is_settling(before, top, listed[..listed.size - 1])
    and after.ticket(top) == start.ticket(top)

  unfold start.is_settling(before, top, listed)
  next_to_settle(start, before, top, listed)
  carrying(start, id)
  closing(start.carried(id), after, id)
  prove after.has_same_names(before)
  prove after.only_carries_below(before, top)
}

pub proof fn finishing_settling(model: Model, before: Model, top: Int) {
  after = model.carried(top)

  require model.is_settling(before, top, [])

  claim model.can_carry(top)
  claim after.is_valid()
    and after.is_settled(top)
    and after.has_same_names(before)
    and after.only_carries_below(before, top)

  carrying(model, top)
  prove after.is_at_rest()
}

pub proof fn finishing_a_move(
  before: Model,
  left: Model,
  queued: Model,
  hung: Model,
  opened: Model,
  after: Model,
  id: Int,
  to: Place,
) {
  node = before.node(id)

  require before.is_live(id), id != 0, left.is_after_leaving(before, id), before.has_parents()
  require queued.is_after_pending(left, u32(to.folder), node.bytes, node.files)
  require hung == Model { ..queued.with_place(id, to), heights: hung.heights }, hung.has_parents()
  require opened.only_starts_waiting(hung), opened.has_same_pending(hung)
  require after.only_starts_waiting(opened), after.has_same_pending(opened), after.is_at_rest()

  claim after.is_after_move(before, id, to)

  prove every other in 0..before.nodes.size { hung.known_peak(other) == queued.known_peak(other) }
  prove after.has_parents()
}

pub proof fn adding_then_removing(
  before: Model,
  added: Model,
  after: Model,
  from: Place,
  to: Place,
  item: Item,
) {
  require before.at(from) is not none, before.is_next(to), before.count(from.folder) <= 1 << 32
  require added.adds(before, to.folder, item), after.removes(added, from)
  claim after.moves(before, from, to, item)

  last = Place { folder: from.folder, slot: u32(added.count(from.folder) - 1) }
  prove added.at(last) == if from.folder == to.folder { some(item) } else { before.at(last) }
}

pub proof fn altering_then_removing(
  before: Model,
  altered: Model,
  after: Model,
  changed: Place,
  entry: Entry,
  peak: Int,
  gone: Place,
) {
  require altered.alters(before, changed, entry, peak), after.removes(altered, gone)
  require before.at(gone) is not none, before.count(gone.folder) <= 1 << 32
  claim after.removes(before.with_entry(changed, entry, peak), gone)

  same = before.with_entry(changed, entry, peak)
  prove every folder: FolderId { same.count(folder) == altered.count(folder) }
  prove every place: Place { same.at(place) == altered.at(place) }
  last = Place { folder: gone.folder, slot: u32(before.count(gone.folder) - 1) }
  prove same.at(last) == altered.at(last)
}
