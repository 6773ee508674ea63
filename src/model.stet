// The tree as its proofs see it, and the rules that it keeps between calls. None of this is built.
//
// Folders and updates go by their numbers. What no answer depends on is left out: the counts of
// traffic, the remembered paths and the prefetching.

part proofs/model

import ./backlog { Slip, UpdateId, has_sound_parents, is_among, is_childless, is_distinct, is_used }
import ./page { Item, is_peak }
import ./ranking { no_file }
import ./tree { Entry, FolderId, LinkId, Named, Place }

// A folder's record, which isn't live if it's been removed.
pub spec data Node {
  is_live: Bool = false,
  parent: Int = 0,
  slot: Int = 0,
  items: List<Item> = [],
  peak: Int = no_file,
  bytes: Int = 0,
  files: Int = 0,
}

// `tickets` has the number of each folder's update. A folder's height is more than any child's,
// which shows that no folder is inside itself.
pub spec data Model { nodes: List<Node>, tickets: List<Int>, slips: List<Slip>, heights: List<Int> }

pub spec type Measure = bytes | files

pub spec fn Model.is_valid(self) -> Bool {
  @is_shaped() and @is_tracked() and @is_at_rest() and @has_right_peaks() and @is_balanced()
}

// The folders form a tree, in which each entry for a folder and that folder's record agree.
pub spec fn Model.is_shaped(self) -> Bool { @has_parents() and @has_right_entries() }

pub spec fn Model.has_right_entries(self) -> Bool {
  opaque

  (every id, node in @nodes {
    if node.is_live and id != 0 { is_folder(@item(node.parent, node.slot), id) }
  })
    and every id, node in @nodes {
      every slot, item in node.items { node.is_live and @is_sound(item, id, slot) }
    }
}

pub spec fn Model.has_parents(self) -> Bool {
  @is_live(0) and @heights.size == @nodes.size and every id, node in @nodes {
    if node.is_live {
      0 <= @height(id) <= @height(0)
        and (id == 0 or (@is_live(node.parent) and @height(id) < @height(node.parent)))
    }
  }
}

pub spec fn Model.is_sound(self, item: Item, id: Int, slot: Int) -> Bool {
  match item.entry {
    :folder(child) => {
      node = @node(u32(child))
      u32(child) != 0 and node.is_live and node.parent == id and node.slot == slot
    }
    :link(_) => item.peak == no_file
    :file | :shared(_) => item.peak >= 0
  }
}

// Each waiting folder has an update of its own. If that's attached, it's to its parent's.
pub spec fn Model.is_tracked(self) -> Bool {
  opaque

  @tickets.size == @nodes.size
    and has_sound_parents(@slips)
    and @ticket(0) == 0
    and is_used(@slips, 0)
    and @slips[0].folder == 0
    and @slips[0].parent == 0
    and not @slips[0].is_attached
    and (every id, ticket in @tickets {
      ticket == 0 or (is_used(@slips, ticket) and @slips[ticket].folder == id)
    })
    and every ticket, slip in @slips {
      if slip.is_used {
        @is_live(slip.folder)
          and @ticket(slip.folder) == ticket
          and (not slip.is_attached or @is_joined(slip.folder))
      }
    }
}

// A folder's parent is in the backlog, and that's where its update would be carried.
pub spec fn Model.is_joined(self, id: Int) -> Bool {
  parent = @node(id).parent
  @is_in_backlog(parent) and @slip(id).parent == @ticket(parent)
}

// Nothing is being carried, and the backlog leads to every folder that's waiting.
pub spec fn Model.is_at_rest(self) -> Bool {
  @is_fresh() and every id in 0..@nodes.size { not @is_loose(id) }
}

pub spec fn Model.is_fresh(self) -> Bool {
  every slip in @slips { not (slip.is_used and slip.is_stale) }
}

// A folder's entry has its peak, or if it's waiting, the peak that it had before that.
pub spec fn Model.has_right_peaks(self) -> Bool {
  opaque

  every id, node in @nodes {
    if node.is_live and id != 0 { @item(node.parent, node.slot).peak == @known_peak(id) }
  }
}

// A folder's stored total and its pending difference add up to its files and its subfolders' stored
// totals. So its exact total is its stored one, plus the differences pending at it and below it.
pub spec fn Model.is_balanced(self) -> Bool {
  opaque

  every id in 0..@nodes.size { @balances(id, :bytes) and @balances(id, :files) }
}

pub spec fn Model.balances(self, id: Int, measure: Measure) -> Bool {
  node = @node(id)
  not node.is_live
    or node.stored(measure) + @pending(id, measure) == load(@nodes, node.items, measure)
}

pub spec fn load(nodes: [Node], items: [Item], measure: Measure) -> Int {
  opaque

  items.sum(item => share(nodes, item, measure))
}

pub spec fn share(nodes: [Node], item: Item, measure: Measure) -> Int {
  match item.entry {
    :folder(child) => (nodes.get(u32(child)) else Node {}).stored(measure)
    :link(_) => 0
    :file | :shared(_) => if measure is :bytes { item.peak } else { 1 }
  }
}

pub spec fn Node.stored(self, measure: Measure) -> Int {
  if measure is :bytes { @bytes } else { @files }
}

pub spec fn Model.node(self, id: Int) -> Node { @nodes.get(id) else Node {} }

pub spec fn Model.is_live(self, id: Int) -> Bool { @node(id).is_live }

pub spec fn Model.height(self, id: Int) -> Int { @heights.get(id) else 0 }

pub spec fn Model.ticket(self, id: Int) -> Int { @tickets.get(id) else 0 }

pub spec fn Model.slip(self, id: Int) -> Slip {
  @slips.get(@ticket(id)) else Slip { folder: 0, known_peak: no_file }
}

pub spec fn Model.is_waiting(self, id: Int) -> Bool { @ticket(id) != 0 }

pub spec fn Model.is_in_backlog(self, id: Int) -> Bool { id == 0 or @is_waiting(id) }

pub spec fn Model.is_loose(self, id: Int) -> Bool { @is_waiting(id) and not @slip(id).is_attached }

pub spec fn Model.known_peak(self, id: Int) -> Int {
  if @is_in_backlog(id) { @slip(id).known_peak } else { @node(id).peak }
}

pub spec fn Model.pending(self, id: Int, measure: Measure) -> Int {
  if not @is_in_backlog(id) {
    0
  } else if measure is :bytes {
    @slip(id).bytes
  } else {
    @slip(id).files
  }
}

// Stands for an entry that isn't there, or is about to be removed. It adds nothing to any total.
pub spec fn blank() -> Item { Item { name: [], entry: :link(LinkId(0)), peak: no_file } }

pub spec fn Model.item(self, id: Int, slot: Int) -> Item { @node(id).items.get(slot) else blank() }

pub spec fn is_folder(item: Item, id: Int) -> Bool {
  item.entry is :folder(child) and u32(child) == id
}

pub spec fn is_charged(entry: Entry) -> Bool { entry is :file | :shared(_) }

pub spec fn Model.at(self, place: Place) -> Item? { @node(u32(place.folder)).items.get(place.slot) }

// The name exists, with this entry and this peak.
pub spec fn Model.has(self, name: Named) -> Bool {
  @at(name.place) is some(item) and item.entry == name.entry and item.peak == name.peak
}

// Whether `inner` is `outer`, or is somewhere inside it.
pub spec fn Model.is_within(self, inner: Int, outer: Int) -> Bool {
  leads_up(@nodes, @heights, inner, outer)
}

pub spec fn leads_up(nodes: [Node], heights: [Int], inner: Int, outer: Int) -> Bool {
  decreases max((heights.first() else 0) - (heights.get(inner) else 0), 0)
  claim if result {
    (heights.get(inner) else 0) < (heights.get(outer) else 0) or inner == outer
  }

  if inner == outer { return true }
  node = nodes.get(inner) else return false
  inner != 0
    and node.is_live
    and (heights.get(inner) else 0) < (heights.get(node.parent) else 0) <= (heights.first() else 0)
    and leads_up(nodes, heights, node.parent, outer)
}

// Only the backlog differs, and there only by folders that have started to wait.
pub spec fn Model.only_marks(self, before: Model) -> Bool {
  @nodes == before.nodes
    and @heights == before.heights
    and @is_tracked()
    and @is_fresh()
    and every id in 0..@nodes.size {
      @known_peak(id) == before.known_peak(id)
        and (@ticket(id) == before.ticket(id) or not before.is_waiting(id))
    }
}

// What's pending is as it was, except that one folder has this much more.
pub spec fn Model.has_more_pending(
  self,
  before: Model,
  changed: Int,
  bytes: Int,
  files: Int,
) -> Bool {
  every id in 0..@nodes.size {
    @pending(id, :bytes) == before.pending(id, :bytes) + (if id == changed { bytes } else { 0 })
      and @pending(id, :files)
        == before.pending(id, :files) + (if id == changed { files } else { 0 })
  }
}

pub spec fn Model.has_same_pending(self, before: Model) -> Bool {
  @has_more_pending(before, 0, 0, 0)
}

pub spec fn Model.has_same_loose(self, before: Model) -> Bool {
  every id in 0..@nodes.size { @is_loose(id) == before.is_loose(id) }
}

pub spec fn Model.only_marks_above(self, before: Model, changed: Int) -> Bool {
  every id in 0..@nodes.size {
    @ticket(id) == before.ticket(id) or before.is_within(changed, id)
  }
}

pub spec fn Model.can_charge(self) -> Bool { @has_parents() and @is_tracked() and @is_fresh() }

// What `Tree.charge` does.
pub spec fn Model.is_after_charge(self, before: Model, id: Int, bytes: Int, files: Int) -> Bool {
  @only_marks(before)
    and @has_same_loose(before)
    and @only_marks_above(before, id)
    and @has_more_pending(before, id, bytes, files)
    and @is_live(id)
    and @is_in_backlog(id)
}

pub spec fn Model.with_node(self, id: Int, node: Node) -> Model {
  if 0 <= id < @nodes.size { Model { ..self, nodes: @nodes.with_item_at(id, node) } } else { self }
}

pub spec fn Model.with_items(self, id: Int, items: [Item], peak: Int) -> Model {
  @with_node(id, Node { ..@node(id), items, peak })
}

pub spec fn Model.with_item(self, id: Int, slot: Int, item: Item, peak: Int) -> Model {
  items = @node(id).items
  if 0 <= slot < items.size { @with_items(id, items.with_item_at(slot, item), peak) } else { self }
}

// The model as it would be if an entry counted for nothing.
pub spec fn Model.blanked(self, place: Place) -> Model {
  @with_item(u32(place.folder), place.slot, blank(), @node(u32(place.folder)).peak)
}

pub spec fn Model.with_place(self, id: Int, place: Place) -> Model {
  @with_node(id, Node { ..@node(id), parent: u32(place.folder), slot: place.slot })
}

// The model once an entry has gone, and its folder's last one has taken its slot.
pub spec fn Model.without(self, place: Place, peak: Int) -> Model {
  (id, items) = (u32(place.folder), @node(u32(place.folder)).items)
  if place.slot >= items.size { return self }

  shorter = @with_items(id, items.swap_removed(place.slot), peak)
  if shorter.item(id, place.slot).entry is :folder(child) {
    shorter.with_place(u32(child), place)
  } else {
    shorter
  }
}

// The model once a folder's pending difference has been added to its record and passed on.
pub spec fn Model.carried(self, id: Int) -> Model {
  (node, slip) = (@node(id), @slip(id))
  if not (0 <= @ticket(id) < @slips.size) { return self }

  slips = backlog.with_more(@slips, slip.parent, slip.bytes, slip.files)
    .with_item_at(@ticket(id), Slip { ..slip, bytes: 0, files: 0, is_stale: false })
  Model {
    ..@with_node(id, Node {
      ..node,
      bytes: node.bytes + slip.bytes,
      files: node.files + slip.files,
    }),
    slips,
  }
}

pub spec fn Model.folder_of(self, update: UpdateId) -> Int {
  @slips.get(u32(update))?.folder else 0
}

pub spec fn Model.can_carry(self, id: Int) -> Bool {
  is_used(@slips, @ticket(id))
    and @is_live(id)
    and @is_in_backlog(id)
    and @slip(id).folder == id
    and (id == 0 or @is_joined(id))
    and is_childless(@slips, @ticket(id))
}

// The model once a folder's record has been removed.
pub spec fn Model.dropped(self, id: Int) -> Model { @closed(id).with_node(id, Node {}) }

// The model once a folder has stopped waiting.
pub spec fn Model.closed(self, id: Int) -> Model {
  if not (0 < @ticket(id) < @slips.size and 0 <= id < @tickets.size) { return self }

  slips = @slips.with_item_at(@ticket(id), Slip { ..@slip(id), is_used: false })
  Model { ..self, slips, tickets: @tickets.with_item_at(id, 0) }
}

// Heights for the same tree, with a new and empty folder.
pub spec fn Model.heights_with_leaf(self, leaf: Int) -> [Int] {
  opaque

  claim result.size == max(@heights.size, leaf + 1)
  claim every id, height in result {
    height == if id == leaf { 0 } else { @height(id) + 1 }
  }

  range_list(0, max(@heights.size, leaf + 1))
    .map(id => if id == leaf { 0 } else { @height(id) + 1 })
}

// Heights that let a branch hang from any folder that's outside it.
pub spec fn Model.heights_above(self, branch: Int) -> [Int] {
  opaque

  claim result.size == @heights.size
  claim every id, height in result { height == @height_above(branch, id) }

  range_list(0, @heights.size).map(id => @height_above(branch, id))
}

pub spec fn Model.height_above(self, branch: Int, id: Int) -> Int {
  if @is_within(id, branch) { @height(id) } else { @height(id) + @height(branch) + 1 }
}

// Nothing is pending at a folder or below it.
pub spec fn Model.is_settled(self, id: Int) -> Bool {
  @is_live(id)
    and @pending(id, :bytes) == 0
    and @pending(id, :files) == 0
    and every child, node in @nodes {
      not (node.is_live and node.parent == id and @is_waiting(child))
    }
}

// Every folder has the same names, and every file the same size.
pub spec fn Model.has_same_names(self, before: Model) -> Bool {
  @heights == before.heights and @nodes.size == before.nodes.size and every id, node in @nodes {
    was = before.nodes[id]
    node.is_live == was.is_live
      and node.items.size == was.items.size
      and every slot, item in node.items {
        item.name == was.items[slot].name
          and item.entry == was.items[slot].entry
          and (item.entry is :folder(_) or item.peak == was.items[slot].peak)
      }
  }
}

// The updates of folders that aren't below `top` are still waiting.
pub spec fn Model.only_carries_below(self, before: Model, top: Int) -> Bool {
  every id in 0..@nodes.size {
    @ticket(id) == before.ticket(id) or (id != top and before.is_within(id, top))
  }
}

// A question changes no name or size, and carries nothing that isn't under its folder.
pub spec fn Model.is_after_question(self, before: Model, top: Int) -> Bool {
  @has_same_names(before) and @only_carries_below(before, top)
}

// Part of the way through settling `top`, with `listed` still to carry.
pub spec fn Model.is_settling(self, before: Model, top: Int, listed: [UpdateId]) -> Bool {
  opaque

  @is_shaped()
    and @is_tracked()
    and @has_right_peaks()
    and @is_balanced()
    and @has_same_names(before)
    and @only_carries_below(before, top)
    and @is_live(top)
    and @is_in_backlog(top)
    and is_distinct(listed)
    and (every at, ticket in listed {
      if is_used(@slips, u32(ticket)) {
        slip = @slips[u32(ticket)]
        u32(ticket) != 0
          and not slip.is_attached
          and @is_joined(slip.folder)
          and slip.folder != top
          and before.is_within(slip.folder, top)
          and (slip.parent == @ticket(top)
            or any earlier in 0..at { u32(listed[earlier]) == slip.parent })
      } else {
        false
      }
    })
    and every ticket, slip in @slips {
      if slip.is_used {
        slip.is_stale == (ticket == @ticket(top) or is_among(listed, ticket))
          and (ticket == 0 or slip.is_attached or is_among(listed, ticket))
      }
    }
}

pub spec fn Model.count(self, folder: FolderId) -> Int { @node(u32(folder)).items.size }

pub spec fn Model.is_next(self, place: Place) -> Bool {
  @is_live(u32(place.folder)) and place.slot == @count(place.folder)
}

pub spec fn Model.is_last(self, place: Place) -> Bool { place.slot == @count(place.folder) - 1 }

pub spec fn Model.with_entry(self, place: Place, entry: Entry, peak: Int) -> Model {
  id = u32(place.folder)
  @with_item(id, place.slot, Item { ..@item(id, place.slot), entry, peak }, @node(id).peak)
}

// These four say which names a change leaves. Each leaves every other name as it was.
pub spec fn Model.adds(self, before: Model, folder: FolderId, item: Item) -> Bool {
  (every other: FolderId { @count(other) == before.count(other) + Int(other == folder) })
    and every place: Place {
      is_added = place.folder == folder and place.slot == before.count(folder)
      @at(place) == if is_added { some(item) } else { before.at(place) }
    }
}

pub spec fn Model.alters(self, before: Model, changed: Place, entry: Entry, peak: Int) -> Bool {
  before.at(changed) is some(item)
    and (every folder: FolderId { @count(folder) == before.count(folder) })
    and every place: Place {
      @at(place)
        == if place == changed { some(Item { ..item, entry, peak }) } else { before.at(place) }
    }
}

pub spec fn Model.removes(self, before: Model, gone: Place) -> Bool {
  last = before.count(gone.folder) - 1
  (every folder: FolderId {
    @count(folder) == before.count(folder) - Int(folder == gone.folder)
  })
    and every place: Place {
      @at(place)
        == if place.folder == gone.folder and place.slot == last {
          none
        } else if place == gone {
          some(before.item(u32(gone.folder), last))
        } else {
          before.at(place)
        }
    }
}

pub spec fn Model.moves(self, before: Model, from: Place, to: Place, item: Item) -> Bool {
  if from.folder == to.folder {
    return every place: Place {
      @at(place) == if place == from { some(item) } else { before.at(place) }
    }
  }

  last = before.count(from.folder) - 1
  every place: Place {
    @at(place)
      == if place == to {
        some(item)
      } else if place.folder == from.folder and place.slot == last {
        none
      } else if place == from {
        some(before.item(u32(from.folder), last))
      } else {
        before.at(place)
      }
  }
}

// One name has a file of this size, which it was charged for already unless it's new. Every other
// name is as it was, and so is every other file's size.
pub spec fn Model.writes(self, before: Model, written: Place, size: Int) -> Bool {
  @at(written) is some(item)
    and is_charged(item.entry)
    and item.peak == size
    and (before.at(written) is not some(was) or was == Item { ..item, peak: was.peak })
    and every place: Place {
      place == written or is_same_name(@at(place), before.at(place))
    }
}

// A folder's entry may have another peak, since that's carried later.
pub spec fn is_same_name(now: Item?, before: Item?) -> Bool {
  item = now else return before is none
  was = before else return false
  item.name == was.name
    and item.entry == was.entry
    and (item.entry is :folder(_) or item.peak == was.peak)
}

// Removing a folder's last name shifts nothing, so the other folders stay where they are.
pub spec fn Model.keeps_folders(self, before: Model, gone: Place) -> Bool {
  (every folder: FolderId {
    folder == gone.folder or @count(folder) == before.count(folder)
  })
    and (not before.is_last(gone) or every place: Place {
      place == gone
        or before.entry_at(place) is not some(:folder(_))
        or @entry_at(place) == before.entry_at(place)
    })
}

pub spec fn Model.entry_at(self, place: Place) -> Entry? { @at(place)?.entry }

// A name can be removed if it exists, and has nothing inside it.
pub spec fn Model.can_remove(self, name: Named) -> Bool {
  @is_valid()
    and if name.entry is :folder(id) {
      @entry_at(name.place) == name.entry and @count(id) == 0
    } else {
      @has(name)
    }
}

// An entry no longer counts, and taking it out will change no peak that its folder's parent knows.
pub spec fn Model.can_vacate(self, place: Place) -> Bool {
  @at(place) is some(item)
    and @blanked(place).is_valid()
    and (@is_in_backlog(u32(place.folder)) or item.peak == no_file)
}

pub spec fn Model.has_same_items(self, before: Model) -> Bool {
  @nodes.size == before.nodes.size
    and every id, node in @nodes { node.items == before.nodes[id].items }
}

// What `Tree.move_folder` does. The folder's totals have left one parent and reached the other.
pub spec fn Model.is_after_move(self, before: Model, id: Int, to: Place) -> Bool {
  node = before.node(id)
  @nodes == before.with_place(id, to).nodes
    and @can_charge()
    and @is_at_rest()
    and @is_in_backlog(node.parent)
    and @is_in_backlog(u32(to.folder))
    and every other in 0..@nodes.size {
      gained = Int(other == u32(to.folder)) - Int(other == node.parent)
      @known_peak(other) == before.known_peak(other)
        and @pending(other, :bytes) == before.pending(other, :bytes) + gained * node.bytes
        and @pending(other, :files) == before.pending(other, :files) + gained * node.files
    }
}

// What `Tree.leave_parent` does.
pub spec fn Model.is_after_leaving(self, before: Model, id: Int) -> Bool {
  node = before.node(id)
  @only_marks(before)
    and @has_more_pending(before, node.parent, -node.bytes, -node.files)
    and @is_in_backlog(node.parent)
    and @ticket(id) == before.ticket(id)
    and every other in 0..@nodes.size {
      @is_loose(other) == (other == id and before.is_waiting(id))
    }
}
