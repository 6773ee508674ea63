// The tree as its proofs see it, and the rules that it keeps between calls. None of this is built.
//
// Folders and updates go by their numbers. It has the names, sizes, totals and pending updates. It
// leaves out the marks, the remembered paths, the counts of traffic, the batch size and the
// prefetching, so no claim about a model says anything of those. src/marks.stet has its own claims.

part changes, proofs/model, proofs/steps

import ./backlog { Slip, UpdateId, has_sound_parents, is_among, is_childless, is_distinct, is_used }
import ./page { Item, is_peak }
import ./ranking { no_file }
import ./tree { Entry, FolderId, LinkId, Named, Place }

// A folder's record, which isn't live if it's been removed.
pub spec data Node {
  is_live: Bool = false,
  parent: Int = 0,
  slot: Int = 0,
  items: List<Item> = [],
  peak: Int = no_file,
  bytes: Int = 0,
  files: Int = 0,
}

// `tickets` has the number of each folder's update. A folder's height is more than any child's,
// which shows that no folder is inside itself.
pub spec data Model { nodes: List<Node>, tickets: List<Int>, slips: List<Slip>, heights: List<Int> }

pub spec type Measure = bytes | files

pub spec fn Model.is_valid(self) -> Bool {
  @is_shaped() and @is_tracked() and @is_at_rest() and @has_right_peaks() and @is_balanced()
}

// The folders form a tree, in which each entry for a folder and that folder's record agree.
pub spec fn Model.is_shaped(self) -> Bool { @has_parents() and @has_right_entries() }

pub spec fn Model.has_right_entries(self) -> Bool {
  opaque

  (every id, node in @nodes {
    if node.is_live and id != 0 { is_folder(@item(node.parent, node.slot), id) }
  })
    and every id, node in @nodes {
      every slot, item in node.items { node.is_live and @is_sound(item, id, slot) }
    }
}

pub spec fn Model.has_parents(self) -> Bool {
  @is_live(0) and @heights.size == @nodes.size and every id, node in @nodes {
    if node.is_live {
      0 <= @height(id) <= @height(0)
        and (id == 0 or (@is_live(node.parent) and @height(id) < @height(node.parent)))
    }
  }
}

pub spec fn Model.is_sound(self, item: Item, id: Int, slot: Int) -> Bool {
  match item.entry {
    :folder(child) => {
      node = @node(u32(child))
      u32(child) != 0 and node.is_live and node.parent == id and node.slot == slot
    }
    :link(_) => item.peak == no_file
    :file | :shared(_) => item.peak >= 0
  }
}

// Each waiting folder has an update of its own. If that's attached, it's to its parent's.
pub spec fn Model.is_tracked(self) -> Bool {
  opaque

  @tickets.size == @nodes.size
    and has_sound_parents(@slips)
    and @ticket(0) == 0
    and is_used(@slips, 0)
    and @slips[0].folder == 0
    and @slips[0].parent == 0
    and not @slips[0].is_attached
    and (every id, ticket in @tickets {
      ticket == 0 or (is_used(@slips, ticket) and @slips[ticket].folder == id)
    })
    and every ticket, slip in @slips {
      if slip.is_used {
        @is_live(slip.folder)
          and @ticket(slip.folder) == ticket
          and (not slip.is_attached or @is_joined(slip.folder))
      }
    }
}

// A folder's parent is in the backlog, and that's where its update would be carried.
pub spec fn Model.is_joined(self, id: Int) -> Bool {
  parent = @node(id).parent
  @is_in_backlog(parent) and @slip(id).parent == @ticket(parent)
}

// Nothing is being carried, and the backlog leads to every folder that's waiting.
pub spec fn Model.is_at_rest(self) -> Bool {
  @is_fresh() and every id in 0..@nodes.size { not @is_loose(id) }
}

pub spec fn Model.is_fresh(self) -> Bool {
  every slip in @slips { not (slip.is_used and slip.is_stale) }
}

// A folder's entry has its peak, or if it's waiting, the peak that it had before that.
pub spec fn Model.has_right_peaks(self) -> Bool {
  opaque

  every id, node in @nodes {
    if node.is_live and id != 0 { @item(node.parent, node.slot).peak == @known_peak(id) }
  }
}

// A folder's stored total and its pending difference add up to its files and its subfolders' stored
// totals. So its exact total is its stored one, plus the differences pending at it and below it.
pub spec fn Model.is_balanced(self) -> Bool {
  opaque

  every id in 0..@nodes.size { @balances(id, :bytes) and @balances(id, :files) }
}

pub spec fn Model.balances(self, id: Int, measure: Measure) -> Bool {
  node = @node(id)
  not node.is_live
    or node.stored(measure) + @pending(id, measure) == load(@nodes, node.items, measure)
}

// What some entries add to their folder, going by the totals that subfolders have stored.
pub spec fn load(nodes: [Node], items: [Item], measure: Measure) -> Int {
  opaque

  items.sum(item => share(nodes, item, measure))
}

pub spec fn share(nodes: [Node], item: Item, measure: Measure) -> Int {
  match item.entry {
    :folder(child) => (nodes.get(u32(child)) else Node {}).stored(measure)
    :link(_) => 0
    :file | :shared(_) => if measure is :bytes { item.peak } else { 1 }
  }
}

pub spec fn Node.stored(self, measure: Measure) -> Int {
  if measure is :bytes { @bytes } else { @files }
}

pub spec fn Model.node(self, id: Int) -> Node { @nodes.get(id) else Node {} }

pub spec fn Model.is_live(self, id: Int) -> Bool { @node(id).is_live }

pub spec fn Model.height(self, id: Int) -> Int { @heights.get(id) else 0 }

pub spec fn Model.ticket(self, id: Int) -> Int { @tickets.get(id) else 0 }

pub spec fn Model.slip(self, id: Int) -> Slip {
  @slips.get(@ticket(id)) else Slip { folder: 0, known_peak: no_file }
}

pub spec fn Model.is_waiting(self, id: Int) -> Bool { @ticket(id) != 0 }

pub spec fn Model.is_in_backlog(self, id: Int) -> Bool { id == 0 or @is_waiting(id) }

// A loose folder is waiting, but its update isn't in its parent's list.
pub spec fn Model.is_loose(self, id: Int) -> Bool { @is_waiting(id) and not @slip(id).is_attached }

// The peak that a folder's parent should have for it.
pub spec fn Model.known_peak(self, id: Int) -> Int {
  if @is_in_backlog(id) { @slip(id).known_peak } else { @node(id).peak }
}

pub spec fn Model.pending(self, id: Int, measure: Measure) -> Int {
  if not @is_in_backlog(id) {
    0
  } else if measure is :bytes {
    @slip(id).bytes
  } else {
    @slip(id).files
  }
}

// Stands for an entry that isn't there, or is about to be removed. It adds nothing to any total.
pub spec fn blank() -> Item { Item { name: [], entry: :link(LinkId(0)), peak: no_file } }

pub spec fn Model.item(self, id: Int, slot: Int) -> Item { @node(id).items.get(slot) else blank() }

pub spec fn is_folder(item: Item, id: Int) -> Bool {
  item.entry is :folder(child) and u32(child) == id
}

pub spec fn is_charged(entry: Entry) -> Bool { entry is :file | :shared(_) }

pub spec fn Model.at(self, place: Place) -> Item? { @node(u32(place.folder)).items.get(place.slot) }

// The name exists, with this entry and this peak.
pub spec fn Model.has(self, name: Named) -> Bool {
  @at(name.place) is some(item) and item.entry == name.entry and item.peak == name.peak
}

// Whether `inner` is `outer`, or is somewhere inside it.
pub spec fn Model.is_within(self, inner: Int, outer: Int) -> Bool {
  leads_up(@nodes, @heights, inner, outer)
}

pub spec fn leads_up(nodes: [Node], heights: [Int], inner: Int, outer: Int) -> Bool {
  decreases max((heights.first() else 0) - (heights.get(inner) else 0), 0)
  claim if result {
    (heights.get(inner) else 0) < (heights.get(outer) else 0) or inner == outer
  }

  if inner == outer { return true }
  node = nodes.get(inner) else return false
  inner != 0
    and node.is_live
    and (heights.get(inner) else 0) < (heights.get(node.parent) else 0) <= (heights.first() else 0)
    and leads_up(nodes, heights, node.parent, outer)
}

// Nothing is pending at a folder or below it.
pub spec fn Model.is_settled(self, id: Int) -> Bool {
  @is_live(id)
    and @pending(id, :bytes) == 0
    and @pending(id, :files) == 0
    and every child, node in @nodes {
      not (node.is_live and node.parent == id and @is_waiting(child))
    }
}

pub spec fn Model.count(self, folder: FolderId) -> Int { @node(u32(folder)).items.size }

pub spec fn Model.is_next(self, place: Place) -> Bool {
  @is_live(u32(place.folder)) and place.slot == @count(place.folder)
}

pub spec fn Model.is_last(self, place: Place) -> Bool { place.slot == @count(place.folder) - 1 }

pub spec fn Model.entry_at(self, place: Place) -> Entry? { @at(place)?.entry }
