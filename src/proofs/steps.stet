// The states that the tree goes through in the middle of a call, when its rules don't all hold.

part of model

// Only the backlog differs, and there only by folders that have started to wait.
pub spec fn Model.only_starts_waiting(self, before: Model) -> Bool {
  @nodes == before.nodes
    and @heights == before.heights
    and @is_tracked()
    and @is_fresh()
    and every id in 0..@nodes.size {
      @known_peak(id) == before.known_peak(id)
        and (@ticket(id) == before.ticket(id) or not before.is_waiting(id))
    }
}

// What's pending is as it was, except that one folder has this much more.
pub spec fn Model.has_more_pending(
  self,
  before: Model,
  changed: Int,
  bytes: Int,
  files: Int,
) -> Bool {
  every id in 0..@nodes.size {
    @pending(id, :bytes) == before.pending(id, :bytes) + (if id == changed { bytes } else { 0 })
      and @pending(id, :files)
        == before.pending(id, :files) + (if id == changed { files } else { 0 })
  }
}

pub spec fn Model.has_same_pending(self, before: Model) -> Bool {
  @has_more_pending(before, 0, 0, 0)
}

pub spec fn Model.has_same_loose(self, before: Model) -> Bool {
  every id in 0..@nodes.size { @is_loose(id) == before.is_loose(id) }
}

// Any folder that has started to wait is `changed`, or is above it.
pub spec fn Model.only_waits_above(self, before: Model, changed: Int) -> Bool {
  every id in 0..@nodes.size {
    @ticket(id) == before.ticket(id) or before.is_within(changed, id)
  }
}

pub spec fn Model.can_add_pending(self) -> Bool { @has_parents() and @is_tracked() and @is_fresh() }

// What `Tree.add_pending` does.
pub spec fn Model.is_after_pending(self, before: Model, id: Int, bytes: Int, files: Int) -> Bool {
  @only_starts_waiting(before)
    and @has_same_loose(before)
    and @only_waits_above(before, id)
    and @has_more_pending(before, id, bytes, files)
    and @is_live(id)
    and @is_in_backlog(id)
}

pub spec fn Model.with_node(self, id: Int, node: Node) -> Model {
  if 0 <= id < @nodes.size { Model { ..self, nodes: @nodes.with_item_at(id, node) } } else { self }
}

pub spec fn Model.with_items(self, id: Int, items: [Item], peak: Int) -> Model {
  @with_node(id, Node { ..@node(id), items, peak })
}

pub spec fn Model.with_item(self, id: Int, slot: Int, item: Item, peak: Int) -> Model {
  items = @node(id).items
  if 0 <= slot < items.size { @with_items(id, items.with_item_at(slot, item), peak) } else { self }
}

// The model as it would be if an entry counted for nothing.
pub spec fn Model.blanked(self, place: Place) -> Model {
  @with_item(u32(place.folder), place.slot, blank(), @node(u32(place.folder)).peak)
}

pub spec fn Model.with_place(self, id: Int, place: Place) -> Model {
  @with_node(id, Node { ..@node(id), parent: u32(place.folder), slot: place.slot })
}

// The model once an entry has gone, and its folder's last one has taken its slot.
pub spec fn Model.without(self, place: Place, peak: Int) -> Model {
  (id, items) = (u32(place.folder), @node(u32(place.folder)).items)
  if place.slot >= items.size { return self }

  shorter = @with_items(id, items.swap_removed(place.slot), peak)
  if shorter.item(id, place.slot).entry is :folder(child) {
    shorter.with_place(u32(child), place)
  } else {
    shorter
  }
}

// The model once a folder's pending difference has been added to its record and passed on.
pub spec fn Model.carried(self, id: Int) -> Model {
  (node, slip) = (@node(id), @slip(id))
  if not (0 <= @ticket(id) < @slips.size) { return self }

  slips = backlog.with_more(@slips, slip.parent, slip.bytes, slip.files)
    .with_item_at(@ticket(id), Slip { ..slip, bytes: 0, files: 0, is_stale: false })
  Model {
    ..@with_node(id, Node {
      ..node,
      bytes: node.bytes + slip.bytes,
      files: node.files + slip.files,
    }),
    slips,
  }
}

pub spec fn Model.folder_of(self, update: UpdateId) -> Int {
  @slips.get(u32(update))?.folder else 0
}

pub spec fn Model.can_carry(self, id: Int) -> Bool {
  is_used(@slips, @ticket(id))
    and @is_live(id)
    and @is_in_backlog(id)
    and @slip(id).folder == id
    and (id == 0 or @is_joined(id))
    and is_childless(@slips, @ticket(id))
}

// The model once a folder's record has been removed.
pub spec fn Model.dropped(self, id: Int) -> Model { @closed(id).with_node(id, Node {}) }

// The model once a folder has stopped waiting.
pub spec fn Model.closed(self, id: Int) -> Model {
  if not (0 < @ticket(id) < @slips.size and 0 <= id < @tickets.size) { return self }

  slips = @slips.with_item_at(@ticket(id), Slip { ..@slip(id), is_used: false })
  Model { ..self, slips, tickets: @tickets.with_item_at(id, 0) }
}

// Heights for the same tree, with a new and empty folder.
pub spec fn Model.heights_with_leaf(self, leaf: Int) -> [Int] {
  opaque

  claim result.size == max(@heights.size, leaf + 1)
  claim every id, height in result {
    height == if id == leaf { 0 } else { @height(id) + 1 }
  }

  range_list(0, max(@heights.size, leaf + 1))
    .map(id => if id == leaf { 0 } else { @height(id) + 1 })
}

// Heights that let a branch hang from any folder that's outside it.
pub spec fn Model.heights_above(self, branch: Int) -> [Int] {
  opaque

  claim result.size == @heights.size
  claim every id, height in result { height == @height_above(branch, id) }

  range_list(0, @heights.size).map(id => @height_above(branch, id))
}

pub spec fn Model.height_above(self, branch: Int, id: Int) -> Int {
  if @is_within(id, branch) { @height(id) } else { @height(id) + @height(branch) + 1 }
}

// Part of the way through settling `top`, with `listed` still to carry.
pub spec fn Model.is_settling(self, before: Model, top: Int, listed: [UpdateId]) -> Bool {
  opaque

  @is_shaped()
    and @is_tracked()
    and @has_right_peaks()
    and @is_balanced()
    and @has_same_names(before)
    and @only_carries_below(before, top)
    and @is_live(top)
    and @is_in_backlog(top)
    and is_distinct(listed)
    and (every at, ticket in listed {
      if is_used(@slips, u32(ticket)) {
        slip = @slips[u32(ticket)]
        u32(ticket) != 0
          and not slip.is_attached
          and @is_joined(slip.folder)
          and slip.folder != top
          and before.is_within(slip.folder, top)
          and (slip.parent == @ticket(top)
            or any earlier in 0..at { u32(listed[earlier]) == slip.parent })
      } else {
        false
      }
    })
    and every ticket, slip in @slips {
      if slip.is_used {
        slip.is_stale == (ticket == @ticket(top) or is_among(listed, ticket))
          and (ticket == 0 or slip.is_attached or is_among(listed, ticket))
      }
    }
}

// An entry no longer counts, and taking it out will change no peak that its folder's parent knows.
pub spec fn Model.can_vacate(self, place: Place) -> Bool {
  @at(place) is some(item)
    and @blanked(place).is_valid()
    and (@is_in_backlog(u32(place.folder)) or item.peak == no_file)
}

pub spec fn Model.has_same_items(self, before: Model) -> Bool {
  @nodes.size == before.nodes.size
    and every id, node in @nodes { node.items == before.nodes[id].items }
}

// What `Tree.move_folder` does. The folder's totals have left one parent and reached the other.
pub spec fn Model.is_after_move(self, before: Model, id: Int, to: Place) -> Bool {
  node = before.node(id)
  @nodes == before.with_place(id, to).nodes
    and @can_add_pending()
    and @is_at_rest()
    and @is_in_backlog(node.parent)
    and @is_in_backlog(u32(to.folder))
    and every other in 0..@nodes.size {
      gained = Int(other == u32(to.folder)) - Int(other == node.parent)
      @known_peak(other) == before.known_peak(other)
        and @pending(other, :bytes) == before.pending(other, :bytes) + gained * node.bytes
        and @pending(other, :files) == before.pending(other, :files) + gained * node.files
    }
}

// What `Tree.leave_parent` does.
pub spec fn Model.is_after_leaving(self, before: Model, id: Int) -> Bool {
  node = before.node(id)
  @only_starts_waiting(before)
    and @has_more_pending(before, node.parent, -node.bytes, -node.files)
    and @is_in_backlog(node.parent)
    and @ticket(id) == before.ticket(id)
    and every other in 0..@nodes.size {
      @is_loose(other) == (other == id and before.is_waiting(id))
    }
}
