// The lazy carrying of the folders' totals.
//
// A change is applied to the folder that it happens in, and that folder then waits in the backlog
// to be carried. These hold between calls, as `Model.is_valid` states exactly:
// - A folder's exact total is its stored one, plus the differences pending at it and below it.
// - A child that isn't waiting has nothing pending, and its entry in its parent has its peak.
// - The parent of a waiting folder is waiting too, unless it's the root.
// So the backlog leads from any folder to all that's pending below it, and to nothing else.

part of tree

// Adds to the difference that's pending at a folder, whose record is the only one written. This has
// to come before any change to the peaks in it, since its update notes the peak that it had.
inline fn Tree.add_pending(edit self, id: FolderId, difference: Usage) {
  spec before = (old self).model()

  proved require before.can_add_pending()
  claim @model().is_after_pending(before, u32(id), difference.bytes, difference.files)

  var update = @write(id).update
  if update == backlog.end and id != root { update = @start_waiting(id) }
  spec waiting = @model()
  @backlog.add(update, difference)
  proof model.adding_pending(before, waiting, @model(), u32(id), difference.bytes, difference.files)
}

fn Tree.start_waiting(edit self, id: FolderId) -> UpdateId {
  spec before = (old self).model()

  proved require before.can_add_pending() and not before.is_in_backlog(u32(id))
  claim @model().is_after_pending(before, u32(id), 0, 0) and u32(result) == @model().ticket(u32(id))

  @open_update(id)
  @attach_trail(id)
  @uncounted(id).update
}

fn Tree.is_in_backlog(self, id: FolderId) -> Bool {
  claim result == @model().is_in_backlog(u32(id)) and @model().is_live(u32(id))

  @uncounted(id).update != backlog.end or id == root
}

fn Tree.open_update(edit self, id: FolderId) {
  spec before = (old self).model()

  proved require before.can_add_pending() and not before.is_in_backlog(u32(id))
  claim @model().only_starts_waiting(before)
    and @model().has_same_pending(before)
    and before.is_live(u32(id))
  claim @model().is_loose(u32(id))
  claim every other in 0..before.nodes.size {
    other == u32(id)
      or (@model().ticket(other) == before.ticket(other)
        and @model().is_loose(other) == before.is_loose(other))
  }

  edit folder = @folders.uncounted(u32(id))
  folder.update = @backlog.open(id, folder.entries.peak)
}

// Joins a folder in the backlog to the nearest one above it that's already there.
fn Tree.attach_trail(edit self, changed: FolderId) {
  spec before = (old self).model()

  proved require before.can_add_pending() and before.is_loose(u32(changed))
  claim @model().only_starts_waiting(before) and @model().has_same_pending(before)
  claim every other in 0..before.nodes.size {
    @model().is_loose(other) == (before.is_loose(other) and other != u32(changed))
  }

  claim @model().only_waits_above(before, u32(changed))

  var id = changed, is_loose = true
  while is_loose {
    invariant @model().only_starts_waiting(before) and @model().has_same_pending(before)
    invariant @model().only_waits_above(before, u32(changed))
      and before.is_within(u32(changed), u32(id))
    invariant not is_loose
      or (before.is_live(u32(id)) and (id == changed or not before.is_loose(u32(id))))
    invariant every other in 0..before.nodes.size {
      @model().is_loose(other)
        == ((before.is_loose(other) and other != u32(changed)) or (is_loose and other == u32(id)))
    }

    spec start = @model()
    (parent, update) = @read(id, folder => (folder.place.folder, folder.update))
    prove @model() == start
    is_loose = not @is_in_backlog(parent)
    if is_loose { @open_update(parent) }
    spec opened = @model()
    @backlog.attach(update, @uncounted(parent).update)
    proof model.attaching(opened, @model(), u32(id))
    proof model.going_up(before, u32(changed), u32(id))
    id = parent
  }
}

// Carries everything to the root, if a whole batch of folders is waiting.
pub fn Tree.flush_if_due(edit self) {
  proved require @model().is_valid()
  claim @model().is_valid() and @model().has_same_names((old self).model())

  if @waiting_count() >= @batch_size { @settle(root) }
}

// Carries all that's pending below a folder up to it, so that its record is exact. Children go
// before their parents, so each record is written once, however much has changed under it.
pub fn Tree.settle(edit self, top: FolderId) {
  spec before = (old self).model()

  proved require before.is_valid()
  claim @model().is_valid() and @model().is_settled(u32(top)) and @model().has_same_names(before)
  claim @model().only_carries_below(before, u32(top))

  if not @is_in_backlog(top) { return }

  top_update = @uncounted(top).update
  count = @backlog.list_under(top_update, edit @order)
  spec listed = @order[..count]
  proof model.starting_to_settle(before, @model(), u32(top), top_update, listed)
  for at in reverse 0..count {
    invariant @model().is_settling(before, u32(top), listed[..at])
      and @model().ticket(u32(top)) == u32(top_update)

    spec start = @model()
    spec id = start.folder_of(listed[at])
    proof model.next_to_settle(start, before, u32(top), listed[..at + 1])
    @folders.prefetch(u32(@backlog.folder_of(@order[max(at - 8, 0)])))
    carried = @carry(@order[at])
    @backlog.close(@order[at])
    @uncounted(carried.folder).update = backlog.end
    (place, peak) = @read(carried.folder, child => (child.place, child.entries.peak))
    prove @model().nodes == start.carried(id).nodes
    prove @model().tickets == start.tickets.with_item_at(id, 0)
    prove @model().slips == start.carried(id).closed(id).slips
    prove @model() == start.carried(id).closed(id)
    if peak != carried.known_peak { @set_peak(place, peak) }
    proof model.settling_one(start, before, @model(), u32(top), listed[..at + 1])
  }

  proof model.finishing_settling(@model(), before, u32(top))
  _ = @carry(top_update)
}

// Adds a pending difference to its folder's total, and leaves it pending at the parent.
fn Tree.carry(edit self, update: UpdateId) -> Update {
  spec before = (old self).model()
  spec id = before.folder_of(update)

  proved require before.can_carry(id) and before.ticket(id) == u32(update)
  claim @model() == before.carried(id)
  claim u32(result.folder) == id and result.known_peak == before.slip(id).known_peak

  carried = @backlog.carry(update)
  if carried.difference.bytes != 0 { @note_folder_resizing(carried.folder) }
  edit folder = @uncounted(carried.folder)
  folder.bytes = Int(folder.bytes + carried.difference.bytes)
  folder.files += carried.difference.files

  // A change to the folder's own files was counted as a write when it was made.
  @folders.count_writes(Int(carried.first_child != backlog.end))
  carried
}
