// Adds, alters, moves and removes the names in folders. Each change leaves its difference pending
// at the folder that it happens in. The caller keeps the files' records in step.

part of tree

// These three add a name that the folder doesn't have yet.
pub fn Tree.add_folder(edit self, parent: FolderId, name: Name) -> FolderId {
  spec before = (old self).model()

  proved require before.is_valid()
  claim @model().is_valid() and @model().count(result) == 0
  claim @model()
    .adds(before, parent, Item { name: name.bytes, entry: :folder(result), peak: no_file })

  place = @next_place(parent)
  id = FolderId(@folders.add(Folder { place }))
  @note_folder_made(id, parent)
  @add_entry(parent, name, :folder(id), no_file)
  @heights = proof_only(Heights { of: before.heights_with_leaf(u32(id)) })
  proof model.adding_a_folder(before, @model(), place, id, name.bytes)
  id
}

pub inline fn Tree.add_file(edit self, id: FolderId, name: Name, entry: Entry, size: Int) {
  spec before = (old self).model()
  spec item = Item { name: name.bytes, entry, peak: size }

  proved require before.is_valid() and is_charged(entry) and size >= 0
  claim @model().is_valid() and @model().adds(before, id, item)

  @add_pending(id, Usage { bytes: size, files: 1 })
  spec queued = @model()
  @add_entry(id, name, entry, size)
  proof model.appending(before, queued, @model(), u32(id), item)
}

pub fn Tree.add_link(edit self, id: FolderId, name: Name, link: LinkId) {
  spec before = (old self).model()
  spec item = Item { name: name.bytes, entry: :link(link), peak: no_file }

  proved require before.is_valid()
  claim @model().is_valid() and @model().adds(before, id, item)

  @add_entry(id, name, :link(link), no_file)
  proof model.appending(before, before, @model(), u32(id), item)
}

inline fn Tree.add_entry(edit self, id: FolderId, name: Name, entry: Entry, peak: Peak) {
  spec before = (old self).model()
  spec node = before.node(u32(id))

  claim node.is_live and node.peak >= no_file
  claim @model() == before.with_items(
    u32(id),
    node.items + [Item { name: name.bytes, entry, peak }],
    max(node.peak, peak),
  )

  @write(id).entries.push(name, entry, peak)
}

// These two reach a file's record, which is kept in its entry, so `Files` counts that.
pub inline fn Tree.resize_file(edit self, place: Place, old_size: Int, size: Int) {
  spec before = (old self).model()
  spec item = before.item(u32(place.folder), place.slot)

  proved require before.is_valid()
    and is_charged(item.entry)
    and item.peak == old_size
    and size >= 0
  claim @model().is_valid() and @model().alters(before, place, item.entry, size)

  @add_pending(place.folder, Usage { bytes: size - old_size })
  spec queued = @model()
  @set_peak(place, size)
  proof model.replacing(before, queued, @model(), place, Item { ..item, peak: size })
}

pub fn Tree.share_file(edit self, place: Place, id: FileId) {
  spec before = (old self).model()
  spec item = before.item(u32(place.folder), place.slot)

  proved require before.is_valid() and item.entry is :file
  claim @model().is_valid() and @model().alters(before, place, :shared(id), item.peak)

  @uncounted(place.folder).entries.set_entry(place.slot, :shared(id))
  proof model.replacing(before, before, @model(), place, Item { ..item, entry: :shared(id) })
}

// Turns a link into the name that its file is charged to.
pub fn Tree.charge_link(edit self, place: Place, id: FileId, size: Int) {
  spec before = (old self).model()
  spec item = before.item(u32(place.folder), place.slot)

  proved require before.is_valid() and before.entry_at(place) is some(:link(_)) and size >= 0
  claim @model().is_valid() and @model().alters(before, place, :shared(id), size)

  @add_pending(place.folder, Usage { bytes: size, files: 1 })
  spec queued = @model()
  @write(place.folder).entries.set_entry(place.slot, :shared(id))
  spec (folder, named) = (u32(place.folder), Item { ..item, entry: :shared(id) })
  prove @model().nodes
    == queued.with_item(folder, place.slot, named, queued.node(folder).peak).nodes
  prove @model().tickets == queued.tickets
  @set_peak(place, size)
  prove @model().node(folder).items
    == queued.node(folder).items.with_item_at(place.slot, Item { ..named, peak: size })
  proof model.replacing(before, queued, @model(), place, Item {
    ..item,
    entry: :shared(id),
    peak: size,
  })
}

inline fn Tree.set_peak(edit self, place: Place, peak: Peak) {
  spec before = (old self).model()
  spec id = u32(place.folder)

  claim before.at(place) is some(item)
    and @model() == before.with_item(id, place.slot, Item { ..item, peak }, @model().node(id).peak)

  @uncounted(place.folder).entries.set_peak(place.slot, peak)
}

// Removes the name of a file or of an empty folder, with its charge. If the folder's last entry
// shifts into its slot, this returns that entry.
pub fn Tree.remove_name(edit self, name: Named) -> Entry? {
  spec before = (old self).model()

  proved require before.can_remove(name)
  claim @model().is_valid() and @model().removes(before, name.place)
  claim result == @model().entry_at(name.place)

  match name.entry {
    :folder(id) => @remove_folder(id, proof_only(name.place))
    :file | :shared(_) => @add_pending(name.place.folder, Usage { bytes: -name.peak, files: -1 })
    :link(_) => {}
  }

  proof if name.entry is not :folder(_) { model.blanking(before, @model(), name) }
  @remove_entry(name.place)
}

// Gives an entry a new name, at a folder's `next_place`, and returns what `remove_name` would. The
// old name goes last, so a rename within one folder shifts the new name into the old slot.
pub fn Tree.move_name(edit self, name: Named, to: Place, new_name: Name) -> Entry? {
  spec before = (old self).model()
  spec item = Item { name: new_name.bytes, entry: name.entry, peak: name.peak }

  proved require before.is_valid() and before.has(name) and before.is_next(to)
  proved require if name.entry is :folder(id) { not before.is_within(u32(to.folder), u32(id)) }
  claim @model().is_valid() and @model().moves(before, name.place, to, item)
  claim result == @model().entry_at(name.place)

  proof model.entry_is_sound(before, u32(name.place.folder), name.place.slot)
  match name.entry {
    :folder(id) => {
      @move_folder(id, to)
      spec moved = @model()
      @add_entry(to.folder, new_name, name.entry, name.peak)
      proof model.moving_a_folder(before, moved, @model(), name, to, item)
      spec added = @model()
      prove added.adds(before, to.folder, item)
      shifted = @remove_entry(name.place)
      proof model.adding_then_removing(before, added, @model(), name.place, to, item)
      return shifted
    }
    :file | :shared(_) => @add_file(to.folder, new_name, name.entry, name.peak)
    :link(id) => @add_link(to.folder, new_name, id)
  }

  spec added = @model()
  shifted = @remove_name(name)
  proof model.adding_then_removing(before, added, @model(), name.place, to, item)
  shifted
}

fn Tree.remove_entry(edit self, place: Place) -> Entry? {
  spec before = (old self).model()

  proved require before.can_vacate(place)
  claim @model().is_valid()
    and @model().removes(before, place)
    and result == @model().entry_at(place)

  edit folder = @write(place.folder)
  folder.entries.swap_remove(place.slot)
  shifted = if place.slot < folder.entries.count() {
    folder.entries.entry(place.slot)
  } else {
    none
  }

  if shifted is some(:folder(id)) { @write(id).place = place }
  proof model.vacating(before, @model(), place)
  shifted
}

// Deletes the record of an empty folder, whose name is about to be removed.
fn Tree.remove_folder(edit self, id: FolderId, place: ProofOnly<Place>) {
  spec before = (old self).model()

  proved require before.is_valid()
    and before.entry_at(place) == :folder(id)
    and before.count(id) == 0
  claim @model().can_vacate(place) and @model().has_same_items(before)

  // Its last files' removal may still be pending, and has to reach its parent.
  update = @uncounted(id).update
  proof model.emptied(before, u32(id))
  if update != backlog.end { _ = @carry(update) }
  spec carried = @model()
  @note_folder_removing(id)
  _ = @leave_parent(id)
  spec left = @model()
  proof model.dropping_a_folder(carried, left, place, id)
  if update != backlog.end { @backlog.close(update) }
  _ = @folders.remove(u32(id))

  // A part at a time, since the whole takes a long search.
  prove @model().nodes == left.dropped(u32(id)).nodes
  prove @model().tickets == left.dropped(u32(id)).tickets
  prove @model().slips == left.dropped(u32(id)).slips
  prove @model() == left.dropped(u32(id))
}

// Gives a folder a new parent. What's waiting inside it stays as it is, and goes along.
fn Tree.move_folder(edit self, id: FolderId, place: Place) {
  spec before = (old self).model()

  proved require before.is_valid() and id != root and before.is_live(u32(id))
  proved require not before.is_within(u32(place.folder), u32(id))
  claim @model().is_after_move(before, u32(id), place)

  @note_folder_moving(id, place.folder)
  given = @leave_parent(id)
  spec left = @model()
  @add_pending(place.folder, given)
  spec queued = @model()
  @uncounted(id).place = place
  @heights = proof_only(Heights { of: queued.heights_above(u32(id)) })
  proof model.rehanging(queued, @model(), u32(id), place)
  spec hung = @model()

  // Without this, the step about `opened` takes a long search.
  prove every other in 0..hung.nodes.size {
    hung.is_loose(other) == (other == u32(id) and hung.is_waiting(u32(id)))
  }

  if not @is_in_backlog(id) { @open_update(id) }
  spec opened = @model()
  prove opened.only_starts_waiting(hung) and opened.has_same_pending(hung)
  prove every other in 0..opened.nodes.size { opened.is_loose(other) == (other == u32(id)) }
  @attach_trail(id)
  proof model.finishing_a_move(before, left, queued, hung, opened, @model(), u32(id), place)
}

// Takes back all that a folder has given its parent, and returns it.
fn Tree.leave_parent(edit self, id: FolderId) -> Usage {
  spec before = (old self).model()

  proved require before.is_valid() and id != root
  claim @model().is_after_leaving(before, u32(id))
  claim result.bytes == before.node(u32(id)).bytes and result.files == before.node(u32(id)).files

  (place, given, update) = @read(id, folder => {
    (folder.place, Usage { bytes: folder.bytes, files: folder.files }, folder.update)
  })

  @recent.forget_all()
  if update != backlog.end { @backlog.detach(update) }
  proof model.detaching(before, @model(), u32(id))
  @add_pending(place.folder, Usage {}.minus(given))
  given
}
