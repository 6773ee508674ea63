// The folders' records, and the lazy carrying of their totals.
//
// A change is applied to the folder that it happens in, and that folder then waits in the backlog
// to be carried. These hold between calls, as `Model.is_valid` states exactly:
// - A folder's exact total is its stored one, plus the differences pending at it and below it.
// - A child that isn't waiting has nothing pending, and its entry in its parent has its peak.
// - The parent of a waiting folder is waiting too, unless it's the root.
// So the backlog leads from any folder to all that's pending below it, and to nothing else.

import ./backlog { Backlog, Update, UpdateId }
import ./directory { Directory }
import ./marks { Marks, Standing }
import ./model { Model, Node, is_charged }
import ./page { Item }
import ./prefetch { Prefetcher }
import ./ranking { Peak, no_file }
import ./recent { Reached, Recent, Trace }
import ./records { Table, Traffic }
import ./spelling { Name, Route }
import ./usage { Usage }
import ./walk { has_true_peaks }

pub type FolderId = distinct u32
pub type FileId = distinct u32
pub type LinkId = distinct u32

pub const root = FolderId(0)

// What a name in a folder stands for. A link is a name of a file that's charged to another name.
// A shared file is one that has, or once had, a link.
pub type Entry = file | folder(FolderId) | shared(FileId) | link(LinkId)

// Where a name is kept.
pub data Place { folder: FolderId, slot: u32 }

// A name that exists. Its peak is its file's size, if that's charged to it.
pub data Named { place: Place, entry: Entry, peak: Peak }

// The root has no name, and is its own parent.
pub const root_place = Place { folder: root, slot: 0 }

// It's 64 bytes, which is one cache line.
pub data Folder {
  place: Place,
  entries: Directory = Directory.new(),
  bytes: Int = 0,
  files: Int = 0,

  // These two lead to what's in memory, and wouldn't be in a real record.
  update: UpdateId = backlog.end,
  trace: Trace = recent.no_trace,
}

// `order` is scratch space for `settle`. Only proofs use `heights`, as in `Model`.
pub type Tree {
  folders: Table<Folder>,
  backlog: Backlog,
  pub readonly recent: Recent,
  pub marks: Box<Marks>? = none,  // A volume with no mark has none, and pays nothing for them.
  prefetcher: Prefetcher = Prefetcher.new(),
  order: List<UpdateId> = [],
  heights: ProofOnly<Heights> = proof_only(Heights { of: [0] }),
}

spec data Heights { of: List<Int> }

pub spec fn Tree.model(self) -> Model {
  Model {
    nodes: nodes_of(@folders.all()),
    tickets: tickets_of(@folders.all()),
    slips: @backlog.slips(),
    heights: @heights.of,
  }
}

pub spec fn Tree.records(self) -> [Folder?] { @folders.all() }

// What each folder's `Directory` sees to.
pub proof fn directories_are_sound(tree: Tree) {
  claim has_true_peaks(tree.model()) and every id: FolderId { tree.model().count(id) <= 1 << 32 }
}

spec fn nodes_of(records: [Folder?]) -> [Node] {
  opaque

  claim result.size == records.size
    and every id, record in records { result[id] == node_of(record) }

  records.map(record => node_of(record))
}

spec fn tickets_of(records: [Folder?]) -> [Int] {
  opaque

  claim result.size == records.size
    and every id, record in records { result[id] == ticket_of(record) }

  records.map(record => ticket_of(record))
}

spec fn ticket_of(record: Folder?) -> Int {
  if record is some(folder) { u32(folder.update) } else { 0 }
}

pub spec fn node_of(record: Folder?) -> Node {
  folder = record else return Node {}
  Node {
    is_live: true,
    parent: u32(folder.place.folder),
    slot: folder.place.slot,
    items: folder.entries.items,
    peak: folder.entries.peak,
    bytes: folder.bytes,
    files: folder.files,
  }
}

pub fn Tree.new() -> Tree {
  claim result.model().is_valid() and result.model().nodes == [Node { is_live: true }]

  var folders = Table<Folder>.new()
  _ = folders.add(Folder { place: root_place })
  Tree { folders, backlog: Backlog.new(), recent: Recent.new() }
}

pub fn Tree.traffic(self) -> Traffic { @folders.traffic }

pub fn Tree.record_count(self) -> Int { @folders.count() }

pub fn Tree.waiting_count(self) -> Int { @backlog.waiting }

// Reads a folder's record. Its totals are exact only if nothing in it is waiting.
pub fn Tree.read<R: Owned>(edit self, id: FolderId, pick: fn(Folder) -> R) -> R {
  @folders.read(u32(id), pick)
}

// Reads a folder's record, and lends its entries.
pub fn Tree.read_entries(edit self, id: FolderId) -> edit Directory {
  @folders.add_traffic(Traffic { reads: 1 })
  @uncounted(id).entries
}

// Lends a folder's record. The caller counts this.
pub fn Tree.peek(self, id: FolderId) -> read Folder { @uncounted(id) }

fn Tree.write(edit self, id: FolderId) -> edit Folder { @folders.write(u32(id)) }

fn Tree.uncounted(self, id: FolderId) -> edit Folder { @folders.uncounted(u32(id)) }

// Counts the folders that following or spelling out a path would read, one for each of its names.
pub fn Tree.count_path(edit self, names: Int) { @folders.add_traffic(Traffic { reads: names }) }

pub fn Tree.count_reads(edit self, reads: Int) { @folders.add_traffic(Traffic { reads }) }

// Looks for a name in a folder. The caller counts this, with `count_path`.
pub inline fn Tree.find(self, id: FolderId, name: Name) -> Named? {
  claim @model().is_live(u32(id))
  claim if result is some(found) { @model().has(found) }

  held = try @uncounted(id).entries.find(name)
  Named { place: Place { folder: id, slot: held.slot }, entry: held.entry, peak: held.peak }
}

pub fn Tree.last_name(edit self, id: FolderId) -> Named? {
  claim @model() == (old self).model() and (result is none) == (@model().count(id) == 0)
  claim if result is some(name) {
    @model().has(name) and name.place.folder == id and name.place.slot == @model().count(id) - 1
  }

  @read(id, folder => u32.of(folder.entries.count() - 1).map(slot => {
    place = Place { folder: id, slot }
    Named { place, entry: folder.entries.entry(slot), peak: folder.entries.peak_of(slot) }
  }))
}

// Reads a name again, now that the one at `gone` has been removed. It may have shifted into that
// slot, or inherited a charge.
pub fn Tree.find_after_removal(edit self, was: Place, gone: Place) -> Named {
  claim @model() == (old self).model()
  claim result.place == if was.slot == @model().count(was.folder) { gone } else { was }
  claim if result.place.folder == was.folder and @model().at(result.place) is not none {
    @model().has(result)
  }

  @read(was.folder, folder => {
    place = if was.slot == folder.entries.count() { gone } else { was }
    Named {
      place,
      entry: folder.entries.entry(place.slot),
      peak: folder.entries.peak_of(place.slot),
    }
  })
}

// Spells a name that's just been found, so its folder's read is already counted.
pub fn Tree.name_at(self, place: Place) -> Text {
  claim if @model().at(place) is some(item) { result.bytes == item.name }

  @uncounted(place.folder).entries.name(place.slot)
}

pub inline fn Tree.prefetch(edit self, id: FolderId) { @prefetcher.around(@folders, @recent, id) }

pub fn Tree.prefetch_record(self, id: FolderId) { @folders.prefetch(u32(id)) }

// A folder's slots, in order of name. The caller counts this.
pub fn Tree.sorted_slots(edit self, id: FolderId) -> List<u32> {
  claim @model() == (old self).model()

  @uncounted(id).entries.sorted_slots()
}

pub fn Tree.remember(edit self, path: Route, reached: Reached) {
  claim @model() == (old self).model()

  trace = @recent.remember(path, reached, @folders.count())
  @uncounted(reached.folder).trace = trace
}

// The place that the next entry of a folder will get.
pub inline fn Tree.next_place(edit self, id: FolderId) -> Place {
  claim @model() == (old self).model() and result.folder == id and @model().is_next(result)

  Place { folder: id, slot: @read(id, folder => u32(folder.entries.count())) }
}

// These three add a name that the folder doesn't have yet.
pub fn Tree.add_folder(edit self, parent: FolderId, name: Name) -> FolderId {
  spec before = (old self).model()

  proved require before.is_valid()
  claim @model().is_valid() and @model().count(result) == 0
  claim @model()
    .adds(before, parent, Item { name: name.bytes, entry: :folder(result), peak: no_file })

  place = @next_place(parent)
  id = FolderId(@folders.add(Folder { place }))
  if edit @marks is some(marks) { marks.note_made(id, parent) }
  @add_entry(parent, name, :folder(id), no_file)
  @heights = proof_only(Heights { of: before.heights_with_leaf(u32(id)) })
  proof model.adding_a_folder(before, @model(), place, id, name.bytes)
  id
}

pub inline fn Tree.add_file(edit self, id: FolderId, name: Name, entry: Entry, size: Int) {
  spec before = (old self).model()
  spec item = Item { name: name.bytes, entry, peak: size }

  proved require before.is_valid() and is_charged(entry) and size >= 0
  claim @model().is_valid() and @model().adds(before, id, item)

  @add_pending(id, Usage { bytes: size, files: 1 })
  spec queued = @model()
  @add_entry(id, name, entry, size)
  proof model.appending(before, queued, @model(), u32(id), item)
}

pub fn Tree.add_link(edit self, id: FolderId, name: Name, link: LinkId) {
  spec before = (old self).model()
  spec item = Item { name: name.bytes, entry: :link(link), peak: no_file }

  proved require before.is_valid()
  claim @model().is_valid() and @model().adds(before, id, item)

  @add_entry(id, name, :link(link), no_file)
  proof model.appending(before, before, @model(), u32(id), item)
}

inline fn Tree.add_entry(edit self, id: FolderId, name: Name, entry: Entry, peak: Peak) {
  spec before = (old self).model()
  spec node = before.node(u32(id))

  claim node.is_live and node.peak >= no_file
  claim @model() == before.with_items(
    u32(id),
    node.items + [Item { name: name.bytes, entry, peak }],
    max(node.peak, peak),
  )

  @write(id).entries.push(name, entry, peak)
}

// These three reach a file's record, which is kept in its entry, so `Files` counts that.
pub fn Tree.peak_at(self, place: Place) -> Peak {
  claim if @model().at(place) is some(item) { result == item.peak }

  @uncounted(place.folder).entries.peak_of(place.slot)
}

pub inline fn Tree.resize_file(edit self, place: Place, old_size: Int, size: Int) {
  spec before = (old self).model()
  spec item = before.item(u32(place.folder), place.slot)

  proved require before.is_valid()
    and is_charged(item.entry)
    and item.peak == old_size
    and size >= 0
  claim @model().is_valid() and @model().alters(before, place, item.entry, size)

  @add_pending(place.folder, Usage { bytes: size - old_size })
  spec queued = @model()
  @set_peak(place, size)
  proof model.replacing(before, queued, @model(), place, Item { ..item, peak: size })
}

pub fn Tree.share_file(edit self, place: Place, id: FileId) {
  spec before = (old self).model()
  spec item = before.item(u32(place.folder), place.slot)

  proved require before.is_valid() and item.entry is :file
  claim @model().is_valid() and @model().alters(before, place, :shared(id), item.peak)

  @uncounted(place.folder).entries.set_entry(place.slot, :shared(id))
  proof model.replacing(before, before, @model(), place, Item { ..item, entry: :shared(id) })
}

// Turns a link into the name that its file is charged to.
pub fn Tree.charge_link(edit self, place: Place, id: FileId, size: Int) {
  spec before = (old self).model()
  spec item = before.item(u32(place.folder), place.slot)

  proved require before.is_valid() and before.entry_at(place) is some(:link(_)) and size >= 0
  claim @model().is_valid() and @model().alters(before, place, :shared(id), size)

  @add_pending(place.folder, Usage { bytes: size, files: 1 })
  spec queued = @model()
  @write(place.folder).entries.set_entry(place.slot, :shared(id))
  spec (folder, named) = (u32(place.folder), Item { ..item, entry: :shared(id) })
  prove @model().nodes
    == queued.with_item(folder, place.slot, named, queued.node(folder).peak).nodes
  prove @model().tickets == queued.tickets
  @set_peak(place, size)
  prove @model().node(folder).items
    == queued.node(folder).items.with_item_at(place.slot, Item { ..named, peak: size })
  proof model.replacing(before, queued, @model(), place, Item {
    ..item,
    entry: :shared(id),
    peak: size,
  })
}

inline fn Tree.set_peak(edit self, place: Place, peak: Peak) {
  spec before = (old self).model()
  spec id = u32(place.folder)

  claim before.at(place) is some(item)
    and @model() == before.with_item(id, place.slot, Item { ..item, peak }, @model().node(id).peak)

  @uncounted(place.folder).entries.set_peak(place.slot, peak)
}

// Removes the name of a file or of an empty folder, with its charge. If the folder's last entry
// shifts into its slot, this returns that entry.
pub fn Tree.remove_name(edit self, name: Named) -> Entry? {
  spec before = (old self).model()

  proved require before.can_remove(name)
  claim @model().is_valid() and @model().removes(before, name.place)
  claim result == @model().entry_at(name.place)

  match name.entry {
    :folder(id) => @remove_folder(id, proof_only(name.place))
    :file | :shared(_) => @add_pending(name.place.folder, Usage { bytes: -name.peak, files: -1 })
    :link(_) => {}
  }

  proof if name.entry is not :folder(_) { model.blanking(before, @model(), name) }
  @remove_entry(name.place)
}

// Gives an entry a new name, at a folder's `next_place`, and returns what `remove_name` would. The
// old name goes last, so a rename within one folder shifts the new name into the old slot.
pub fn Tree.move_name(edit self, name: Named, to: Place, new_name: Name) -> Entry? {
  spec before = (old self).model()
  spec item = Item { name: new_name.bytes, entry: name.entry, peak: name.peak }

  proved require before.is_valid() and before.has(name) and before.is_next(to)
  proved require if name.entry is :folder(id) { not before.is_within(u32(to.folder), u32(id)) }
  claim @model().is_valid() and @model().moves(before, name.place, to, item)
  claim result == @model().entry_at(name.place)

  proof model.entry_is_sound(before, u32(name.place.folder), name.place.slot)
  match name.entry {
    :folder(id) => {
      @move_folder(id, to)
      spec moved = @model()
      @add_entry(to.folder, new_name, name.entry, name.peak)
      proof model.moving_a_folder(before, moved, @model(), name, to, item)
      spec added = @model()
      prove added.adds(before, to.folder, item)
      shifted = @remove_entry(name.place)
      proof model.adding_then_removing(before, added, @model(), name.place, to, item)
      return shifted
    }
    :file | :shared(_) => @add_file(to.folder, new_name, name.entry, name.peak)
    :link(id) => @add_link(to.folder, new_name, id)
  }

  spec added = @model()
  shifted = @remove_name(name)
  proof model.adding_then_removing(before, added, @model(), name.place, to, item)
  shifted
}

fn Tree.remove_entry(edit self, place: Place) -> Entry? {
  spec before = (old self).model()

  proved require before.can_vacate(place)
  claim @model().is_valid()
    and @model().removes(before, place)
    and result == @model().entry_at(place)

  edit folder = @write(place.folder)
  folder.entries.swap_remove(place.slot)
  shifted = if place.slot < folder.entries.count() {
    folder.entries.entry(place.slot)
  } else {
    none
  }

  if shifted is some(:folder(id)) { @write(id).place = place }
  proof model.vacating(before, @model(), place)
  shifted
}

// Deletes the record of an empty folder, whose name is about to be removed.
fn Tree.remove_folder(edit self, id: FolderId, place: ProofOnly<Place>) {
  spec before = (old self).model()

  proved require before.is_valid()
    and before.entry_at(place) == :folder(id)
    and before.count(id) == 0
  claim @model().can_vacate(place) and @model().has_same_items(before)

  // Its last files' removal may still be pending, and has to reach its parent.
  update = @uncounted(id).update
  proof model.emptied(before, u32(id))
  if update != backlog.end { _ = @carry(update) }
  spec carried = @model()
  @save_for_marks(id)
  if edit @marks is some(marks) { marks.forget(id) }
  _ = @leave_parent(id)
  spec left = @model()
  proof model.dropping_a_folder(carried, left, place, id)
  if update != backlog.end { @backlog.close(update) }
  _ = @folders.remove(u32(id))

  // A part at a time, since the whole takes a long search.
  prove @model().nodes == left.dropped(u32(id)).nodes
  prove @model().tickets == left.dropped(u32(id)).tickets
  prove @model().slips == left.dropped(u32(id)).slips
  prove @model() == left.dropped(u32(id))
}

// Gives a folder a new parent. What's waiting inside it stays as it is, and goes along.
fn Tree.move_folder(edit self, id: FolderId, place: Place) {
  spec before = (old self).model()

  proved require before.is_valid() and id != root and before.is_live(u32(id))
  proved require not before.is_within(u32(place.folder), u32(id))
  claim @model().is_after_move(before, u32(id), place)

  @save_for_marks(id)
  if edit @marks is some(marks) { marks.note_moved(id, place.folder) }
  given = @leave_parent(id)
  spec left = @model()
  @add_pending(place.folder, given)
  spec queued = @model()
  @uncounted(id).place = place
  @heights = proof_only(Heights { of: queued.heights_above(u32(id)) })
  proof model.rehanging(queued, @model(), u32(id), place)
  spec hung = @model()

  // Without this, the step about `opened` takes a long search.
  prove every other in 0..hung.nodes.size {
    hung.is_loose(other) == (other == u32(id) and hung.is_waiting(u32(id)))
  }

  if not @is_in_backlog(id) { @open_update(id) }
  spec opened = @model()
  prove opened.only_starts_waiting(hung) and opened.has_same_pending(hung)
  prove every other in 0..opened.nodes.size { opened.is_loose(other) == (other == u32(id)) }
  @attach_trail(id)
  proof model.finishing_a_move(before, left, queued, hung, opened, @model(), u32(id), place)
}

// Whether `inner` is `outer`, or is somewhere inside it.
pub fn Tree.is_within(edit self, inner: FolderId, outer: FolderId) -> Bool {
  spec before = (old self).model()

  claim @model() == before
  claim if before.has_parents() { result == before.is_within(u32(inner), u32(outer)) }

  var id = inner
  while id != outer {
    invariant if before.has_parents() {
      before.is_within(u32(id), u32(outer)) == before.is_within(u32(inner), u32(outer))
    }

    parent = @read(id, folder => folder.place.folder)
    if id == root { return false }
    id = parent
  }

  true
}

// Takes back all that a folder has given its parent, and returns it.
fn Tree.leave_parent(edit self, id: FolderId) -> Usage {
  spec before = (old self).model()

  proved require before.is_valid() and id != root
  claim @model().is_after_leaving(before, u32(id))
  claim result.bytes == before.node(u32(id)).bytes and result.files == before.node(u32(id)).files

  (place, given, update) = @read(id, folder => {
    (folder.place, Usage { bytes: folder.bytes, files: folder.files }, folder.update)
  })

  @recent.forget_all()
  if update != backlog.end { @backlog.detach(update) }
  proof model.detaching(before, @model(), u32(id))
  @add_pending(place.folder, Usage {}.minus(given))
  given
}

// Adds to the difference that's pending at a folder, whose record is the only one written. This has
// to come before any change to the peaks in it, since its update notes the peak that it had.
inline fn Tree.add_pending(edit self, id: FolderId, difference: Usage) {
  spec before = (old self).model()

  proved require before.can_add_pending()
  claim @model().is_after_pending(before, u32(id), difference.bytes, difference.files)

  var update = @write(id).update
  if update == backlog.end and id != root { update = @start_waiting(id) }
  spec waiting = @model()
  @backlog.add(update, difference)
  proof model.adding_pending(before, waiting, @model(), u32(id), difference.bytes, difference.files)
}

fn Tree.start_waiting(edit self, id: FolderId) -> UpdateId {
  spec before = (old self).model()

  proved require before.can_add_pending() and not before.is_in_backlog(u32(id))
  claim @model().is_after_pending(before, u32(id), 0, 0) and u32(result) == @model().ticket(u32(id))

  @open_update(id)
  @attach_trail(id)
  @uncounted(id).update
}

fn Tree.is_in_backlog(self, id: FolderId) -> Bool {
  claim result == @model().is_in_backlog(u32(id)) and @model().is_live(u32(id))

  @uncounted(id).update != backlog.end or id == root
}

fn Tree.open_update(edit self, id: FolderId) {
  spec before = (old self).model()

  proved require before.can_add_pending() and not before.is_in_backlog(u32(id))
  claim @model().only_starts_waiting(before)
    and @model().has_same_pending(before)
    and before.is_live(u32(id))
  claim @model().is_loose(u32(id))
  claim every other in 0..before.nodes.size {
    other == u32(id)
      or (@model().ticket(other) == before.ticket(other)
        and @model().is_loose(other) == before.is_loose(other))
  }

  edit folder = @folders.uncounted(u32(id))
  folder.update = @backlog.open(id, folder.entries.peak)
}

// Joins a folder in the backlog to the nearest one above it that's already there.
fn Tree.attach_trail(edit self, changed: FolderId) {
  spec before = (old self).model()

  proved require before.can_add_pending() and before.is_loose(u32(changed))
  claim @model().only_starts_waiting(before) and @model().has_same_pending(before)
  claim every other in 0..before.nodes.size {
    @model().is_loose(other) == (before.is_loose(other) and other != u32(changed))
  }

  claim @model().only_waits_above(before, u32(changed))

  var id = changed, is_loose = true
  while is_loose {
    invariant @model().only_starts_waiting(before) and @model().has_same_pending(before)
    invariant @model().only_waits_above(before, u32(changed))
      and before.is_within(u32(changed), u32(id))
    invariant not is_loose
      or (before.is_live(u32(id)) and (id == changed or not before.is_loose(u32(id))))
    invariant every other in 0..before.nodes.size {
      @model().is_loose(other)
        == ((before.is_loose(other) and other != u32(changed)) or (is_loose and other == u32(id)))
    }

    spec start = @model()
    (parent, update) = @read(id, folder => (folder.place.folder, folder.update))
    prove @model() == start
    is_loose = not @is_in_backlog(parent)
    if is_loose { @open_update(parent) }
    spec opened = @model()
    @backlog.attach(update, @uncounted(parent).update)
    proof model.attaching(opened, @model(), u32(id))
    proof model.going_up(before, u32(changed), u32(id))
    id = parent
  }
}

// Carries all that's pending below a folder up to it, so that its record is exact. Children go
// before their parents, so each record is written once, however much has changed under it.
pub fn Tree.settle(edit self, top: FolderId) {
  spec before = (old self).model()

  proved require before.is_valid()
  claim @model().is_valid() and @model().is_settled(u32(top)) and @model().has_same_names(before)
  claim @model().only_carries_below(before, u32(top))

  if not @is_in_backlog(top) { return }

  top_update = @uncounted(top).update
  count = @backlog.list_under(top_update, edit @order)
  spec listed = @order[..count]
  proof model.starting_to_settle(before, @model(), u32(top), top_update, listed)
  for at in reverse 0..count {
    invariant @model().is_settling(before, u32(top), listed[..at])
      and @model().ticket(u32(top)) == u32(top_update)

    spec start = @model()
    spec id = start.folder_of(listed[at])
    proof model.next_to_settle(start, before, u32(top), listed[..at + 1])
    @folders.prefetch(u32(@backlog.folder_of(@order[max(at - 8, 0)])))
    carried = @carry(@order[at])
    @backlog.close(@order[at])
    @uncounted(carried.folder).update = backlog.end
    (place, peak) = @read(carried.folder, child => (child.place, child.entries.peak))
    prove @model().nodes == start.carried(id).nodes
    prove @model().tickets == start.tickets.with_item_at(id, 0)
    prove @model().slips == start.carried(id).closed(id).slips
    prove @model() == start.carried(id).closed(id)
    if peak != carried.known_peak { @set_peak(place, peak) }
    proof model.settling_one(start, before, @model(), u32(top), listed[..at + 1])
  }

  proof model.finishing_settling(@model(), before, u32(top))
  _ = @carry(top_update)
}

// Adds a pending difference to its folder's total, and leaves it pending at the parent.
fn Tree.carry(edit self, update: UpdateId) -> Update {
  spec before = (old self).model()
  spec id = before.folder_of(update)

  proved require before.can_carry(id) and before.ticket(id) == u32(update)
  claim @model() == before.carried(id)
  claim u32(result.folder) == id and result.known_peak == before.slip(id).known_peak

  carried = @backlog.carry(update)
  if carried.difference.bytes != 0 { @save_for_marks(carried.folder) }
  edit folder = @uncounted(carried.folder)
  folder.bytes = Int(folder.bytes + carried.difference.bytes)
  folder.files += carried.difference.files

  // A change to the folder's own files was counted as a write when it was made.
  @folders.add_traffic(Traffic { writes: Int(carried.first_child != backlog.end) })
  carried
}

// For a question about a mark that's been found.
pub fn Tree.known_marks(self) -> read Marks {
  @marks else panic("a mark was found, and there are none")
}

// Lets the marks keep a folder's record, which is about to change.
inline fn Tree.save_for_marks(edit self, id: FolderId) {
  if edit @marks is some(marks) and marks.needs(id) { marks.save(id, standing_of(@folders, id)) }
}

// The caller counts this, if it's for a question.
pub fn Tree.standing(self, id: FolderId) -> Standing { standing_of(@folders, id) }

fn standing_of(folders: Table<Folder>, id: FolderId) -> Standing {
  Folder { place, bytes, .. } = folders.uncounted(u32(id))
  if id == root { return Standing { parent: none, name: "", bytes } }
  name = folders.uncounted(u32(place.folder)).entries.name(place.slot)
  Standing { parent: place.folder, name, bytes }
}
