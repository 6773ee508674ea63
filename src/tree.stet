// The folders' records, and the lazy carrying of their totals.
//
// A change is applied to the folder that it happens in, and that folder then waits in the backlog
// to be carried. These hold between calls:
// - A folder's exact total is its stored one, plus the differences pending at it and below it.
// - A child that isn't waiting has nothing pending, and its entry in its parent has its peak.
// - The parent of a waiting folder is waiting too, unless it's the root.
// So the backlog leads from any folder to all that's pending below it, and to nothing else.

import ./backlog { Backlog, Update, UpdateId }
import ./directory { Directory }
import ./prefetch { Prefetcher }
import ./ranking { Peak, no_file }
import ./recent { Reached, Recent, Trace }
import ./records { Table, Traffic }
import ./spelling { Name, Route }
import ./usage { Usage }

pub type FolderId = distinct u32
pub type FileId = distinct u32
pub type LinkId = distinct u32

pub const root = FolderId(0)

// What a name in a folder stands for. A link is a name of a file that's charged to another name.
// A shared file is one that has, or once had, a link.
pub type Entry = file | folder(FolderId) | shared(FileId) | link(LinkId)

// Where a name is kept.
pub data Place { folder: FolderId, slot: u32 }

// A name that exists. Its peak is its file's size, if that's charged to it.
pub data Named { place: Place, entry: Entry, peak: Peak }

// The root has no name, and is its own parent.
pub const root_place = Place { folder: root, slot: 0 }

// It's 64 bytes, which is one cache line.
pub data Folder {
  place: Place,
  entries: Directory = Directory.new(),
  bytes: Int = 0,
  files: Int = 0,

  // These two lead to what's in memory, and wouldn't be in a real record.
  update: UpdateId = backlog.end,
  trace: Trace = recent.no_trace,
}

// `order` is scratch space for `settle`.
pub type Tree {
  folders: Table<Folder>,
  backlog: Backlog,
  pub readonly recent: Recent,
  prefetcher: Prefetcher = Prefetcher.new(),
  order: List<UpdateId> = [],
}

pub fn Tree.new() -> Tree {
  var folders = Table<Folder>.new()
  _ = folders.add(Folder { place: root_place })
  Tree { folders, backlog: Backlog.new(), recent: Recent.new() }
}

pub fn Tree.traffic(self) -> Traffic { @folders.traffic }

pub fn Tree.record_count(self) -> Int { @folders.count() }

pub fn Tree.waiting_count(self) -> Int { @backlog.waiting }

// Reads a folder's record. Its totals are exact only if nothing in it is waiting.
pub fn Tree.read<R: Owned>(edit self, id: FolderId, pick: fn(Folder) -> R) -> R {
  @folders.read(u32(id), pick)
}

fn Tree.write(edit self, id: FolderId) -> edit Folder { @folders.write(u32(id)) }

fn Tree.uncounted(self, id: FolderId) -> edit Folder { @folders.uncounted(u32(id)) }

// Counts the folders that following or spelling out a path would read, one for each of its names.
pub fn Tree.count_path(edit self, names: Int) { @folders.add_traffic(Traffic { reads: names }) }

// Looks for a name in a folder. The caller counts this, with `count_path`.
pub inline fn Tree.find(self, id: FolderId, name: Name) -> Named? {
  held = try @uncounted(id).entries.find(name)
  Named { place: Place { folder: id, slot: held.slot }, entry: held.entry, peak: held.peak }
}

pub fn Tree.last_name(edit self, id: FolderId) -> Named? {
  @read(id, folder => u32.of(folder.entries.count() - 1).map(slot => {
    place = Place { folder: id, slot }
    Named { place, entry: folder.entries.entry(slot), peak: folder.entries.peak_of(slot) }
  }))
}

pub inline fn Tree.prefetch(edit self, id: FolderId) { @prefetcher.around(@folders, @recent, id) }

// Describes each name in a folder, in order of name, given its entry and its peak. A subfolder's
// record is read and passed too.
pub fn Tree.describe<R: Owned>(
  edit self,
  id: FolderId,
  describe: fn(Str, Entry, Peak, read Folder?) -> R,
) -> List<R> {
  slots = @uncounted(id).entries.sorted_slots()
  entries = @uncounted(id).entries
  targets = List.filled_by(slots.size, slot => entries.entry(u32(slot)))
  described = List.filled_by(slots.size, at => {
    if slots.get(at + 16) is some(soon) and targets[soon] is :folder(child) {
      @folders.prefetch(u32(child))
    }

    slot = slots[at]
    record: read Folder? = if targets[slot] is :folder(child) { @uncounted(child) } else { none }
    describe(entries.name(slot), targets[slot], entries.peak_of(slot), record)
  })

  @folders.add_traffic(Traffic { reads: 1 + targets.count(entry => entry is :folder(_)) })
  described
}

pub fn Tree.remember(edit self, path: Route, reached: Reached) {
  trace = @recent.remember(path, reached, @folders.count())
  @uncounted(reached.folder).trace = trace
}

// The place that the next entry of a folder will get.
pub inline fn Tree.next_place(edit self, id: FolderId) -> Place {
  Place { folder: id, slot: @read(id, folder => u32(folder.entries.count())) }
}

// These three add a name that the folder doesn't have yet.
pub fn Tree.add_folder(edit self, parent: FolderId, name: Name) -> FolderId {
  place = @next_place(parent)
  id = FolderId(@folders.add(Folder { place }))
  @add_entry(parent, name, :folder(id), no_file)
  id
}

pub inline fn Tree.add_file(edit self, id: FolderId, name: Name, entry: Entry, size: Int) {
  @charge(id, Usage { bytes: size, files: 1 })
  @add_entry(id, name, entry, size)
}

pub fn Tree.add_link(edit self, id: FolderId, name: Name, link: LinkId) {
  @add_entry(id, name, :link(link), no_file)
}

inline fn Tree.add_entry(edit self, id: FolderId, name: Name, entry: Entry, peak: Peak) {
  @write(id).entries.push(name, entry, peak)
}

// These three reach a file's record, which is kept in its entry, so `Files` counts that.
pub fn Tree.peak_at(self, place: Place) -> Peak {
  @uncounted(place.folder).entries.peak_of(place.slot)
}

pub inline fn Tree.resize_file(edit self, place: Place, before: Int, size: Int) {
  @charge(place.folder, Usage { bytes: size - before })
  @set_peak(place, size)
}

pub fn Tree.mark_shared(edit self, place: Place, id: FileId) {
  @uncounted(place.folder).entries.set_entry(place.slot, :shared(id))
}

// Turns a link into the name that its file is charged to.
pub fn Tree.charge_link(edit self, place: Place, id: FileId, size: Int) {
  @charge(place.folder, Usage { bytes: size, files: 1 })
  @write(place.folder).entries.set_entry(place.slot, :shared(id))
  @set_peak(place, size)
}

inline fn Tree.set_peak(edit self, place: Place, peak: Peak) {
  @uncounted(place.folder).entries.set_peak(place.slot, peak)
}

// Removes the name of a file or of an empty folder, with its charge. If the folder's last entry
// shifts into its slot, this returns that entry.
pub fn Tree.remove_name(edit self, name: Named) -> Entry? {
  match name.entry {
    :folder(id) => @remove_folder(id)
    :file | :shared(_) => @charge(name.place.folder, Usage { bytes: -name.peak, files: -1 })
    :link(_) => {}
  }

  @remove_entry(name.place)
}

// Gives an entry a new name, at a folder's `next_place`, and returns what `remove_name` would. The
// old name goes last, so a rename within one folder shifts the new name into the old slot.
pub fn Tree.move_name(edit self, name: Named, to: Place, new_name: Name) -> Entry? {
  match name.entry {
    :folder(id) => {
      @move_folder(id, to)
      @add_entry(to.folder, new_name, name.entry, name.peak)
      return @remove_entry(name.place)
    }
    :file | :shared(_) => @add_file(to.folder, new_name, name.entry, name.peak)
    :link(id) => @add_link(to.folder, new_name, id)
  }

  @remove_name(name)
}

fn Tree.remove_entry(edit self, place: Place) -> Entry? {
  edit folder = @write(place.folder)
  folder.entries.swap_remove(place.slot)
  if place.slot == folder.entries.count() { return none }

  shifted = folder.entries.entry(place.slot)
  if shifted is :folder(id) { @write(id).place = place }
  shifted
}

// Deletes the record of an empty folder, whose name is about to be removed.
fn Tree.remove_folder(edit self, id: FolderId) {
  // Its last files' removal may still be pending, and has to reach its parent.
  update = @uncounted(id).update
  if update != backlog.end { _ = @carry(update) }
  _ = @leave_parent(id)
  if update != backlog.end { @backlog.close(update) }
  _ = @folders.remove(u32(id))
}

// Gives a folder a new parent. What's waiting inside it stays as it is, and goes along.
fn Tree.move_folder(edit self, id: FolderId, place: Place) {
  given = @leave_parent(id)
  @charge(place.folder, given)
  @uncounted(id).place = place
  if not @is_in_backlog(id) { @open_update(id) }
  @mark_trail(id)
}

// Whether `inner` is `outer`, or is somewhere inside it.
pub fn Tree.is_within(edit self, inner: FolderId, outer: FolderId) -> Bool {
  var id = inner
  while id != outer {
    parent = @read(id, folder => folder.place.folder)
    if id == root { return false }
    id = parent
  }

  true
}

// Takes back all that a folder has given its parent, and returns it.
fn Tree.leave_parent(edit self, id: FolderId) -> Usage {
  (place, given, update) = @read(id, folder => {
    (folder.place, Usage { bytes: folder.bytes, files: folder.files }, folder.update)
  })

  @recent.forget_all()
  if update != backlog.end { @backlog.detach(update) }
  @charge(place.folder, Usage {}.minus(given))
  given
}

// Changes what's charged to a folder, whose record is the only one written. This has to come before
// any change to the peaks in it, since its update notes the peak that it started with.
inline fn Tree.charge(edit self, id: FolderId, difference: Usage) {
  var update = @write(id).update
  if update == backlog.end and id != root { update = @start_waiting(id) }
  @backlog.add(update, difference)
}

fn Tree.start_waiting(edit self, id: FolderId) -> UpdateId {
  @open_update(id)
  @mark_trail(id)
  @uncounted(id).update
}

fn Tree.is_in_backlog(self, id: FolderId) -> Bool {
  @uncounted(id).update != backlog.end or id == root
}

fn Tree.open_update(edit self, id: FolderId) {
  edit folder = @folders.uncounted(u32(id))
  folder.update = @backlog.open(id, folder.entries.peak)
}

// Joins a folder in the backlog to the nearest one above it that's already there.
fn Tree.mark_trail(edit self, changed: FolderId) {
  var id = changed, is_loose = true
  while is_loose {
    (parent, update) = @read(id, folder => (folder.place.folder, folder.update))
    is_loose = not @is_in_backlog(parent)
    if is_loose { @open_update(parent) }
    @backlog.attach(update, @uncounted(parent).update)
    id = parent
  }
}

// Carries all that's pending below a folder up to it, so that its record is exact. Children go
// before their parents, so each record is written once, however much has changed under it.
pub fn Tree.settle(edit self, top: FolderId) {
  if not @is_in_backlog(top) { return }

  top_update = @uncounted(top).update
  count = @backlog.list_under(top_update, edit @order)
  for at in reverse 0..count {
    @folders.prefetch(u32(@backlog.folder_of(@order[max(at - 8, 0)])))
    carried = @carry(@order[at])
    @backlog.close(@order[at])
    @uncounted(carried.folder).update = backlog.end
    (place, peak) = @read(carried.folder, child => (child.place, child.entries.peak))
    if peak != carried.known_peak { @set_peak(place, peak) }
  }

  _ = @carry(top_update)
}

// Adds a pending difference to its folder's total, and leaves it pending at the parent.
fn Tree.carry(edit self, update: UpdateId) -> Update {
  carried = @backlog.carry(update)
  edit folder = @uncounted(carried.folder)
  folder.bytes = Int(folder.bytes + carried.difference.bytes)
  folder.files += carried.difference.files

  // A change to the folder's own files was counted as a write when it was made.
  @folders.add_traffic(Traffic { writes: Int(carried.first_child != backlog.end) })
  carried
}
