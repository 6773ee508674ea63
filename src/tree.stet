// The folders' records, and the lazy carrying of their totals.
//
// A change is applied to the folder that it happens in, and that folder then waits in its parent's
// list to be carried. These hold between calls:
// - A folder's total is that of its own files, plus each child's total less what's pending there.
// - A child that isn't waiting has nothing pending, and its parent's ranking has its peak.
// - The parent of a waiting folder is waiting too, unless it's the root.
// So the waiting lists lead from any folder to all that's pending below it, and to nothing else.

import ./ranking { Peak, Ranking, no_file }
import ./records { Table, Traffic }
import ./tally { Tally, Usage }

pub type FolderId = distinct u32
pub type FileId = distinct u32
pub type LinkId = distinct u32

pub const root = FolderId(0)

// What a name in a folder stands for. A link is a name of a file that's charged to another name.
pub type Entry = folder(FolderId) | file(FileId) | link(LinkId)

// Where a name is kept.
pub data Place { folder: FolderId, slot: u32 }

pub data Folder {
  place: Place?,                      // Only the root has none.
  entries: Map<Text, Entry> = Map(),  // An entry's position here is its slot in the ranking.
  ranking: Ranking = Ranking.new(),
  tally: Tally = Tally.new(),
  waiting: List<FolderId> = [],
  waits_at: u32? = none,  // Its position in its parent's waiting list.
}

// Returns a name's slot, and what it stands for.
pub fn Folder.find(self, name: Str) -> (u32, Entry)? {
  slot = try @entries.position(name)
  (u32(slot), @entries.value_at(slot))
}

pub fn Folder.last_entry(self) -> (u32, Entry)? {
  if @entries.is_empty() { return none }
  (u32(@entries.size - 1), @entries.value_at(@entries.size - 1))
}

pub type Tree { folders: Table<Folder>, pub readonly waiting_count: Int }

pub fn Tree.new() -> Tree {
  var folders = Table<Folder>.new()
  _ = folders.add(Folder { place: none })
  Tree { folders, waiting_count: 0 }
}

pub fn Tree.traffic(self) -> Traffic { @folders.traffic }

// Reads a folder's record. Its totals are exact only if nothing in it is waiting.
pub fn Tree.read<R: Owned>(edit self, id: FolderId, pick: fn(Folder) -> R) -> R {
  @folders.read(u32(id), pick)
}

fn Tree.write(edit self, id: FolderId) -> edit Folder { @folders.write(u32(id)) }

// The place that the next entry of a folder will get.
pub fn Tree.next_place(edit self, id: FolderId) -> Place {
  Place { folder: id, slot: @read(id, folder => u32(folder.entries.size)) }
}

// Adds a name that the folder doesn't have yet, with nothing charged to it.
pub fn Tree.add_entry(edit self, id: FolderId, name: Str, entry: Entry) {
  edit folder = @write(id)
  if folder.entries.put(name, entry) is not none { panic("a name was added twice") }
  folder.ranking.push(no_file)
}

pub fn Tree.add_folder(edit self, parent: FolderId, name: Str) -> FolderId {
  place = @next_place(parent)
  id = FolderId(@folders.add(Folder { place }))
  @add_entry(parent, name, :folder(id))
  id
}

pub fn Tree.set_entry(edit self, place: Place, entry: Entry) {
  @write(place.folder).entries.value_at(place.slot) = entry
}

// Removes a name that has nothing charged to it. If the folder's last entry shifts into its slot,
// this returns that entry.
pub fn Tree.remove_entry(edit self, place: Place) -> Entry? {
  edit folder = @write(place.folder)
  folder.entries.swap_remove(folder.entries.key_at(place.slot))
  folder.ranking.swap_remove(place.slot)
  if place.slot < folder.entries.size { folder.entries.value_at(place.slot) } else { none }
}

// Deletes the record of an empty folder, whose name is about to be removed.
pub fn Tree.remove_folder(edit self, id: FolderId) {
  @leave_parent(id)
  _ = @folders.remove(u32(id))
}

// Gives a folder a new parent. What's waiting inside it stays as it is, and goes along.
pub fn Tree.move_folder(edit self, id: FolderId, place: Place) {
  @leave_parent(id)
  @relocate(id, place)
  @start_waiting(id)
}

// Whether `inner` is `outer`, or is somewhere inside it.
pub fn Tree.is_within(edit self, inner: FolderId, outer: FolderId) -> Bool {
  var id = inner
  while id != outer {
    id = @read(id, folder => folder.place?.folder) else return false
  }

  true
}

// Records that a folder's name is in another place.
pub fn Tree.relocate(edit self, id: FolderId, place: Place) { @write(id).place = place }

// Takes back all that a folder has given its parent, and stops waiting there.
fn Tree.leave_parent(edit self, id: FolderId) {
  edit folder = @write(id)
  place = folder.place else panic("the root has no parent to leave")
  difference = folder.tally.withdraw()
  if folder.waits_at.take() is some(position) { @stop_waiting(place.folder, position) }
  @charge(place, difference, no_file)
}

// Changes what's charged to an entry, and leaves the difference pending in its folder.
pub fn Tree.charge(edit self, place: Place, difference: Usage, peak: Peak) {
  @write(place.folder).apply(place.slot, difference, peak)
  @start_waiting(place.folder)
}

fn Folder.apply(edit self, slot: u32, difference: Usage, peak: Peak) {
  @tally.add(difference)
  @ranking.set(slot, peak)
}

// Leaves a trail up to the first folder that's already waiting, which in a busy branch is this one.
fn Tree.start_waiting(edit self, changed: FolderId) {
  var id = changed
  while @read(id, folder => folder.parent_to_tell()) is some(parent) {
    edit waiting = @write(parent).waiting
    position = u32(waiting.size)
    waiting.push(id)
    @write(id).waits_at = position
    @waiting_count += 1
    id = parent
  }
}

fn Folder.parent_to_tell(self) -> FolderId? {
  if @waits_at is none { @place?.folder } else { none }
}

fn Tree.stop_waiting(edit self, parent: FolderId, position: u32) {
  @waiting_count -= 1
  edit waiting = @write(parent).waiting
  waiting.swap_remove(position)
  if waiting.get(position) is some(shifted) { @write(shifted).waits_at = position }
}

// Carries all that's pending below a folder up to it, so that its record is exact. Children go
// before their parents, so each folder passes up one combined difference.
pub fn Tree.settle(edit self, top: FolderId) {
  if @read(top, folder => folder.waiting.is_empty()) { return }

  var id = top
  loop {
    edit folder = @write(id)
    if folder.waiting.pop() is some(child) {
      id = child
      continue
    }

    if id == top { return }

    place = folder.place else panic("the root never waits")
    difference = folder.tally.take_pending()
    peak = folder.ranking.peak()
    folder.waits_at = none
    @waiting_count -= 1
    @write(place.folder).apply(place.slot, difference, peak)
    id = place.folder
  }
}
