// The folders' records: what's in them, and how they're found and read. The parts change them:
// - tree/editing.stet adds, alters, moves and removes names.
// - tree/carrying.stet carries the differences that those changes leave, up into the totals.
// - tree/marking.stet keeps the caller's marks, and tells them what happens.

part tree/carrying, tree/editing, tree/marking

import ./backlog { Backlog, Update, UpdateId }
import ./directory { Directory }
import ./marks { Marks, Standing }
import ./model { Model, Node, is_charged }
import ./page { Item }
import ./prefetch { Prefetcher }
import ./ranking { Peak, no_file }
import ./recent { Reached, Recent, Trace }
import ./records { Table, Traffic }
import ./spelling { Name, Route }
import ./timeline { Time }
import ./usage { Usage }
import ./walk { has_true_peaks }

pub type FolderId = distinct u32
pub type FileId = distinct u32
pub type LinkId = distinct u32

pub const root = FolderId(0)

// What a name in a folder stands for. A link is a name of a file that's charged to another name.
// A shared file is one that has, or once had, a link.
pub type Entry = file | folder(FolderId) | shared(FileId) | link(LinkId)

// Where a name is kept.
pub data Place { folder: FolderId, slot: u32 }

// A name that exists. Its peak is its file's size, if that's charged to it.
pub data Named { place: Place, entry: Entry, peak: Peak }

// The root has no name, and is its own parent.
pub const root_place = Place { folder: root, slot: 0 }

// It's 64 bytes, which is one cache line.
pub data Folder {
  place: Place,
  entries: Directory = Directory.new(),
  bytes: Int = 0,
  files: Int = 0,

  // These two lead to what's in memory, and wouldn't be in a real record.
  update: UpdateId = backlog.end,
  trace: Trace = recent.no_trace,
}

// `order` is scratch space for `settle`. Only proofs use `heights`, as in `Model`.
pub type Tree {
  folders: Table<Folder>,
  backlog: Backlog,
  batch_size: Int,
  pub readonly recent: Recent,
  marks: Box<Marks>? = none,
  prefetcher: Prefetcher = Prefetcher.new(),
  order: List<UpdateId> = [],
  heights: ProofOnly<Heights> = proof_only(Heights { of: [0] }),
}

spec data Heights { of: List<Int> }

pub spec fn Tree.model(self) -> Model {
  Model {
    nodes: nodes_of(@folders.all()),
    tickets: tickets_of(@folders.all()),
    slips: @backlog.slips(),
    heights: @heights.of,
  }
}

pub spec fn Tree.records(self) -> [Folder?] { @folders.all() }

// What each folder's `Directory` sees to.
pub proof fn directories_are_sound(tree: Tree) {
  claim has_true_peaks(tree.model()) and every id: FolderId { tree.model().count(id) <= 1 << 32 }
}

spec fn nodes_of(records: [Folder?]) -> [Node] {
  opaque

  claim result.size == records.size
    and every id, record in records { result[id] == node_of(record) }

  records.map(record => node_of(record))
}

spec fn tickets_of(records: [Folder?]) -> [Int] {
  opaque

  claim result.size == records.size
    and every id, record in records { result[id] == ticket_of(record) }

  records.map(record => ticket_of(record))
}

spec fn ticket_of(record: Folder?) -> Int {
  if record is some(folder) { u32(folder.update) } else { 0 }
}

pub spec fn node_of(record: Folder?) -> Node {
  folder = record else return Node {}
  Node {
    is_live: true,
    parent: u32(folder.place.folder),
    slot: folder.place.slot,
    items: folder.entries.items,
    peak: folder.entries.peak,
    bytes: folder.bytes,
    files: folder.files,
  }
}

pub fn Tree.new(batch_size: Int) -> Tree {
  claim result.model().is_valid() and result.model().nodes == [Node { is_live: true }]

  var folders = Table<Folder>.new()
  _ = folders.add(Folder { place: root_place })
  Tree { folders, backlog: Backlog.new(), batch_size, recent: Recent.new() }
}

pub fn Tree.traffic(self) -> Traffic { @folders.traffic }

pub fn Tree.record_count(self) -> Int { @folders.count() }

pub fn Tree.waiting_count(self) -> Int { @backlog.waiting }

// Reads a folder's record. Its totals are exact only if nothing in it is waiting.
pub fn Tree.read<R: Owned>(edit self, id: FolderId, pick: fn(Folder) -> R) -> R {
  @folders.read(u32(id), pick)
}

// Lends a folder's record. The caller counts this.
pub fn Tree.peek(self, id: FolderId) -> read Folder { @uncounted(id) }

fn Tree.write(edit self, id: FolderId) -> edit Folder { @folders.write(u32(id)) }

fn Tree.uncounted(self, id: FolderId) -> edit Folder { @folders.uncounted(u32(id)) }

// Counts reads of folders' records that a caller has made, or saved, by a short cut.
pub fn Tree.count_reads(edit self, reads: Int) { @folders.count_reads(reads) }

// Looks for a name in a folder. The caller counts this.
pub inline fn Tree.find(self, id: FolderId, name: Name) -> Named? {
  claim @model().is_live(u32(id))
  claim if result is some(found) { @model().has(found) }

  held = try @uncounted(id).entries.find(name)
  Named { place: Place { folder: id, slot: held.slot }, entry: held.entry, peak: held.peak }
}

pub fn Tree.last_name(edit self, id: FolderId) -> Named? {
  claim @model() == (old self).model() and (result is none) == (@model().count(id) == 0)
  claim if result is some(name) {
    @model().has(name) and name.place.folder == id and name.place.slot == @model().count(id) - 1
  }

  @read(id, folder => u32.of(folder.entries.count() - 1).map(slot => {
    place = Place { folder: id, slot }
    Named { place, entry: folder.entries.entry(slot), peak: folder.entries.peak_of(slot) }
  }))
}

// Reads a name again, now that the one at `gone` has been removed. It may have shifted into that
// slot, or inherited a charge.
pub fn Tree.find_after_removal(edit self, was: Place, gone: Place) -> Named {
  claim @model() == (old self).model()
  claim result.place == if was.slot == @model().count(was.folder) { gone } else { was }
  claim if result.place.folder == was.folder and @model().at(result.place) is not none {
    @model().has(result)
  }

  @read(was.folder, folder => {
    place = if was.slot == folder.entries.count() { gone } else { was }
    Named {
      place,
      entry: folder.entries.entry(place.slot),
      peak: folder.entries.peak_of(place.slot),
    }
  })
}

// Spells a name that's just been found, so its folder's read is already counted.
pub fn Tree.name_at(self, place: Place) -> Text {
  claim if @model().at(place) is some(item) { result.bytes == item.name }

  @uncounted(place.folder).entries.name(place.slot)
}

pub inline fn Tree.prefetch(edit self, id: FolderId) { @prefetcher.around(@folders, @recent, id) }

pub fn Tree.prefetch_record(self, id: FolderId) { @folders.prefetch(u32(id)) }

// A folder's slots, in order of name. The caller counts this.
pub fn Tree.sorted_slots(edit self, id: FolderId) -> List<u32> {
  claim @model() == (old self).model()

  @uncounted(id).entries.sorted_slots()
}

pub fn Tree.remember(edit self, path: Route, reached: Reached) {
  claim @model() == (old self).model()

  trace = @recent.remember(path, reached, @folders.count())
  @uncounted(reached.folder).trace = trace
}

// The place that the next entry of a folder will get.
pub inline fn Tree.next_place(edit self, id: FolderId) -> Place {
  claim @model() == (old self).model() and result.folder == id and @model().is_next(result)

  Place { folder: id, slot: @read(id, folder => u32(folder.entries.count())) }
}

// A file's record is kept in its entry, so `Files` counts this.
pub fn Tree.peak_at(self, place: Place) -> Peak {
  claim if @model().at(place) is some(item) { result == item.peak }

  @uncounted(place.folder).entries.peak_of(place.slot)
}

// Whether `inner` is `outer`, or is somewhere inside it.
pub fn Tree.is_within(edit self, inner: FolderId, outer: FolderId) -> Bool {
  spec before = (old self).model()

  claim @model() == before
  claim if before.has_parents() { result == before.is_within(u32(inner), u32(outer)) }

  var id = inner
  while id != outer {
    invariant if before.has_parents() {
      before.is_within(u32(id), u32(outer)) == before.is_within(u32(inner), u32(outer))
    }

    parent = @read(id, folder => folder.place.folder)
    if id == root { return false }
    id = parent
  }

  true
}
