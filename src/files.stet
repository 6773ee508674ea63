// The files, and which name each is charged to.
//
// A file's size is the peak of the one entry that carries its charge, which is its oldest name. For
// most files that entry is all there is. One that's given a second name becomes `:shared`, with a
// record here that leads from its links to its charge. Either way a file counts as one record.

import ./ledger { Ledger }
import ./links { Links }
import ./model { Model }
import ./page { Item }
import ./ranking { no_file }
import ./records { Table, Traffic }
import ./spelling { Name }
import ./tree { Entry, FileId, FolderId, LinkId, Named, Place, Tree }

pub type ByteCount = Int where it >= 0

// A file, by the name that it's charged to.
pub data File { place: Place, size: ByteCount, id: FileId? }

pub spec fn File.entry(self) -> Entry {
  if @id is some(id) { :shared(id) } else { :file }
}

pub spec fn File.is_in(self, model: Model) -> Bool {
  model.has(Named { place: @place, entry: @entry(), peak: @size })
}

// The record of a file that has, or once had, a link.
pub data Shared { charged_to: Place, oldest_link: LinkId? = none }

pub type Files {
  shared: Table<Shared>,  // Its traffic includes that of the files that aren't shared.
  links: Links,
  count: Int = 0,
  bytes: ByteCount = 0,  // The sum of all the files' sizes, which is never behind.
}

pub spec fn Files.ledger(self) -> Ledger {
  Ledger { shared: @shared.all(), ties: @links.ties(), count: @count, bytes: @bytes }
}

// The tree keeps its rules, and these records agree with its names.
pub spec fn is_sound(model: Model, ledger: Ledger) -> Bool {
  model.is_valid() and ledger.agrees(model)
}

pub fn Files.new() -> Files {
  claim result.ledger() == Ledger { shared: [], ties: [], count: 0, bytes: 0 }

  Files { shared: Table.new(), links: Links.new() }
}

pub fn Files.traffic(self) -> Traffic { @shared.traffic.plus(@links.traffic()) }

pub fn Files.record_count(self) -> Int { @count + @links.record_count() }

// Counts reads of files' records that a caller has made from their entries.
pub fn Files.count_reads(edit self, reads: Int) { @shared.count_reads(reads) }

fn Files.count_writes(edit self, writes: Int) { @shared.count_writes(writes) }

// The file that an entry is a name of, unless it's a folder.
pub inline fn Files.named_by(edit self, tree: Tree, name: Named) -> File? {
  claim @ledger() == (old self).ledger()
  claim if result is some(file) and tree.model().has(name) and @ledger().agrees(tree.model()) {
    file.is_in(tree.model())
  }

  claim (result is none) == (name.entry is :folder(_))
  claim result?.place == @ledger().charge_for(name)

  match name.entry {
    :file => File { place: name.place, size: name.peak, id: none }
    :shared(id) => File { place: name.place, size: name.peak, id }
    :link(link) => @linked_by(tree, link)
    :folder(_) => none
  }
}

fn Files.linked_by(edit self, tree: Tree, link: LinkId) -> File {
  claim @ledger() == (old self).ledger()
  claim result.id == @ledger().tie(link)?.file
  claim result.id is some(id) and @ledger().record(id)?.charged_to == result.place
  claim if @ledger().agrees(tree.model()) { result.is_in(tree.model()) }

  id = @links.read(link).file
  place = @shared.uncounted(u32(id)).charged_to
  File { place, size: tree.peak_at(place), id }
}

pub fn Files.read_shared(edit self, tree: Tree, id: FileId) -> File {
  place = @shared.read(u32(id), record => record.charged_to)
  File { place, size: tree.peak_at(place), id }
}

pub fn Files.read_size(edit self, file: File) -> ByteCount {
  @count_reads(1)
  file.size
}

fn Files.oldest_link(edit self, file: File) -> LinkId? {
  claim @ledger() == (old self).ledger()
  claim if file.id is some(id) {
    @ledger().record(id) is some(record) and result == record.oldest_link
  } else {
    result is none
  }

  @count_reads(1)
  @shared.uncounted(u32(try file.id)).oldest_link
}

// The places of all a file's names, oldest first.
pub fn Files.places(edit self, file: File) -> List<Place> {
  claim @ledger() == (old self).ledger()

  oldest = @oldest_link(file)
  [file.place] + @links.places(oldest)
}

// Whether the volume's total would still fit in an Int, and so every folder's would.
pub fn Files.has_room(self, growth: Int) -> Bool { growth <= Int.max_value() - @bytes }

pub inline fn Files.create(
  edit self,
  edit tree: Tree,
  folder: FolderId,
  name: Name,
  size: ByteCount,
) {
  spec before = (old tree).model()

  proved require is_sound(before, @ledger())
  claim is_sound(tree.model(), @ledger())
  claim tree.model().adds(before, folder, Item { name: name.bytes, entry: :file, peak: size })

  tree.count_reads(1)  // The folder is read to choose the file's place.
  @count_writes(1)
  @count += 1
  @bytes += size
  tree.add_file(folder, name, :file, size)
}

pub inline fn Files.resize(edit self, edit tree: Tree, file: File, size: ByteCount) {
  spec before = (old tree).model()

  proved require is_sound(before, @ledger()) and file.is_in(before)
  claim is_sound(tree.model(), @ledger())
    and tree.model().alters(before, file.place, file.entry(), size)

  @count_writes(1)
  @bytes += size - file.size
  tree.resize_file(file.place, file.size, size)
  proof ledger.same_entries(@ledger(), before, tree.model())
}

// The charge stays where it is, at the same size. The new name is the file's newest link, and every
// other name is as it was.
pub spec fn is_new_link(
  after: Model,
  before: Model,
  records: Ledger,
  charge: Place,
  folder: FolderId,
  name: Name,
) -> Bool {
  before.at(charge) is some(was)
    and after.entry_at(charge) is some(:shared(id))
    and after.item(u32(folder), before.count(folder)).entry is :link(link)
    and records.is_newest(id, link)
    and after.adds(before.with_entry(charge, :shared(id), was.peak), folder, Item {
      name: name.bytes,
      entry: :link(link),
      peak: no_file,
    })
}

pub fn Files.add_link(edit self, edit tree: Tree, file: File, folder: FolderId, name: Name) {
  spec before = (old tree).model()

  proved require is_sound(before, @ledger()) and file.is_in(before)
  claim is_sound(tree.model(), @ledger())
  claim is_new_link(tree.model(), before, @ledger(), file.place, folder, name)
  claim @ledger().keeps_ages((old self).ledger())

  id = if file.id is some(known) {
    @count_writes(1)
    known
  } else {
    added = FileId(@shared.add(Shared { charged_to: file.place }))
    tree.share_file(file.place, added)
    proof ledger.sharing(
      (old self).ledger(),
      @ledger(),
      before,
      tree.model(),
      file.place,
      added,
      file.size,
    )
    added
  }

  spec (named, recorded) = (tree.model(), @ledger())
  prove is_sound(named, recorded) and named.entry_at(file.place) == :shared(id)
  place = tree.next_place(folder)
  edit record = @shared.uncounted(u32(id))
  link = @links.add(id, place, record.oldest_link)
  if record.oldest_link is none { record.oldest_link = link }
  tree.add_link(folder, name, link)
  spec item = Item { name: name.bytes, entry: :link(link), peak: no_file }
  proof ledger.linking(recorded, @ledger(), named, tree.model(), id, link, place, item)
}

// Deletes the record of a link, and returns the place of its name.
pub fn Files.remove_link(edit self, id: LinkId) -> Place {
  spec before = (old self).ledger()

  proved require before.has_right_rings()
  claim @ledger().unlinks(before, id) and before.tie(id)?.place == result

  edit record = @shared.write(u32(@links.read(id).file))
  @links.remove(id, edit record.oldest_link).place
}

// Lets go of the name that a file is charged to, which is about to be removed. The charge goes to
// the file's next oldest name, and if there's none, the file is deleted. `path` is what the removal
// was given.
pub fn Files.release(edit self, edit tree: Tree, file: File, path: Str) {
  spec before = (old tree).model()
  spec records = (old self).ledger()

  proved require is_sound(before, records) and file.is_in(before)
  claim tree.model().is_valid()
    and @ledger().agrees_but(tree.model(), file.place)
    and file.is_in(tree.model())
  claim @ledger().only_loses_links(records)
  claim if records.heir_of(file.entry()) is some(heir) {
    tree.model().alters(before, heir, file.entry(), file.size)
  } else {
    tree.model() == before
  }

  if @oldest_link(file) is some(heir) and file.id is some(id) {
    place = @remove_link(heir)
    spec unlinked = @ledger()
    @relocate(:shared(id), place)
    tree.charge_link(place, id, file.size)
    tree.note_handover(id, path)
    proof ledger.inheriting(
      records,
      unlinked,
      @ledger(),
      before,
      tree.model(),
      id,
      heir,
      file.place,
      place,
      file.size,
    )
  } else {
    if file.id is some(id) {
      _ = @shared.remove(u32(id))
      tree.note_file_deleted(id)
    } else {
      @count_writes(1)
    }

    @count -= 1
    @bytes -= file.size
  }
}

// Records that a name is in another place. The tree does that for a folder's.
pub fn Files.relocate(edit self, entry: Entry, place: Place) {
  claim @ledger().relocates((old self).ledger(), entry, place)

  match entry {
    :folder(_) => {}
    :file => @count_writes(1)
    :shared(id) => @shared.write(u32(id)).charged_to = place
    :link(id) => @links.relocate(id, place)
  }
}
