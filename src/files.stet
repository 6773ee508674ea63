// The files, and the charges that they make to the tree.
//
// A file's size is the peak of the one entry that carries its charge, which is its oldest name. For
// most files that entry is all there is. One that's given a second name becomes `:shared`, with a
// record here that leads from its links to its charge. Either way a file counts as one record.

import ./links { Links }
import ./records { Table, Traffic }
import ./spelling { Name }
import ./tree { Entry, FileId, FolderId, LinkId, Named, Place, Tree }

pub type ByteCount = Int where it >= 0

type Shared { charged_to: Place, oldest_link: LinkId? = none }

// A file, by the name that it's charged to.
pub data File { place: Place, size: ByteCount, id: FileId? }

pub type Files {
  shared: Table<Shared>,  // Its traffic includes that of the files that aren't shared.
  links: Links,
  count: Int = 0,
  bytes: ByteCount = 0,  // The sum of all the files' sizes, which is never behind.
}

pub fn Files.new() -> Files { Files { shared: Table.new(), links: Links.new() } }

pub fn Files.traffic(self) -> Traffic { @shared.traffic.plus(@links.traffic()) }

pub fn Files.record_count(self) -> Int { @count + @links.record_count() }

pub fn Files.count_reads(edit self, reads: Int) { @shared.add_traffic(Traffic { reads }) }

fn Files.count_write(edit self) { @shared.add_traffic(Traffic { writes: 1 }) }

// The file that an entry is a name of, unless it's a folder.
pub inline fn Files.named_by(edit self, tree: Tree, name: Named) -> File? {
  match name.entry {
    :file => File { place: name.place, size: name.peak, id: none }
    :shared(id) => File { place: name.place, size: name.peak, id }
    :link(link) => @linked_by(tree, link)
    :folder(_) => none
  }
}

fn Files.linked_by(edit self, tree: Tree, link: LinkId) -> File {
  id = @links.read(link).file
  place = @shared.uncounted(u32(id)).charged_to
  File { place, size: tree.peak_at(place), id }
}

pub fn Files.read_size(edit self, file: File) -> ByteCount {
  @count_reads(1)
  file.size
}

fn Files.oldest_link(edit self, file: File) -> LinkId? {
  @count_reads(1)
  @shared.uncounted(u32(try file.id)).oldest_link
}

// The places of all a file's names, oldest first.
pub fn Files.places(edit self, file: File) -> List<Place> {
  oldest = @oldest_link(file)
  [file.place] + @links.places(oldest)
}

// Whether the volume's total would still fit in an Int, and so every folder's would.
pub fn Files.has_room(self, growth: Int) -> Bool { growth <= Int.max_value() - @bytes }

pub inline fn Files.create(
  edit self,
  edit tree: Tree,
  folder: FolderId,
  name: Name,
  size: ByteCount,
) {
  // The read is of the folder, to choose the file's place.
  @shared.add_traffic(Traffic { reads: 1, writes: 1 })
  @count += 1
  @bytes += size
  tree.add_file(folder, name, :file, size)
}

pub inline fn Files.resize(edit self, edit tree: Tree, file: File, size: ByteCount) {
  @count_write()
  @bytes += size - file.size
  tree.resize_file(file.place, file.size, size)
}

pub fn Files.add_link(edit self, edit tree: Tree, file: File, folder: FolderId, name: Name) {
  id = if file.id is some(known) {
    @count_write()
    known
  } else {
    added = FileId(@shared.add(Shared { charged_to: file.place }))
    tree.mark_shared(file.place, added)
    added
  }

  edit record = @shared.uncounted(u32(id))
  link = @links.add(id, tree.next_place(folder), record.oldest_link)
  if record.oldest_link is none { record.oldest_link = link }
  tree.add_link(folder, name, link)
}

// Deletes the record of a link, and returns the place of its name.
pub fn Files.remove_link(edit self, id: LinkId) -> Place {
  edit record = @shared.write(u32(@links.read(id).file))
  @links.remove(id, edit record.oldest_link).place
}

// Lets go of the name that a file is charged to, which is about to be removed. The charge goes to
// the file's next oldest name, and if there's none, the file is deleted.
pub fn Files.release(edit self, edit tree: Tree, file: File) {
  if @oldest_link(file) is some(heir) and file.id is some(id) {
    place = @remove_link(heir)
    @relocate(:shared(id), place)
    tree.charge_link(place, id, file.size)
  } else {
    if file.id is some(id) { _ = @shared.remove(u32(id)) } else { @count_write() }
    @count -= 1
    @bytes -= file.size
  }
}

// Records that a name is in another place. The tree does that for a folder's.
pub fn Files.relocate(edit self, entry: Entry, place: Place) {
  match entry {
    :folder(_) => {}
    :file => @count_write()
    :shared(id) => @shared.write(u32(id)).charged_to = place
    :link(id) => @links.relocate(id, place)
  }
}
