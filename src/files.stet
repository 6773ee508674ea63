// The files, and the charges that they make to the tree.
//
// A file's size is the peak of the one entry that carries its charge, which is its oldest name. For
// most files that entry is all there is. One that's given a second name becomes `:shared`, with a
// record here that leads from its links to its charge. Either way a file counts as one record.

import ./links { Links }
import ./ranking { no_file }
import ./records { Table, Traffic }
import ./spelling { Name }
import ./usage { Usage }
import ./tree { FileId, FolderId, LinkId, Named, Place, Tree }

pub type ByteCount = Int where it >= 0

type Shared { charged_to: Place, oldest_link: LinkId? = none }

// A file, by the name that it's charged to.
pub data File { place: Place, size: ByteCount, id: FileId? }

pub type Files {
  shared: Table<Shared>,  // Its traffic includes that of the files that aren't shared.
  links: Links,
  count: Int = 0,
  bytes: ByteCount = 0,  // The sum of all the files' sizes, which is never behind.
}

pub fn Files.new() -> Files { Files { shared: Table.new(), links: Links.new() } }

pub fn Files.traffic(self) -> Traffic { @shared.traffic.plus(@links.traffic()) }

pub fn Files.record_count(self) -> Int { @count + @links.record_count() }

pub fn Files.count_reads(edit self, reads: Int) { @shared.add_traffic(Traffic { reads }) }

fn Files.count_write(edit self) { @shared.add_traffic(Traffic { writes: 1 }) }

// The file that an entry is a name of, unless it's a folder.
pub inline fn Files.named_by(edit self, tree: Tree, name: Named) -> File? {
  match name.entry {
    :file => File { place: name.place, size: name.peak, id: none }
    :shared(id) => File { place: name.place, size: name.peak, id }
    :link(link) => @linked_by(tree, link)
    :folder(_) => none
  }
}

fn Files.linked_by(edit self, tree: Tree, link: LinkId) -> File {
  id = @links.read(link).file
  place = @shared.uncounted(u32(id)).charged_to
  File { place, size: tree.peak_at(place), id }
}

pub fn Files.read_size(edit self, file: File) -> ByteCount {
  @count_reads(1)
  file.size
}

fn Files.oldest_link(edit self, file: File) -> LinkId? {
  @count_reads(1)
  @shared.uncounted(u32(try file.id)).oldest_link
}

// The places of all a file's names, oldest first.
pub fn Files.places(edit self, file: File) -> List<Place> {
  oldest = @oldest_link(file)
  [file.place] + @links.places(oldest)
}

// Whether the volume's total would still fit in an Int, and so every folder's would.
pub fn Files.has_room(self, growth: Int) -> Bool { growth <= Int.max_value() - @bytes }

pub inline fn Files.create(
  edit self,
  edit tree: Tree,
  folder: FolderId,
  name: Name,
  size: ByteCount,
) {
  // The read is of the folder, to choose the file's place.
  @shared.add_traffic(Traffic { reads: 1, writes: 1 })
  @count += 1
  @bytes += size
  tree.charge(folder, Usage { bytes: size, files: 1 })
  tree.add_entry(folder, name, :file, size)
}

pub inline fn Files.resize(edit self, edit tree: Tree, file: File, size: ByteCount) {
  growth = size - file.size
  @count_write()
  @bytes += growth
  tree.charge(file.place.folder, Usage { bytes: growth })
  tree.set_peak(file.place, size)
}

pub fn Files.add_link(edit self, edit tree: Tree, file: File, folder: FolderId, name: Name) {
  id = if file.id is some(known) {
    @count_write()
    known
  } else {
    added = FileId(@shared.add(Shared { charged_to: file.place }))
    tree.mark_shared(file.place, added)
    added
  }

  edit record = @shared.uncounted(u32(id))
  link = @links.add(id, tree.next_place(folder), record.oldest_link)
  if record.oldest_link is none { record.oldest_link = link }
  tree.add_entry(folder, name, :link(link), no_file)
}

// Deletes the record of a link, and returns the place of its name.
pub fn Files.remove_link(edit self, id: LinkId) -> Place {
  edit record = @shared.write(u32(@links.read(id).file))
  @links.remove(id, edit record.oldest_link).place
}

pub fn Files.relocate_link(edit self, id: LinkId, place: Place) { @links.relocate(id, place) }

// Takes the charge off a name that's about to be removed. It goes to the file's next oldest name,
// and if there's none, the file is deleted.
pub fn Files.release(edit self, edit tree: Tree, file: File) {
  if @oldest_link(file) is some(heir) and file.id is some(id) {
    place = @remove_link(heir)
    tree.set_entry(place, :shared(id))
    @move_charge(edit tree, file, place)
    tree.set_peak(place, file.size)
  } else {
    if file.id is some(id) { _ = @shared.remove(u32(id)) } else { @count_write() }
    @count -= 1
    @bytes -= file.size
    file.refund(edit tree)
  }
}

// The caller then gives the entry at `place` the file's size as its peak.
pub fn Files.move_charge(edit self, edit tree: Tree, file: File, place: Place) {
  @relocate(file.id, place)
  file.refund(edit tree)
  tree.charge(place.folder, Usage { bytes: file.size, files: 1 })
}

// Records that the name that a file is charged to is in another place.
pub fn Files.relocate(edit self, id: FileId?, place: Place) {
  if id is some(known) { @shared.write(u32(known)).charged_to = place } else { @count_write() }
}

fn File.refund(self, edit tree: Tree) {
  tree.charge(@place.folder, Usage { bytes: -@size, files: -1 })
}
