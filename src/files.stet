// The files' records, and the charges that they make to the tree.
//
// Exactly one entry in the tree is `:file(id)`, and it carries the charge. It's the file's oldest
// name, and any others are links.

import ./links { Links }
import ./ranking { no_file }
import ./records { Table, Traffic }
import ./usage { Usage }
import ./tree { Entry, FileId, FolderId, LinkId, Place, Tree }

pub type ByteCount = Int where it >= 0

type File { size: ByteCount, charged_to: Place, oldest_link: LinkId? = none }

// `bytes` is the sum of all the files' sizes, and is never behind.
pub type Files { files: Table<File>, links: Links, bytes: ByteCount }

pub fn Files.new() -> Files { Files { files: Table.new(), links: Links.new(), bytes: 0 } }

pub fn Files.traffic(self) -> Traffic { @files.traffic.plus(@links.traffic()) }

pub fn Files.record_count(self) -> Int { @files.count() + @links.record_count() }

// The file that an entry is a name of, unless it's a folder.
pub fn Files.named_by(edit self, entry: Entry) -> FileId? {
  match entry {
    :folder(_) => none
    :file(id) => id
    :link(id) => @links.read(id).file
  }
}

pub fn Files.size(edit self, id: FileId) -> ByteCount { @files.read(u32(id), file => file.size) }

// The places of all a file's names, oldest first.
pub fn Files.places(edit self, id: FileId) -> List<Place> {
  file = @files.read(u32(id), record => record)
  [file.charged_to] + @links.places(file.oldest_link)
}

// Whether the volume's total would still fit in an Int, and so every folder's would.
pub fn Files.has_room(self, growth: Int) -> Bool { growth <= Int.max_value() - @bytes }

pub fn Files.create(edit self, edit tree: Tree, folder: FolderId, name: Str, size: ByteCount) {
  file = File { size, charged_to: tree.next_place(folder) }
  tree.add_entry(folder, name, :file(FileId(@files.add(file))))
  @bytes += size
  file.charge(edit tree)
}

pub fn Files.resize(edit self, edit tree: Tree, id: FileId, size: ByteCount) {
  edit file = @files.write(u32(id))
  growth = size - replace(edit file.size, size)
  @bytes += growth
  tree.charge(file.charged_to, Usage { bytes: growth }, size)
}

pub fn Files.add_link(edit self, edit tree: Tree, id: FileId, folder: FolderId, name: Str) {
  edit file = @files.write(u32(id))
  link = @links.add(id, tree.next_place(folder), file.oldest_link)
  if file.oldest_link is none { file.oldest_link = link }
  tree.add_entry(folder, name, :link(link))
}

// Deletes the record of a link, and returns the place of its name.
pub fn Files.remove_link(edit self, id: LinkId) -> Place {
  edit file = @files.write(u32(@links.read(id).file))
  @links.remove(id, edit file.oldest_link).place
}

pub fn Files.relocate_link(edit self, id: LinkId, place: Place) { @links.relocate(id, place) }

// Takes the charge off a name that's about to be removed. It goes to the file's next oldest name,
// and if there's none, the file is deleted.
pub fn Files.release(edit self, edit tree: Tree, id: FileId) {
  if @files.read(u32(id), file => file.oldest_link) is some(heir) {
    place = @remove_link(heir)
    tree.set_entry(place, :file(id))
    @move_charge(edit tree, id, place)
  } else {
    file = @files.remove(u32(id))
    @bytes -= file.size
    file.refund(edit tree)
  }
}

pub fn Files.move_charge(edit self, edit tree: Tree, id: FileId, place: Place) {
  edit file = @files.write(u32(id))
  file.refund(edit tree)
  file.charged_to = place
  file.charge(edit tree)
}

// Records that a file's name has shifted to another slot of the same folder.
pub fn Files.relocate(edit self, id: FileId, place: Place) {
  @files.write(u32(id)).charged_to = place
}

fn File.charge(self, edit tree: Tree) {
  tree.charge(@charged_to, Usage { bytes: @size, files: 1 }, @size)
}

fn File.refund(self, edit tree: Tree) {
  tree.charge(@charged_to, Usage { bytes: -@size, files: -1 }, no_file)
}
