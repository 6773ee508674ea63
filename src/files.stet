// The files' records, and the charges that they make to the tree.

import ./ranking { no_file }
import ./records { Table, Traffic }
import ./tally { Usage }
import ./tree { FileId, FolderId, Place, Tree }

pub type ByteCount = Int where it >= 0

type File { size: ByteCount, charged_to: Place }

// `bytes` is the sum of all the files' sizes, and is never behind.
pub type Files { files: Table<File>, bytes: ByteCount }

pub fn Files.new() -> Files { Files { files: Table.new(), bytes: 0 } }

pub fn Files.traffic(self) -> Traffic { @files.traffic }

pub fn Files.size(edit self, id: FileId) -> ByteCount { @files.read(u32(id), file => file.size) }

// Whether the volume's total would still fit in an Int, and so every folder's would.
pub fn Files.has_room(self, growth: Int) -> Bool { growth <= Int.max_value() - @bytes }

pub fn Files.create(edit self, edit tree: Tree, folder: FolderId, name: Str, size: ByteCount) {
  file = File { size, charged_to: tree.next_place(folder) }
  tree.add_entry(folder, name, :file(FileId(@files.add(file))))
  @bytes += size
  file.charge(edit tree)
}

pub fn Files.resize(edit self, edit tree: Tree, id: FileId, size: ByteCount) {
  edit file = @files.write(u32(id))
  growth = size - replace(edit file.size, size)
  @bytes += growth
  tree.charge(file.charged_to, Usage { bytes: growth }, size)
}

// Takes the charge off a name that's about to be removed, and deletes its file.
pub fn Files.release(edit self, edit tree: Tree, id: FileId) {
  file = @files.remove(u32(id))
  @bytes -= file.size
  file.refund(edit tree)
}

pub fn Files.move_charge(edit self, edit tree: Tree, id: FileId, place: Place) {
  edit file = @files.write(u32(id))
  file.refund(edit tree)
  file.charged_to = place
  file.charge(edit tree)
}

// Records that a file's name has shifted to another slot of the same folder.
pub fn Files.relocate(edit self, id: FileId, place: Place) {
  @files.write(u32(id)).charged_to = place
}

fn File.charge(self, edit tree: Tree) {
  tree.charge(@charged_to, Usage { bytes: @size, files: 1 }, @size)
}

fn File.refund(self, edit tree: Tree) {
  tree.charge(@charged_to, Usage { bytes: -@size, files: -1 }, no_file)
}
