// The caller's marks.

part of tree

// For a question about a mark that's been found.
pub fn Tree.known_marks(self) -> read Marks {
  @marks else panic("a mark was found, and there are none")
}

// Lets the marks keep a folder's record, which is about to change.
inline fn Tree.save_for_marks(edit self, id: FolderId) {
  if edit @marks is some(marks) and marks.needs(id) { marks.save(id, standing_of(@folders, id)) }
}

// The caller counts this, if it's for a question.
pub fn Tree.standing(self, id: FolderId) -> Standing { standing_of(@folders, id) }

fn standing_of(folders: Table<Folder>, id: FolderId) -> Standing {
  Folder { place, bytes, .. } = folders.uncounted(u32(id))
  if id == root { return Standing { parent: none, name: "", bytes } }
  name = folders.uncounted(u32(place.folder)).entries.name(place.slot)
  Standing { parent: place.folder, name, bytes }
}
