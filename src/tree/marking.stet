// The tree's side of the caller's marks. Only this file reaches `Tree.marks`, which exists just
// while there's a mark, so that a volume with none pays nothing for them.

part of tree

// What the marks must be told, and when. No other change to the volume concerns them.

// Call this once a new folder has its number.
inline fn Tree.note_folder_made(edit self, id: FolderId, parent: FolderId) {
  if edit @marks is some(marks) { marks.note_made(id, parent) }
}

// Call this before the bytes in a folder's record change. Its pending difference doesn't matter.
inline fn Tree.note_folder_resizing(edit self, id: FolderId) {
  if edit @marks is some(marks) { save_past(edit marks, @folders, id) }
}

// Call this before a folder is moved or renamed, while its old name is still there.
inline fn Tree.note_folder_moving(edit self, id: FolderId, new_parent: FolderId) {
  if edit @marks is some(marks) {
    save_past(edit marks, @folders, id)
    marks.note_moved(id, new_parent)
  }
}

// Call this before a folder's record and name are removed, once its last difference is carried.
inline fn Tree.note_folder_removing(edit self, id: FolderId) {
  if edit @marks is some(marks) {
    save_past(edit marks, @folders, id)
    marks.forget(id)
  }
}

// Call this when a file's charge passes to another name. `removed` is the path that the removal was
// given.
pub inline fn Tree.note_handover(edit self, id: FileId, removed: Str) {
  if edit @marks is some(marks) { marks.note_handover(id, removed) }
}

// Call this when a shared file is deleted, since another may get its number.
pub inline fn Tree.note_file_deleted(edit self, id: FileId) {
  if edit @marks is some(marks) { marks.forget_file(id) }
}

inline fn save_past(edit marks: Marks, folders: Table<Folder>, id: FolderId) {
  if marks.needs(id) { marks.save(id, standing_of(folders, id)) }
}

// Setting, dropping and asking about marks.

// Sets a mark, under a name that's free.
pub fn Tree.add_mark(edit self, name: Str) {
  // What the marks save is exact only because of this.
  proved require @model().is_settled(u32(root))

  if edit @marks is some(marks) { marks.add(name) } else { @marks = Box.of(Marks.new(name)) }
}

// Drops a mark that's been found.
pub fn Tree.drop_mark(edit self, time: Time) {
  if edit @marks is some(marks) and marks.count() > 1 { marks.remove(time) } else { @marks = none }
}

pub fn Tree.find_mark(self, name: Str) -> Time? { @marks?.time_of(name) }

// Oldest first.
pub fn Tree.mark_names(self) -> List<Text> { @marks?.names() else [] }

pub spec fn Tree.has_same_marks(self, before: Tree) -> Bool { identical(@marks, before.marks) }

// For a question about a mark that's been found.
pub fn Tree.known_marks(self) -> read Marks {
  @marks else panic("a mark was found, and there are none")
}

// The caller counts this, if it's for a question.
pub fn Tree.standing(self, id: FolderId) -> Standing { standing_of(@folders, id) }

fn standing_of(folders: Table<Folder>, id: FolderId) -> Standing {
  Folder { place, bytes, .. } = folders.uncounted(u32(id))
  if id == root { return Standing { parent: none, name: "", bytes } }
  name = folders.uncounted(u32(place.folder)).entries.name(place.slot)
  Standing { parent: place.folder, name, bytes }
}
