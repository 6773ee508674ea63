// Changes to names, which have to keep the folders' and the files' records in step.

import ./files { File, Files }
import ./lookup { Vacancy }
import ./tree { Entry, FolderId, Place, Tree }

// Removes the name of a file or of an empty folder.
pub fn remove(edit tree: Tree, edit files: Files, place: Place, entry: Entry) {
  match entry {
    :folder(id) => tree.remove_folder(id)
    :file => files.release(edit tree, File { place, id: none })
    :shared(id) => files.release(edit tree, File { place, id })
    :link(id) => _ = files.remove_link(id)
  }

  vacate(edit tree, edit files, place)
}

// Removes all that's in a folder. It's a loop, so that no tree is too deep for the stack.
pub fn empty_folder(edit tree: Tree, edit files: Files, top: FolderId) {
  var entered = List<(Place, Entry)>(), id = top
  loop {
    if tree.read(id, folder => folder.last_entry()) is some((slot, entry)) {
      entered.push((Place { folder: id, slot }, entry))
      if entry is :folder(child) {
        id = child
        continue
      }
    }

    (place, leaf) = entered.pop() else return
    remove(edit tree, edit files, place, leaf)
    id = place.folder
  }
}

pub fn move(edit tree: Tree, edit files: Files, source: Place, entry: Entry, to: Vacancy) {
  place = tree.next_place(to.folder)
  tree.add_entry(to.folder, to.name, entry)
  match entry {
    :folder(id) => tree.move_folder(id, place)
    :file => files.move_charge(edit tree, File { place: source, id: none }, place)
    :shared(id) => files.move_charge(edit tree, File { place: source, id }, place)
    :link(id) => files.relocate_link(id, place)
  }

  // This comes last, since a rename within one folder shifts the new name into the old slot.
  vacate(edit tree, edit files, source)
}

// Frees a slot, and tells the record of the entry that fills it.
fn vacate(edit tree: Tree, edit files: Files, place: Place) {
  shifted = tree.remove_entry(place) else return
  match shifted {
    :folder(id) => tree.relocate(id, place)
    :file => files.relocate(none, place)
    :shared(id) => files.relocate(id, place)
    :link(id) => files.relocate_link(id, place)
  }
}
