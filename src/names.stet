// Changes to names, which have to keep the folders' and the files' records in step.

import ./files { File, Files }
import ./lookup { Vacancy }
import ./tree { FolderId, Named, Place, Tree }

// Removes the name of a file or of an empty folder.
pub fn remove(edit tree: Tree, edit files: Files, name: Named) {
  Named { place, entry, peak } = name
  match entry {
    :folder(id) => tree.remove_folder(id)
    :file => files.release(edit tree, File { place, size: peak, id: none })
    :shared(id) => files.release(edit tree, File { place, size: peak, id })
    :link(id) => _ = files.remove_link(id)
  }

  vacate(edit tree, edit files, place)
}

// Removes all that's in a folder. It's a loop, so that no tree is too deep for the stack.
pub fn empty_folder(edit tree: Tree, edit files: Files, top: FolderId) {
  var entered = List<Named>(), id = top
  loop {
    if tree.last_name(id) is some(name) {
      entered.push(name)
      if name.entry is :folder(child) {
        id = child
        continue
      }
    }

    leaf = entered.pop() else return
    remove(edit tree, edit files, leaf)
    id = leaf.place.folder
  }
}

pub fn move(edit tree: Tree, edit files: Files, name: Named, to: Vacancy) {
  Named { place: source, entry, peak } = name
  place = tree.next_place(to.folder)
  match entry {
    :folder(id) => tree.move_folder(id, place)
    :file => files.move_charge(edit tree, File { place: source, size: peak, id: none }, place)
    :shared(id) => files.move_charge(edit tree, File { place: source, size: peak, id }, place)
    :link(id) => files.relocate_link(id, place)
  }

  tree.add_entry(to.folder, to.name, entry, peak)

  // This comes last, since a rename within one folder shifts the new name into the old slot.
  vacate(edit tree, edit files, source)
}

// Frees a slot, and tells the record of the entry that fills it.
fn vacate(edit tree: Tree, edit files: Files, place: Place) {
  shifted = tree.remove_entry(place) else return
  match shifted {
    :folder(id) => tree.relocate(id, place)
    :file => files.relocate(none, place)
    :shared(id) => files.relocate(id, place)
    :link(id) => files.relocate_link(id, place)
  }
}
