// Changes to names, which have to keep the folders' and the files' records in step.

import ./files { File, Files }
import ./lookup { Vacancy }
import ./tree { FolderId, Named, Tree }

// Removes the name of a file or of an empty folder.
pub fn remove(edit tree: Tree, edit files: Files, name: Named) {
  Named { place, entry, peak } = name
  match entry {
    :folder(_) => {}
    :file => files.release(edit tree, File { place, size: peak, id: none })
    :shared(id) => files.release(edit tree, File { place, size: peak, id })
    :link(id) => _ = files.remove_link(id)
  }

  if tree.remove_name(name) is some(shifted) { files.relocate(shifted, place) }
}

// Removes all that's in a folder. It's a loop, so that no tree is too deep for the stack.
pub fn empty_folder(edit tree: Tree, edit files: Files, top: FolderId) {
  var entered = List<Named>(), id = top
  loop {
    if tree.last_name(id) is some(name) {
      entered.push(name)
      if name.entry is :folder(child) {
        id = child
        continue
      }
    }

    leaf = entered.pop() else return
    remove(edit tree, edit files, leaf)
    id = leaf.place.folder
  }
}

pub fn move(edit tree: Tree, edit files: Files, name: Named, to: Vacancy) {
  place = tree.next_place(to.folder)
  files.relocate(name.entry, place)
  if tree.move_name(name, place, to.name) is some(shifted) { files.relocate(shifted, name.place) }
}
