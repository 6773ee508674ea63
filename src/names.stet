// Changes to names, which have to keep the folders' and the files' records in step.

part proofs/names

import ./files { File, Files, is_sound }
import ./ledger { FileFacts, Ledger }
import ./lookup { Target, Vacancy }
import ./model { Model }
import ./page { Item }
import ./spelling { Name }
import ./tree { FolderId, Named, Place, Tree, directories_are_sound }

// A free name gets a new file. Any other name's file is resized, wherever that's charged.
pub spec fn is_write(
  after: Model,
  before: Model,
  records: Ledger,
  target: Target,
  size: Int,
) -> Bool {
  match target {
    :vacant(vacancy) => any place: Place {
      place.folder == vacancy.folder
        and before.is_next(place)
        and after.writes(before, place, size)
        and after.at(place) == Item { name: vacancy.name.bytes, entry: :file, peak: size }
    }
    :found(name) => records.charge_for(name) is some(place) and after.writes(before, place, size)
  }
}

// Only this name goes. If a file with links was charged to it, the oldest of those gets the charge.
pub spec fn is_removal(after: Model, before: Model, records: Ledger, name: Named) -> Bool {
  if records.heir_of(name.entry) is some(heir) {
    after.removes(before.with_entry(heir, name.entry, name.peak), name.place)
  } else {
    after.removes(before, name.place)
  }
}

// Only this name moves, with all that's under it.
pub spec fn is_move(after: Model, before: Model, name: Named, to: Vacancy) -> Bool {
  item = Item { name: to.name.bytes, entry: name.entry, peak: name.peak }
  any place: Place {
    place.folder == to.folder
      and before.is_next(place)
      and after.moves(before, name.place, place, item)
  }
}

// The name that's taken goes, the other moves to where it was, and no third name goes or moves.
spec fn is_move_over(
  after: Model,
  before: Model,
  records: Ledger,
  name: Named,
  taken: Named,
) -> Bool {
  any removed: Model {
    is_removal(removed, before, records, taken) and any carried: Model {
      carried.has_same_names(removed) and any shifted: Named {
        shifted.place == place_after(before, name.place, taken.place)
          and carried.has(shifted)
          and any to: Vacancy {
            to.folder == taken.place.folder
              and before.at(taken.place)?.name == to.name.bytes
              and is_move(after, carried, shifted, to)
          }
      }
    }
  }
}

// Where a name is kept once another has been removed.
spec fn place_after(before: Model, place: Place, gone: Place) -> Place {
  if place.folder == gone.folder and before.is_last(place) { gone } else { place }
}

// A name moves to a free path, stays if the path is its own, and otherwise moves over another.
spec fn is_move_to(after: Model, before: Model, records: Ledger, name: Named, to: Target) -> Bool {
  match to {
    :vacant(vacancy) => is_move(after, before, name, vacancy)
    :found(taken) if taken.place == name.place => after == before
    :found(taken) => is_move_over(after, before, records, name, taken)
  }
}

// A folder has this file, under this name.
spec fn has_file(
  model: Model,
  records: Ledger,
  folder: FolderId,
  name: [u8],
  file: FileFacts?,
) -> Bool {
  file is not none and any place: Place {
    place.folder == folder
      and model.at(place)?.name == name
      and records.file_at(model, place) == file
  }
}

// The file is where a path led before the change: in the same folder, and under the same name.
spec fn has_arrived(
  after: Model,
  records: Ledger,
  before: Model,
  to: Target,
  file: FileFacts?,
) -> Bool {
  match to {
    :vacant(vacancy) => has_file(after, records, vacancy.folder, vacancy.name.bytes, file)
    :found(taken) => before.at(taken.place) is some(item)
      and has_file(after, records, taken.place.folder, item.name, file)
  }
}

// All that a replace promises: the file has arrived at its size, and no third name went or moved.
pub spec fn is_replace(
  after: Model,
  left: Ledger,
  before: Model,
  records: Ledger,
  name: Named,
  to: Target,
) -> Bool {
  has_arrived(after, left, before, to, records.file_at(before, name.place)) and any moved: Model {
    is_move_to(moved, before, records, name, to) and after.has_same_names(moved)
  }
}

// Removes the name of a file or of an empty folder. `path` is what the caller asked to remove.
pub fn remove(edit tree: Tree, edit files: Files, name: Named, path: Str) {
  spec before = (old tree).model()
  spec records = (old files).ledger()

  proved require is_sound(before, records) and before.can_remove(name)
  claim is_sound(tree.model(), files.ledger())
  claim is_removal(tree.model(), before, records, name)
  claim files.ledger().only_loses_links(records)
  claim tree.model().keeps_folders(before, name.place)

  Named { place, entry, peak } = name
  match entry {
    :folder(_) => {}
    :file => files.release(edit tree, File { place, size: peak, id: none }, path)
    :shared(id) => files.release(edit tree, File { place, size: peak, id }, path)
    :link(id) => _ = files.remove_link(id)
  }

  spec (named, released) = (tree.model(), files.ledger())
  prove released.agrees_but(named, place)
  if tree.remove_name(name) is some(shifted) { files.relocate(shifted, place) }
  proof ledger.vacating(released, files.ledger(), named, tree.model(), place)
  proof if records.heir_of(entry) is some(heir) {
    model.altering_then_removing(before, named, tree.model(), heir, entry, peak, place)
  }
}

// Removes all that's in a folder. It's a loop, so that no tree is too deep for the stack.
pub fn empty_folder(edit tree: Tree, edit files: Files, top: FolderId, path: Str) {
  spec before = (old tree).model()

  proved require is_sound(before, files.ledger())
  claim is_sound(tree.model(), files.ledger()) and tree.model().count(top) == 0
  claim files.ledger().only_loses_links((old files).ledger())
  claim every place: Place {
    before.entry_at(place) != :folder(top) or tree.model().entry_at(place) == :folder(top)
  }

  var entered = List<Named>(), id = top
  loop {
    invariant is_sound(tree.model(), files.ledger()) and is_trail(tree.model(), top, entered, id)

    if tree.last_name(id) is some(name) {
      entered.push(name)
      if name.entry is :folder(child) {
        id = child
        continue
      }
    }

    leaf = entered.pop() else return
    spec start = tree.model()
    prove is_trail(start, top, entered, leaf.place.folder)
      and start.can_remove(leaf)
      and start.is_last(leaf.place)
    prove leaf.entry != :folder(top)
      and every name in entered { name.place.folder != leaf.place.folder }
    remove(edit tree, edit files, leaf, path)
    id = leaf.place.folder
  }
}

// `entered` leads from `top` down to `bottom`, by the last name in each folder.
spec fn is_trail(model: Model, top: FolderId, entered: [Named], bottom: FolderId) -> Bool {
  (entered.first()?.place.folder else bottom) == top and every at, name in entered {
    name.entry == :folder(entered.get(at + 1)?.place.folder else bottom)
      and model.entry_at(name.place) == name.entry
      and model.is_last(name.place)
  }
}

pub fn move(edit tree: Tree, edit files: Files, name: Named, to: Vacancy) {
  spec before = (old tree).model()
  spec item = Item { name: to.name.bytes, entry: name.entry, peak: name.peak }

  proved require is_sound(before, files.ledger()) and before.has(name)
  proved require if name.entry is :folder(id) { not before.is_within(u32(to.folder), u32(id)) }
  claim is_sound(tree.model(), files.ledger())
  claim is_move(tree.model(), before, name, to)
  claim files.ledger().only_loses_links((old files).ledger())

  place = tree.next_place(to.folder)
  files.relocate(name.entry, place)
  spec moved = files.ledger()
  if tree.move_name(name, place, to.name) is some(shifted) { files.relocate(shifted, name.place) }
  proof ledger.moving(
    (old files).ledger(),
    moved,
    files.ledger(),
    before,
    tree.model(),
    name.place,
    place,
    item,
  )
}

// Puts a file's name where `new_path` led, in place of any file's name that's there. Unlike the
// other changes, it carries any batch that it fills, since one can fall due halfway through.
pub fn replace(edit tree: Tree, edit files: Files, name: Named, to: Target, new_path: Str) {
  spec before = (old tree).model()
  spec records = (old files).ledger()

  proved require is_sound(before, records) and before.has(name) and name.entry is not :folder(_)
  proved require if to is :found(taken) { before.has(taken) and taken.entry is not :folder(_) }
  claim is_sound(tree.model(), files.ledger())
  claim is_replace(tree.model(), files.ledger(), before, records, name, to)
  claim files.ledger().keeps_ages(records)

  match to {
    :vacant(vacancy) => {
      move(edit tree, edit files, name, vacancy)
      proof arriving(before, records, tree.model(), files.ledger(), name, vacancy)
    }
    :found(taken) => {
      if taken.place == name.place { return }
      move_over(edit tree, edit files, name, taken, new_path)
    }
  }

  spec moved = tree.model()
  tree.flush_if_due()
  proof carrying(moved, tree.model(), files.ledger())
}

// Removes `taken`, which `new_path` led to, and moves another name to where it was.
fn move_over(edit tree: Tree, edit files: Files, name: Named, taken: Named, new_path: Str) {
  spec before = (old tree).model()
  spec records = (old files).ledger()
  spec file = records.file_at(before, name.place)

  proved require is_sound(before, records)
  proved require before.has(name) and before.has(taken) and name.place != taken.place
  proved require name.entry is not :folder(_) and taken.entry is not :folder(_)
  claim is_sound(tree.model(), files.ledger())
  claim has_arrived(tree.model(), files.ledger(), before, :found(taken), file)
  claim is_move_over(tree.model(), before, records, name, taken)
  claim files.ledger().keeps_ages(records)

  new_name = tree.name_at(taken.place)
  proof directories_are_sound(tree)
  remove(edit tree, edit files, taken, new_path)
  spec (removed, left) = (tree.model(), files.ledger())
  proof removing_another(before, records, removed, left, taken, name.place)

  // If this waited, it would carry the move's updates too, and count more than the two calls do.
  tree.flush_if_due()
  spec carried = tree.model()
  proof carrying(removed, carried, left)
  shifted = tree.find_after_removal(name.place, taken.place)
  vacancy = Vacancy { folder: taken.place.folder, name: Name(new_name) }
  move(edit tree, edit files, shifted, vacancy)
  proof arriving(carried, left, tree.model(), files.ledger(), shifted, vacancy)
}
