// The files whose charge has passed to another name since a mark.

import ./files { ByteCount, Files }
import ./lookup
import ./timeline { Time }
import ./tree { FileId, Tree }

// The file is now charged to `path`. `removed` is the path that was given to the latest removal
// that passed its charge.
pub data Handover { path: Text, size: ByteCount, removed: Text }

pub spec fn is_in_order(found: [Handover]) -> Bool {
  every at in 1..found.size {
    (first, next) = (found[at - 1], found[at])
    first.size >= next.size and if first.size == next.size { first.path <= next.path }
  }
}

pub fn since(edit tree: Tree, edit files: Files, mark: Time) -> List<Handover> {
  claim tree.model() == (old tree).model() and files.ledger() == (old files).ledger()
  claim is_in_order(result)

  var found = List<Handover>()
  for (id, removed) in take tree.known_marks().handovers.since(mark) {
    file = files.read_shared(tree, FileId(id))
    found.push(Handover { path: lookup.path_of(edit tree, file.place), size: file.size, removed })
  }

  found.sort_with(comes_before)
  found
}

fn comes_before(a: Handover, b: Handover) -> Bool {
  if a.size != b.size { a.size > b.size } else { a.path < b.path }
}
