// The files whose charge has passed to another name since a mark.

import ./files { ByteCount, Files }
import ./lookup
import ./timeline { Time }
import ./tree { FileId, Tree }

// The file is now charged to `path`. `removed` is the path that was given to the latest removal
// that passed its charge.
pub data Handover { path: Text, size: ByteCount, removed: Text }

pub fn since(edit tree: Tree, edit files: Files, mark: Time) -> List<Handover> {
  var found = List<Handover>()
  for (id, removed) in take tree.known_marks().handovers.since(mark) {
    file = files.read_shared(tree, FileId(id))
    found.push(Handover { path: lookup.path_of(edit tree, file.place), size: file.size, removed })
  }

  found.sort_with(comes_before)
  found
}

fn comes_before(a: Handover, b: Handover) -> Bool {
  if a.size != b.size { a.size > b.size } else { a.path < b.path }
}
