// What a folder has gained and lost since a mark.

import ./files { ByteCount }
import ./timeline { Time }
import ./tree { FolderId, Tree }

pub data Report { bytes_then: ByteCount, bytes_now: ByteCount }

// Nothing may be pending under the folder.
pub fn since(edit tree: Tree, id: FolderId, mark: Time) -> Report {
  bytes_now = tree.read(id, folder => folder.bytes)
  bytes_then = if tree.marks.is_made_after(id, mark) {
    0
  } else {
    tree.marks.past_at(id, mark)?.bytes else bytes_now
  }

  Report { bytes_then, bytes_now }
}
