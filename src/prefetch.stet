// Loads a small branch into the processor's cache when one of its folders is first used.
//
// Calls tend to come in bursts in one home, and each folder that they reach would otherwise wait
// for memory in turn. These are only hints, so a wrong guess changes no answer.

import ./backlog
import ./recent { Recent }
import ./records { Table }
import ./tree { Folder, FolderId, root }

const max_files = 256
const max_folders = 16

pub inline fn around(folders: Table<Folder>, recent: Recent, id: FolderId) {
  // A folder that's waiting was used a moment ago.
  if folders.uncounted(u32(id)).update == backlog.end { branch_of(folders, recent, id) }
}

fn branch_of(folders: Table<Folder>, recent: Recent, id: FolderId) {
  folders.uncounted(u32(id)).entries.prefetch()
  for distance in -max_folders / 2..=max_folders / 2 { folders.prefetch(Int(u32(id)) + distance) }
  top = Int(u32(idle_top(folders, id) else return))

  // A branch that was made all at once has the records that come right after its top's.
  for number in top..top + max_folders {
    folder = folders.guess(number) else return
    if number != top and u32(folder.place.folder) < top { return }
    folder.entries.prefetch()
    recent.prefetch(folder.trace)
  }
}

// The top of the small branch that a folder is in, unless some of that branch is waiting.
fn idle_top(folders: Table<Folder>, id: FolderId) -> FolderId? {
  var top = id
  for _ in 0..max_folders {
    if top == root { break }
    above = folders.uncounted(u32(top)).place.folder
    parent = folders.uncounted(u32(above))
    if parent.files > max_files { return top }
    if parent.update != backlog.end { return none }
    top = above
  }

  none
}
