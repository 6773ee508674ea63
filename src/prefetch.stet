// Loads a small branch into the processor's cache when one of its folders is first used.
//
// Calls tend to come in bursts in one home, and each folder that they reach would otherwise wait
// for memory in turn. These are only hints, so a wrong guess changes no answer.

import ./backlog
import ./recent { Recent }
import ./records { Table }
import ./tree { Folder, FolderId, root }

const max_files = 256
const max_folders = 16

// The numbers of the records that were prefetched last.
pub type Prefetcher { start: Int = 0, end: Int = 0 }

pub fn Prefetcher.new() -> Prefetcher { Prefetcher {} }

pub inline fn Prefetcher.around(edit self, folders: Table<Folder>, recent: Recent, id: FolderId) {
  // A folder that's waiting was used a moment ago.
  if not (@start <= u32(id) < @end) and folders.uncounted(u32(id)).update == backlog.end {
    @branch_of(folders, recent, id)
  }
}

fn Prefetcher.branch_of(edit self, folders: Table<Folder>, recent: Recent, id: FolderId) {
  for distance in -max_folders / 2..=max_folders / 2 { folders.prefetch(Int(u32(id)) + distance) }
  folders.uncounted(u32(id)).entries.prefetch()
  @start = u32(idle_top(folders, id) else return)
  @end = @start

  // A branch that was made all at once has the records that come right after its top's.
  while @end < @start + max_folders and folders.guess(@end) is some(folder) {
    if @end != @start and u32(folder.place.folder) < @start { return }
    folder.entries.prefetch()
    recent.prefetch(folder.trace)
    @end += 1
  }
}

// The top of the small branch that a folder is in, unless some of that branch is waiting.
fn idle_top(folders: Table<Folder>, id: FolderId) -> FolderId? {
  var top = id
  for _ in 0..max_folders {
    if top == root { break }
    above = folders.uncounted(u32(top)).place.folder
    parent = folders.uncounted(u32(above))
    if parent.files > max_files { return top }
    if parent.update != backlog.end { return none }
    top = above
  }

  none
}
