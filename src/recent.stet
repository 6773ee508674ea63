// Remembers which folders recent paths led to, so that most calls look up only their last name.

import ./spelling { Name }
import ./tree { FolderId, root }

// A folder, and the number of names in its path.
pub data Reached { folder: FolderId, depth: Int }

// `start` counts the bytes of all the paths that were remembered before this one.
type Remembered { start: Int, folder: FolderId, size: u16, depth: u16 }

// A path's hash chooses its place in `table`. The paths themselves are end to end in `text`, except
// for the first `forgotten` bytes of them, which is how they're all forgotten in one step.
pub type Recent { table: List<Remembered>, text: List<u8>, forgotten: Int }

const unused = Remembered { start: -1, folder: root, size: 0, depth: 0 }

// The table grows with the volume, until the two lists take 5 MB.
const min_folders = 4
const max_table_size = 1 << 16
const text_per_path = 64

pub fn Recent.new() -> Recent { Recent { table: [], text: [], forgotten: 0 } }

inline fn Recent.place_of(self, path: Name) -> Int { Int(path.hash >> 32) & (@table.size - 1) }

pub inline fn Recent.get(self, path: Name) -> Reached? {
  kept = try @table.get(@place_of(path))
  if kept.start < @forgotten { return none }
  if not spelling.is_same(@text[kept.start - @forgotten..][..kept.size], path.bytes) { return none }
  Reached { folder: kept.folder, depth: kept.depth }
}

// `folders` is how many the volume has.
pub fn Recent.remember(edit self, path: Name, reached: Reached, folders: Size) {
  if folders < min_folders { return }

  size = u16.of(path.bytes.size) else return
  if @table.size < min(2 * folders, max_table_size) {
    @table = List.filled(min(2 << folders.bit_width(), max_table_size), unused)
  }

  if @text.size + size > @table.size * text_per_path { @forget_all() }
  start = @forgotten + @text.size
  @table[@place_of(path)] = Remembered {
    start,
    folder: reached.folder,
    size,
    depth: u16(reached.depth),
  }

  @text.extend(path.bytes)
}

// This has to be called whenever a folder is moved or removed.
pub fn Recent.forget_all(edit self) {
  @forgotten += @text.size
  @text.clear()
}
