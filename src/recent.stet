// Remembers which folders recent paths led to, so that most calls look up only their last name.

import ./spelling { Route }
import ./tree { FolderId, root }

// A folder, and the number of names in its path.
pub data Reached { folder: FolderId, depth: Int }

// `log` has each path after a header that gives its folder, and is all that's trusted. The buckets
// only say where to look, so they can be left as they are when the log is emptied.
pub type Recent { buckets: List<Bucket>, log: List<u8> }

// The last eight paths that hashed here, newest first. With the folder's number at hand, the
// processor can fetch its record while it's still waiting for the log.
type Bucket {
  checks: [u16; 8] = [0; 8],
  lines: [u16; 8] = [0; 8],
  folders: [FolderId; 8] = [root; 8],
}

// Where a path was last remembered, for prefetching it.
pub type Trace { bucket: u16, line: u16 }

pub const no_trace = Trace { bucket: 0, line: 0 }

// Each header starts a line of the log.
const line_size = 64
const header_size = 8

// Both lists grow with the volume, until they take 4.5 MB. A tiny volume has neither.
const min_folders = 4
const max_buckets = 1 << 13
const lines_per_bucket = 8

pub fn Recent.new() -> Recent { Recent { buckets: [], log: [] } }

inline fn Recent.bucket_of(self, path: Route) -> Int { Int(path.hash >> 32) & (@buckets.size - 1) }

// A header without its last byte, which is the depth. No text has the byte 0xff, so a line that's
// in the middle of a long path can't be taken for one.
inline fn header_of(folder: FolderId, size: u16) -> u64 {
  0xff | (u64(size) << 8) | (u64(u32(folder)) << 24)
}

pub inline fn Recent.get(self, path: Route) -> Reached? {
  bucket = @buckets.get(@bucket_of(path)) else return none
  var matches: u8 = 0
  for way in 0..8 {
    matches |= if bucket.checks[way] == u16.wrap(path.hash) { u8(1) << way } else { 0 }
  }

  if matches == 0 { return none }

  way = matches.trailing_zeros()
  (folder, start) = (bucket.folders[way], Int(bucket.lines[way]) * line_size)
  size = try u16.of(path.bytes.size)
  logged = try @log.slice(start, start + header_size + size)
  if logged.load_le64(0) & ((1 << 56) - 1) != header_of(folder, size) { return none }
  if not path.matches(logged[header_size..]) { return none }
  Reached { folder, depth: logged[header_size - 1] }
}

// `folders` is how many the volume has. A path that's too long or deep for a header is left out.
pub fn Recent.remember(edit self, path: Route, reached: Reached, folders: Size) -> Trace {
  if folders < min_folders { return no_trace }

  size = u16.of(path.bytes.size) else return no_trace
  depth = u8.of(reached.depth) else return no_trace
  if @buckets.size < min(folders / 2, max_buckets) {
    @buckets = List.filled(min(1 << folders.bit_width(), max_buckets), Bucket {})
  }

  if @log.size >= @buckets.size * lines_per_bucket * line_size { @forget_all() }
  line = u16(@log.size / line_size)
  @log.put_le64(header_of(reached.folder, size) | (u64(depth) << 56))
  @log.extend(path.bytes)
  @log.grow_to(@log.size.round_up(line_size), 0)

  number = @bucket_of(path)
  edit bucket = @buckets[number]
  push_front(edit bucket.checks, u16.wrap(path.hash))
  push_front(edit bucket.lines, line)
  push_front(edit bucket.folders, reached.folder)
  Trace { bucket: u16(number), line }
}

inline fn push_front<T: Plain>(edit ways: [T; 8], newest: T) {
  for way in reverse 1..8 { ways[way] = ways[way - 1] }
  ways[0] = newest
}

pub inline fn Recent.prefetch(self, trace: Trace) {
  @buckets.prefetch(trace.bucket)
  @log.prefetch(Int(trace.line) * line_size)
}

// This has to be called whenever a folder is moved or removed.
pub fn Recent.forget_all(edit self) { @log.clear() }
