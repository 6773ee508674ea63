// Finds a name's slot in a folder that has several pages. It's a hash table of four bytes a name,
// whose buckets are one cache line each. The names themselves stay in the pages.

import masks
import ./spelling { Name }

// Each lane has a slot in its low bits, and part of its name's hash in the rest. But the last lane
// has the number of lanes in use, and the flag `overflowed`.
type Bucket = [u32; 16]

const lanes = 15
const overflowed: u32 = 16
const max_names_per_bucket = 11

// A name whose bucket is full goes in `overflow`, and not in the next bucket. So names that were
// chosen to collide here cost no more than they would in a Map.
pub type Index { buckets: List<Bucket>, overflow: Map<List<u8>, u32> }

// Makes an empty index for at least this many slots.
pub fn Index.new(slots: Size) -> Index {
  buckets = 1 << (slots / max_names_per_bucket).bit_width()
  Index { buckets: List.filled(buckets, [u32(0); 16]), overflow: Map() }
}

// Every slot has to be below this.
pub fn Index.capacity(self) -> Int { @buckets.size * max_names_per_bucket }

inline fn Index.bucket_of(self, name: Name) -> Int { Int(name.hash >> 32) & (@buckets.size - 1) }

inline fn Index.slot_mask(self) -> u32 { u32(min(@buckets.size * 16, 1 << 32) - 1) }

inline fn Index.lane_for(self, name: Name, slot: u32) -> u32 {
  (u32.wrap(name.hash) & ~@slot_mask()) | slot
}

inline fn used(bucket: Bucket) -> Int { bucket[lanes] % overflowed }

// `find_at` returns what's in a slot, if that has the name.
pub inline fn Index.find<T: Plain>(self, name: Name, find_at: fn(u32) -> T?) -> T? {
  bucket = @buckets[@bucket_of(name)]
  (mask, wanted) = (@slot_mask(), @lane_for(name, 0))
  var matches = u64(masks.bitmask_x16(lane => (bucket[lane] & ~mask) == wanted))
  matches &= (u64(1) << used(bucket)) - 1
  while matches != 0 {
    slot = bucket[masks.first_set_bit(matches)] & mask
    if find_at(slot) is some(found) { return found }
    matches = masks.clear_first_set_bit(matches)
  }

  if bucket[lanes] >= overflowed { find_at(try @find_in_overflow(name.bytes)) } else { none }
}

fn Index.find_in_overflow(self, name: [u8]) -> u32? { @overflow.get(name) }

pub fn Index.add(edit self, name: Name, slot: u32) {
  require slot < @capacity()

  lane = @lane_for(name, slot)
  edit bucket = @buckets[@bucket_of(name)]
  if used(bucket) < lanes {
    bucket[used(bucket)] = lane
    bucket[lanes] += 1
  } else {
    bucket[lanes] |= overflowed
    @overflow[name.bytes] = slot
  }
}

pub fn Index.remove(edit self, name: Name, slot: u32) {
  lane = @lane_for(name, slot)
  edit bucket = @buckets[@bucket_of(name)]
  if bucket[..used(bucket)].find(lane) is some(at) {
    bucket[lanes] -= 1
    bucket[at] = bucket[used(bucket)]
  } else if @overflow.swap_remove(name.bytes) is none {
    panic("a name was missing from its folder's index")
  }
}
