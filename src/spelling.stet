// Hashes, compares and copies the bytes of names and paths.
//
// Their lengths vary from one call to the next, so a loop over their bytes would usually be
// mispredicted. Instead, any name of 8 to 32 bytes is taken as four words, and any path of 16 to 64
// bytes as four rows of 16. The pieces overlap if it's short.

import masks

pub data Name { bytes: [u8], hash: u64 }

// The path of a folder. The root's is empty.
pub data Route { bytes: [u8], hash: u64 }

pub inline fn Name.new(bytes: [u8]) -> Name { Name { bytes, hash: hash_name(bytes) } }

pub inline fn Route.new(bytes: [u8]) -> Route {
  Route { bytes, hash: if bytes.size >= 16 { hash_rows(bytes) } else { hash_name(bytes) } }
}

pub inline fn Name.matches(self, other: [u8]) -> Bool {
  if other.size != @bytes.size { return false }
  if not is_four_words(other) { return is_same(@bytes, other) }

  var differences: u64 = 0
  each_word(other.size, at => differences |= @bytes.load_le64(at) ^ other.load_le64(at))
  differences == 0
}

pub inline fn Route.matches(self, other: [u8]) -> Bool {
  if other.size != @bytes.size { return false }
  if not (16 <= other.size <= 64) { return is_same(@bytes, other) }

  var same = u16.max_value()
  each_row(other.size, at => same &= masks.bitmask_x16(k => @bytes[at + k] == other[at + k]))
  same == u16.max_value()
}

pub inline fn copy_name(edit to: [u8], from: [u8]) {
  require to.size == from.size
  claim to == from

  if not is_four_words(from) { return to.copy_from(from) }
  each_word(from.size, at => to.store_le64(at, from.load_le64(at)))
}

pub inline fn last_slash(path: [u8]) -> Size? {
  if path.size >= 16 {
    tail = path.last_items(48)
    (middle, last) = (min(16, tail.size - 16), tail.size - 16)
    slashes =
      slashes_at(tail, 0) | (slashes_at(tail, middle) << middle) | (slashes_at(tail, last) << last)
    if slashes != 0 { return path.size - tail.size + slashes.bit_width() - 1 }
  }

  path.find_last('/')
}

inline fn slashes_at(bytes: [u8], at: Size) -> u64 { masks.bitmask_x16(k => bytes[at + k] == '/') }

inline fn is_four_words(name: [u8]) -> Bool { 8 <= name.size <= 32 }

inline fn each_word(size: Size, visit: fn(Int)) {
  visit(0)
  visit(min(8, size - 8))
  visit(min(16, size - 8))
  visit(size - 8)
}

inline fn each_row(size: Size, visit: fn(Int)) {
  visit(0)
  visit(min(16, size - 16))
  visit(min(32, size - 16))
  visit(size - 16)
}

fn is_same(a: [u8], b: [u8]) -> Bool { a == b }

// These hashes are quick, and easy to collide on purpose, so each table has to bound what a
// collision costs.
const salt: u64 = 0x9e37_79b9_7f4a_7c15

inline fn absorb(sum: u64, word: u64) -> u64 { sum.rotate_left(27) +% word }

inline fn scramble(sum: u64) -> u64 { (sum *% salt) ^ sum.mul_high(salt) }

inline fn hash_name(bytes: [u8]) -> u64 {
  if not is_four_words(bytes) { return hash_odd_name(bytes) }

  var sum = u64(bytes.size)
  each_word(bytes.size, at => sum = absorb(sum, bytes.load_le64(at)))
  scramble(sum)
}

fn hash_odd_name(bytes: [u8]) -> u64 {
  if bytes.size >= 16 { hash_rows(bytes) } else { scramble(bytes.load_le64_padded()) }
}

inline fn hash_rows(bytes: [u8]) -> u64 {
  require bytes.size >= 16

  var sum = u64(bytes.size), rest = bytes
  while rest.size > 64 {
    sum = absorb(sum, hash_block(u64(rest.size), rest[..64]))
    rest = rest[64..]
  }

  hash_block(sum, bytes.last_items(64))
}

inline fn hash_block(earlier: u64, block: [u8]) -> u64 {
  var sum = earlier
  each_row(
    block.size,
    at => sum = absorb(absorb(sum, block.load_le64(at)), block.load_le64(at + 8)),
  )
  scramble(sum)
}
