// Hashes, compares and copies the bytes of names.
//
// Names vary in length from one call to the next, so a loop over their bytes would usually be
// mispredicted. These take any name of 8 to 32 bytes as four words, which overlap if it's short.

import masks

// A name or a path, with its hash.
pub data Name { bytes: [u8], hash: u64 }

pub inline fn Name.new(bytes: [u8]) -> Name { Name { bytes, hash: hash(bytes) } }

// Each has the byte 0xff, which no text does, so no name can cancel one and zero a product.
const salts: [u64; 4] = [
  0xa076_1d64_ff3d_642f, 0xe703_7eff_a0b4_28db, 0x8ebc_6af0_9cff_c6e3, 0x5899_ffcc_7537_4cc3,
]

inline fn mix(a: u64, b: u64) -> u64 { (a *% b) ^ a.mul_high(b) }

pub inline fn hash(bytes: [u8]) -> u64 {
  var sum = u64(bytes.size), at: Size = 0
  if bytes.size < 8 {
    return mix(mix(bytes.load_le64_padded() ^ salts[0], salts[1]) ^ sum, salts[2])
  }

  last = bytes.size - 8
  loop {
    a = bytes.load_le64(min(at, last)) ^ salts[0]
    b = bytes.load_le64(min(at + 8, last)) ^ salts[1]
    c = bytes.load_le64(min(at + 16, last)) ^ salts[2]
    d = bytes.load_le64(min(at + 24, last)) ^ salts[3]
    sum = mix(mix(a, b) ^ mix(c, d) ^ sum, salts[0])
    if at + 24 >= last { return sum }
    at += 32
  }
}

pub inline fn is_same(a: [u8], b: [u8]) -> Bool {
  if a.size != b.size { return false }
  if a.size < 8 { return a == b }

  last = a.size - 8
  var at: Size = 0
  loop {
    var differences: u64 = 0
    for word in 0..4 {
      start = min(at + 8 * word, last)
      differences |= a.load_le64(start) ^ b.load_le64(start)
    }

    if differences != 0 { return false }
    if at + 24 >= last { return true }
    at += 32
  }
}

pub inline fn copy_bytes(edit to: [u8], from: [u8]) {
  require to.size == from.size

  if not (8 <= from.size <= 32) { return to.copy_from(from) }

  last = from.size - 8
  (second, third) = (min(8, last), min(16, last))
  to.store_le64(0, from.load_le64(0))
  to.store_le64(second, from.load_le64(second))
  to.store_le64(third, from.load_le64(third))
  to.store_le64(last, from.load_le64(last))
}

pub inline fn last_slash(path: [u8]) -> Size? {
  if path.size < 16 { return path.find_last('/') }

  var found = -1
  for block in 1..=3 {
    start = max(path.size - 16 * block, 0)
    slashes = masks.bitmask_x16(at => path[start + at] == '/')
    found = max(found, if slashes == 0 { -1 } else { start + slashes.bit_width() - 1 })
  }

  if found >= 0 { found } else { path.find_last('/') }
}
