// Hashes, compares and copies the bytes of names.
//
// Names vary in length from one call to the next, so a loop over their bytes would usually be
// mispredicted. These take any name of 8 to 32 bytes as four words, which overlap if it's short.

// A name, with its hash.
pub data Name { bytes: [u8], hash: u64 }

pub inline fn Name.new(bytes: [u8]) -> Name { Name { bytes, hash: hash(bytes) } }

// Each has the byte 0xff, which no text does, so no name can cancel one and zero a product.
const salts: [u64; 4] = [
  0xa076_1d64_ff3d_642f, 0xe703_7eff_a0b4_28db, 0x8ebc_6af0_9cff_c6e3, 0x5899_ffcc_7537_4cc3,
]

inline fn mix(a: u64, b: u64) -> u64 { (a *% b) ^ a.mul_high(b) }

pub inline fn hash(bytes: [u8]) -> u64 {
  var sum = u64(bytes.size), at: Size = 0
  if bytes.size < 8 {
    return mix(mix(bytes.load_le64_padded() ^ salts[0], salts[1]) ^ sum, salts[2])
  }

  last = bytes.size - 8
  loop {
    a = bytes.load_le64(min(at, last)) ^ salts[0]
    b = bytes.load_le64(min(at + 8, last)) ^ salts[1]
    c = bytes.load_le64(min(at + 16, last)) ^ salts[2]
    d = bytes.load_le64(min(at + 24, last)) ^ salts[3]
    sum = mix(mix(a, b) ^ mix(c, d) ^ sum, salts[0])
    if at + 24 >= last { return sum }
    at += 32
  }
}

pub inline fn is_same(a: [u8], b: [u8]) -> Bool {
  if a.size != b.size { return false }
  if not (8 <= a.size <= 32) { return a == b }

  last = a.size - 8
  (second, third) = (min(8, last), min(16, last))
  differences = (a.load_le64(0) ^ b.load_le64(0))
    | (a.load_le64(second) ^ b.load_le64(second))
    | (a.load_le64(third) ^ b.load_le64(third))
    | (a.load_le64(last) ^ b.load_le64(last))
  differences == 0
}

pub inline fn copy_bytes(edit to: [u8], from: [u8]) {
  require to.size == from.size

  if not (8 <= from.size <= 32) { return to.copy_from(from) }

  last = from.size - 8
  (second, third) = (min(8, last), min(16, last))
  to.store_le64(0, from.load_le64(0))
  to.store_le64(second, from.load_le64(second))
  to.store_le64(third, from.load_le64(third))
  to.store_le64(last, from.load_le64(last))
}
