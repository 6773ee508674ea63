// An amount of space, or a difference between two.

// A volume's bytes fit in an Int, but a folder can hear that one child grew before it hears that
// another shrank, so a sum with updates pending needs more room.
pub data Usage { bytes: i128 = 0, files: Int = 0 }

pub fn Usage.plus(self, other: Usage) -> Usage {
  Usage { bytes: @bytes + other.bytes, files: @files + other.files }
}

pub fn Usage.minus(self, other: Usage) -> Usage {
  Usage { bytes: @bytes - other.bytes, files: @files - other.files }
}
