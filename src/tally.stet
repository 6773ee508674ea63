// A folder's recursive sums, and the part of them that its parent hasn't been given yet.

// An amount of space, or a difference between two.
//
// A volume's bytes fit in an Int, but a folder can hear that one child grew before it hears that
// another shrank, so a sum with updates pending needs more room.
pub data Usage { bytes: i128 = 0, files: Int = 0 }

pub fn Usage.plus(self, other: Usage) -> Usage {
  Usage { bytes: @bytes + other.bytes, files: @files + other.files }
}

pub fn Usage.minus(self, other: Usage) -> Usage {
  Usage { bytes: @bytes - other.bytes, files: @files - other.files }
}

pub type Tally { pub readonly total: Usage, pub readonly pending: Usage }

pub fn Tally.new() -> Tally { Tally { total: Usage {}, pending: Usage {} } }

// Applies a difference, and combines it with those that are pending.
pub fn Tally.add(edit self, difference: Usage) {
  @total = @total.plus(difference)
  @pending = @pending.plus(difference)
}

// Returns the combined difference, which the caller has to add to the parent.
pub fn Tally.take_pending(edit self) -> Usage { replace(edit @pending, Usage {}) }

// Returns the difference that undoes all that the parent has been given. The whole total is then
// pending, for whichever parent comes next.
pub fn Tally.withdraw(edit self) -> Usage { replace(edit @pending, @total).minus(@total) }
