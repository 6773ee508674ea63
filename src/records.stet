// The simulated medium: tables of numbered records, which count each read and write.
//
// Each kind of record is counted by its own table: folders in `Tree`, files in `Files` and links in
// `Links`. A table counts every `add`, `read`, `write` and `remove` by itself. Code that takes a
// short cut, such as a cache or `uncounted`, calls `count_reads` or `count_writes` for what a plain
// volume would have touched. There's no other way to count.

// How many records have been read and written. It counts as a volume with no cache would, so a
// record that's read twice counts twice. Changing a record in place counts as one write.
pub data Traffic { reads: Int = 0, writes: Int = 0 }

pub fn Traffic.plus(self, other: Traffic) -> Traffic {
  Traffic { reads: @reads + other.reads, writes: @writes + other.writes }
}

// The traffic between an earlier count and this one.
pub fn Traffic.since(self, earlier: Traffic) -> Traffic {
  Traffic { reads: @reads - earlier.reads, writes: @writes - earlier.writes }
}

pub type Table<T: Owned> { records: List<T?>, vacant: List<u32>, pub readonly traffic: Traffic }
  claim every number in @vacant { number < @records.size and @records[number] is none }
  claim every later in 0..@vacant.size {
    every earlier in 0..later { @vacant[earlier] != @vacant[later] }
  }

pub fn Table.new() -> Table<T> { Table { records: [], vacant: [], traffic: Traffic {} } }

pub spec fn Table.all(self) -> [T?] { @records }

// How many records are in use.
pub fn Table.count(self) -> Int { @records.size - @vacant.size }

// The number that the next record will get, which may be that of one that was removed.
pub fn Table.next_number(self) -> u32 {
  @vacant.last() else u32.of(@records.size) else panic("a table holds at most 2^32 records")
}

// Stores a record and returns its number.
pub fn Table.add(edit self, take record: T) -> u32 {
  claim identical(@records[result], some(old record))

  // No record that's in use is overwritten.
  claim every at, kept in old @records { kept is none or identical(@records[at], kept) }

  @traffic.writes += 1
  number = @next_number()
  if @vacant.pop() is none { @records.push(record) } else { @records[number] = record }
  number
}

// Reads a record, and returns what `pick` takes from it.
pub fn Table.read<T: Owned, R: Owned>(edit self, number: u32, pick: fn(T) -> R) -> R {
  @traffic.reads += 1
  pick(@records[number] else panic("a record was read after it was removed"))
}

// Returns the record itself, to be changed in place.
pub fn Table.write(edit self, number: u32) -> edit T {
  @traffic.writes += 1
  @records[number] else panic("a record was written after it was removed")
}

// Reaches a record without counting it. That's for what a real volume would keep in memory, or for
// a caller that counts its own visits.
pub fn Table.uncounted(self, number: u32) -> edit T {
  @records[number] else panic("a record was used after it was removed")
}

// The same, for a guess, which may not be the number of any record.
pub fn Table.guess(self, number: Int) -> read T? { try @records.get(number) }

pub fn Table.prefetch(self, number: Int) { @records.prefetch(number) }

pub fn Table.count_reads(edit self, reads: Int) { @traffic.reads += reads }

pub fn Table.count_writes(edit self, writes: Int) { @traffic.writes += writes }

pub fn Table.remove(edit self, number: u32) -> T {
  @traffic.writes += 1
  record = @records[number].take() else panic("a record was removed twice")
  @vacant.push(number)
  record
}
