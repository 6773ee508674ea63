// The latest note about each of some things, which can also be read in order of time.

import sorted { SortedMap }

// Each event gets a higher number than any before it.
pub type Time = Int

pub data Note<V: Owned> { time: Time, value: V }

// These aren't Maps, which keep their memory when they're emptied.
pub type Timeline<V: Owned> { notes: SortedMap<u32, Note<V>>, order: SortedMap<Time, u32> }

pub fn Timeline.new() -> Timeline<V> { Timeline { notes: SortedMap.new(), order: SortedMap.new() } }

pub fn Timeline.get(self, number: u32) -> read Note<V>? { @notes.get(number) }

// Replaces any earlier note about the same thing.
pub fn Timeline.put(edit self, number: u32, time: Time, take value: V) {
  if @notes.put(number, Note { time, value }) is some(earlier) { _ = @order.remove(earlier.time) }
  _ = @order.put(time, number)
}

pub fn Timeline.remove(edit self, number: u32) {
  if @notes.remove(number) is some(note) { _ = @order.remove(note.time) }
}

// The thing with the oldest note, if that was made before a time.
pub fn Timeline.oldest_before(self, time: Time) -> u32? {
  oldest = try @order.first()
  if oldest.key < time { oldest.value } else { none }
}

// The things that were noted after a time, each with its note.
pub fn Timeline.since<V: Owned + Copy>(self, time: Time) -> List<(u32, V)> {
  @order.iter().greater_than(time).map((_, number) => {
    (number, @notes.get(number)?.value else panic("a note is in the order, and is missing"))
  })
}
