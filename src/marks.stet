// The moments that a caller has marked.

import sorted { SortedMap }
import ./lookup { Error }

// Each event gets a higher number than any before it.
pub type Time = Int

type Mark { name: Text }

pub type Marks {
  clock: Time = 0,
  times: SortedMap<Text, Time> = SortedMap.new(),
  marks: SortedMap<Time, Mark> = SortedMap.new(),
}

pub fn Marks.new() -> Marks { Marks {} }

fn Marks.tick(edit self) -> Time {
  @clock += 1
  @clock
}

pub fn Marks.has(self, name: Str) -> Bool { @times.has(name) }

// Oldest first.
pub fn Marks.names(self) -> List<Text> { @marks.iter().map((_, mark) => mark.name) }

pub fn Marks.time_of(self, name: Str) -> Time {
  claim if fails error { error == Error { reason: :unknown_mark, path: name } }

  @times.get(name) else fail Error { reason: :unknown_mark, path: name }
}

// Sets a mark, under a name that's free.
pub fn Marks.add(edit self, name: Str) {
  now = @tick()
  _ = @times.put(name, now)
  _ = @marks.put(now, Mark { name })
}

pub fn Marks.remove(edit self, time: Time) {
  mark = @marks.remove(time) else panic("a mark was dropped twice")
  _ = @times.remove(mark.name)
}
