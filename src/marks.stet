// The moments that a caller has marked, and what the folders were then. src/tree/marking.stet says
// what they're told, and when.
//
// Nothing is pending when a mark is set, so each folder's record is exact. The first change to a
// record after that saves it as a past, which serves every mark since the change before. So a
// change saves at most one, however many marks there are. These hold between calls:
// - A folder has a note in `changes` if, and only if, it was made or changed after the oldest mark.
// - A past is kept for as long as some mark falls in its span, and the newest of those holds it.
// - Each note and each past has one hold on its folder's visit to the parent that it names.

import sorted { SortedMap }
import ./timeline { Time, Timeline }
import ./tree { FileId, FolderId }
import ./visits { Visits }

// Before any mark.
const long_ago = 0

// What a report needs to know of a folder. The root has no parent.
pub data Standing { parent: FolderId?, name: Text, bytes: Int }

// What a folder was, from a time until its next change.
type Past { from: Time, standing: Standing }

// By folder, and the end of the span.
type Pasts = SortedMap<(u32, Time), Past>

// The end of each past that a mark holds, by its start and its folder.
type Held = SortedMap<(Time, u32), Time>

type Mark { name: Text, held: Held = SortedMap.new() }

// A removed folder's number is used again, so `made` tells this one from those that had it before.
type Change { made: Time, parent: FolderId? }

// There's always at least one mark.
pub type Marks {
  clock: Time = long_ago,
  times: SortedMap<Text, Time> = SortedMap.new(),
  marks: SortedMap<Time, Mark> = SortedMap.new(),
  changes: Timeline<Change> = Timeline.new(),
  pasts: Pasts = SortedMap.new(),
  pub readonly visits: Visits = Visits.new(),

  // For each file whose charge has passed since the oldest mark, the removal that last passed it.
  pub readonly handovers: Timeline<Text> = Timeline.new(),
}
  claim @marks.is_valid() and @pasts.is_valid()
  claim every time: Time {
    if @marks.has(time) { time <= @clock }
  }
  claim every key: (u32, Time) {
    if @pasts.has(key) { key.1 <= @clock }
  }
  claim every time: Time {
    if @marks.get(time) is some(mark) { may_hold(mark.held, time, @marks, @pasts, @clock) }
  }

  // No change to a folder, and no mark that's set or dropped, takes a past from a mark that's kept.
  claim every pub method { keeps_pasts(@pasts, old @pasts, @marks) }

spec fn keeps_pasts(pasts: Pasts, before: Pasts, marks: SortedMap<Time, Mark>) -> Bool {
  every key: (u32, Time) {
    every mark: Time {
      if marks.has(mark) and before.get(key) is some(past) and past.from < mark < key.1 {
        pasts.get(key) == past
      }
    }
  }
}

// These pasts start when `held` says, and no mark after `time` falls in their spans.
spec fn may_hold(
  held: Held,
  time: Time,
  marks: SortedMap<Time, Mark>,
  pasts: Pasts,
  clock: Time,
) -> Bool {
  held.is_valid() and every key: (Time, u32) {
    if held.get(key) is some(until) {
      until <= clock
        and (pasts.get((key.1, until)) is not some(past) or past.from == key.0)
        and every later: Time {
          if marks.has(later) and later > time { later >= until }
        }
    }
  }
}

pub fn Marks.new(first: Str) -> Marks {
  var marks = Marks {}
  marks.add(first)
  marks
}

fn Marks.tick(edit self) -> Time {
  @clock += 1
  @clock
}

pub fn Marks.count(self) -> Int { @marks.size }

// Oldest first.
pub fn Marks.names(self) -> List<Text> { @marks.iter().map((_, mark) => mark.name) }

pub fn Marks.time_of(self, name: Str) -> Time? { @times.get(name) }

// Sets a mark, under a name that's free. Nothing may be pending.
pub fn Marks.add(edit self, name: Str) {
  now = @tick()
  _ = @times.put(name, now)
  _ = @marks.put(now, Mark { name })
}

// Drops a mark that isn't the only one. The one before it takes over the pasts that it needs, and
// the rest are released.
pub fn Marks.remove(edit self, time: Time) {
  previous = @marks.iter().less_than(time).descending().next()?.key
  prove every other: Time {
    if @marks.has(other) and other < time { previous is some(latest) and other <= latest }
  }

  prove if previous is some(earlier) { earlier < time }
  Mark { name, held } = @marks.remove(time) else panic("a mark was dropped twice")
  _ = @times.remove(name)
  needed = release_since(previous, held, edit @pasts, edit @visits)
  prove may_hold(needed, time, @marks, @pasts, @clock)
  prove every other: Time {
    if @marks.get(other) is some(mark) { may_hold(mark.held, other, @marks, @pasts, @clock) }
  }

  if previous is some(earlier) and edit @marks.get(earlier) is some(heir) {
    merge(edit heir.held, needed)
  }

  @forget_before(@marks.first()?.key else panic("the only mark was dropped"))
}

// Releases the pasts that start after the previous mark, and returns the rest.
fn release_since(previous: Time?, take held: Held, edit pasts: Pasts, edit visits: Visits) -> Held {
  proved require held.is_valid() and pasts.is_valid()
  claim is_released(previous, result, old held, pasts, old pasts)

  var rest = held
  while rest.last()?.key is some((from, folder)) and from >= (previous else long_ago) {
    invariant is_released(previous, rest, old held, pasts, old pasts)

    until = rest.remove((from, folder)) else panic("a mark's last past is missing")
    past = pasts.remove((folder, until)) else panic("a past was released twice")
    if past.standing.parent is some(parent) { visits.release(parent, FolderId(folder)) }
  }

  rest
}

// Nothing is added or altered, and any past that's gone was held, and started after `previous`.
spec fn is_released(previous: Time?, rest: Held, held: Held, pasts: Pasts, before: Pasts) -> Bool {
  rest.is_valid()
    and pasts.is_valid()
    and (every key: (Time, u32) { not rest.has(key) or rest.get(key) == held.get(key) })
    and every key: (u32, Time) {
      pasts.get(key) == before.get(key)
        or (not pasts.has(key) and any from: Time {
          held.get((from, key.0)) == key.1 and from >= (previous else long_ago)
        })
    }
}

// Moving the smaller set keeps it cheap to drop many marks, newest first.
fn merge(edit held: Held, take more: Held) {
  proved require held.is_valid() and more.is_valid()
  claim held.is_valid() and is_from(held, old held, old more)

  var rest = more
  if held.size < rest.size { swap(edit held, edit rest) }
  while rest.pop_last() is some(entry) {
    invariant held.is_valid()
      and rest.is_valid()
      and is_from(held, old held, old more)
      and is_from(rest, old held, old more)

    _ = held.put(entry.key, entry.value)
  }
}

spec fn is_from(held: Held, one: Held, other: Held) -> Bool {
  every key: (Time, u32) {
    not held.has(key) or held.get(key) == one.get(key) or held.get(key) == other.get(key)
  }
}

// Drops the notes that are older than every mark.
fn Marks.forget_before(edit self, oldest: Time) {
  claim identical(@marks, old @marks) and identical(@pasts, old @pasts)

  while @changes.oldest_before(oldest) is some(folder) { @forget(FolderId(folder)) }
  while @handovers.oldest_before(oldest) is some(file) { @handovers.remove(file) }
}

// Whether a change to a folder would lose what the newest mark saw of it.
pub fn Marks.needs(self, id: FolderId) -> Bool { @changed_at(id) < @newest() }

fn Marks.newest(self) -> Time {
  claim every time: Time {
    if @marks.has(time) { time <= result }
  }

  @marks.last()?.key else panic("there's no mark")
}

fn Marks.changed_at(self, id: FolderId) -> Time { @changes.get(u32(id))?.time else long_ago }

// Keeps what the newest mark `needs` of a folder, which is about to change.
pub fn Marks.save(edit self, id: FolderId, take standing: Standing) {
  (from, newest) = (@changed_at(id), @newest())
  now = @tick()
  if standing.parent is some(parent) { @visits.hold(parent, id, now) }
  @note(id, now, Change { made: @made_at(id), parent: standing.parent })
  _ = @pasts.put((u32(id), now), Past { from, standing })
  prove every time: Time {
    if @marks.get(time) is some(mark) {
      time <= newest and may_hold(mark.held, time, @marks, @pasts, @clock)
    }
  }

  spec (marks, pasts) = (@marks, @pasts)
  edit mark = @marks.get(newest) else panic("the newest mark is missing")
  prove may_hold(mark.held, newest, marks, pasts, now)
  _ = mark.held.put((from, u32(id)), now)
  prove may_hold(mark.held, newest, marks, pasts, now)
  prove every time: Time { @marks.has(time) == marks.has(time) }
}

pub fn Marks.note_made(edit self, id: FolderId, parent: FolderId) {
  now = @tick()
  @note(id, now, Change { made: now, parent })
}

pub fn Marks.note_moved(edit self, id: FolderId, parent: FolderId) {
  now = @tick()
  @note(id, now, Change { made: @made_at(id), parent })
}

fn Marks.note(edit self, id: FolderId, now: Time, change: Change) {
  if change.parent is some(parent) { @visits.hold(parent, id, now) }
  if @present_parent(id) is some(parent) { @visits.release(parent, id) }
  @changes.put(u32(id), now, change)
}

// Drops a folder's note, and leaves its pasts.
pub fn Marks.forget(edit self, id: FolderId) {
  if @present_parent(id) is some(parent) { @visits.release(parent, id) }
  @changes.remove(u32(id))
}

// Where the folder with this number is, if there is one and it's changed since the oldest mark.
pub fn Marks.present_parent(self, id: FolderId) -> FolderId? {
  (try @changes.get(u32(id))).value.parent
}

// When a folder was made. If that was before the oldest mark, this may be any time before it.
pub fn Marks.made_at(self, id: FolderId) -> Time { @changes.get(u32(id))?.value.made else long_ago }

// The folder that had this number at a mark, unless there was none or it hasn't changed since.
pub fn Marks.past_at(self, id: FolderId, mark: Time) -> read Standing? {
  next = try @pasts.iter().greater_than((u32(id), mark)).next()
  if next.key.0 == u32(id) and next.value.from < mark { next.value.standing } else { none }
}

pub fn Marks.note_handover(edit self, file: FileId, removed: Str) {
  now = @tick()
  @handovers.put(u32(file), now, removed)
}

pub fn Marks.forget_file(edit self, file: FileId) { @handovers.remove(u32(file)) }
