// Which of each folder's subfolders have come, gone or changed, and when each last did. It lets a
// report pass over all the others.

import sorted { SortedMap }
import ./timeline { Time }
import ./tree { FolderId }

// `holds` counts the pasts and the notes that put the child in the parent.
type Visit { time: Time, holds: Int }

pub type Visits {
  visits: SortedMap<(u32, u32), Visit>,     // By parent and child.
  order: SortedMap<(u32, Time), FolderId>,  // The children, by parent and time.
}

pub fn Visits.new() -> Visits { Visits { visits: SortedMap.new(), order: SortedMap.new() } }

// Notes that a child was in a parent at this time. It's remembered until each hold is released.
pub fn Visits.hold(edit self, parent: FolderId, child: FolderId, time: Time) {
  key = (u32(parent), u32(child))
  if edit @visits.get(key) is some(visit) {
    visit.holds += 1
    if visit.time == time { return }
    _ = @order.remove((u32(parent), replace(edit visit.time, time)))
  } else {
    _ = @visits.put(key, Visit { time, holds: 1 })
  }

  _ = @order.put((u32(parent), time), child)
}

pub fn Visits.release(edit self, parent: FolderId, child: FolderId) {
  key = (u32(parent), u32(child))
  edit visit = @visits.get(key) else panic("a visit was released more often than it was held")
  visit.holds -= 1
  if visit.holds == 0 {
    _ = @order.remove((u32(parent), visit.time))
    _ = @visits.remove(key)
  }
}

// The children that were noted in a parent after a time. Each comes once.
pub fn Visits.since(self, parent: FolderId, time: Time) -> List<FolderId> {
  later = @order.iter().greater_than((u32(parent), time))
  later.at_most((u32(parent), Int.max_value())).map((_, child) => child)
}
