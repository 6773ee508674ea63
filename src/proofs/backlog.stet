// What the backlog's links mean, and why following them finds each update below a folder once.

part of backlog

// What the links don't say of an update. An attached one's stamp is when it joined its list, and a
// vacant one's is its position in `Marks.vacant`.
spec data Mark {
  is_used: Bool = true,
  is_attached: Bool = false,
  is_stale: Bool = false,
  stamp: Int = 0,
}

// `of` has a mark for each update, and `vacant` is the list of vacant ones, from its far end.
spec data Marks { of: List<Mark> = [Mark {}], clock: Int = 0, vacant: List<UpdateId> = [] }

spec fn Marks.with_mark(self, id: Int, mark: Mark) -> Marks {
  require 0 <= id < @of.size

  Marks { ..self, of: @of.with_item_at(id, mark) }
}

spec fn Marks.unhooked(self, top: UpdateId, listed: [UpdateId]) -> Marks {
  opaque

  claim result.clock == @clock and result.vacant == @vacant and result.of.size == @of.size
  claim every id, mark in @of {
    result.of[id] == mark.unhooked(id == u32(top), is_among(listed, id))
  }

  of = range_list(0, @of.size).map(id => @of[id].unhooked(id == u32(top), is_among(listed, id)))
  Marks { ..self, of }
}

spec fn Mark.unhooked(self, is_top: Bool, is_listed: Bool) -> Mark {
  Mark {
    ..self,
    is_attached: @is_attached and not is_listed,
    is_stale: @is_stale or is_top or is_listed,
  }
}

spec fn slip_of(update: Update, mark: Mark) -> Slip {
  Slip {
    folder: u32(update.folder),
    known_peak: update.known_peak,
    bytes: update.difference.bytes,
    files: update.difference.files,
    parent: u32(update.parent),
    is_used: mark.is_used,
    is_attached: mark.is_attached,
    is_stale: mark.is_stale,
  }
}

spec fn has_right_vacancies(updates: [Update], marks: Marks, first: UpdateId) -> Bool {
  require marks.of.size == updates.size

  first == (marks.vacant.last() else end) and every at, id in marks.vacant {
    0 < u32(id) < updates.size
      and not marks.of[u32(id)].is_used
      and marks.of[u32(id)].stamp == at
      and updates[u32(id)].next == if at == 0 { end } else { marks.vacant[at - 1] }
  }
}

// Each list has just the updates that are attached to its owner, newest first.
spec fn has_right_lists(updates: [Update], marks: Marks) -> Bool {
  require marks.of.size == updates.size

  (every id, mark in marks.of { not mark.is_attached or is_in_list(updates, marks, id) })
    and every id, mark in marks.of {
      not mark.is_used or mark.is_stale or starts_list(updates, marks, id)
    }
}

spec fn is_child(updates: [Update], marks: Marks, id: UpdateId, parent: Int) -> Bool {
  require marks.of.size == updates.size

  u32(id) < updates.size
    and marks.of[u32(id)].is_attached
    and u32(updates[u32(id)].parent) == parent
}

spec fn starts_list(updates: [Update], marks: Marks, id: Int) -> Bool {
  require marks.of.size == updates.size, 0 <= id < updates.size

  first = updates[id].first_child
  first == end or (is_child(updates, marks, first, id) and updates[u32(first)].previous == end)
}

spec fn is_in_list(updates: [Update], marks: Marks, id: Int) -> Bool {
  require marks.of.size == updates.size, 0 <= id < updates.size

  (parent, previous, next) = (u32(updates[id].parent), updates[id].previous, updates[id].next)
  id != 0
    and marks.of[id].is_used
    and marks.of[id].stamp < marks.clock
    and parent < updates.size
    and marks.of[parent].is_used
    and not marks.of[parent].is_stale
    and (next == end
      or (is_child(updates, marks, next, parent) and u32(updates[u32(next)].previous) == id))
    and if previous == end {
      u32(updates[parent].first_child) == id
    } else {
      is_child(updates, marks, previous, parent)
        and u32(updates[u32(previous)].next) == id
        and marks.of[u32(previous)].stamp > marks.of[id].stamp
    }
}

spec fn with_link(listed: [UpdateId], id: UpdateId) -> [UpdateId] {
  if id == end { listed } else { listed + [id] }
}

// `listed` has just what `top` and the first `done` of its own items lead to.
spec fn is_partly_listed(
  updates: [Update],
  marks: Marks,
  top: UpdateId,
  listed: [UpdateId],
  done: Int,
) -> Bool {
  marks.of.size == updates.size
    and 0 <= done <= listed.size
    and u32(top) < updates.size
    and (every id in listed { u32(id) < updates.size and marks.of[u32(id)].is_attached })
    and (every at, id in listed {
      updates[u32(id)].parent == top
        or any earlier in 0..at { listed[earlier] == updates[u32(id)].parent }
    })
    and (every id in listed {
      id == updates[u32(top)].first_child
        or any at in 0..done { leads_to(updates[u32(listed[at])], id) }
    })
    and is_end_or_in(listed, updates[u32(top)].first_child)
    and (every at in 0..done {
      is_end_or_in(listed, updates[u32(listed[at])].next)
        and is_end_or_in(listed, updates[u32(listed[at])].first_child)
    })
    and (listed.has(top) or is_distinct(listed))
}

spec fn leads_to(update: Update, id: UpdateId) -> Bool {
  update.next == id or update.first_child == id
}

spec fn is_end_or_in(listed: [UpdateId], id: UpdateId) -> Bool { id == end or listed.has(id) }

spec fn is_fresh(updates: [Update], marks: Marks, top: UpdateId) -> Bool {
  marks.of.size == updates.size
    and has_right_lists(updates, marks)
    and u32(top) < updates.size
    and marks.of[u32(top)].is_used
    and every mark in marks.of { not (mark.is_used and mark.is_stale) }
}

proof fn listing_one_more(
  updates: [Update],
  marks: Marks,
  top: UpdateId,
  listed: [UpdateId],
  done: Int,
) {
  update = updates[u32(listed[done])]

  require is_fresh(updates, marks, top),
    is_partly_listed(updates, marks, top, listed, done),
    done < listed.size

  claim is_partly_listed(
    updates,
    marks,
    top,
    with_link(with_link(listed, update.next), update.first_child),
    done + 1,
  )

  // Only one link leads to each update, so neither of these can be in the list yet.
  prove listed.has(top) or not listed.has(update.next)
  prove listed.has(top) or not listed.has(update.first_child)
}

proof fn listing_them_all(updates: [Update], marks: Marks, top: UpdateId, listed: [UpdateId]) {
  require is_fresh(updates, marks, top), is_partly_listed(updates, marks, top, listed, listed.size)
  claim every id, mark in marks.of {
    if mark.is_attached and (updates[id].parent == top or listed.has(updates[id].parent)) {
      is_among(listed, id)
    }
  } by {
    reaching_a_child(updates, marks, top, listed, id)
  }
}

proof fn reaching_a_child(
  updates: [Update],
  marks: Marks,
  top: UpdateId,
  listed: [UpdateId],
  id: Int,
) {
  require is_fresh(updates, marks, top), is_partly_listed(updates, marks, top, listed, listed.size)
  require 0 <= id < updates.size, marks.of[id].is_attached
  require updates[id].parent == top or listed.has(updates[id].parent)
  decreases marks.clock - marks.of[id].stamp
  claim is_among(listed, id)

  if updates[id].previous != end {
    reaching_a_child(updates, marks, top, listed, u32(updates[id].previous))
  }
}
