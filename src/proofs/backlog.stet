// What the backlog's links mean, and why following them finds each update below a folder once.

part of backlog

// What the links don't say of an update. An attached one's stamp is when it joined its list, and a
// vacant one's is its position in `Marks.vacant`.
spec data Mark {
  is_used: Bool = true,
  is_attached: Bool = false,
  is_stale: Bool = false,
  stamp: Int = 0,
}

// `of` has a mark for each update, and `vacant` is the list of vacant ones, from its far end.
spec data Marks { of: List<Mark> = [Mark {}], clock: Int = 0, vacant: List<UpdateId> = [] }

spec fn Marks.with_mark(self, id: Int, mark: Mark) -> Marks {
  require 0 <= id < @of.size

  Marks { ..self, of: @of.with_item_at(id, mark) }
}

spec fn Marks.unhooked(self, top: UpdateId, listed: [UpdateId]) -> Marks {
  opaque

  claim result.clock == @clock and result.vacant == @vacant and result.of.size == @of.size
  claim every id, mark in @of {
    result.of[id] == mark.unhooked(id == u32(top), is_among(listed, id))
  }

  of = range_list(0, @of.size).map(id => @of[id].unhooked(id == u32(top), is_among(listed, id)))
  Marks { ..self, of }
}

spec fn Mark.unhooked(self, is_top: Bool, is_listed: Bool) -> Mark {
  Mark {
    ..self,
    is_attached: @is_attached and not is_listed,
    is_stale: @is_stale or is_top or is_listed,
  }
}

spec fn slip_of(update: Update, mark: Mark) -> Slip {
  Slip {
    folder: u32(update.folder),
    known_peak: update.known_peak,
    bytes: update.difference.bytes,
    files: update.difference.files,
    parent: u32(update.parent),
    is_used: mark.is_used,
    is_attached: mark.is_attached,
    is_stale: mark.is_stale,
  }
}

spec fn has_right_vacancies(updates: [Update], marks: Marks, first: UpdateId) -> Bool {
  require marks.of.size == updates.size

  first == (marks.vacant.last() else end) and every at, id in marks.vacant {
    0 < u32(id) < updates.size
      and not marks.of[u32(id)].is_used
      and marks.of[u32(id)].stamp == at
      and updates[u32(id)].next == if at == 0 { end } else { marks.vacant[at - 1] }
  }
}

// Each list has just the updates that are attached to its owner, newest first.
spec fn has_right_lists(updates: [Update], marks: Marks) -> Bool {
  require marks.of.size == updates.size

  (every id, mark in marks.of { not mark.is_attached or is_in_list(updates, marks, id) })
    and every id, mark in marks.of {
      not mark.is_used or mark.is_stale or starts_list(updates, marks, id)
    }
}

spec fn is_child(updates: [Update], marks: Marks, id: UpdateId, parent: Int) -> Bool {
  require marks.of.size == updates.size

  u32(id) < updates.size
    and marks.of[u32(id)].is_attached
    and u32(updates[u32(id)].parent) == parent
}

spec fn starts_list(updates: [Update], marks: Marks, id: Int) -> Bool {
  require marks.of.size == updates.size, 0 <= id < updates.size

  first = updates[id].first_child
  first == end or (is_child(updates, marks, first, id) and updates[u32(first)].previous == end)
}

spec fn is_in_list(updates: [Update], marks: Marks, id: Int) -> Bool {
  require marks.of.size == updates.size, 0 <= id < updates.size

  (parent, previous, next) = (u32(updates[id].parent), updates[id].previous, updates[id].next)
  id != 0
    and marks.of[id].is_used
    and marks.of[id].stamp < marks.clock
    and parent < updates.size
    and marks.of[parent].is_used
    and not marks.of[parent].is_stale
    and (next == end
      or (is_child(updates, marks, next, parent) and u32(updates[u32(next)].previous) == id))
    and if previous == end {
      u32(updates[parent].first_child) == id
    } else {
      is_child(updates, marks, previous, parent)
        and u32(updates[u32(previous)].next) == id
        and marks.of[u32(previous)].stamp > marks.of[id].stamp
    }
}

spec fn with_link(listed: [UpdateId], id: UpdateId) -> [UpdateId] {
  if id == end { listed } else { listed + [id] }
}

// `listed` has just what `top` and the first `done` of its own items lead to.
spec fn is_partly_listed(
  updates: [Update],
  marks: Marks,
  top: UpdateId,
  listed: [UpdateId],
  done: Int,
) -> Bool {
  is_led_to(updates, marks, top, listed, done)
    and is_followed(updates, top, listed, done)
    and (listed.has(top) or is_distinct(listed))
}

// Each one is there because of a link that's been followed, and comes after its parent.
spec fn is_led_to(
  updates: [Update],
  marks: Marks,
  top: UpdateId,
  listed: [UpdateId],
  done: Int,
) -> Bool {
  marks.of.size == updates.size
    and 0 <= done <= listed.size
    and u32(top) < updates.size
    and (every id in listed { u32(id) < updates.size and marks.of[u32(id)].is_attached })
    and (every at, id in listed {
      updates[u32(id)].parent == top
        or any earlier in 0..at { listed[earlier] == updates[u32(id)].parent }
    })
    and every id in listed {
      id == updates[u32(top)].first_child
        or any at in 0..done { leads_to(updates[u32(listed[at])], id) }
    }
}

// No link of those that are done has been missed.
spec fn is_followed(updates: [Update], top: UpdateId, listed: [UpdateId], done: Int) -> Bool {
  0 <= done <= listed.size
    and updates.get(u32(top)) is some(owner)
    and is_end_or_in(listed, owner.first_child)
    and every at in 0..done {
      updates.get(u32(listed[at])) is some(update)
        and is_end_or_in(listed, update.next)
        and is_end_or_in(listed, update.first_child)
    }
}

spec fn leads_to(update: Update, id: UpdateId) -> Bool {
  update.next == id or update.first_child == id
}

spec fn is_end_or_in(listed: [UpdateId], id: UpdateId) -> Bool { id == end or listed.has(id) }

spec fn is_fresh(updates: [Update], marks: Marks, top: UpdateId) -> Bool {
  marks.of.size == updates.size
    and has_right_lists(updates, marks)
    and u32(top) < updates.size
    and marks.of[u32(top)].is_used
    and every mark in marks.of { not (mark.is_used and mark.is_stale) }
}

proof fn listing_one_more(
  updates: [Update],
  marks: Marks,
  top: UpdateId,
  listed: [UpdateId],
  done: Int,
) {
  update = updates[u32(listed[done])]
  with_next = with_link(listed, update.next)
  with_both = with_link(with_next, update.first_child)

  require is_fresh(updates, marks, top),
    is_partly_listed(updates, marks, top, listed, done),
    done < listed.size

  claim is_partly_listed(updates, marks, top, with_both, done + 1)

  following_a_link(updates, marks, top, listed, done, update.next)
  following_a_link(updates, marks, top, with_next, done, update.first_child)
  neither_is_listed(updates, marks, top, listed, done)
}

// Only one link leads to each update, so neither of the next two can be in the list yet.
proof fn neither_is_listed(
  updates: [Update],
  marks: Marks,
  top: UpdateId,
  listed: [UpdateId],
  done: Int,
) {
  update = updates[u32(listed[done])]

  require is_fresh(updates, marks, top),
    is_led_to(updates, marks, top, listed, done),
    done < listed.size

  claim update.next == end or update.next != update.first_child
  claim if is_distinct(listed) and not listed.has(top) {
    not listed.has(update.next) and not listed.has(update.first_child)
  }

  prove every at in 0..=done { is_source(updates, listed[at]) }
  prove starts_list(updates, marks, u32(top))
  if is_distinct(listed) and not listed.has(top) and update.first_child != end {
    prove update.first_child != updates[u32(top)].first_child
    prove every at in 0..done { not leads_to(updates[u32(listed[at])], update.first_child) }
  }
}

// The updates that an attached one leads to say so, which no other's can.
spec fn is_source(updates: [Update], id: UpdateId) -> Bool {
  updates.get(u32(id)) is some(update)
    and id != end
    and (update.next == end or updates.get(u32(update.next))?.previous == id)
    and (update.first_child == end
      or (updates.get(u32(update.first_child)) is some(child)
        and child.previous == end
        and child.parent == id))
}

proof fn following_a_link(
  updates: [Update],
  marks: Marks,
  top: UpdateId,
  listed: [UpdateId],
  done: Int,
  id: UpdateId,
) {
  require is_fresh(updates, marks, top), 0 <= done < listed.size
  require is_led_to(updates, marks, top, listed, done)
    or is_led_to(updates, marks, top, listed, done + 1)
  require leads_to(updates[u32(listed[done])], id)
  claim is_led_to(updates, marks, top, with_link(listed, id), done + 1)

  prove id == end or (u32(id) < updates.size and marks.of[u32(id)].is_attached)
  prove id == end or updates[u32(id)].parent == top or listed.has(updates[u32(id)].parent)
}

proof fn listing_them_all(updates: [Update], marks: Marks, top: UpdateId, listed: [UpdateId]) {
  require is_fresh(updates, marks, top), is_partly_listed(updates, marks, top, listed, listed.size)
  claim every id, mark in marks.of {
    if mark.is_attached and (updates[id].parent == top or listed.has(updates[id].parent)) {
      is_among(listed, id)
    }
  } by {
    reaching_a_child(updates, marks, top, listed, id)
  }
}

proof fn reaching_a_child(
  updates: [Update],
  marks: Marks,
  top: UpdateId,
  listed: [UpdateId],
  id: Int,
) {
  require is_fresh(updates, marks, top), is_partly_listed(updates, marks, top, listed, listed.size)
  require 0 <= id < updates.size, marks.of[id].is_attached
  require updates[id].parent == top or listed.has(updates[id].parent)
  decreases marks.clock - marks.of[id].stamp
  claim is_among(listed, id)

  if updates[id].previous != end {
    reaching_a_child(updates, marks, top, listed, u32(updates[id].previous))
  }
}
