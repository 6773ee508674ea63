// What the backlog's links mean, and why following them finds each update below a folder once.

part of backlog

// What the links don't say of an update. An attached one's stamp is when it joined its list, and a
// vacant one's is its position in `Statuses.vacant`.
spec data Status {
  is_used: Bool = true,
  is_attached: Bool = false,
  is_stale: Bool = false,
  stamp: Int = 0,
}

// `of` has a status for each update, and `vacant` is the list of vacant ones, from its far end.
spec data Statuses { of: List<Status> = [Status {}], clock: Int = 0, vacant: List<UpdateId> = [] }

spec fn Statuses.with_status(self, id: Int, status: Status) -> Statuses {
  require 0 <= id < @of.size

  Statuses { ..self, of: @of.with_item_at(id, status) }
}

spec fn Statuses.unhooked(self, top: UpdateId, listed: [UpdateId]) -> Statuses {
  opaque

  claim result.clock == @clock and result.vacant == @vacant and result.of.size == @of.size
  claim every id, status in @of {
    result.of[id] == status.unhooked(id == u32(top), is_among(listed, id))
  }

  of = range_list(0, @of.size).map(id => @of[id].unhooked(id == u32(top), is_among(listed, id)))
  Statuses { ..self, of }
}

spec fn Status.unhooked(self, is_top: Bool, is_listed: Bool) -> Status {
  Status {
    ..self,
    is_attached: @is_attached and not is_listed,
    is_stale: @is_stale or is_top or is_listed,
  }
}

spec fn slip_of(update: Update, status: Status) -> Slip {
  Slip {
    folder: u32(update.folder),
    known_peak: update.known_peak,
    bytes: update.difference.bytes,
    files: update.difference.files,
    parent: u32(update.parent),
    is_used: status.is_used,
    is_attached: status.is_attached,
    is_stale: status.is_stale,
  }
}

spec fn has_right_vacancies(updates: [Update], statuses: Statuses, first: UpdateId) -> Bool {
  require statuses.of.size == updates.size

  first == (statuses.vacant.last() else end) and every at, id in statuses.vacant {
    0 < u32(id) < updates.size
      and not statuses.of[u32(id)].is_used
      and statuses.of[u32(id)].stamp == at
      and updates[u32(id)].next == if at == 0 { end } else { statuses.vacant[at - 1] }
  }
}

// Each list has just the updates that are attached to its owner, newest first.
spec fn has_right_lists(updates: [Update], statuses: Statuses) -> Bool {
  require statuses.of.size == updates.size

  (every id, status in statuses.of { not status.is_attached or is_in_list(updates, statuses, id) })
    and every id, status in statuses.of {
      not status.is_used or status.is_stale or starts_list(updates, statuses, id)
    }
}

spec fn is_child(updates: [Update], statuses: Statuses, id: UpdateId, parent: Int) -> Bool {
  require statuses.of.size == updates.size

  u32(id) < updates.size
    and statuses.of[u32(id)].is_attached
    and u32(updates[u32(id)].parent) == parent
}

spec fn starts_list(updates: [Update], statuses: Statuses, id: Int) -> Bool {
  require statuses.of.size == updates.size, 0 <= id < updates.size

  first = updates[id].first_child
  first == end or (is_child(updates, statuses, first, id) and updates[u32(first)].previous == end)
}

spec fn is_in_list(updates: [Update], statuses: Statuses, id: Int) -> Bool {
  require statuses.of.size == updates.size, 0 <= id < updates.size

  (parent, previous, next) = (u32(updates[id].parent), updates[id].previous, updates[id].next)
  id != 0
    and statuses.of[id].is_used
    and statuses.of[id].stamp < statuses.clock
    and parent < updates.size
    and statuses.of[parent].is_used
    and not statuses.of[parent].is_stale
    and (next == end
      or (is_child(updates, statuses, next, parent) and u32(updates[u32(next)].previous) == id))
    and if previous == end {
      u32(updates[parent].first_child) == id
    } else {
      is_child(updates, statuses, previous, parent)
        and u32(updates[u32(previous)].next) == id
        and statuses.of[u32(previous)].stamp > statuses.of[id].stamp
    }
}

spec fn with_link(listed: [UpdateId], id: UpdateId) -> [UpdateId] {
  if id == end { listed } else { listed + [id] }
}

// `listed` has just what `top` and the first `done` of its own items lead to.
spec fn is_partly_listed(
  updates: [Update],
  statuses: Statuses,
  top: UpdateId,
  listed: [UpdateId],
  done: Int,
) -> Bool {
  is_led_to(updates, statuses, top, listed, done)
    and is_followed(updates, top, listed, done)
    and (listed.has(top) or is_distinct(listed))
}

// Each one is there because of a link that's been followed, and comes after its parent.
spec fn is_led_to(
  updates: [Update],
  statuses: Statuses,
  top: UpdateId,
  listed: [UpdateId],
  done: Int,
) -> Bool {
  statuses.of.size == updates.size
    and 0 <= done <= listed.size
    and u32(top) < updates.size
    and (every id in listed { u32(id) < updates.size and statuses.of[u32(id)].is_attached })
    and (every at, id in listed {
      updates[u32(id)].parent == top
        or any earlier in 0..at { listed[earlier] == updates[u32(id)].parent }
    })
    and every id in listed {
      id == updates[u32(top)].first_child
        or any at in 0..done { leads_to(updates[u32(listed[at])], id) }
    }
}

// No link of those that are done has been missed.
spec fn is_followed(updates: [Update], top: UpdateId, listed: [UpdateId], done: Int) -> Bool {
  0 <= done <= listed.size
    and updates.get(u32(top)) is some(owner)
    and is_end_or_in(listed, owner.first_child)
    and every at in 0..done {
      updates.get(u32(listed[at])) is some(update)
        and is_end_or_in(listed, update.next)
        and is_end_or_in(listed, update.first_child)
    }
}

spec fn leads_to(update: Update, id: UpdateId) -> Bool {
  update.next == id or update.first_child == id
}

spec fn is_end_or_in(listed: [UpdateId], id: UpdateId) -> Bool { id == end or listed.has(id) }

spec fn is_fresh(updates: [Update], statuses: Statuses, top: UpdateId) -> Bool {
  statuses.of.size == updates.size
    and has_right_lists(updates, statuses)
    and u32(top) < updates.size
    and statuses.of[u32(top)].is_used
    and every status in statuses.of { not (status.is_used and status.is_stale) }
}

proof fn listing_one_more(
  updates: [Update],
  statuses: Statuses,
  top: UpdateId,
  listed: [UpdateId],
  done: Int,
) {
  update = updates[u32(listed[done])]
  with_next = with_link(listed, update.next)
  with_both = with_link(with_next, update.first_child)

  require is_fresh(updates, statuses, top),
    is_partly_listed(updates, statuses, top, listed, done),
    done < listed.size

  claim is_partly_listed(updates, statuses, top, with_both, done + 1)

  following_a_link(updates, statuses, top, listed, done, update.next)
  following_a_link(updates, statuses, top, with_next, done, update.first_child)
  neither_is_listed(updates, statuses, top, listed, done)
}

// Only one link leads to each update, so neither of the next two can be in the list yet.
proof fn neither_is_listed(
  updates: [Update],
  statuses: Statuses,
  top: UpdateId,
  listed: [UpdateId],
  done: Int,
) {
  update = updates[u32(listed[done])]

  require is_fresh(updates, statuses, top),
    is_led_to(updates, statuses, top, listed, done),
    done < listed.size

  claim update.next == end or update.next != update.first_child
  claim if is_distinct(listed) and not listed.has(top) {
    not listed.has(update.next) and not listed.has(update.first_child)
  }

  prove every at in 0..=done { is_source(updates, listed[at]) }
  prove starts_list(updates, statuses, u32(top))
  if is_distinct(listed) and not listed.has(top) and update.first_child != end {
    prove update.first_child != updates[u32(top)].first_child
    prove every at in 0..done { not leads_to(updates[u32(listed[at])], update.first_child) }
  }
}

// The updates that an attached one leads to say so, which no other's can.
spec fn is_source(updates: [Update], id: UpdateId) -> Bool {
  updates.get(u32(id)) is some(update)
    and id != end
    and (update.next == end or updates.get(u32(update.next))?.previous == id)
    and (update.first_child == end
      or (updates.get(u32(update.first_child)) is some(child)
        and child.previous == end
        and child.parent == id))
}

proof fn following_a_link(
  updates: [Update],
  statuses: Statuses,
  top: UpdateId,
  listed: [UpdateId],
  done: Int,
  id: UpdateId,
) {
  require is_fresh(updates, statuses, top), 0 <= done < listed.size
  require is_led_to(updates, statuses, top, listed, done)
    or is_led_to(updates, statuses, top, listed, done + 1)
  require leads_to(updates[u32(listed[done])], id)
  claim is_led_to(updates, statuses, top, with_link(listed, id), done + 1)

  prove id == end or (u32(id) < updates.size and statuses.of[u32(id)].is_attached)
  prove id == end or updates[u32(id)].parent == top or listed.has(updates[u32(id)].parent)
}

proof fn listing_them_all(
  updates: [Update],
  statuses: Statuses,
  top: UpdateId,
  listed: [UpdateId],
) {
  require is_fresh(updates, statuses, top),
    is_partly_listed(updates, statuses, top, listed, listed.size)
  claim every id, status in statuses.of {
    if status.is_attached and (updates[id].parent == top or listed.has(updates[id].parent)) {
      is_among(listed, id)
    }
  } by {
    reaching_a_child(updates, statuses, top, listed, id)
  }
}

proof fn reaching_a_child(
  updates: [Update],
  statuses: Statuses,
  top: UpdateId,
  listed: [UpdateId],
  id: Int,
) {
  require is_fresh(updates, statuses, top),
    is_partly_listed(updates, statuses, top, listed, listed.size)
  require 0 <= id < updates.size, statuses.of[id].is_attached
  require updates[id].parent == top or listed.has(updates[id].parent)
  decreases statuses.clock - statuses.of[id].stamp
  claim is_among(listed, id)

  if updates[id].previous != end {
    reaching_a_child(updates, statuses, top, listed, u32(updates[id].previous))
  }
}
