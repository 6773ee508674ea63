// The differences that haven't been carried into folders' totals yet.
//
// It's a small copy of the branches that changed, kept in memory as a kernel's list of dirty
// records is. Keeping it in the folders' records would cost more writes than batching saves.

part proofs/backlog

import ./ranking { Peak, no_file }
import ./tree { FolderId, root }
import ./usage { Usage }

pub type UpdateId = distinct u32

// The root's update is always there, so that every trail has an end. It's nobody's child, so its
// number also ends each list, and any other folder that has it isn't waiting.
//
// Since the root is in no list, nothing reads its `previous`. So `attach` and `detach` can write
// there at the end of a list, which saves testing for the end.
pub const end = UpdateId(0)

pub data Update {
  folder: FolderId,
  known_peak: Peak,  // What the folder's entry in its parent has.
  difference: Usage = Usage {},
  parent: UpdateId = end,
  first_child: UpdateId = end,
  previous: UpdateId = end,
  next: UpdateId = end,
}

// Updates that aren't in use form a list, which starts at `vacant`.
pub type Backlog {
  updates: List<Update>,
  vacant: UpdateId = end,
  pub readonly waiting: Int = 0,
  statuses: ProofOnly<Statuses> = proof_only(Statuses {}),
}
  claim @statuses.of.size == @updates.size and @updates.size > 0
  claim has_right_lists(@updates, @statuses) and has_right_vacancies(@updates, @statuses, @vacant)

// An update, as the tree's proofs see it. It's attached if it's in its parent's list, and stale if
// its own list can't be followed, since its children are being carried.
pub spec data Slip {
  folder: Int,
  known_peak: Int,
  bytes: Int = 0,
  files: Int = 0,
  parent: Int = 0,
  is_used: Bool = true,
  is_attached: Bool = false,
  is_stale: Bool = false,
}

pub spec fn Backlog.slips(self) -> [Slip] {
  opaque

  claim result.size == @updates.size
  claim every id, slip in result { slip == slip_of(@updates[id], @statuses.of[id]) }
  claim has_sound_parents(result)

  range_list(0, @updates.size).map(id => slip_of(@updates[id], @statuses.of[id]))
}

pub spec fn is_used(slips: [Slip], id: Int) -> Bool { 0 <= id < slips.size and slips[id].is_used }

pub spec fn has_sound_parents(slips: [Slip]) -> Bool {
  every slip in slips {
    not slip.is_attached
      or (slip.is_used and is_used(slips, slip.parent) and not slips[slip.parent].is_stale)
  }
}

pub spec fn is_childless(slips: [Slip], id: Int) -> Bool {
  every slip in slips { not slip.is_attached or slip.parent != id }
}

pub fn Backlog.new() -> Backlog {
  claim result.slips() == [Slip { folder: 0, known_peak: no_file }]

  Backlog { updates: [Update { folder: root, known_peak: no_file }] }
}

pub fn Backlog.folder_of(self, id: UpdateId) -> FolderId { @updates[u32(id)].folder }

// Starts an update for a folder that wasn't waiting. It then has to be attached to its parent's.
pub fn Backlog.open(edit self, folder: FolderId, known_peak: Peak) -> UpdateId {
  spec slips = (old self).slips()
  spec slip = Slip { folder: u32(folder), known_peak }

  claim not is_used(slips, u32(result)) and result != end and u32(result) <= slips.size
  claim @slips()
    == if u32(result) == slips.size {
      slips + [slip]
    } else {
      slips.with_item_at(u32(result), slip)
    }

  @waiting += 1
  id = @vacant
  if id == end {
    @updates.push(Update { folder, known_peak })
    @statuses = proof_only(Statuses { ..@statuses, of: @statuses.of + [Status {}] })
    return UpdateId(u32(@updates.size - 1))
  }

  edit update = @updates[u32(id)]
  next = update.next
  update = Update { folder, known_peak }
  @vacant = next
  @statuses = proof_only(
    Statuses {
      ..@statuses.with_status(u32(id), Status {}),
      vacant: @statuses.vacant[..@statuses.vacant.size - 1],
    }
  )
  id
}

// Drops an update that's been carried or detached.
pub fn Backlog.close(edit self, id: UpdateId) {
  spec slips = (old self).slips()

  proved require id != end and is_used(slips, u32(id)) and not slips[u32(id)].is_attached
  proved require is_childless(slips, u32(id))
  claim @slips() == slips.with_item_at(u32(id), Slip { ..slips[u32(id)], is_used: false })

  @waiting -= 1
  next = replace(edit @vacant, id)
  @updates[u32(id)].next = next
  spec status = Status { ..@statuses.of[u32(id)], is_used: false, stamp: @statuses.vacant.size }
  @statuses = proof_only(
    Statuses { ..@statuses.with_status(u32(id), status), vacant: @statuses.vacant + [id] }
  )
}

// Combines a difference with what a folder has pending.
pub fn Backlog.add(edit self, id: UpdateId, difference: Usage) {
  claim u32(id) < (old self).slips().size
  claim @slips() == with_more((old self).slips(), u32(id), difference.bytes, difference.files)

  edit update = @updates[u32(id)]
  update.difference = update.difference.plus(difference)
}

pub spec fn with_more(slips: [Slip], id: Int, bytes: Int, files: Int) -> [Slip] {
  slip = slips.get(id) else return slips
  slips.with_item_at(id, Slip { ..slip, bytes: slip.bytes + bytes, files: slip.files + files })
}

pub fn Backlog.attach(edit self, id: UpdateId, parent: UpdateId) {
  spec slips = (old self).slips()

  proved require id != end and is_used(slips, u32(id)) and not slips[u32(id)].is_attached
  proved require is_used(slips, u32(parent)) and not slips[u32(parent)].is_stale
  claim @slips() == slips.with_item_at(u32(id), Slip {
    ..slips[u32(id)],
    parent: u32(parent),
    is_attached: true,
  })

  next = replace(edit @updates[u32(parent)].first_child, id)
  @updates[u32(next)].previous = id  // If `next` is `end`, this is never read.
  edit update = @updates[u32(id)]
  update.parent = parent
  update.previous = end
  update.next = next
  spec status = Status { ..@statuses.of[u32(id)], is_attached: true, stamp: @statuses.clock }
  @statuses =
    proof_only(Statuses { ..@statuses.with_status(u32(id), status), clock: @statuses.clock + 1 })
}

// Takes an update out of its parent's list. What's waiting inside it stays with it.
pub fn Backlog.detach(edit self, id: UpdateId) {
  spec slips = (old self).slips()

  proved require is_used(slips, u32(id)) and slips[u32(id)].is_attached
  claim @slips() == slips.with_item_at(u32(id), Slip { ..slips[u32(id)], is_attached: false })

  Update { parent, previous, next, .. } = @updates[u32(id)]
  if previous == end {
    @updates[u32(parent)].first_child = next
  } else {
    @updates[u32(previous)].next = next
  }

  @updates[u32(next)].previous = previous  // If `next` is `end`, this is never read.
  @statuses = proof_only(
    @statuses.with_status(u32(id), Status { ..@statuses.of[u32(id)], is_attached: false })
  )
}

// Lists the updates below `top`, each after its parent, and returns how many there are. They then
// have to be carried and closed, and `top` has to be carried.
pub fn Backlog.list_under(edit self, top: UpdateId, edit order: List<UpdateId>) -> Int {
  spec slips = (old self).slips()

  proved require is_used(slips, u32(top))
    and every slip in slips { not (slip.is_used and slip.is_stale) }
  claim 0 <= result <= order.size and is_below(slips, top, order[..result])
  claim order[..result].has(top) or is_distinct(order[..result])
  claim is_unhooked(@slips(), slips, top, order[..result])

  // Each link is stored before it's known to lead anywhere, since a branch would be mispredicted.
  order.grow_to(@waiting + 1, end)
  order[0] = @updates[u32(top)].first_child
  var count = Int(order[0] != end), done = 0
  spec var listed: List<UpdateId> = with_link([], order[0])
  while done < count {
    invariant 0 <= done <= count and count <= order.size and order[..count] == listed

    // Only one link leads to each update, so following each link once lists none twice.
    invariant is_partly_listed(@updates, @statuses, top, listed, done)

    update = @updates[u32(order[done])]
    order[count] = update.next
    count += Int(update.next != end)
    order[count] = update.first_child
    count += Int(update.first_child != end)
    proof listing_one_more(@updates, @statuses, top, listed, done)
    spec listed = with_link(with_link(listed, update.next), update.first_child)
    done += 1
  }

  proof listing_them_all(@updates, @statuses, top, listed)
  @statuses = proof_only(@statuses.unhooked(top, listed))
  count
}

// Each of these is attached to `top`, or to one that comes before it.
pub spec fn is_below(slips: [Slip], top: UpdateId, listed: [UpdateId]) -> Bool {
  every at, id in listed {
    id != end
      and is_used(slips, u32(id))
      and slips[u32(id)].is_attached
      and (slips[u32(id)].parent == u32(top)
        or any earlier in 0..at { u32(listed[earlier]) == slips[u32(id)].parent })
  }
}

pub spec fn is_distinct(listed: [UpdateId]) -> Bool {
  every later in 0..listed.size {
    every earlier in 0..later { listed[earlier] != listed[later] }
  }
}

pub spec fn is_among(listed: [UpdateId], id: Int) -> Bool {
  any other in listed { u32(other) == id }
}

// The listed updates have left their lists, and neither they nor `top` have any children left.
pub spec fn is_unhooked(slips: [Slip], before: [Slip], top: UpdateId, listed: [UpdateId]) -> Bool {
  slips.size == before.size and every id, slip in before {
    slips[id] == Slip {
      ..slip,
      is_attached: slip.is_attached and not is_among(listed, id),
      is_stale: slip.is_stale or id == u32(top) or is_among(listed, id),
    }
  }
}

// Passes a folder's difference to its parent, and returns the update as it was. Its children have
// to be carried and closed first.
pub fn Backlog.carry(edit self, id: UpdateId) -> Update {
  spec slips = (old self).slips()
  spec slip = slips[u32(id)]

  proved require is_used(slips, u32(id)) and is_childless(slips, u32(id))
  claim u32(result.folder) == slip.folder and result.known_peak == slip.known_peak
  claim result.difference.bytes == slip.bytes and result.difference.files == slip.files
  claim @slips()
    == with_more(slips, slip.parent, slip.bytes, slip.files)
      .with_item_at(u32(id), Slip { ..slip, bytes: 0, files: 0, is_stale: false })

  // The root is its own parent, so what it passes on is cleared with the rest of its difference.
  carried = @updates[u32(id)]
  @add(carried.parent, carried.difference)
  edit update = @updates[u32(id)]
  update.difference = Usage {}
  update.first_child = end
  @statuses =
    proof_only(@statuses.with_status(u32(id), Status { ..@statuses.of[u32(id)], is_stale: false }))
  carried
}
