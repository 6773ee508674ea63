// The differences that haven't been carried into folders' totals yet.
//
// It's a small copy of the branches that changed, kept in memory as a kernel's list of dirty
// records is. Keeping it in the folders' records would cost more writes than batching saves.

import ./ranking { Peak, no_file }
import ./tree { FolderId, root }
import ./usage { Usage }

pub type UpdateId = distinct u32

// The root's update is always there, so that every trail has an end. It's nobody's child, so its
// number also ends each list, and marks any other folder as not waiting.
pub const end = UpdateId(0)

pub data Update {
  folder: FolderId,
  known_peak: Peak,  // What the folder's entry in its parent has.
  difference: Usage = Usage {},
  parent: UpdateId = end,
  first_child: UpdateId = end,
  previous: UpdateId = end,
  next: UpdateId = end,
}

// Updates that aren't in use form a list, which starts at `vacant`.
pub type Backlog { updates: List<Update>, vacant: UpdateId = end, pub readonly waiting: Int = 0 }

pub fn Backlog.new() -> Backlog {
  Backlog { updates: [Update { folder: root, known_peak: no_file }] }
}

fn Backlog.at(self, id: UpdateId) -> edit Update { @updates[u32(id)] }

pub fn Backlog.folder_of(self, id: UpdateId) -> FolderId { @at(id).folder }

// Starts an update for a folder that wasn't waiting. It then has to be attached to its parent's.
pub fn Backlog.open(edit self, folder: FolderId, known_peak: Peak) -> UpdateId {
  @waiting += 1
  id = @vacant
  if id == end {
    @updates.push(Update { folder, known_peak })
    return UpdateId(u32(@updates.size - 1))
  }

  edit update = @at(id)
  next = update.next
  update = Update { folder, known_peak }
  @vacant = next
  id
}

// Drops an update that's been carried or detached.
pub fn Backlog.close(edit self, id: UpdateId) {
  @waiting -= 1
  next = replace(edit @vacant, id)
  @at(id).next = next
}

// Combines a difference with what a folder has pending.
pub fn Backlog.add(edit self, id: UpdateId, difference: Usage) {
  edit update = @at(id)
  update.difference = update.difference.plus(difference)
}

pub fn Backlog.attach(edit self, id: UpdateId, parent: UpdateId) {
  next = replace(edit @at(parent).first_child, id)
  @at(next).previous = id
  edit update = @at(id)
  update.parent = parent
  update.previous = end
  update.next = next
}

// Takes an update out of its parent's list. What's waiting inside it stays with it.
pub fn Backlog.detach(edit self, id: UpdateId) {
  Update { parent, previous, next, .. } = @at(id)
  if previous == end { @at(parent).first_child = next } else { @at(previous).next = next }
  @at(next).previous = previous
}

// Lists the updates below `top`, each after its parent, and returns how many there are.
pub fn Backlog.list_under(self, top: UpdateId, edit order: List<UpdateId>) -> Int {
  // Each link is stored before it's known to lead anywhere, since a branch would be mispredicted.
  order.grow_to(@waiting + 1, end)
  order[0] = @at(top).first_child
  var count = Int(order[0] != end), done = 0
  while done < count {
    update = @at(order[done])
    order[count] = update.next
    count += Int(update.next != end)
    order[count] = update.first_child
    count += Int(update.first_child != end)
    done += 1
  }

  count
}

// Passes a folder's difference to its parent, and returns the update as it was. Its children have
// to be carried and closed first.
pub fn Backlog.carry(edit self, id: UpdateId) -> Update {
  carried = @at(id)
  @add(carried.parent, carried.difference)
  edit update = @at(id)
  update.difference = Usage {}
  update.first_child = end
  carried
}
