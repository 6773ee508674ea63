// The differences that folders haven't passed to their parents yet.
//
// It's a small copy of the branches that changed, kept in memory as a kernel's list of dirty
// records is. Keeping it in the folders' records would cost more writes than batching saves.

import ./tree { FolderId, root }
import ./usage { Usage }

type Update {
  difference: Usage = Usage {},
  children: List<FolderId> = [],  // Those that are waiting too.
  position: Int = 0,              // Where it is among its parent's `children`.
}

// The root is always here, so that every trail has an end. Nothing takes its difference.
pub type Backlog { updates: Map<FolderId, Update> }

pub fn Backlog.new() -> Backlog { Backlog { updates: Map.of_pairs([(root, Update {})]) } }

pub fn Backlog.waiting_count(self) -> Int { @updates.size - 1 }

// The part of a folder's total that its parent hasn't been given.
pub fn Backlog.pending(self, id: FolderId) -> Usage { @updates.get(id)?.difference else Usage {} }

// Combines a difference with what a folder has pending. Returns true if it wasn't waiting before,
// and then it has to be attached to its parent.
pub fn Backlog.add(edit self, id: FolderId, difference: Usage) -> Bool {
  size_before = @updates.size
  edit update = @updates.get_or_insert(id, Update {})
  update.difference = update.difference.plus(difference)
  @updates.size > size_before
}

pub fn Backlog.attach(edit self, id: FolderId, parent: FolderId) {
  edit siblings = @updates[parent].children
  position = siblings.size
  siblings.push(id)
  @updates[id].position = position
}

// Takes a folder out of its parent's list, if it's waiting. What's waiting inside it stays with it.
pub fn Backlog.detach(edit self, id: FolderId, parent: FolderId) {
  position = @updates.get(id)?.position else return
  edit siblings = @updates[parent].children
  siblings.swap_remove(position)
  if siblings.get(position) is some(shifted) { @updates[shifted].position = position }
}

// Drops a folder that's been detached and is empty.
pub fn Backlog.forget(edit self, id: FolderId) { @updates.swap_remove(id) }

// The folders at or below `top` that have children waiting, each after its parent.
pub fn Backlog.parents_under(self, top: FolderId) -> List<FolderId> {
  var parents = List<FolderId>(), done = 0
  if @has_children(top) { parents.push(top) }
  while done < parents.size {
    for child in @updates[parents[done]].children {
      if @has_children(child) { parents.push(child) }
    }

    done += 1
  }

  parents
}

fn Backlog.has_children(self, id: FolderId) -> Bool {
  @updates.get(id) is some(update) and not update.children.is_empty()
}

// Merges the differences of a folder's children into its own, and returns those children and their
// sum. They mustn't have children waiting themselves.
pub fn Backlog.merge_children(edit self, id: FolderId) -> (List<FolderId>, Usage) {
  children = replace(edit @updates[id].children, [])
  var sum = Usage {}
  for child in children {
    update = @updates.swap_remove(child) else panic("a child that's listed is waiting")
    sum = sum.plus(update.difference)
  }

  _ = @add(id, sum)
  (children, sum)
}
