// What each of the tree's public calls does to its names, in the words that their claims use.

part of model

// Every folder has the same names, and every file the same size.
pub spec fn Model.has_same_names(self, before: Model) -> Bool {
  @heights == before.heights and @nodes.size == before.nodes.size and every id, node in @nodes {
    was = before.nodes[id]
    node.is_live == was.is_live
      and node.items.size == was.items.size
      and every slot, item in node.items {
        item.name == was.items[slot].name
          and item.entry == was.items[slot].entry
          and (item.entry is :folder(_) or item.peak == was.items[slot].peak)
      }
  }
}

// The updates of folders that aren't below `top` are still waiting.
pub spec fn Model.only_carries_below(self, before: Model, top: Int) -> Bool {
  every id in 0..@nodes.size {
    @ticket(id) == before.ticket(id) or (id != top and before.is_within(id, top))
  }
}

// A question changes no name or size, and carries nothing that isn't under its folder.
pub spec fn Model.is_after_question(self, before: Model, top: Int) -> Bool {
  @has_same_names(before) and @only_carries_below(before, top)
}

// These four say which names a change leaves. Each leaves every other name as it was.
pub spec fn Model.adds(self, before: Model, folder: FolderId, item: Item) -> Bool {
  (every other: FolderId { @count(other) == before.count(other) + Int(other == folder) })
    and every place: Place {
      is_added = place.folder == folder and place.slot == before.count(folder)
      @at(place) == if is_added { some(item) } else { before.at(place) }
    }
}

pub spec fn Model.alters(self, before: Model, changed: Place, entry: Entry, peak: Int) -> Bool {
  before.at(changed) is some(item)
    and (every folder: FolderId { @count(folder) == before.count(folder) })
    and every place: Place {
      @at(place)
        == if place == changed { some(Item { ..item, entry, peak }) } else { before.at(place) }
    }
}

pub spec fn Model.removes(self, before: Model, gone: Place) -> Bool {
  last = before.count(gone.folder) - 1
  (every folder: FolderId {
    @count(folder) == before.count(folder) - Int(folder == gone.folder)
  })
    and every place: Place {
      @at(place)
        == if place.folder == gone.folder and place.slot == last {
          none
        } else if place == gone {
          some(before.item(u32(gone.folder), last))
        } else {
          before.at(place)
        }
    }
}

pub spec fn Model.moves(self, before: Model, from: Place, to: Place, item: Item) -> Bool {
  if from.folder == to.folder {
    return every place: Place {
      @at(place) == if place == from { some(item) } else { before.at(place) }
    }
  }

  last = before.count(from.folder) - 1
  every place: Place {
    @at(place)
      == if place == to {
        some(item)
      } else if place.folder == from.folder and place.slot == last {
        none
      } else if place == from {
        some(before.item(u32(from.folder), last))
      } else {
        before.at(place)
      }
  }
}

// One name has a file of this size, which it was charged for already unless it's new. Every other
// name is as it was, and so is every other file's size.
pub spec fn Model.writes(self, before: Model, written: Place, size: Int) -> Bool {
  @at(written) is some(item)
    and is_charged(item.entry)
    and item.peak == size
    and (before.at(written) is not some(was) or was == Item { ..item, peak: was.peak })
    and every place: Place {
      place == written or is_same_name(@at(place), before.at(place))
    }
}

// A folder's entry may have another peak, since that's carried later.
pub spec fn is_same_name(now: Item?, before: Item?) -> Bool {
  item = now else return before is none
  was = before else return false
  item.name == was.name
    and item.entry == was.entry
    and (item.entry is :folder(_) or item.peak == was.peak)
}

pub spec fn Model.with_entry(self, place: Place, entry: Entry, peak: Int) -> Model {
  id = u32(place.folder)
  @with_item(id, place.slot, Item { ..@item(id, place.slot), entry, peak }, @node(id).peak)
}

// Removing a folder's last name shifts nothing, so the other folders stay where they are.
pub spec fn Model.keeps_folders(self, before: Model, gone: Place) -> Bool {
  (every folder: FolderId {
    folder == gone.folder or @count(folder) == before.count(folder)
  })
    and (not before.is_last(gone) or every place: Place {
      place == gone
        or before.entry_at(place) is not some(:folder(_))
        or @entry_at(place) == before.entry_at(place)
    })
}

// A name can be removed if it exists, and has nothing inside it.
pub spec fn Model.can_remove(self, name: Named) -> Bool {
  @is_valid()
    and if name.entry is :folder(id) {
      @entry_at(name.place) == name.entry and @count(id) == 0
    } else {
      @has(name)
    }
}
