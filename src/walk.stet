// A full walk, which is what every answer has to agree with. None of this is built.

import ./model { Model, Node, entry_is_sound, is_charged, load, load_with_last }
import ./page { is_peak }
import ./ranking { no_file }

// A file that the walk meets, by the folder and the slot of the name that it's charged to.
pub spec data Met { folder: Int, slot: Int, size: Int }

// Every file that's charged under a folder. It reads only entries, and no total or update.
pub spec fn walk(model: Model, id: Int) -> [Met] {
  walk_first(model, id, model.node(id).items.size)
}

// The same, for a folder's first `count` entries. The test of heights is only there to show that
// this ends, and `walk_skips_no_folder` shows that it always passes.
pub spec fn walk_first(model: Model, id: Int, count: Int) -> [Met] {
  decreases (max(model.height(id), 0), max(count, 0))

  if count <= 0 { return [] }

  (slot, item) = (count - 1, model.item(id, count - 1))
  earlier = walk_first(model, id, slot)
  match item.entry {
    :file | :shared(_) => earlier + [Met { folder: id, slot, size: item.peak }]
    :link(_) => earlier
    :folder(child) => if 0 <= model.height(u32(child)) < model.height(id) {
      earlier + walk_first(model, u32(child), model.node(u32(child)).items.size)
    } else {
      earlier
    }
  }
}

// Every file that's charged to one name, or under it.
pub spec fn walk_entry(model: Model, id: Int, slot: Int) -> [Met] {
  item = model.item(id, slot)
  match item.entry {
    :file | :shared(_) => [Met { folder: id, slot, size: item.peak }]
    :link(_) => []
    :folder(child) => walk(model, u32(child))
  }
}

pub proof fn walk_skips_no_folder(model: Model, id: Int, slot: Int) {
  require model.is_shaped()
  claim if model.item(id, slot).entry is :folder(child) {
    0 <= model.height(u32(child)) < model.height(id)
  }
}

// These are the bytes, the count and the largest size of some files.
pub spec fn adds_up(files: [Met], bytes: Int, count: Int, peak: Int) -> Bool {
  bytes == files.sum(file => file.size) and count == files.size and is_largest(files, peak)
}

pub spec fn is_exact(node: Node, files: [Met]) -> Bool {
  adds_up(files, node.bytes, node.files, node.peak)
}

pub spec fn is_largest(files: [Met], peak: Int) -> Bool {
  (every file in files { 0 <= file.size <= peak })
    and (peak == no_file or any file in files { file.size == peak })
}

// Each folder's `peak` is the highest of its entries', as a `Directory` sees to.
pub spec fn has_true_peaks(model: Model) -> Bool {
  every node in model.nodes { node.peak >= no_file and is_peak(node.items, node.peak) }
}

// Once nothing is pending under a folder, its record has what a walk would find.
pub proof fn settled_is_exact(model: Model, id: Int) {
  node = model.node(id)

  require model.is_valid(), has_true_peaks(model), model.is_settled(id)
  decreases (max(model.height(id), 0), node.items.size + 1)

  claim is_exact(node, walk(model, id))

  part_is_exact(model, id, node.items.size)
}

proof fn part_is_exact(model: Model, id: Int, count: Int) {
  (items, files) = (model.node(id).items[..count], walk_first(model, id, count))

  require model.is_valid(),
    has_true_peaks(model),
    model.is_settled(id),
    0 <= count <= model.node(id).items.size
  decreases (max(model.height(id), 0), count)

  claim files.sum(file => file.size) == load(model.nodes, items, :bytes)
  claim files.size == load(model.nodes, items, :files)
  claim every file in files {
    0 <= file.size and any item in items { file.size <= item.peak }
  }

  claim every item in items {
    item.peak == no_file or any file in files { file.size == item.peak }
  }

  if count > 0 {
    item = model.item(id, count - 1)
    part_is_exact(model, id, count - 1)
    prove items == model.node(id).items[..count - 1] + [item]
    load_with_last(model.nodes, model.node(id).items[..count - 1], item)
    entry_is_sound(model, id, count - 1)
    if item.entry is :folder(child) {
      child_is_settled(model, id, count - 1)
      settled_is_exact(model, u32(child))
    }
  }
}

// Nothing waits below a folder that isn't waiting, so its entry has its peak.
pub proof fn child_is_settled(model: Model, id: Int, slot: Int) {
  item = model.item(id, slot)

  require model.is_valid(), model.is_settled(id)

  claim if item.entry is :folder(child) {
    model.is_settled(u32(child)) and item.peak == model.node(u32(child)).peak
  }
}

// Carrying updates changes nothing that a walk finds.
pub proof fn same_walk(model: Model, before: Model, id: Int, count: Int) {
  require model.has_same_names(before)
  decreases (max(model.height(id), 0), max(count, 0))
  claim walk_first(model, id, count) == walk_first(before, id, count)

  if count > 0 {
    same_walk(model, before, id, count - 1)
    if model.item(id, count - 1).entry is :folder(child)
        and 0 <= model.height(u32(child)) < model.height(id) {
      same_walk(model, before, u32(child), model.node(u32(child)).items.size)
    }
  }
}

// A walk meets each file that's charged to a folder, and all that a walk of a subfolder would.
pub proof fn walk_meets(model: Model, id: Int, count: Int, slot: Int) {
  (item, files) = (model.item(id, slot), walk_first(model, id, count))

  require model.is_shaped(), 0 <= slot < count
  decreases count

  claim if is_charged(item.entry) { files.has(Met { folder: id, slot, size: item.peak }) }
  claim if item.entry is :folder(child) {
    every file in walk(model, u32(child)) { files.has(file) }
  }

  if slot < count - 1 { walk_meets(model, id, count - 1, slot) }
}
