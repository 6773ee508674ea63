// What a folder's record says, without settling it.
fn Tree.stored(edit self, id: FolderId) -> (Usage, Int) {
  @read(
    id,
    folder => (Usage { bytes: folder.bytes, files: folder.files }, Int(folder.entries.peak)),
  )
}

test "differences are combined until they're carried" {
  var tree = Tree.new(batch_size: 1024)
  home = tree.add_folder(root, Name("home"))
  ann = tree.add_folder(home, Name("ann"))
  tree.add_file(ann, Name("essay"), :file, 5)
  tree.add_file(ann, Name("photo"), :file, 70)
  var pending = copy tree.backlog
  expect pending.carry(tree.uncounted(ann).update).difference == Usage { bytes: 75, files: 2 }
  expect tree.stored(home) == (Usage {}, no_file)

  tree.settle(root)
  expect tree.stored(root) == (Usage { bytes: 75, files: 2 }, 70)
  expect tree.waiting_count() == 0
}

test "settling a folder leaves other branches, and the folders above it, pending" {
  var tree = Tree.new(batch_size: 1024)
  staff = tree.add_folder(root, Name("staff"))
  pupils = tree.add_folder(root, Name("pupils"))
  ann = tree.add_folder(staff, Name("ann"))
  bo = tree.add_folder(pupils, Name("bo"))
  tree.add_file(ann, Name("grades"), :file, 5)
  tree.add_file(bo, Name("game"), :file, 70)

  tree.settle(staff)
  expect tree.stored(staff) == (Usage { bytes: 5, files: 1 }, 5)
  expect tree.stored(pupils) == (Usage {}, no_file)
  expect tree.stored(root) == (Usage {}, no_file)

  tree.settle(root)
  expect tree.stored(root) == (Usage { bytes: 75, files: 2 }, 70)
}
