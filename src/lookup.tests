test is_path {
  "/"             => true
  "/home/.config" => true
  "/home/Zoë ..." => true
  ""              => false
  "home"          => false
  "/home/"        => false
  "//home"        => false
  "/home/."       => false
  "/home/../etc"  => false
}

test "a path is followed with one read for each name" {
  var tree = Tree.new(batch_size: 1024)
  home = tree.add_folder(root, Name("home"))
  ann = tree.add_folder(home, Name("ann"))
  before = tree.traffic()
  expect find_folder(edit tree, "/home/ann") == ann
  expect tree.traffic().since(before).reads == 2
  expect find_folder(edit tree, "/") == root
  expect find(edit tree, "/home/bo") fails Error { reason: :missing, path: "/home/bo" }
}

test "a new name needs a folder that doesn't have it yet" {
  var tree = Tree.new(batch_size: 1024)
  home = tree.add_folder(root, Name("home"))
  expect find_vacancy(edit tree, "/home/ann") == Vacancy { folder: home, name: Name("ann") }
  expect find_vacancy(edit tree, "/etc") == Vacancy { folder: root, name: Name("etc") }
  expect find_vacancy(edit tree, each("/", "/home")) fails Error { reason: :exists, .. }
  expect find_vacancy(edit tree, "/etc/hosts") fails Error { reason: :missing, .. }
}
