// Follows paths through the tree, and says why one is refused.

import ./tree { Entry, FolderId, Place, Tree, root }

pub type Reason =
  | bad_path
  | missing
  | exists
  | not_a_folder
  | not_a_file
  | not_empty
  | is_root
  | inside_itself
  | too_large

pub data Error { reason: Reason, path: Text }

Error is Shown {
  fn text(self) -> LogLine {
    match @reason {
      :bad_path => "{@path} isn't a path of the form /folder/name"
      :missing => "{@path}: no such file or folder"
      :exists => "{@path} already exists"
      :not_a_folder => "{@path} has a file where a folder is needed"
      :not_a_file => "{@path} is a folder"
      :not_empty => "{@path} isn't empty"
      :is_root => "the root has to stay where it is"
      :inside_itself => "{@path} is inside the folder that would be moved there"
      :too_large => "{@path} would take the volume past 2^63 - 1 bytes"
    }
  }
}

// Only the root has no place.
pub data Found { entry: Entry, place: Place? }

// A name that a folder doesn't have.
pub data Vacancy { folder: FolderId, name: Str }

pub type Target = found(Found) | vacant(Vacancy)

// Each path has one spelling. Otherwise "/home/{user}" would mean all of /home for a user's name
// that's empty or a dot, and the whole volume for two dots.
fn is_path(path: Str) -> Bool {
  names = path.strip_prefix("/") else return false
  names.is_empty() or names.split('/').all(name => name != "" and name != "." and name != "..")
}

// Reads one folder for each name in the path. Only the last name may be missing.
pub fn follow(edit tree: Tree, path: Str) -> Target {
  if not is_path(path) { fail Error { reason: :bad_path, path } }

  var found = Found { entry: :folder(root), place: none }
  var rest = if path == "/" { none } else { path.strip_prefix("/") }
  while rest is some(names) {
    (name, after) = names.cut('/')
    :folder(id) = found.entry else fail Error { reason: :not_a_folder, path }
    (slot, entry) = tree.read(id, folder => folder.find(name)) else {
      if after is not none { fail Error { reason: :missing, path } }
      return :vacant(Vacancy { folder: id, name })
    }

    found = Found { entry, place: Place { folder: id, slot } }
    rest = after
  }

  :found(found)
}

pub fn find(edit tree: Tree, path: Str) -> Found {
  :found(found) = follow(edit tree, path) else fail Error { reason: :missing, path }
  found
}

pub fn find_folder(edit tree: Tree, path: Str) -> FolderId {
  :folder(id) = find(edit tree, path).entry else fail Error { reason: :not_a_folder, path }
  id
}

// Finds a name that's kept in some folder, as all are but the root's.
pub fn find_name(edit tree: Tree, path: Str) -> (Place, Entry) {
  found = find(edit tree, path)
  place = found.place else fail Error { reason: :is_root, path }
  (place, found.entry)
}

pub fn find_vacancy(edit tree: Tree, path: Str) -> Vacancy {
  :vacant(vacancy) = follow(edit tree, path) else fail Error { reason: :exists, path }
  vacancy
}

// Spells out the path of a name, by reading each folder above it.
pub fn path_of(edit tree: Tree, place: Place) -> Text {
  var names = List<Text>(), next: Place? = place
  while next is some(at) {
    (name, above) =
      tree.read(at.folder, folder => (copy folder.entries.name(at.slot), folder.place))
    names.push(name)
    next = above
  }

  names.reverse()
  "/{names.join("/")}"
}
