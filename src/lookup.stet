// Follows paths through the tree, and says why one is refused.

import ./ranking { no_file }
import ./recent { Reached }
import ./spelling { Name, Route }
import ./tree { FolderId, Named, Place, Tree, root, root_place }

pub type Reason =
  | bad_path
  | missing
  | exists
  | not_a_folder
  | not_a_file
  | not_empty
  | is_root
  | inside_itself
  | too_large
  | mark_in_use
  | unknown_mark

// If the reason is about a mark, `path` is that mark's name.
pub data Error { reason: Reason, path: Text }

Error is Shown {
  fn text(self) -> LogLine {
    match @reason {
      :bad_path => "{@path} isn't a path of the form /folder/name"
      :missing => "{@path}: no such file or folder"
      :exists => "{@path} already exists"
      :not_a_folder => "{@path} has a file where a folder is needed"
      :not_a_file => "{@path} is a folder"
      :not_empty => "{@path} isn't empty"
      :is_root => "the root has to stay where it is"
      :inside_itself => "{@path} is inside the folder that would be moved there"
      :too_large => "{@path} would take the volume past 2^63 - 1 bytes"
      :mark_in_use => "there's already a mark named {@path}"
      :unknown_mark => "there's no mark named {@path}"
    }
  }
}

// A name that a folder doesn't have.
pub data Vacancy { folder: FolderId, name: Name }

pub type Target = found(Named) | vacant(Vacancy)

// Each path has one spelling. Otherwise "/home/{user}" would mean all of /home for a user's name
// that's empty or a dot, and the whole volume for two dots.
fn is_path(path: Str) -> Bool {
  names = path.strip_prefix("/") else return false
  names.is_empty() or names.split('/').all(name => is_name(name))
}

inline fn is_name(name: [u8]) -> Bool { name.size > 2 or name.any(byte => byte != '.') }

// Counts one read for each name in the path, even if it's remembered. Only the last name may be
// missing.
pub inline fn follow(edit tree: Tree, path: Str) -> Target {
  claim tree.model() == (old tree).model()
  claim if fails error { error.path == path }
  claim if succeeds and result is :found(found) {
    found.entry == :folder(root) or tree.model().has(found)
  }

  slash = spelling.last_slash(path) else fail Error { reason: :bad_path, path }
  last = path.bytes[slash + 1..]
  if not is_name(last) {
    if path != "/" { fail Error { reason: :bad_path, path } }
    return :found(Named { place: root_place, entry: :folder(root), peak: no_file })
  }

  (above, name) = (Route(path.bytes[..slash]), Name(last))
  Reached { folder, depth } = (tree.recent.get(above) else walk(edit tree, above, path))
  tree.count_reads(depth + 1)
  tree.prefetch(folder)
  if tree.find(folder, name) is some(found) {
    :found(found)
  } else {
    :vacant(Vacancy { folder, name })
  }
}

// Follows `above`, which is all of a path but its last name, and remembers where it led.
fn walk(edit tree: Tree, above: Route, path: Str) -> Reached {
  claim tree.model() == (old tree).model()
  claim if fails error { error.path == path }

  if not path.starts_with("/") { fail Error { reason: :bad_path, path } }

  var reached = Reached { folder: root, depth: 0 }, at = 0
  if spelling.last_slash(above.bytes) is some(slash)
      and tree.recent.get(Route(above.bytes[..slash])) is some(parent) {
    (reached, at) = (parent, slash)
  }

  while at < above.bytes.size {
    (name, _) = above.bytes[at + 1..].cut('/')
    found = tree.find(reached.folder, Name(name))
    some(:folder(folder)) = found?.entry else {
      // No folder has a bad name, so a path needs checking only when it leads nowhere.
      if not is_path(path) { fail Error { reason: :bad_path, path } }
      tree.count_reads(reached.depth + 1)
      fail Error { reason: if found is none { :missing } else { :not_a_folder }, path }
    }

    tree.prefetch(folder)
    reached = Reached { folder, depth: reached.depth + 1 }
    at += 1 + name.size
  }

  tree.remember(above, reached)
  reached
}

pub fn find(edit tree: Tree, path: Str) -> Named {
  claim tree.model() == (old tree).model()
  claim if fails error { error.path == path }
  claim if succeeds { result.entry == :folder(root) or tree.model().has(result) }

  :found(found) = follow(edit tree, path) else fail Error { reason: :missing, path }
  found
}

// Like `follow`, it counts a read for each name in a path that's remembered.
pub fn find_folder(edit tree: Tree, path: Str) -> FolderId {
  claim tree.model() == (old tree).model()
  claim if fails error { error.path == path }

  // The root's route is empty, but its path can't be.
  if not path.is_empty() and tree.recent.get(Route(path)) is some(reached) {
    tree.count_reads(reached.depth)
    return reached.folder
  }

  :folder(id) = find(edit tree, path).entry else fail Error { reason: :not_a_folder, path }
  id
}

// Finds a name that's kept in some folder, as all are but the root's.
pub fn find_name(edit tree: Tree, path: Str) -> Named {
  claim tree.model() == (old tree).model()
  claim if fails error { error.path == path }
  claim if succeeds { tree.model().has(result) }

  found = find(edit tree, path)
  if found.entry == :folder(root) { fail Error { reason: :is_root, path } }
  found
}

pub fn find_vacancy(edit tree: Tree, path: Str) -> Vacancy {
  claim tree.model() == (old tree).model()
  claim if fails error { error.path == path }

  :vacant(vacancy) = follow(edit tree, path) else fail Error { reason: :exists, path }
  vacancy
}

// Spells out the path of a name, by reading each folder above it.
pub fn path_of(edit tree: Tree, place: Place) -> Text {
  claim tree.model() == (old tree).model()

  var names = List<Text>(), next: Place? = place
  while next is some(at) {
    (name, above) =
      tree.read(at.folder, folder => (copy folder.entries.name(at.slot), folder.place))
    names.push(name)
    next = if at.folder == root { none } else { above }
  }

  names.reverse()
  "/{names.join("/")}"
}
