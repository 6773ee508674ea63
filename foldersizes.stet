// A simulated file system that keeps recursive totals in every folder's record, so finding what
// fills a huge volume takes few reads.
//
// Paths begin with a slash, as in "/home/ann". A call that fails changes nothing.

pub module

import ./src/files { File, Files }
import ./src/handovers
import ./src/ledger
import ./src/listing
import ./src/lookup
import ./src/model { Model }
import ./src/names
import ./src/records
import ./src/report
import ./src/search { Search }
import ./src/timeline { Time }
import ./src/tree { FolderId, Named, Place, Tree, root }
import ./src/walk

pub type ByteCount = files.ByteCount
pub type Error = lookup.Error
pub type Growth = listing.Growth
pub type Handover = handovers.Handover
pub type Kind = listing.Kind
pub type Listed = listing.Listed
pub type Reason = lookup.Reason
pub type Report = report.Report
pub type Row = report.Row
pub type RowKind = report.RowKind
pub type SizedFile = search.SizedFile
pub type Totals = listing.Totals
pub type Traffic = records.Traffic

// How many folders may have updates pending before they're all carried to the root.
pub type BatchSize = Int where it >= 1

// Questions take `edit self` too, since they count their reads and carry what's pending.
pub type Volume { tree: Tree, files: Files, search: Search }
  // The tree keeps the rules in src/model.stet, and each file is charged to exactly one name.
  claim files.is_sound(@tree.model(), @files.ledger())

  // No call makes a link older or newer, or gives it to another file. So the link that inherits a
  // charge is the one that was made first, whatever has happened since.
  claim every pub method { @files.ledger().keeps_ages((old @files).ledger()) }

  // A call that's refused changes no name, size, charge, total or mark.
  claim every pub method {
    if fails {
      @tree.model() == (old @tree).model()
        and @files.ledger() == (old @files).ledger()
        and @tree.has_same_marks(old @tree)
    }
  }

// Makes an empty volume. A larger batch saves writes, and leaves more for a question to carry.
pub fn Volume.new(batch_size: BatchSize = 1024) -> Volume {
  Volume { tree: Tree.new(batch_size), files: Files.new(), search: Search.new() }
}

// Makes an empty folder inside one that exists.
pub fn Volume.make_folder(edit self, path: Str) fails Error {
  claim if fails error { error.path == path }

  vacancy = lookup.find_vacancy(edit @tree, path)
  _ = @tree.add_folder(vacancy.folder, vacancy.name)
}

// Sets the size of a file, through any of its names. It creates the file if it's missing.
pub fn Volume.write(edit self, path: Str, size: ByteCount) fails Error {
  spec before = (old @tree).model()

  // It makes or resizes the file that the path led to, and overwrites no other.
  claim if succeeds {
    any lookup.follow(_, asked) returned target {
      asked == path and names.is_write(@tree.model(), before, (old @files).ledger(), target, size)
    }
  }

  claim if fails error { error.path == path }

  spec var place = tree.root_place
  match lookup.follow(edit @tree, path) {
    :vacant(vacancy) => {
      if not @files.has_room(size) { fail Error { reason: :too_large, path } }
      @files.create(edit @tree, vacancy.folder, vacancy.name, size)
      proof tree.directories_are_sound(@tree)
      spec place = Place { folder: vacancy.folder, slot: u32(before.count(vacancy.folder)) }
    }
    :found(found) => {
      file = @file_at(found, path)
      growth = size - @files.read_size(file)
      if not @files.has_room(growth) { fail Error { reason: :too_large, path } }
      @files.resize(edit @tree, file, size)
      spec place = file.place
    }
  }

  prove @tree.model().writes(before, place, size)
  @flush_if_due()
  prove @tree.model().writes(before, place, size)
}

// Gives a file another name, as a hard link does. The file stays charged to its oldest name.
pub fn Volume.link(edit self, path: Str, new_path: Str) fails Error {
  spec before = (old @tree).model()

  // The file that one path led to gets the name that the other did, and nothing else changes.
  claim if succeeds {
    any lookup.find(_, asked) returned name {
      asked == path and any lookup.find_vacancy(_, wanted) returned to {
        wanted == new_path
          and (old @files).ledger().charge_for(name) is some(charge)
          and files.is_new_link(@tree.model(), before, @files.ledger(), charge, to.folder, to.name)
      }
    }
  }

  claim if fails error { error.path == path or error.path == new_path }

  file = @find_file(path)
  vacancy = lookup.find_vacancy(edit @tree, new_path)
  @files.add_link(edit @tree, file, vacancy.folder, vacancy.name)
}

// Moves or renames a file or a folder to a path that's free. A folder's totals shift whole, so the
// cost doesn't depend on what's in it.
pub fn Volume.move(edit self, path: Str, new_path: Str) fails Error {
  spec before = (old @tree).model()

  // The name that one path led to goes where the other did. Carrying a batch then changes no name.
  claim if succeeds {
    any lookup.find_name(_, asked) returned from {
      asked == path and any lookup.find_vacancy(_, wanted) returned to {
        wanted == new_path and any moved: Model {
          names.is_move(moved, before, from, to) and @tree.model().has_same_names(moved)
        }
      }
    }
  }

  claim if fails error { error.path == path or error.path == new_path }

  name = lookup.find_name(edit @tree, path)
  vacancy = lookup.find_vacancy(edit @tree, new_path)
  if name.entry is :folder(id) and @tree.is_within(vacancy.folder, id) {
    fail Error { reason: :inside_itself, path: new_path }
  }

  names.move(edit @tree, edit @files, name, vacancy)
  @flush_if_due()
}

// Like `move`, but only for a file, which takes the place of any file at `new_path`. That one loses
// its name as it would to `remove`, so it's deleted unless it has another.
pub fn Volume.replace(edit self, path: Str, new_path: Str) fails Error {
  spec before = (old @tree).model()

  // The second path has the file that the first led to, at the size that it had. Only the first
  // name moves, and only the second goes.
  claim if succeeds {
    any lookup.find(_, asked) returned from {
      asked == path and any lookup.follow(_, wanted) returned to {
        wanted == new_path
          and names.is_replace(
            @tree.model(),
            @files.ledger(),
            before,
            (old @files).ledger(),
            from,
            to,
          )
      }
    }
  }

  claim if fails error { error.path == path or error.path == new_path }

  name = lookup.find(edit @tree, path)
  if name.entry is :folder(_) { fail Error { reason: :not_a_file, path } }

  target = lookup.follow(edit @tree, new_path)
  if target is :found(taken) and taken.entry is :folder(_) {
    fail Error { reason: :not_a_file, path: new_path }
  }

  names.replace(edit @tree, edit @files, name, target, new_path)
}

// Removes an empty folder, or one name of a file. If the file was charged to that name, the charge
// moves to its next oldest, and with its last name the file itself goes.
pub fn Volume.remove(edit self, path: Str) fails Error {
  spec before = (old @tree).model()

  // The name that the path led to goes, and no other.
  claim if succeeds {
    any lookup.find_name(_, asked) returned gone {
      asked == path and any removed: Model {
        names.is_removal(removed, before, (old @files).ledger(), gone)
          and @tree.model().has_same_names(removed)
      }
    }
  }

  claim if fails error { error.path == path }

  name = lookup.find_name(edit @tree, path)
  if name.entry is :folder(id) and @tree.read(id, folder => folder.entries.count() > 0) {
    fail Error { reason: :not_empty, path }
  }

  names.remove(edit @tree, edit @files, name, path)
  @flush_if_due()
}

// Like `remove`, but a folder goes with all that's in it.
pub fn Volume.remove_all(edit self, path: Str) fails Error {
  claim if fails error { error.path == path }

  name = lookup.find_name(edit @tree, path)
  if name.entry is :folder(id) { names.empty_folder(edit @tree, edit @files, id, path) }
  names.remove(edit @tree, edit @files, name, path)
  @flush_if_due()
}

// The size of a file, whether or not it's charged to this name.
pub fn Volume.file_size(edit self, path: Str) -> ByteCount fails Error {
  claim if fails error { error.path == path }

  file = @find_file(path)
  @files.read_size(file)
}

// All the names of a file, oldest first. It's charged to the first.
pub fn Volume.paths(edit self, path: Str) -> List<Text> fails Error {
  claim if fails error { error.path == path }

  file = @find_file(path)
  @files.places(file).map(place => lookup.path_of(edit @tree, place))
}

fn Volume.find_file(edit self, path: Str) -> File {
  claim @tree.model() == (old @tree).model() and @files.ledger() == (old @files).ledger()
  claim if succeeds { result.is_in(@tree.model()) }
  claim if fails error { error.path == path }

  found = lookup.find(edit @tree, path)
  @file_at(found, path)
}

inline fn Volume.file_at(edit self, name: Named, path: Str) -> File {
  @files.named_by(@tree, name) else fail Error { reason: :not_a_file, path }
}

// Returns a folder's exact totals. It opens only the branches of it that have updates pending.
pub fn Volume.totals(edit self, path: Str) -> Totals fails Error {
  spec before = (old @tree).model()

  // They're what a full walk would find, whatever was pending.
  claim if succeeds {
    any lookup.find_folder(_, asked) returned id {
      asked == path and listing.are_totals(result, walk.walk(before, u32(id)))
    }
  }

  claim every lookup.find_folder(_, _) returned id {
    @tree.model().is_after_question(before, u32(id))
  }

  claim if fails error { error.path == path }

  id = lookup.find_folder(edit @tree, path)
  @settle(id)
  @tree.read(id, listing.stored_totals)
}

// Returns each name in a folder with its exact totals, in order of name. Once pending updates are
// carried, it reads at most one record for each.
pub fn Volume.list(edit self, path: Str) -> List<Listed> fails Error {
  spec before = (old @tree).model()

  // Each row has what a full walk would find under its name.
  claim if succeeds {
    any lookup.find_folder(_, asked) returned id {
      asked == path and every row in result { listing.is_exact(row, before, u32(id)) }
    }
  }

  claim every lookup.find_folder(_, _) returned id {
    @tree.model().is_after_question(before, u32(id))
  }

  claim if fails error { error.path == path }

  id = lookup.find_folder(edit @tree, path)
  @settle(id)
  listed = listing.list(edit @tree, edit @files, id)
  prove every row in listed { listing.is_exact(row, before, u32(id)) } by {
    listing.stored_is_exact(row, @tree.model(), before, u32(id))
  }

  listed
}

// Compares two listings of a folder, and returns the names that gained bytes, most first. A name
// that's new gained all that it holds.
pub fn growth(before: [Listed], after: [Listed]) -> List<Growth> {
  claim listing.is_growth(result, before, after)

  listing.growth(before, after)
}

// Returns the `count` biggest files that are charged under a folder, biggest first, or all of them
// if there are fewer. Files of equal size come in no particular order. Once pending updates are
// carried, it opens only the folders on the paths that it returns.
pub fn Volume.biggest(edit self, path: Str, count: Int) -> List<SizedFile> fails Error {
  spec before = (old @tree).model()

  require count >= 0

  // They're different files of a full walk, and none that's left out is larger than any of them.
  claim if succeeds {
    any lookup.find_folder(_, asked) returned id {
      asked == path and search.are_biggest(result, @search.met, walk.walk(before, u32(id)), count)
    }
  }

  claim every lookup.find_folder(_, _) returned id {
    @tree.model().is_after_question(before, u32(id))
  }

  claim if fails error { error.path == path }

  id = lookup.find_folder(edit @tree, path)
  @settle(id)
  @search.biggest(edit @tree, id, path, count)
}

// Marks this moment, under any name that's not in use. It carries what's pending, and opens nothing
// else.
pub fn Volume.set_mark(edit self, name: Str) fails Error {
  // It changes no name, size or charge, and so no total.
  claim @tree.model().has_same_names((old @tree).model())
    and @files.ledger() == (old @files).ledger()

  claim if succeeds { @tree.model().is_settled(u32(root)) }
  claim if fails error { error.reason == :mark_in_use and error.path == name }

  if @tree.find_mark(name) is not none { fail Error { reason: :mark_in_use, path: name } }

  @flush()
  @tree.add_mark(name)
}

// Drops a mark, and releases what was kept only for it.
pub fn Volume.drop_mark(edit self, name: Str) fails Error {
  claim @tree.model() == (old @tree).model() and @files.ledger() == (old @files).ledger()
  claim if fails error { error.reason == :unknown_mark and error.path == name }

  time = @find_mark(name)
  @tree.drop_mark(time)
}

fn Volume.find_mark(self, name: Str) -> Time {
  @tree.find_mark(name) else fail Error { reason: :unknown_mark, path: name }
}

// The names of the marks, oldest first.
pub fn Volume.marks(self) -> List<Text> { @tree.mark_names() }

// Says how a folder has changed since a mark, even if it's been renamed or moved. It carries only
// what's pending under the folder, and then reads only the subfolders that have come, gone or
// changed. The rows are in order of gain, greatest first, then of name, and then a gone one is
// last.
pub fn Volume.report(edit self, mark: Str, path: Str) -> Report fails Error {
  spec before = (old @tree).model()

  // The bytes now are what a full walk would find, whatever was pending.
  claim if succeeds {
    any lookup.find_folder(_, asked) returned id {
      asked == path and result.bytes_now == walk.walk(before, u32(id)).sum(file => file.size)
    }
  }

  claim if succeeds { report.is_tidy(result.rows) }

  claim every lookup.find_folder(_, _) returned id {
    @tree.model().is_after_question(before, u32(id))
  }

  claim @files.ledger() == (old @files).ledger()
  claim if fails error { error.path == mark or error.path == path }

  time = @find_mark(mark)
  id = lookup.find_folder(edit @tree, path)
  @settle(id)
  report.since(edit @tree, id, time)
}

// Returns each file that still exists and whose charge has passed to another name since a mark. The
// largest is first, and ties go by path. It reads only those files, and the folders above them.
pub fn Volume.handovers(edit self, mark: Str) -> List<Handover> fails Error {
  claim if succeeds { handovers.is_in_order(result) }
  claim @tree.model() == (old @tree).model() and @files.ledger() == (old @files).ledger()
  claim if fails error { error.reason == :unknown_mark and error.path == mark }

  time = @find_mark(mark)
  handovers.since(edit @tree, edit @files, time)
}

// Carries every pending update to the root. Answers are exact without it, but it makes the next
// question cheaper, so it suits an idle moment.
pub fn Volume.flush(edit self) {
  claim @tree.model().has_same_names((old @tree).model())
  claim @files.ledger() == (old @files).ledger()

  @settle(root)
}

fn Volume.settle(edit self, id: FolderId) {
  spec before = (old @tree).model()

  claim @tree.model().is_settled(u32(id)) and @tree.model().has_same_names(before)
  claim @tree.model().only_carries_below(before, u32(id))
    and @files.ledger() == (old @files).ledger()
  claim walk.walk(@tree.model(), u32(id)) == walk.walk(before, u32(id))
  claim walk.is_exact(@tree.model().node(u32(id)), walk.walk(before, u32(id)))

  @tree.settle(id)
  proof {
    ledger.same_entries(@files.ledger(), before, @tree.model())
    walk.settled_is_exact(@tree.model(), u32(id))
    walk.same_walk(@tree.model(), before, u32(id), before.count(id))
  }
}

fn Volume.flush_if_due(edit self) {
  claim @tree.model().has_same_names((old @tree).model())
  claim @files.ledger() == (old @files).ledger()

  spec before = @tree.model()
  @tree.flush_if_due()
  proof ledger.same_entries(@files.ledger(), before, @tree.model())
}

// How many folders are waiting to pass an update to their parents.
pub fn Volume.pending(self) -> Int { @tree.waiting_count() }

// How many records the volume holds, which is what a full walk would have to read.
pub fn Volume.record_count(self) -> Int { @tree.record_count() + @files.record_count() }

// How many records have been read and written since the volume was made.
pub fn Volume.traffic(self) -> Traffic { @tree.traffic().plus(@files.traffic()) }
