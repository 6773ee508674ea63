// The files' records as their proofs see them, and how they agree with the tree's names. None of
// this is built.

import ./files { Shared }
import ./links { Tie, is_oldest }
import ./model { Model }
import ./page { Item }
import ./tree { Entry, FileId, FolderId, LinkId, Named, Place }

pub spec data Ledger { shared: List<Shared?>, ties: List<Tie?>, count: Int, bytes: Int }

pub spec fn Ledger.record(self, id: FileId) -> Shared? { try @shared.get(u32(id)) }

pub spec fn Ledger.tie(self, id: LinkId) -> Tie? { links.tie(@ties, id) }

// Each shared file and each link has just one name, where its record says. So a file with several
// names is charged to exactly one of them.
pub spec fn Ledger.agrees(self, model: Model) -> Bool { @agrees_but(model, none) }

// The same, apart from a name that's about to be removed, and that no record leads to any more.
pub spec fn Ledger.agrees_but(self, model: Model, gone: Place?) -> Bool {
  opaque

  @has_right_rings()
    and (every place: Place {
      match model.entry_at(place) {
        some(:shared(id)) => place == gone or @record(id)?.charged_to == place
        some(:link(id)) => place == gone or @tie(id)?.place == place
        else => true
      }
    })
    and (every id: FileId {
      if @record(id) is some(file) {
        file.charged_to != gone and model.entry_at(file.charged_to) == :shared(id)
      }
    })
    and every id: LinkId {
      if @tie(id) is some(link) {
        link.place != gone and model.entry_at(link.place) == :link(id)
      }
    }
}

// Each link is to a file that exists, and each file knows its oldest link.
pub spec fn Ledger.has_right_rings(self) -> Bool {
  (every id: FileId {
    if @record(id) is some(file) { is_oldest(@ties, id, file.oldest_link) }
  })
    and every id: LinkId {
      if @tie(id) is some(link) { @record(link.file) is not none }
    }
}

pub spec fn Ledger.is_newest(self, file: FileId, id: LinkId) -> Bool {
  @tie(id) is some(link) and link.file == file and every other: LinkId {
    if other != id and @tie(other) is some(earlier) and earlier.file == file {
      earlier.turn < link.turn
    }
  }
}

// Each link that's in both is to the same file, and has the same age.
pub spec fn Ledger.keeps_ages(self, before: Ledger) -> Bool {
  every id: LinkId {
    if @tie(id) is some(now) and before.tie(id) is some(was) {
      now.file == was.file and now.turn == was.turn
    }
  }
}

// The same, and no link is new, so it carries over from one step to the next.
pub spec fn Ledger.only_loses_links(self, before: Ledger) -> Bool {
  @keeps_ages(before) and every id: LinkId { @tie(id) is none or before.tie(id) is not none }
}

// Where the file that a name stands for is charged, unless it's a folder.
pub spec fn Ledger.charge_for(self, name: Named) -> Place? {
  match name.entry {
    :folder(_) => none
    :file | :shared(_) => name.place
    :link(id) => @record(try @tie(id)?.file)?.charged_to
  }
}

// A file, whichever of its names it's reached by. One that's never had a link has no id.
pub spec data FileFacts { id: FileId?, size: Int }

pub spec fn Ledger.file_at(self, model: Model, place: Place) -> FileFacts? {
  item = try model.at(place)
  match item.entry {
    :folder(_) => none
    :file => FileFacts { id: none, size: item.peak }
    :shared(id) => FileFacts { id, size: item.peak }
    :link(link) => {
      id = try @tie(link)?.file
      FileFacts { id, size: try model.at(try @record(id)?.charged_to)?.peak }
    }
  }
}

// The name that takes over a file's charge from this entry, which is its oldest link.
pub spec fn Ledger.heir_of(self, entry: Entry) -> Place? {
  :shared(id) = entry else return none
  @tie(try @record(id)?.oldest_link)?.place
}

// The records are as they were, except that the one for `entry` has another place.
pub spec fn Ledger.relocates(self, before: Ledger, entry: Entry?, place: Place) -> Bool {
  (every id: FileId {
    @record(id)
      == if entry == :shared(id) and before.record(id) is some(file) {
        some(Shared { ..file, charged_to: place })
      } else {
        before.record(id)
      }
  })
    and every id: LinkId {
      @tie(id)
        == if entry == :link(id) and before.tie(id) is some(link) {
          some(Tie { ..link, place })
        } else {
          before.tie(id)
        }
    }
}

// Whatever link you start from, exactly one name is charged for its file.
pub proof fn one_name_is_charged(ledger: Ledger, model: Model, name: Place, link: LinkId) {
  require ledger.agrees(model), model.entry_at(name) == :link(link)
  claim ledger.tie(link) is some(tie)
    and ledger.record(tie.file) is some(file)
    and every place: Place {
      (model.entry_at(place) == :shared(tie.file)) == (place == file.charged_to)
    }
}

// The records only depend on what each name stands for.
pub proof fn same_entries(ledger: Ledger, before: Model, after: Model) {
  require ledger.agrees(before),
    every place: Place { after.entry_at(place) == before.entry_at(place) }
  claim ledger.agrees(after)
}

pub proof fn relocating(before: Ledger, after: Ledger, entry: Entry?, place: Place) {
  require before.has_right_rings(), after.relocates(before, entry, place)
  claim after.has_right_rings()
}

pub proof fn vacating(before: Ledger, after: Ledger, was: Model, now: Model, gone: Place) {
  require before.agrees_but(was, gone), was.at(gone) is not none, was.count(gone.folder) <= 1 << 32
  require now.removes(was, gone), after.relocates(before, now.entry_at(gone), gone)
  claim after.agrees(now)

  last = Place { folder: gone.folder, slot: u32(was.count(gone.folder) - 1) }
  prove gone == last or now.entry_at(gone) == was.entry_at(last)
  relocating(before, after, now.entry_at(gone), gone)
}

pub proof fn moving(
  before: Ledger,
  moved: Ledger,
  after: Ledger,
  was: Model,
  now: Model,
  from: Place,
  to: Place,
  item: Item,
) {
  require before.agrees(was),
    was.entry_at(from) == item.entry,
    was.is_next(to),
    was.count(from.folder) <= 1 << 32
  require moved.relocates(before, item.entry, to), now.moves(was, from, to, item)
  require after.relocates(moved, now.entry_at(from), from)
  claim after.agrees(now)

  last = Place { folder: from.folder, slot: u32(was.count(from.folder) - 1) }
  prove from.folder == to.folder or from == last or now.entry_at(from) == was.entry_at(last)
  relocating(before, moved, item.entry, to)
  relocating(moved, after, now.entry_at(from), from)
  prove after.agrees(now) by { cases from.folder == to.folder }
}

pub spec fn Ledger.has_same_records(self, before: Ledger, changed: FileId) -> Bool {
  every id: FileId { id == changed or @record(id) == before.record(id) }
}

pub proof fn sharing(
  before: Ledger,
  after: Ledger,
  was: Model,
  now: Model,
  place: Place,
  id: FileId,
  size: Int,
) {
  require before.agrees(was),
    was.entry_at(place) == :file,
    now.alters(was, place, :shared(id), size)
  require before.record(id) is none, after.record(id) == Shared { charged_to: place }
  require after.has_same_records(before, id), after.ties == before.ties
  claim after.agrees(now)
}

pub proof fn linking(
  before: Ledger,
  after: Ledger,
  was: Model,
  now: Model,
  id: FileId,
  link: LinkId,
  place: Place,
  item: Item,
) {
  require before.agrees(was),
    was.is_next(place),
    item.entry == :link(link),
    now.adds(was, place.folder, item)
  require before.record(id) is some(file)
    and after.record(id) == Shared { ..file, oldest_link: file.oldest_link else link }
  require after.has_same_records(before, id), links.has_same_others(after.ties, before.ties, link)
  require before.tie(link) is none, after.tie(link)?.place == place, after.is_newest(id, link)
  claim after.agrees(now)

  prove after.has_right_rings()
  prove every other: Place {
    now.entry_at(other) == if other == place { some(item.entry) } else { was.entry_at(other) }
  }
}

// A link's record is gone, and nothing else has moved.
pub spec fn Ledger.unlinks(self, before: Ledger, link: LinkId) -> Bool {
  @has_right_rings()
    and @tie(link) is none
    and links.has_same_others(@ties, before.ties, link)
    and every file: FileId { @record(file)?.charged_to == before.record(file)?.charged_to }
}

pub proof fn inheriting(
  before: Ledger,
  unlinked: Ledger,
  after: Ledger,
  was: Model,
  now: Model,
  id: FileId,
  link: LinkId,
  gone: Place,
  heir: Place,
  size: Int,
) {
  require before.agrees(was), was.entry_at(gone) == :shared(id), before.tie(link)?.place == heir
  require unlinked.unlinks(before, link), after.relocates(unlinked, Entry.shared(id), heir)
  require now.alters(was, heir, :shared(id), size)
  claim after.agrees_but(now, gone)

  relocating(unlinked, after, Entry.shared(id), heir)

  prove every other: LinkId {
    after.tie(other) == if other == link { none } else { before.tie(other) }
  }
}
