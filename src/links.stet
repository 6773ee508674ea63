// The names of a file other than the one that it's charged to. A file's links form a ring in order
// of age, so any of them is added or removed in constant time. Most files have none.

import ./records { Table, Traffic }
import ./tree { FileId, LinkId, Place }

// The ring closes where the newest link's `newer` is the oldest.
pub data Link { file: FileId, place: Place, older: LinkId, newer: LinkId, turn: ProofOnly<Turn> }

// A later link to the same file has a higher number.
pub spec data Turn { number: Int }

pub type Links { links: Table<Link> }
  claim every id, record in @links.all() {
    record is not some(link) or is_in_ring(@links.all(), id, link)
  }

// A link's neighbors lead back to it, and no link of its file comes between it and the next.
spec fn is_in_ring(links: [Link?], id: Int, link: Link) -> Bool {
  links.get(u32(link.older)) is some(some(older))
    and links.get(u32(link.newer)) is some(some(newer))
    and u32(older.newer) == id
    and u32(newer.older) == id
    and newer.file == link.file
    and every other_id, record in links {
      if record is some(other) and other.file == link.file and other_id != id {
        (turn, next, between) = (link.turn.number, newer.turn.number, other.turn.number)
        if turn < next { between < turn or between >= next } else { next <= between < turn }
      }
    }
}

// A link, as the files' proofs see it.
pub spec data Tie { file: FileId, place: Place, turn: Int }

pub spec fn Links.ties(self) -> [Tie?] {
  opaque

  claim result.size == @links.all().size
  claim every id, record in @links.all() { result[id] == tie_of(record) }

  @links.all().map(record => tie_of(record))
}

spec fn tie_of(record: Link?) -> Tie? {
  link = try record
  Tie { file: link.file, place: link.place, turn: link.turn.number }
}

pub spec fn tie(ties: [Tie?], id: LinkId) -> Tie? { try ties.get(u32(id)) }

// Whether this is a file's oldest link, or none if it has no links.
pub spec fn is_oldest(ties: [Tie?], file: FileId, oldest: LinkId?) -> Bool {
  id = oldest else return every other: LinkId { tie(ties, other)?.file != file }
  first = tie(ties, id) else return false
  first.file == file and every other: LinkId {
    if other != id and tie(ties, other) is some(later) and later.file == file {
      later.turn > first.turn
    }
  }
}

pub spec fn has_same_others(ties: [Tie?], before: [Tie?], id: LinkId) -> Bool {
  every other: LinkId { other == id or tie(ties, other) == tie(before, other) }
}

pub fn Links.new() -> Links {
  claim result.ties().is_empty()

  Links { links: Table.new() }
}

pub fn Links.traffic(self) -> Traffic { @links.traffic }

pub fn Links.record_count(self) -> Int { @links.count() }

pub fn Links.read(edit self, id: LinkId) -> Link {
  claim @links.all() == (old @links).all() and @ties() == (old self).ties()
  claim tie(@ties(), id) == Tie { file: result.file, place: result.place, turn: result.turn.number }

  @links.read(u32(id), link => link)
}

// Adds a file's newest link. `oldest` is none if it's the first.
pub fn Links.add(edit self, file: FileId, place: Place, oldest: LinkId?) -> LinkId {
  spec before = (old self).ties()

  proved require is_oldest(before, file, oldest)
  claim tie(before, result) is none and has_same_others(@ties(), before, result)
  claim tie(@ties(), result) is some(added)
    and added.file == file
    and added.place == place
    and every other: LinkId {
      if tie(before, other) is some(earlier) and earlier.file == file { earlier.turn < added.turn }
    }

  id = LinkId(@links.next_number())
  newer = oldest else id
  older = if oldest is some(first) { @links.read(u32(first), link => link.older) } else { id }
  spec turn = Turn { number: (tie(before, older)?.turn else 0) + 1 }
  _ = @links.add(Link { file, place, older, newer, turn: proof_only(turn) })
  @links.write(u32(older)).newer = id
  @links.write(u32(newer)).older = id
  id
}

// Removes a link, and keeps `oldest` at the start of what's left of its ring.
pub fn Links.remove(edit self, id: LinkId, edit oldest: LinkId?) -> Link {
  spec before = (old self).ties()

  claim tie(before, id) == Tie { file: result.file, place: result.place, turn: result.turn.number }
  claim tie(@ties(), id) is none and has_same_others(@ties(), before, id)
  claim if is_oldest(before, result.file, old oldest) { is_oldest(@ties(), result.file, oldest) }

  link = @links.remove(u32(id))
  if link.newer == id {
    oldest = none
  } else {
    @links.write(u32(link.older)).newer = link.newer
    @links.write(u32(link.newer)).older = link.older
    if oldest == id { oldest = link.newer }
  }

  link
}

pub fn Links.relocate(edit self, id: LinkId, place: Place) {
  spec before = (old self).ties()

  claim tie(before, id) is some(was) and tie(@ties(), id) == Tie { ..was, place }
  claim has_same_others(@ties(), before, id)

  @links.write(u32(id)).place = place
}

// The places of a file's links, oldest first.
pub fn Links.places(edit self, oldest: LinkId?) -> List<Place> {
  claim @ties() == (old self).ties()

  var places = List<Place>(), next = oldest
  while next is some(id) {
    link = @read(id)
    places.push(link.place)
    next = if link.newer == oldest { none } else { link.newer }
  }

  places
}
