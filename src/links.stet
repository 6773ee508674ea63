// The names of a file other than the one that it's charged to. A file's links form a ring in order
// of age, so any of them is added or removed in constant time. Most files have none.

import ./records { Table, Traffic }
import ./tree { FileId, LinkId, Place }

// The ring closes where the newest link's `newer` is the oldest.
pub data Link { file: FileId, place: Place, older: LinkId, newer: LinkId }

pub type Links { links: Table<Link> }

pub fn Links.new() -> Links { Links { links: Table.new() } }

pub fn Links.traffic(self) -> Traffic { @links.traffic }

pub fn Links.record_count(self) -> Int { @links.count() }

pub fn Links.read(edit self, id: LinkId) -> Link { @links.read(u32(id), link => link) }

fn Links.write(edit self, id: LinkId) -> edit Link { @links.write(u32(id)) }

// Adds a file's newest link. `oldest` is none if it's the first.
pub fn Links.add(edit self, file: FileId, place: Place, oldest: LinkId?) -> LinkId {
  id = LinkId(@links.next_number())
  newer = oldest else id
  older = if oldest is some(first) { @read(first).older } else { id }
  _ = @links.add(Link { file, place, older, newer })
  @write(older).newer = id
  @write(newer).older = id
  id
}

// Removes a link, and keeps `oldest` at the start of what's left of its ring.
pub fn Links.remove(edit self, id: LinkId, edit oldest: LinkId?) -> Link {
  link = @links.remove(u32(id))
  if link.newer == id {
    oldest = none
  } else {
    @write(link.older).newer = link.newer
    @write(link.newer).older = link.older
    if oldest == id { oldest = link.newer }
  }

  link
}

pub fn Links.relocate(edit self, id: LinkId, place: Place) { @write(id).place = place }

// The places of a file's links, oldest first.
pub fn Links.places(edit self, oldest: LinkId?) -> List<Place> {
  var places = List<Place>(), next = oldest
  while next is some(id) {
    link = @read(id)
    places.push(link.place)
    next = if link.newer == oldest { none } else { link.newer }
  }

  places
}
