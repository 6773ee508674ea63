// Lists a folder's names with their totals, and compares two listings.

import ./files { ByteCount, Files }
import ./model { Model, entry_is_sound }
import ./page { Item }
import ./ranking { Peak, no_file }
import ./tree { Entry, Folder, FolderId, Tree }
import ./walk { Met }

// All that's charged to a name and to the names inside it. With no files, there's no largest.
pub data Totals { bytes: ByteCount, files: Int, largest: ByteCount? }

// These are the totals of exactly these files.
pub spec fn are_totals(totals: Totals, files: [Met]) -> Bool {
  walk.adds_up(files, totals.bytes, totals.files, totals.largest else no_file)
}

// A link is a name of a file that's charged to another name, so its totals are zero.
pub type Kind = folder | file | link

pub data Listed { name: Text, kind: Kind, totals: Totals }

pub data Growth { name: Text, bytes: Int }

pub fn stored_totals(folder: Folder) -> Totals {
  Totals { bytes: folder.bytes, files: folder.files, largest: ByteCount.of(folder.entries.peak) }
}

// Describes each name in a folder, in order of name. It reads the folder's record, and that of
// each subfolder and each file that's charged there.
pub fn list(edit tree: Tree, edit files: Files, id: FolderId) -> List<Listed> {
  claim tree.model() == (old tree).model() and files.ledger() == (old files).ledger()
  claim every listed in result {
    any item in tree.model().node(u32(id)).items { is_stored(listed, tree.model(), item) }
  }

  slots = tree.sorted_slots(id)
  entries = tree.peek(id).entries
  targets = List.filled_by(entries.count(), slot => entries.entry(u32(slot)))
  var described = List<Listed>()
  described.reserve_exact(slots.size)
  for at, slot in slots {
    if slots.get(at + 16) is some(soon) and targets[soon] is :folder(child) {
      tree.prefetch_record(child)
    }

    record: read Folder? = if targets[slot] is :folder(child) { tree.peek(child) } else { none }
    listed = describe(entries.name(slot), targets[slot], entries.peak_of(slot), record)
    described.push(listed)
  }

  tree.count_reads(1 + targets.count(entry => entry is :folder(_)))
  files.count_reads(described.count(listed => listed.kind == :file))
  described
}

inline fn describe(name: Str, entry: Entry, peak: Peak, record: read Folder?) -> Listed {
  if record is some(folder) {
    Listed { name, kind: :folder, totals: stored_totals(folder) }
  } else if entry is :link(_) {
    Listed { name, kind: :link, totals: Totals { bytes: 0, files: 0, largest: none } }
  } else {
    Listed { name, kind: :file, totals: Totals { bytes: peak, files: 1, largest: peak } }
  }
}

// A row has an entry's name and kind, and the totals that are stored for it.
pub spec fn is_stored(listed: Listed, model: Model, item: Item) -> Bool {
  (bytes, files, peak) =
    (listed.totals.bytes, listed.totals.files, listed.totals.largest else no_file)
  listed.name.bytes == item.name and match item.entry {
    :folder(id) => {
      node = model.node(u32(id))
      listed.kind == :folder and bytes == node.bytes and files == node.files and peak == node.peak
    }
    :link(_) => listed.kind == :link and bytes == 0 and files == 0 and peak == no_file
    :file | :shared(_) =>
      listed.kind == :file and bytes == item.peak and files == 1 and peak == item.peak
  }
}

// A row is for some name in a folder, and has the totals of all that a walk would find under it.
pub spec fn is_exact(listed: Listed, model: Model, id: Int) -> Bool {
  any slot, item in model.node(id).items {
    listed.name.bytes == item.name and are_totals(listed.totals, walk.walk_entry(model, id, slot))
  }
}

pub proof fn stored_is_exact(listed: Listed, model: Model, before: Model, id: Int) {
  require model.is_valid(),
    walk.has_true_peaks(model),
    model.is_settled(id),
    model.has_same_names(before)
  require any item in model.node(id).items { is_stored(listed, model, item) }
  claim is_exact(listed, before, id)

  if model.node(id).items.find_where(item => is_stored(listed, model, item)) is some(slot) {
    if model.item(id, slot).entry is :folder(child) {
      walk.child_is_settled(model, id, slot)
      walk.settled_is_exact(model, u32(child))
      walk.same_walk(model, before, u32(child), model.count(child))
    }

    prove listed.name.bytes == before.node(id).items[slot].name
  }
}

// Each name that gained bytes comes once. The largest gain is first, and ties are in the order that
// `after` has them.
pub spec fn is_growth(grown: [Growth], before: [Listed], after: [Listed]) -> Bool {
  is_permutation(grown, gains(before, after))
    and keeps_ties(grown, gains(before, after), (a, b) => -a.bytes < -b.bytes)
    and every at in 1..grown.size { grown[at - 1].bytes >= grown[at].bytes }
}

pub fn growth(before: [Listed], after: [Listed]) -> List<Growth> {
  // No name that grew is missed.
  claim every now in after {
    if now.totals.bytes > 0
        and every was in before { was.name != now.name or was.totals.bytes < now.totals.bytes } {
      any gain in result { gain.name == now.name }
    }
  }

  // Each name that's returned did grow, by just that much.
  claim every gain in result {
    gain.bytes > 0 and any now in after {
      now.name == gain.name and now.totals.bytes == bytes_of(before, now.name) + gain.bytes
    }
  }

  claim is_growth(result, before, after)

  // A listing is in order of name unless the caller has changed it, and only then is a map needed.
  is_searchable = is_in_order(before)
  unordered = if is_searchable { before[..0] } else { before }
  earlier = bytes_by_name(unordered)
  var grown = List<Growth>(), next: Size = 0
  for done, listed in after {
    invariant grown == gains(before, after[..done])

    var bytes: Int = listed.totals.bytes
    if not is_searchable {
      bytes -= earlier.get(listed.name) else 0
    } else if find(before, listed.name, guess: next) is some(at) {
      bytes -= before[at].totals.bytes
      next = at + 1
    }

    if bytes > 0 { grown.push(Growth { name: listed.name, bytes }) }
  }

  grown.sort_by_int(gain => -gain.bytes)
  grown
}

fn bytes_by_name(listing: [Listed]) -> Map<Str, Int> {
  claim every listed: Listed {
    (result.get(listed.name) else 0) == bytes_of(listing, listed.name)
  }

  var bytes = Map<Str, Int>()
  for listed in listing { bytes[listed.name] = listed.totals.bytes }

  bytes
}

// What a listing has for a name. If a caller has put the name in twice, the later one counts.
spec fn bytes_of(listing: [Listed], name: Str) -> Int {
  claim result == 0
    or any listed in listing { listed.name == name and listed.totals.bytes == result }
  claim every at, listed in listing {
    if listed.name == name and every later in at + 1..listing.size { listing[later].name != name } {
      result == listed.totals.bytes
    }
  }

  last = listing.last() else return 0
  if last.name == name { last.totals.bytes } else { bytes_of(listing[..listing.size - 1], name) }
}

// The names that gained bytes, in the order of `after`.
spec fn gains(before: [Listed], after: [Listed]) -> [Growth] {
  last = after.last() else return []
  earlier = gains(before, after[..after.size - 1])
  bytes = last.totals.bytes - bytes_of(before, last.name)
  if bytes > 0 { earlier + [Growth { name: last.name, bytes }] } else { earlier }
}

spec fn is_sorted(listing: [Listed]) -> Bool {
  every later in 0..listing.size {
    every earlier in 0..later { listing[earlier].name < listing[later].name }
  }
}

fn is_in_order(listing: [Listed]) -> Bool {
  claim if result { is_sorted(listing) }

  for at in 1..listing.size {
    if listing[at - 1].name >= listing[at].name { return false }
  }

  true
}

// The position of a name in a listing that's in order.
fn find(listing: [Listed], name: Str, guess: Size) -> Size? {
  claim if result is some(found) { found < listing.size and listing[found].name == name }
  claim if result is none and is_sorted(listing) {
    every listed in listing { listed.name != name }
  }

  if guess < listing.size and listing[guess].name == name { return guess }

  at = listing.partition_point(listed => listed.name < name)
  if at < listing.size and listing[at].name == name { at } else { none }
}
