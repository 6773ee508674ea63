// What a folder's listing holds, and how two listings compare.

import ./files { ByteCount }
import ./ranking { Peak }
import ./tree { Entry, Folder }

// All that's charged to a name and to the names inside it. With no files, there's no largest.
pub data Totals { bytes: ByteCount, files: Int, largest: ByteCount? }

// A link is a name of a file that's charged to another name, so its totals are zero.
pub type Kind = folder | file | link

pub data Listed { name: Text, kind: Kind, totals: Totals }

pub data Growth { name: Text, bytes: Int }

pub fn stored_totals(folder: Folder) -> Totals {
  Totals { bytes: folder.bytes, files: folder.files, largest: ByteCount.of(folder.entries.peak) }
}

pub inline fn describe(name: Str, entry: Entry, peak: Peak, record: read Folder?) -> Listed {
  if record is some(folder) {
    Listed { name, kind: :folder, totals: stored_totals(folder) }
  } else if entry is :link(_) {
    Listed { name, kind: :link, totals: Totals { bytes: 0, files: 0, largest: none } }
  } else {
    Listed { name, kind: :file, totals: Totals { bytes: peak, files: 1, largest: peak } }
  }
}

pub fn growth(before: [Listed], after: [Listed]) -> List<Growth> {
  // No name that grew is missed.
  claim every now in after {
    if now.totals.bytes > 0
        and every was in before { was.name != now.name or was.totals.bytes < now.totals.bytes } {
      any gain in result { gain.name == now.name }
    }
  }

  claim every gain in result { gain.bytes > 0 }
  claim every at in 1..result.size { result[at - 1].bytes >= result[at].bytes }

  // A listing is in order of name unless the caller has changed it, and only then is a map needed.
  is_searchable = is_in_order(before)
  unordered = if is_searchable { before[..0] } else { before }
  earlier = Map.of(unordered, listed => (listed.name[..], listed.totals.bytes))
  var grown = List<Growth>(), next: Size = 0
  for listed in after {
    var bytes: Int = listed.totals.bytes
    if not is_searchable {
      bytes -= earlier.get(listed.name) else 0
    } else if find(before, listed.name, guess: next) is some(at) {
      bytes -= before[at].totals.bytes
      next = at + 1
    }

    if bytes > 0 { grown.push(Growth { name: listed.name, bytes }) }
  }

  grown.sort_by_int(gain => -gain.bytes)
  grown
}

fn is_in_order(listing: [Listed]) -> Bool {
  for at in 1..listing.size {
    if listing[at - 1].name >= listing[at].name { return false }
  }

  true
}

// The position of a name in a listing that's in order.
fn find(listing: [Listed], name: Str, guess: Size) -> Size? {
  claim if result is some(found) { found < listing.size and listing[found].name == name }

  if guess < listing.size and listing[guess].name == name { return guess }

  at = listing.partition_point(listed => listed.name < name)
  if at < listing.size and listing[at].name == name { at } else { none }
}
