// What a folder's listing holds, and how two listings compare.

import ./files { ByteCount }

// All that's charged to a name and to the names inside it. With no files, there's no largest.
pub data Totals { bytes: ByteCount, files: Int, largest: ByteCount? }

// A link is a name of a file that's charged to another name, so its totals are zero.
pub type Kind = folder | file | link

pub data Listed { name: Text, kind: Kind, totals: Totals }

pub data Growth { name: Text, bytes: Int }

pub fn growth(before: [Listed], after: [Listed]) -> List<Growth> {
  // No name that grew is missed.
  claim every now in after {
    if now.totals.bytes > 0
        and every was in before { was.name != now.name or was.totals.bytes < now.totals.bytes } {
      any gain in result { gain.name == now.name }
    }
  }

  claim every gain in result { gain.bytes > 0 }
  claim every at in 1..result.size { result[at - 1].bytes >= result[at].bytes }

  earlier = Map.of(before, listed => (listed.name[..], listed.totals.bytes))
  var grown = List<Growth>()
  for listed in after {
    bytes = listed.totals.bytes - (earlier.get(listed.name) else 0)
    if bytes > 0 { grown.push(Growth { name: listed.name, bytes }) }
  }

  grown.sort_by_int(gain => -gain.bytes)
  grown
}
