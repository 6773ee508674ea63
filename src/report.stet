// What a folder has gained and lost since a mark.

import ./files { ByteCount }
import ./timeline { Time }
import ./tree { FolderId, Tree }

// A folder stayed if it was here at the mark and is now. It's new if it was made after the mark,
// and arrived if it was elsewhere then. One that's gone has been moved away or removed.
pub type RowKind = stayed | new | arrived | gone

// A folder that's gone has the name that it had at the mark.
pub data Row { name: Text, kind: RowKind, bytes_then: ByteCount, bytes_now: ByteCount }

// `own_change` is the change in bytes of the files that are charged directly in the folder.
pub data Report { bytes_then: ByteCount, bytes_now: ByteCount, own_change: Int, rows: List<Row> }

// No row is one that should be left out, and they're in order.
pub spec fn is_tidy(rows: [Row]) -> Bool {
  (every row in rows { is_news(row) }) and every at in 1..rows.size {
    (first, next) = (rows[at - 1], rows[at])
    (gain, next_gain) = (first.bytes_now - first.bytes_then, next.bytes_now - next.bytes_then)
    gain >= next_gain
      and if gain == next_gain {
        first.name <= next.name
          and if first.name == next.name and first.kind == :gone { next.kind == :gone }
      }
  }
}

spec fn is_news(row: Row) -> Bool {
  not (row.kind == :stayed and row.bytes_then == row.bytes_now)
    and not (row.bytes_then == 0 and row.bytes_now == 0)
}

// Nothing may be pending under the folder.
pub fn since(edit tree: Tree, id: FolderId, mark: Time) -> Report {
  claim tree.model() == (old tree).model()
  claim result.bytes_now == tree.model().node(u32(id)).bytes and is_tidy(result.rows)

  bytes_now = tree.read(id, folder => folder.bytes)
  marks = tree.known_marks()
  made = marks.made_at(id)
  bytes_then = if made > mark { 0 } else { marks.past_at(id, mark)?.bytes else bytes_now }

  // What was noted before the folder was made is about another that had its number.
  var rows = List<Row>(), reads = 0
  for child in marks.visits.since(id, max(mark, made)) {
    (present, gone) = rows_for(tree, id, child, mark)
    reads += if present is none or gone is none { 1 } else { 2 }
    for row in [present, gone] {
      if row is some(found) and is_shown(found) { rows.push(found) }
    }
  }

  tree.count_reads(reads)

  // Any folder with no row has the same bytes here as it had, so the rest is the files' doing.
  rest_then = bytes_then - rows.sum(row => if row.kind is :arrived { 0 } else { row.bytes_then })
  rest_now = bytes_now - rows.sum(row => row.bytes_now)
  rows.sort_with(comes_before)
  Report { bytes_then, bytes_now, own_change: rest_now - rest_then, rows }
}

// The rows for the folder that has a number now, if it's in `parent`, and for the one that had that
// number at the mark, if it's gone from there.
fn rows_for(tree: Tree, parent: FolderId, child: FolderId, mark: Time) -> (Row?, Row?) {
  marks = tree.known_marks()
  past = marks.past_at(child, mark)
  was_here = past?.parent == parent and marks.made_at(parent) < mark
  gone = if was_here and past is some(was) {
    Row { name: was.name, kind: :gone, bytes_then: was.bytes, bytes_now: 0 }
  } else {
    none
  }

  if marks.present_parent(child) != parent { return (none, gone) }

  now = tree.standing(child)
  if marks.made_at(child) > mark {
    return (Row { name: now.name, kind: :new, bytes_then: 0, bytes_now: now.bytes }, gone)
  }

  bytes_then = past?.bytes else panic("a folder changed after a mark, and has no past")
  kind: RowKind = if was_here { :stayed } else { :arrived }
  (Row { name: now.name, kind, bytes_then, bytes_now: now.bytes }, none)
}

fn is_shown(row: Row) -> Bool {
  row.bytes_now != row.bytes_then or (row.kind != :stayed and row.bytes_now > 0)
}

fn comes_before(a: Row, b: Row) -> Bool {
  (gain, other) = (a.bytes_now - a.bytes_then, b.bytes_now - b.bytes_then)
  if gain != other { return gain > other }
  if a.name != b.name { a.name < b.name } else { a.kind != :gone and b.kind == :gone }
}
