// Few names, so that the two listings share many of them.
fn listing_of(sizes: [(u8, u8)]) -> List<Listed> {
  sizes.map(((name, bytes)) => describe("{name % 16}", :file, bytes, none))
}

test "merging finds the same gains as hashing" (was: List<(u8, u8)>, now: List<(u8, u8)>) {
  var before = listing_of(was), after = listing_of(now)
  if each(true, false) { before.sort_by(listed => listed.name[..]) }
  if each(true, false) { before.dedup_by(listed => listed.name[..]) }
  if each(true, false) { after.sort_by(listed => listed.name[..]) }
  expect growth(before, after) == gains_by_hashing(before, after).sorted_by(gain => -gain.bytes)
}
