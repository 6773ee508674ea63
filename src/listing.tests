fn plain_growth(before: [Listed], after: [Listed]) -> List<Growth> {
  earlier = Map.of(before, listed => (listed.name[..], listed.totals.bytes))
  var grown = List<Growth>()
  for listed in after {
    bytes = listed.totals.bytes - (earlier.get(listed.name) else 0)
    if bytes > 0 { grown.push(Growth { name: listed.name, bytes }) }
  }

  grown.sorted_by(gain => -gain.bytes)
}

// Few names, so that the two listings share many of them.
fn listing_of(sizes: [(u8, u8)]) -> List<Listed> {
  sizes.map(((name, bytes)) => describe("{name % 16}", :file, bytes, none))
}

test "growth agrees with the plain version" (was: List<(u8, u8)>, now: List<(u8, u8)>) {
  var before = listing_of(was), after = listing_of(now)
  if each(true, false) { before.sort_by(listed => listed.name[..]) }
  if each(true, false) { before.dedup_by(listed => listed.name[..]) }
  if each(true, false) { after.sort_by(listed => listed.name[..]) }
  expect growth(before, after) == plain_growth(before, after)
}
