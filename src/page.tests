import random { Rng }

type Kept { name: Text, entry: Entry, peak: Peak }

// With `is_odd`, some are just below, at or far past what a packed cell can hold.
fn any_peak(edit rng: Rng, is_odd: Bool) -> Peak {
  odd = [max_packed_peak, max_packed_peak + 1, Int.max_value()]
  if is_odd and rng.below(30) == 0 { odd[rng.below(3)] } else { rng.between(no_file, 20) }
}

fn any_kept(edit rng: Rng, serial: Int, is_odd: Bool) -> Kept {
  odd = [max_packed_name, max_packed_name + 1, 70_000]
  size = if is_odd and rng.below(60) == 0 { odd[rng.below(3)] } else { rng.below(40) }
  number = u32.wrap(rng.next())
  entries: [Entry; 4] = [
    :file,
    :folder(FolderId(number)),
    :shared(FileId(number)),
    :link(LinkId(number)),
  ]
  name = "{serial}".pad_start(size)
  Kept { name, entry: entries[rng.below(4)], peak: any_peak(edit rng, is_odd) }
}

fn expect_same(page: Page, plain: [Kept]) {
  expect page.count() == plain.size
  for at, kept in plain {
    slot = u8(at)
    expect page.find(Name(kept.name)) == Held { slot, entry: kept.entry, peak: kept.peak }
    expect page.name(slot) == kept.name.bytes
    expect page.entry(slot) == kept.entry and page.peak_of(slot) == kept.peak
  }

  peaks = plain.map(kept => kept.peak).sorted().reversed() + [no_file, no_file]
  expect page.peak() == peaks[0]
  if peaks[0] != no_file {
    (best, second) = page.best_of(page.slots())
    expect plain[best].peak == peaks[0] and second == peaks[1]
  }
}

test "it agrees with a plain list of entries" (seed: u64, is_odd: Bool) {
  var rng = random.new(seed), page = Page.new(), plain = List<Kept>()
  for serial in 0..200 {
    kept = any_kept(edit rng, serial, is_odd)
    expect page.find(Name(kept.name)) is none
    if plain.is_empty() or (plain.size < capacity and rng.below(5) < 3) {
      page.push(Name(kept.name), kept.entry, kept.peak)
      plain.push(kept)
      continue
    }

    slot = u8(rng.below(plain.size))
    match rng.below(3) {
      0 => {
        page.put(slot, Name(kept.name), kept.entry, kept.peak)
        plain[slot] = kept
      }
      1 => expect page.set_peak(slot, kept.peak) == replace(edit plain[slot].peak, kept.peak)
      else => {
        page.swap_remove(slot)
        expect page.find(Name(plain.swap_remove(slot).name)) is none
      }
    }

    if serial % 8 == 0 { expect_same(page, plain) }
  }

  expect_same(page, plain)
}

test "the space of names that are gone is used again" {
  var page = Page.new()
  for serial in 0..5000 {
    page.put(u8(serial % capacity), Name("{serial}".pad_start(max_packed_name)), :file, serial)
    expect page.block.size < 2 * capacity * max_packed_name
  }
}
