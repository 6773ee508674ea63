import random
import ./tree { LinkId }

type Kept { name: Text, entry: Entry, peak: Peak }

fn expect_same(directory: Directory, plain: [Kept]) {
  expect directory.count() == plain.size
  for at, kept in plain {
    slot = u32(at)
    expect directory.find(Name(kept.name)) == Held { slot, entry: kept.entry, peak: kept.peak }
    expect directory.name(slot) == kept.name
    expect directory.entry(slot) == kept.entry and directory.peak_of(slot) == kept.peak
  }

  for rank in 0..plain.size.ceil_div(capacity) {
    ranked = directory.ranked_page(rank) else panic("each page has a rank")
    on_page = plain[ranked.page * capacity..].first_items(capacity)
    expect ranked.peak == on_page.map(kept => kept.peak).max()
  }
}

test "it agrees with a plain list, as it grows to several pages and shrinks again" (seed: u64) {
  set_time_limit(120s)
  var rng = random.new(seed), directory = Directory.new(), plain = List<Kept>()
  max_peak = [3, 1000, 1 << 39][rng.below(3)]
  for serial in 0..2200 {
    peak = rng.between(no_file, max_peak)
    is_growing = not (850 <= serial < 1850)
    roll = rng.below(10)
    if plain.is_empty() or roll < (if is_growing { 6 } else { 1 }) {
      name = "{serial}".pad_start(rng.below(40))
      directory.push(Name(name), :file, peak)
      plain.push(Kept { name, entry: :file, peak })
    } else {
      slot = u32(rng.below(plain.size))
      if roll < 7 {
        directory.swap_remove(slot)
        expect directory.find(Name(plain.swap_remove(slot).name)) is none
      } else if roll < 9 {
        directory.set_peak(slot, peak)
        plain[slot].peak = peak
      } else {
        plain[slot].entry = :link(LinkId(u32(serial)))
        directory.set_entry(slot, plain[slot].entry)
      }
    }

    expect directory.peak == (plain.max_by(kept => kept.peak)?.peak else no_file)
    if rng.below(50) == 0 {
      names = directory.sorted_slots().map(slot => plain[slot].name)
      expect names == plain.map(kept => kept.name).sorted()
    }

    if serial % 200 == 199 { expect_same(directory, plain) }
  }
}
