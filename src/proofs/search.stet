// Why the search skips no larger file, and reports none twice.
//
// In each folder that's been opened, every entry that has a file under it is in just one place. It
// has been taken, or else exactly one lead covers it, and that lead's peak is at least its own.

part of search

// All that the search reads. `charts` has each folder's ranking.
spec data Scene { model: Model, charts: List<Chart>, top: Int }

spec fn scene_of(tree: Tree, top: Int) -> Scene {
  Scene { model: tree.model(), charts: charts_of(tree.records()), top }
}

spec fn charts_of(records: [Folder?]) -> [Chart] {
  opaque

  claim result.size == records.size
    and every id, record in records { result[id] == chart_of(record) }

  records.map(record => chart_of(record))
}

spec fn chart_of(record: Folder?) -> Chart {
  if record is some(folder) { folder.entries.chart() } else { Chart { heap: [], ranks: [] } }
}

spec fn Scene.chart(self, id: Int) -> Chart { @charts.get(id) else Chart { heap: [], ranks: [] } }

spec fn Scene.items(self, id: Int) -> [Item] { @model.node(id).items }

spec fn Scene.item(self, id: Int, slot: Int) -> Item { @model.item(id, slot) }

// The rank of the page that has a slot.
spec fn Scene.rank_of(self, id: Int, slot: Int) -> Int {
  @chart(id).ranks.get(slot / capacity) else 0
}

spec fn Scene.is_sound(self) -> Bool {
  opaque

  @model.is_valid()
    and @model.is_settled(@top)
    and has_true_peaks(@model)
    and every id in 0..@model.nodes.size {
      is_chart_of(@chart(id), @items(id))
        and @chart(id).peak_at(0) == @model.node(id).peak
        and @items(id).size <= 1 << 32
    }
}

proof fn scene_is_sound(tree: Tree, top: FolderId) {
  (scene, node) = (scene_of(tree, u32(top)), tree.model().node(u32(top)))

  require tree.model().is_valid(), tree.model().is_settled(u32(top))

  claim scene.is_sound() and walk.is_exact(node, walk.walk(tree.model(), u32(top)))

  walk.settled_is_exact(tree.model(), u32(top))
}

// Whether a lead stands for an entry, which is on its page and not taken, or on a page below.
spec fn Scene.covers(self, lead: Lead, id: Int, slot: Int) -> Bool {
  rank = @rank_of(id, slot)
  u32(lead.folder) == id
    and if rank == lead.rank {
      not has_bit(lead.taken, slot % capacity)
    } else {
      lead.taken == 0 and is_under(rank, lead.rank)
    }
}

spec fn Scene.cover(self, leads: [Lead], id: Int, slot: Int) -> Int {
  leads.count(lead => @covers(lead, id, slot))
}

// A lead's peak is the highest of what it covers, and some entry on its own page has it.
spec fn Scene.is_true(self, lead: Lead) -> Bool {
  opaque

  id = u32(lead.folder)
  lead.peak != no_file
    and (every slot, item in @items(id) { not @covers(lead, id, slot) or item.peak <= lead.peak })
    and any slot, item in @items(id) {
      @rank_of(id, slot) == lead.rank and @covers(lead, id, slot) and item.peak == lead.peak
    }
}

spec fn is_bounded(leads: [Lead], bound: Int) -> Bool {
  every lead in leads { lead.peak <= bound }
}

spec fn is_open(opened: [Opened], id: Int) -> Bool {
  any folder in opened { u32(folder.id) == id }
}

// How many times an entry has been reported, or whether it's been opened.
spec fn Scene.taken(self, opened: [Opened], met: [Met], id: Int, slot: Int) -> Int {
  item = @item(id, slot)
  if item.entry is :folder(child) {
    Int(is_open(opened, u32(child)))
  } else {
    met.count_of(Met { folder: id, slot, size: item.peak })
  }
}

// The entry for the top folder is left out, since that's open though no lead led to it.
spec fn Scene.accounts_for(
  self,
  opened: [Opened],
  met: [Met],
  leads: [Lead],
  id: Int,
  slot: Int,
) -> Bool {
  @item(id, slot).peak <= no_file
    or model.is_folder(@item(id, slot), @top)
    or @cover(leads, id, slot) + @taken(opened, met, id, slot) == Int(is_open(opened, id))
}

spec fn Scene.is_inside(self, id: Int) -> Bool {
  @model.is_settled(id)
    and (id == @top or @model.height(id) < @model.height(@top))
    and every file in walk.walk(@model, id) { walk.walk(@model, @top).has(file) }
}

// This holds each time that the search picks a lead.
spec fn is_searching(scene: Scene, opened: [Opened], met: [Met], leads: [Lead]) -> Bool {
  opaque

  is_open(opened, scene.top)
    and (every folder in opened { scene.is_inside(u32(folder.id)) })
    and (every lead in leads {
      scene.is_true(lead) and opened.get(lead.opened)?.id == lead.folder
    })
    and (every file in met {
      is_open(opened, file.folder)
        and is_charged(scene.item(file.folder, file.slot).entry)
        and scene.item(file.folder, file.slot).peak == file.size
        and file.size >= 0
    })
    and every id, node in scene.model.nodes {
      every slot in 0..node.items.size { scene.accounts_for(opened, met, leads, id, slot) }
    }
}

spec fn kept(lead: Lead) -> [Lead] {
  if lead.peak == no_file { [] } else { [lead] }
}

spec fn page_lead(chart: Chart, above: Lead, rank: Int) -> [Lead] {
  ranked = chart.heap.get(rank) else return []
  if rank < 1 << 32 { kept(Lead { ..above, peak: ranked.peak, rank: u32(rank) }) } else { [] }
}

// The leads for the two pages below a lead's, unless those were added before.
spec fn Scene.below(self, lead: Lead) -> [Lead] {
  chart = @chart(u32(lead.folder))
  if lead.taken != 0 { return [] }
  page_lead(chart, lead, 2 * lead.rank + 1) + page_lead(chart, lead, 2 * lead.rank + 2)
}

// `after` has `before`, and leads for all that `lead` covered but its highest entry, at `best`.
spec fn Scene.splits(self, before: [Lead], lead: Lead, after: [Lead], best: Int) -> Bool {
  folder = u32(lead.folder)
  0 <= best < @items(folder).size
    and @item(folder, best).peak == lead.peak
    and (every other in after {
      before.has(other)
        or (@is_true(other)
          and other.peak <= lead.peak
          and other.opened == lead.opened
          and other.folder == lead.folder)
    })
    and every id, node in @model.nodes {
      every slot, item in node.items {
        item.peak <= no_file
          or @cover(after, id, slot) + Int(id == folder and slot == best)
            == @cover(before, id, slot) + Int(@covers(lead, id, slot))
      }
    }
}

// An entry is on a page that has a rank, and is no higher than that page or any above it.
proof fn slot_is_ranked(scene: Scene, id: Int, slot: Int, top: Int) {
  (chart, rank) = (scene.chart(id), scene.rank_of(id, slot))

  require scene.is_sound(), 0 <= slot < scene.items(id).size, top >= 0

  claim 0 <= rank < chart.heap.size
    and chart.heap[rank].page == slot / capacity
    and chart.heap.size < 1 << 32
  claim if is_under(rank, top) { scene.item(id, slot).peak <= chart.peak_at(top) }

  ranking.under_is_no_higher(chart, rank, top)
}

// A page that has a file makes a true lead.
proof fn page_is_true(scene: Scene, lead: Lead) {
  id = u32(lead.folder)
  (chart, items) = (scene.chart(id), scene.items(id))

  require scene.is_sound(),
    not items.is_empty(),
    lead.taken == 0,
    lead.peak == chart.peak_at(lead.rank),
    lead.peak != no_file

  claim scene.is_true(lead)

  prove every slot, item in items {
    not scene.covers(lead, id, slot) or item.peak <= lead.peak
  } by {
    slot_is_ranked(scene, id, slot, lead.rank)
  }
}

// A lead for a whole folder covers each of its entries.
proof fn whole_folder(scene: Scene, lead: Lead) {
  id = u32(lead.folder)

  require scene.is_sound(),
    lead.rank == 0,
    lead.taken == 0,
    lead.peak == scene.model.node(id).peak,
    lead.peak != no_file

  claim scene.is_true(lead)
  claim every slot in 0..scene.items(id).size { scene.covers(lead, id, slot) } by {
    ranking.all_are_under_the_top(scene.rank_of(id, slot))
  }

  page_is_true(scene, lead)
}

proof fn page_of_lead(scene: Scene, lead: Lead) {
  id = u32(lead.folder)

  require scene.is_sound(), scene.is_true(lead)

  claim scene.chart(id).heap.get(lead.rank) is some(ranked)
    and ranked.page < directory.page_count(scene.items(id))
  claim is_chart_of(scene.chart(id), scene.items(id)) and lead.peak != no_file
}

// The best of what's left of a page has its lead's peak, and the rest make a true lead.
proof fn rest_of_page(scene: Scene, lead: Lead, number: Int, left: u64, best: u8, rest: Lead) {
  id = u32(lead.folder)
  (items, slot) = (scene.items(id), number * capacity + best)

  require is_split_page(scene, lead, number, left, best, rest)

  claim slot < items.size and items[slot].peak == lead.peak and rest.peak <= lead.peak
  claim rest.peak == no_file or scene.is_true(rest)
  claim every other, item in items {
    if scene.rank_of(id, other) == lead.rank {
      Int(scene.covers(lead, id, other)) == Int(scene.covers(rest, id, other)) + Int(other == slot)
        and (not scene.covers(rest, id, other) or item.peak <= rest.peak)
    } else {
      not scene.covers(rest, id, other) and other != slot
    }
  }

  page_of_lead(scene, lead)
  page = on_page(items, number)
  prove rest.taken != 0 and every bit in 0..capacity {
    has_bit(rest.taken, bit) == (has_bit(lead.taken, bit) or bit == best)
  }

  prove every other in 0..items.size {
    (scene.rank_of(id, other) == lead.rank) == (other / capacity == number)
  }

  prove every other, item in items { other / capacity != number or page[other % capacity] == item }
}

spec fn is_split_page(
  scene: Scene,
  lead: Lead,
  number: Int,
  left: u64,
  best: u8,
  rest: Lead,
) -> Bool {
  items = scene.items(u32(lead.folder))
  scene.is_sound()
    and scene.is_true(lead)
    and scene.chart(u32(lead.folder)).heap.get(lead.rank)?.page == number
    and 0 <= number < directory.page_count(items)
    and (every bit in 0..capacity {
      has_bit(left, bit) == (bit < on_page(items, number).size and not has_bit(lead.taken, bit))
    })
    and is_best(on_page(items, number), left, best, rest.peak)
    and best < capacity
    and rest == Lead { ..lead, peak: rest.peak, taken: lead.taken | (u64(1) << best) }
}

// The leads for the pages below cover all that a lead did, apart from its own page.
proof fn pages_below(scene: Scene, lead: Lead, id: Int, slot: Int) {
  rank = scene.rank_of(id, slot)

  require scene.is_sound(), 0 <= slot < scene.items(id).size, scene.item(id, slot).peak > no_file

  claim scene.cover(scene.below(lead), id, slot)
    == Int(scene.covers(lead, id, slot) and rank != lead.rank)

  ranking.under_one_side(rank, lead.rank)
  if lead.taken == 0 {
    page_below(scene, lead, 2 * lead.rank + 1, id, slot)
    page_below(scene, lead, 2 * lead.rank + 2, id, slot)
  }
}

proof fn page_below(scene: Scene, lead: Lead, rank: Int, id: Int, slot: Int) {
  require scene.is_sound(), 0 <= slot < scene.items(id).size, scene.item(id, slot).peak > no_file
  require lead.taken == 0, rank >= 0
  claim scene.cover(page_lead(scene.chart(u32(lead.folder)), lead, rank), id, slot)
    == Int(id == u32(lead.folder) and is_under(scene.rank_of(id, slot), rank))

  slot_is_ranked(scene, id, slot, rank)
}

proof fn splitting(
  scene: Scene,
  before: [Lead],
  lead: Lead,
  after: [Lead],
  number: Int,
  left: u64,
  best: u8,
  rest: Lead,
) {
  (folder, taken) = (u32(lead.folder), number * capacity + best)

  require is_split_page(scene, lead, number, left, best, rest)
  require is_permutation(after, before + scene.below(lead) + kept(rest))

  claim scene.splits(before, lead, after, taken)

  rest_of_page(scene, lead, number, left, best, rest)
  prove every other in scene.below(lead) { scene.is_true(other) and other.peak <= lead.peak } by {
    page_is_true(scene, other)
    below_is_no_higher(scene, lead, other)
  }

  prove every id, node in scene.model.nodes {
    every slot, item in node.items {
      item.peak <= no_file
        or scene.cover(after, id, slot) + Int(id == folder and slot == taken)
          == scene.cover(before, id, slot) + Int(scene.covers(lead, id, slot))
    }
  } by {
    pages_below(scene, lead, id, slot)
  }
}

proof fn below_is_no_higher(scene: Scene, lead: Lead, other: Lead) {
  require scene.is_true(lead), scene.is_true(other), scene.below(lead).has(other)

  claim other.peak <= lead.peak
}

proof fn starting(scene: Scene, opened: [Opened], lead: Lead) {
  require scene.is_sound(),
    opened.size == 1,
    opened[0].id == lead.folder,
    u32(lead.folder) == scene.top
  require lead.opened == 0,
    lead.rank == 0,
    lead.taken == 0,
    lead.peak == scene.model.node(scene.top).peak
  claim lead.peak == no_file or is_searching(scene, opened, [], [lead])

  if lead.peak != no_file { whole_folder(scene, lead) }
}

proof fn reordering(scene: Scene, opened: [Opened], met: [Met], before: [Lead], after: [Lead]) {
  require is_searching(scene, opened, met, before), is_permutation(after, before)
  claim is_searching(scene, opened, met, after)
}

proof fn last_lead_is_true(scene: Scene, opened: [Opened], met: [Met], leads: [Lead], lead: Lead) {
  require is_searching(scene, opened, met, leads + [lead])
  claim scene.is_true(lead) and opened.get(lead.opened)?.id == lead.folder
  claim is_open(opened, u32(lead.folder))
    and scene.is_inside(u32(lead.folder))
    and lead.peak != no_file
  claim every other in leads {
    scene.is_true(other) and opened.get(other.opened)?.id == other.folder
  }
}

proof fn reporting(
  scene: Scene,
  opened: [Opened],
  met: [Met],
  before: [Lead],
  lead: Lead,
  after: [Lead],
  file: Met,
) {
  require scene.is_sound(),
    is_searching(scene, opened, met, before + [lead]),
    scene.splits(before, lead, after, file.slot)
  require file.folder == u32(lead.folder),
    file.size == lead.peak,
    scene.item(file.folder, file.slot).entry is not :folder(_)
  claim is_searching(scene, opened, met + [file], after)

  model.entry_is_sound(scene.model, file.folder, file.slot)
  prove every id, node in scene.model.nodes {
    every slot in 0..node.items.size { scene.accounts_for(opened, met + [file], after, id, slot) }
  }
}

proof fn opening(
  scene: Scene,
  opened: [Opened],
  met: [Met],
  before: [Lead],
  lead: Lead,
  after: [Lead],
  best: Int,
  folder: Opened,
  next: Lead,
) {
  (parent, child) = (u32(lead.folder), u32(folder.id))

  require scene.is_sound(),
    is_searching(scene, opened, met, before + [lead]),
    scene.splits(before, lead, after, best)
  require scene.item(parent, best).entry == :folder(folder.id)
  require next.folder == folder.id,
    next.peak == lead.peak,
    next.opened == opened.size,
    next.rank == 0,
    next.taken == 0

  claim is_searching(scene, opened + [folder], met, after + [next])

  last_lead_is_true(scene, opened, met, before, lead)
  model.entry_is_sound(scene.model, parent, best)
  walk.child_is_settled(scene.model, parent, best)
  walk.walk_meets(scene.model, parent, scene.items(parent).size, best)
  whole_folder(scene, next)
  prove scene.is_inside(child) and child != scene.top
  prove every id: Int {
    is_open(opened + [folder], id) == (is_open(opened, id) or id == child)
  }

  // The lead covered its entry, so it hasn't been opened before.
  prove scene.accounts_for(opened, met, before + [lead], parent, best)
  prove not is_open(opened, child)
  prove every id, node in scene.model.nodes {
    every slot in 0..node.items.size {
      scene.accounts_for(opened + [folder], met, after + [next], id, slot)
    }
  } by {
    model.entry_is_sound(scene.model, id, slot)
    prove scene.accounts_for(opened, met, before + [lead], id, slot)
    prove scene.cover(before + [lead], id, slot)
      == scene.cover(before, id, slot) + Int(scene.covers(lead, id, slot))
    prove scene.cover(after + [next], id, slot) == scene.cover(after, id, slot) + Int(id == child)
  }

  prove every other in after + [next] {
    scene.is_true(other) and (opened + [folder]).get(other.opened)?.id == other.folder
  }
}

// An entry of an open folder has been taken just once, or is no higher than the leads.
proof fn entry_is_bounded(
  scene: Scene,
  opened: [Opened],
  met: [Met],
  leads: [Lead],
  bound: Int,
  id: Int,
  slot: Int,
) {
  require scene.is_sound(),
    is_searching(scene, opened, met, leads),
    is_bounded(leads, bound),
    bound >= no_file
  require is_open(opened, id), 0 <= slot < scene.items(id).size
  claim scene.is_inside(id)
  claim scene.item(id, slot).peak <= no_file or scene.taken(opened, met, id, slot) <= 1
  claim scene.taken(opened, met, id, slot) == 1 or scene.item(id, slot).peak <= bound

  unfold is_searching(scene, opened, met, leads)
  prove scene.model.is_valid() and scene.model.is_live(scene.top) and scene.is_inside(id)
  prove scene.accounts_for(opened, met, leads, id, slot)
  if leads.first_where(lead => scene.covers(lead, id, slot)) is some(lead) {
    prove scene.is_true(lead) and lead.peak <= bound
  }
}

proof fn none_is_skipped(
  scene: Scene,
  opened: [Opened],
  met: [Met],
  leads: [Lead],
  bound: Int,
  id: Int,
  count: Int,
) {
  require scene.is_sound(),
    is_searching(scene, opened, met, leads),
    is_bounded(leads, bound),
    bound >= no_file
  require is_open(opened, id), 0 <= count <= scene.items(id).size
  decreases (max(scene.model.height(id), 0), count)
  claim every file in walk.walk_first(scene.model, id, count) {
    met.has(file) or file.size <= bound
  }

  if count > 0 {
    none_is_skipped(scene, opened, met, leads, bound, id, count - 1)
    entry_is_bounded(scene, opened, met, leads, bound, id, count - 1)
    if scene.item(id, count - 1).entry is :folder(child) {
      if is_open(opened, u32(child)) {
        none_is_skipped(scene, opened, met, leads, bound, u32(child), scene.items(u32(child)).size)
      } else {
        walk.child_is_settled(scene.model, id, count - 1)
        walk.settled_is_exact(scene.model, u32(child))
      }
    }
  }
}

proof fn finishing(scene: Scene, opened: [Opened], met: [Met], leads: [Lead]) {
  files = walk.walk(scene.model, scene.top)

  require scene.is_sound(),
    is_searching(scene, opened, met, leads),
    every file in met { is_bounded(leads, file.size) }

  claim every file in met { files.has(file) and met.count_of(file) == 1 }
  claim every reported in met {
    every file in files { met.has(file) or file.size <= reported.size }
  }

  prove every file in met { files.has(file) and met.count_of(file) == 1 } by {
    walk.walk_meets(scene.model, file.folder, scene.items(file.folder).size, file.slot)
  }

  prove every reported in met {
    every file in files { met.has(file) or file.size <= reported.size }
  } by {
    none_is_skipped(
      scene,
      opened,
      met,
      leads,
      reported.size,
      scene.top,
      scene.items(scene.top).size,
    )
  }
}
