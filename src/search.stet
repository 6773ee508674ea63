// Finds the biggest files under a folder, best branch first.
//
// Each folder's pages form a heap, and a subfolder's pages hang below its entry, so a settled
// branch is one large heap. Every file that hasn't been reported is at or below some lead, and is
// no larger than that lead's peak. So the highest lead always has the next biggest file.

part proofs/search

import ./directory { Directory, is_chart_of, on_page }
import ./model { Model, is_charged }
import ./page { Item, capacity, is_best }
import ./ranking { Chart, Peak, is_under, no_file }
import ./tree { Entry, Folder, FolderId, Tree, directories_are_sound }
import ./walk { Met, has_true_peaks }

pub data SizedFile { path: Text, size: Int }

// A folder that's been opened. Its path starts that of the file that it was opened for.
type Opened { id: FolderId, depth: Int, file: Int, path_size: Int }

// The entries of a page that haven't been looked into. `taken` has a bit for each that has.
type Lead { peak: Peak, opened: u32, rank: u32, taken: u64 = 0, folder: ProofOnly<FolderId> }

fn is_higher(a: Lead, b: Lead) -> Bool { a.peak > b.peak }

// This is only scratch space, which is kept to save allocating it for each search. `met` has the
// files that the last search reported.
pub type Search {
  leads: Heap<Lead> = Heap(),
  opened: List<Opened> = [],
  path: Text = "",
  pub readonly met: ProofOnly<List<Met>> = proof_only([]),
}

// `found` has the sizes of `met`, which are the `count` biggest of `files`, biggest first.
pub spec fn are_biggest(found: [SizedFile], met: [Met], files: [Met], count: Int) -> Bool {
  found.size == min(count, files.size)
    and has_sizes(found, met)
    and is_falling(met)
    and (every file in met { files.has(file) and met.count_of(file) == 1 })
    and every file in files {
      met.has(file) or every reported in met { file.size <= reported.size }
    }
}

spec fn has_sizes(found: [SizedFile], met: [Met]) -> Bool {
  found.size == met.size and every at, file in found { file.size == met[at].size }
}

spec fn is_falling(met: [Met]) -> Bool {
  every at in 1..met.size { met[at - 1].size >= met[at].size }
}

pub fn Search.new() -> Search { Search {} }

pub fn Search.biggest(
  edit self,
  edit tree: Tree,
  top: FolderId,
  top_path: Str,
  count: Int,
) -> List<SizedFile> {
  spec scene = scene_of(old tree, u32(top))

  proved require tree.model().is_valid() and tree.model().is_settled(u32(top)) and count >= 0
  claim tree.model() == (old tree).model()
  claim are_biggest(result, @met, walk.walk(tree.model(), u32(top)), count)

  proof scene_is_sound(tree, top)
  var found = List<SizedFile>()
  (peak, files) = tree.read(top, folder => (folder.entries.peak, folder.files))
  wanted = min(count, files)
  found.reserve_exact(wanted)

  start = top_path.trim_suffix("/")
  @leads.clear()
  @opened.clear()
  @met = proof_only([])
  @opened.push(Opened { id: top, depth: start.count("/"), file: 0, path_size: start.size })
  first = Lead { peak, opened: 0, rank: 0, folder: proof_only(top) }
  @leads.push(first, is_higher)
  prove @leads.items() == [first]
  proof starting(scene, @opened, first)
  while found.size < wanted {
    invariant scene_of(tree, scene.top) == scene and found.size <= wanted and has_sizes(found, @met)
    invariant wanted == 0 or is_searching(scene, @opened, @met, @leads.items())
    invariant is_heap(@leads.items(), is_higher) and is_falling(@met)
    invariant every file in @met { is_bounded(@leads.items(), file.size) }

    spec leads = @leads.items()
    lead = @leads.pop(is_higher) else panic("each file is under some lead")
    proof reordering(scene, @opened, @met, leads, @leads.items() + [lead])
    prove is_bounded(@leads.items(), lead.peak) and every file in @met { lead.peak <= file.size }
    opened = @opened[lead.opened]
    @path.clear()
    @path.add(if found.is_empty() { start } else { found[opened.file].path[..opened.path_size] })
    @descend(edit tree, lead, found.size, proof_only(scene))
    found.push(SizedFile { path: @path, size: lead.peak })
  }

  proof if wanted > 0 { finishing(scene, @opened, @met, @leads.items()) }
  found
}

// Goes straight down to the file that gives a lead its peak, adding each name to `path`, and keeps
// the runners-up that it passes as new leads. So it opens only the folders on that file's path,
// even when sizes tie.
fn Search.descend(edit self, edit tree: Tree, start: Lead, file: Int, scene: ProofOnly<Scene>) {
  proved require scene_of(tree, scene.top) == scene and scene.is_sound()
  proved require is_searching(scene, @opened, @met, @leads.items() + [start])
  proved require is_heap(@leads.items(), is_higher) and is_bounded(@leads.items(), start.peak)
  claim scene_of(tree, scene.top) == scene and is_searching(scene, @opened, @met, @leads.items())
  claim is_heap(@leads.items(), is_higher) and is_bounded(@leads.items(), start.peak)
  claim @met.last() is some(reported)
    and reported.size == start.peak
    and @met == old @met + [reported]

  var lead = start, opened = @opened[start.opened]
  loop {
    invariant scene_of(tree, scene.top) == scene and @met == old @met and lead.peak == start.peak
    invariant is_searching(scene, @opened, @met, @leads.items() + [lead])
      and opened.id == lead.folder
    invariant is_heap(@leads.items(), is_higher) and is_bounded(@leads.items(), start.peak)

    spec (leads, was_opened) = (@leads.items(), @opened)
    proof last_lead_is_true(scene, @opened, @met, leads, lead)
    tree.count_reads(1)
    (entry, slot) = @take_best(tree.peek(opened.id).entries, lead, scene)
    depth = opened.depth + 1
    :folder(id) = entry else {
      spec reported = Met { folder: u32(lead.folder), slot, size: lead.peak }
      proof reporting(scene, @opened, @met, leads, lead, @leads.items(), reported)
      @met = proof_only(@met + [reported])

      // Spelling the path out would read a folder for each of its names.
      return tree.count_reads(depth)
    }

    spec taken = lead
    opened = Opened { id, depth, file, path_size: @path.size }
    lead = Lead { peak: lead.peak, opened: u32(@opened.size), rank: 0, folder: proof_only(id) }
    @opened.push(opened)
    proof opening(scene, was_opened, @met, leads, taken, @leads.items(), slot, opened, lead)
  }
}

// Splits a lead into its highest entry, which is returned with its slot, and leads for the rest.
inline fn Search.take_best(
  edit self,
  entries: Directory,
  lead: Lead,
  scene: ProofOnly<Scene>,
) -> (Entry, u32) {
  spec id = u32(lead.folder)
  spec before = (old @leads).items()

  proved require scene.is_sound() and scene.is_true(lead) and is_heap(before, is_higher)
  proved require entries.items == scene.items(id) and entries.chart() == scene.chart(id)
  claim is_heap(@leads.items(), is_higher) and @opened == old @opened and @met == old @met
  claim scene.splits(before, lead, @leads.items(), result.1)
    and result.0 == scene.item(id, result.1).entry

  if lead.taken == 0 {
    @add_page(entries, lead, 2 * Int(lead.rank) + 1)
    @add_page(entries, lead, 2 * Int(lead.rank) + 2)
  }

  ranked = entries.ranked_page(lead.rank) else panic("a lead has a page")
  proof page_of_lead(scene, lead)
  held = entries.page(ranked.page)
  if lead.taken == 0 { held.prefetch() }
  left = held.slots() & ~lead.taken
  prove every bit in 0..capacity {
    has_bit(left, bit) == (bit < held.items.size and not has_bit(lead.taken, bit))
  }

  (slot, runner_up) = held.best_of(left)
  rest = Lead { ..lead, peak: runner_up, taken: lead.taken | (u64(1) << slot) }
  @add_lead(rest)
  prove is_permutation(@leads.items(), before + scene.below(lead) + kept(rest))
  proof splitting(scene, before, lead, @leads.items(), ranked.page, left, slot, rest)
  @path.push('/')
  @path.add(held.text(slot))
  (held.entry(slot), ranked.page * capacity + slot)
}

inline fn Search.add_page(edit self, entries: Directory, above: Lead, rank: Int) {
  proved require is_heap(@leads.items(), is_higher)
  claim is_heap(@leads.items(), is_higher) and @opened == old @opened and @met == old @met
  claim is_permutation(
    @leads.items(),
    (old @leads).items() + page_lead(entries.chart(), above, rank),
  )

  if entries.ranked_page(rank) is some(ranked) {
    @add_lead(Lead { ..above, peak: ranked.peak, rank: u32(rank) })
  }
}

fn Search.add_lead(edit self, lead: Lead) {
  proved require is_heap(@leads.items(), is_higher)
  claim is_heap(@leads.items(), is_higher) and @opened == old @opened and @met == old @met
  claim is_permutation(@leads.items(), (old @leads).items() + kept(lead))

  if lead.peak != no_file { @leads.push(lead, is_higher) }
}
