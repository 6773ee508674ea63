// Finds the biggest files under a folder, best branch first.
//
// Each folder's pages form a heap, and a subfolder's pages hang below its entry, so a settled
// branch is one large heap. Every file that hasn't been reported is at or below some lead, and is
// no larger than that lead's peak. So the highest lead always has the next biggest file.

import ./ranking { Peak, no_file }
import ./tree { FolderId, Tree }

pub data SizedFile { path: Text, size: Int }

// A folder that's been opened. Its path starts that of the file that it was opened for.
type Opened { id: FolderId, depth: Int, file: Int, path_size: Int }

// The entries of a page that haven't been looked into. `taken` has a bit for each that has.
type Lead { peak: Peak, opened: u32, rank: u32, taken: u64 = 0 }

fn is_higher(a: Lead, b: Lead) -> Bool { a.peak > b.peak }

// This is only scratch space, which is kept to save allocating it for each search.
pub type Search { leads: Heap<Lead> = Heap(), opened: List<Opened> = [], path: Text = "" }

pub fn Search.new() -> Search { Search {} }

// The folder has to be settled.
pub fn Search.biggest(
  edit self,
  edit tree: Tree,
  top: FolderId,
  top_path: Str,
  count: Int,
) -> List<SizedFile> {
  claim tree.model() == (old tree).model()

  spec settled = tree.model()
  var found = List<SizedFile>()
  (peak, files) = tree.read(top, folder => (folder.entries.peak, folder.files))
  wanted = min(count, files)
  found.reserve_exact(wanted)

  start = top_path.trim_suffix("/")
  @leads.clear()
  @opened.clear()
  @opened.push(Opened { id: top, depth: start.count("/"), file: 0, path_size: start.size })
  @leads.push(Lead { peak, opened: 0, rank: 0 }, is_higher)
  while found.size < wanted {
    invariant tree.model() == settled

    lead = @leads.pop(is_higher) else panic("each file is under some lead")
    opened = @opened[lead.opened]
    @path.clear()
    @path.add(if found.is_empty() { start } else { found[opened.file].path[..opened.path_size] })
    @descend(edit tree, lead, found.size)
    found.push(SizedFile { path: @path, size: lead.peak })
  }

  found
}

// Goes straight down to the file that gives a lead its peak, adding each name to `path`, and keeps
// the runners-up that it passes as new leads. So it opens only the folders on that file's path,
// even when sizes tie.
fn Search.descend(edit self, edit tree: Tree, start: Lead, file: Int) {
  claim tree.model() == (old tree).model()

  var lead = start, opened = @opened[start.opened]
  loop {
    entry = tree.read(opened.id, folder => {
      if lead.taken == 0 {
        for rank in 2 * lead.rank + 1..=2 * lead.rank + 2 {
          below = folder.entries.ranked_page(rank) else break
          @add_lead(Lead { peak: below.peak, opened: lead.opened, rank })
        }
      }

      ranked = folder.entries.ranked_page(lead.rank) else panic("a lead has a page")
      held = folder.entries.page(ranked.slot)
      if lead.taken == 0 { held.prefetch() }
      (slot, runner_up) = held.best_of(held.slots() & ~lead.taken)
      @add_lead(Lead { ..lead, peak: runner_up, taken: lead.taken | (u64(1) << slot) })
      @path.push('/')
      @path.add(held.text(slot))
      held.entry(slot)
    })

    depth = opened.depth + 1
    :folder(id) = entry else return tree.count_path(depth)
    opened = Opened { id, depth, file, path_size: @path.size }
    lead = Lead { peak: lead.peak, opened: u32(@opened.size), rank: 0 }
    @opened.push(opened)
  }
}

fn Search.add_lead(edit self, lead: Lead) {
  if lead.peak != no_file { @leads.push(lead, is_higher) }
}
