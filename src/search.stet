// Finds the biggest files under a folder, best branch first.
//
// Each folder's ranking is a heap, and the ranking of a subfolder hangs below its entry, so a
// settled branch is one large heap. Every file that hasn't been reported is at or below some lead,
// and is no larger than that lead's peak. So the highest lead always has the next biggest file.

import ./lookup
import ./ranking { Peak, no_file }
import ./tree { Folder, FolderId, Place, Tree }

pub data SizedFile { path: Text, size: Int }

// An entry that hasn't been looked into, by its rank in its folder.
type Lead { peak: Peak, folder: FolderId, rank: Int }

fn is_higher(a: Lead, b: Lead) -> Bool { a.peak > b.peak }

pub fn biggest(edit tree: Tree, top: FolderId, count: Int) -> List<SizedFile> {
  tree.settle(top)
  var leads = Heap<Lead>(), found = List<SizedFile>()
  tree.read(top, folder => add_lead(edit leads, top, folder, 0))
  while found.size < count and leads.pop(is_higher) is some(lead) {
    place = descend(edit tree, edit leads, lead)
    found.push(SizedFile { path: lookup.path_of(edit tree, place), size: lead.peak })
  }

  found
}

// Goes straight down to the file that gives a lead its peak, and keeps the runners-up that it
// passes as new leads. So it opens only the folders on that file's path, even when sizes tie.
fn descend(edit tree: Tree, edit leads: Heap<Lead>, lead: Lead) -> Place {
  var id = lead.folder, rank = lead.rank
  loop {
    (slot, entry) = tree.read(id, folder => {
      add_lead(edit leads, id, folder, 2 * rank + 1)
      add_lead(edit leads, id, folder, 2 * rank + 2)
      ranked = folder.ranking.at(rank) else panic("a folder with a peak has an entry")
      (ranked.slot, folder.entries.value_at(ranked.slot))
    })

    :folder(child) = entry else return Place { folder: id, slot }
    (id, rank) = (child, 0)
  }
}

fn add_lead(edit leads: Heap<Lead>, id: FolderId, folder: Folder, rank: Int) {
  if folder.ranking.at(rank) is some(ranked) and ranked.peak != no_file {
    leads.push(Lead { peak: ranked.peak, folder: id, rank }, is_higher)
  }
}
