// Builds a volume of homes that are all alike, for the tests and benchmarks that vary their number.

import foldersizes { BatchSize, Volume }

// What each home holds: just /home/N/file, or this many files from /home/N/work/0 on.
pub type Contents = one_file | work_files(Int)

// Makes /home/0, /home/1 and so on, and an empty /archive. It doesn't flush. Every file has 100
// bytes, and such ties are the hardest case for the search to prune.
pub fn numbered_homes(homes: Int, contents: Contents, batch_size: BatchSize = 1024) -> Volume {
  var volume = Volume.new(batch_size)
  for path in ["/home", "/archive"] { volume.make_folder(path) }
  for home in 0..homes {
    volume.make_folder("/home/{home}")
    match contents {
      :one_file => volume.write("/home/{home}/file", 100)
      :work_files(count) => {
        volume.make_folder("/home/{home}/work")
        for file in 0..count { volume.write("/home/{home}/work/{file}", 100) }
      }
    }
  }

  volume
}
