// What a folder's listing holds, and how two listings compare.

import ./files { ByteCount }

// All that's charged to a name and to the names inside it. With no files, there's no largest.
pub data Totals { bytes: ByteCount, files: Int, largest: ByteCount? }

// A link is a name of a file that's charged to another name, so its totals are zero.
pub type Kind = folder | file | link

pub data Listed { name: Text, kind: Kind, totals: Totals }
