#!/bin/sh
# Adds the package to a new program. It checks that the README's example prints what's shown there,
# and then proves a program that makes every call.
#
# A user's `stet prove` goes through this package's proofs again, without the searches that are
# saved in proofs/. So a proof can pass here and still stop them. It takes a minute or two.
set -e

package=$(cd "$(dirname "$0")/.." && pwd)
scratch=$(mktemp -d)
trap 'rm -rf "$scratch"' EXIT

stet new "$scratch/user" tool empty
cd "$scratch/user"
stet add "$package" school/foldersizes
rm -f src/main.tests

# Prints the README's block of code in one language.
block() { sed -n "/^\`\`\`$1\$/,/^\`\`\`\$/p" "$package/README.md" | sed '1d;$d'; }
block stet > src/main.stet
stet run src/main.stet > "$scratch/printed"
block text | diff - "$scratch/printed"

cat > src/main.stet <<'END'
import school/foldersizes { Volume }

fn main() {
  var volume = Volume.new()
  volume.make_folder("/home")
  before = volume.list("/")
  volume.write("/home/film", 800)
  volume.write("/home/draft", 900)
  volume.replace("/home/draft", "/home/film")
  volume.link("/home/film", "/film")
  volume.move("/film", "/copy")
  Console.print("{foldersizes.growth(before, volume.list("/")).size} {volume.pending()}")
  volume.set_mark("mon")
  volume.remove_all("/home")
  Console.print("{volume.report("mon", "/").rows.size} {volume.handovers("mon").size}")
  for mark in volume.marks() { volume.drop_mark(mark) }
  volume.flush()
  Console.print("{volume.totals("/").bytes} {volume.file_size("/copy")} {volume.paths("/copy")}")
  for file in volume.biggest("/", 1) { volume.remove(file.path) }
  Console.print("{volume.record_count()} {volume.traffic().reads}")
}
END

stet run src/main.stet
stet prove --fresh
