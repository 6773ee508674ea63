// Makes up a school district's month, as the steps that a program would take on its volume.

import random { Rng }
import ./steps { Step }

// The defaults are the full size, which comes to about five million files.
pub data Scale {
  homes: Int = 50_000,
  large_home_files: Int = 25_000,
  busy_homes: Int = 3_000,
  archived_daily: Int = 50,
  removed_daily: Int = 20,
}

const words: List<Text> = [
  "art", "lab", "math", "essay", "notes", "draft", "final", "photo", "IMG", "report", "science",
  "history", "project", "homework", "Screenshot", "worksheet", "presentation", "résumé",
]

const endings: List<Text> = [".docx", ".pdf", ".jpg", ".png", ".txt", ".pptx", ".mp4", ".py"]
const surnames: List<Text> = ["li", "kim", "diaz", "smith", "nguyen", "johnson", "hernandez"]

// A file's name is made again from its number, to keep the load's own memory small.
type File { folder: u32, number: u32 }

// The first folder is the home itself.
type Home { folders: List<Text>, files: List<File>, names_made: u32 = 0 }

pub type District { scale: Scale, rng: Rng, homes: List<Home> = [], busy: List<Int> = [] }

pub fn District.new(scale: Scale, seed: u64) -> District {
  District { scale, rng: random.new(seed) }
}

// Adds a name that differs for each number, and returns a number to choose its ending by. With that
// it has 4 to 40 bytes.
fn add_name(edit path: Text, number: u32, max_words: Int) -> Int {
  var choices = Int(((u64(number) +% u64(path.size)) *% 0x9e37_79b9_7f4a_7c15) >> 24)
  for at in 0..=choices % max_words {
    choices /= 19
    path.push(if at == 0 { '/' } else { ' ' })
    path.add(words[choices % words.size].first_bytes(if at == 0 { 12 } else { 8 }))
  }

  path.add_int(number)
  choices / 19
}

fn Home.path_of(self, file: File) -> Text {
  var path = copy @folders[file.folder]
  choice = add_name(edit path, file.number, 3)
  path.add(endings[choice % endings.size])
  path
}

// Returns the path of a name that's new.
fn Home.add_file(edit self, folder: u32) -> Text {
  file = File { folder, number: @names_made }
  @names_made += 1
  @files.push(file)
  @path_of(file)
}

fn Home.any_folder(self, edit rng: Rng) -> u32 { u32(rng.below(@folders.size)) }

fn any_size(edit rng: Rng) -> Int {
  rng.below(1 << if rng.below(1000) == 0 { 33 } else { rng.between(8, 23) })
}

// The steps that make the next home and its files.
pub fn District.fill_home(edit self) -> List<Step> {
  large = @scale.large_home_files
  is_large = @rng.below(500) == 0
  count = if is_large { @rng.between(large / 2, large * 3 / 2) } else { @rng.between(12, 84) }
  surname = surnames[@rng.below(surnames.size)]
  var home = Home { folders: ["/home/{surname}{@homes.size.zero_pad(2)}"], files: [] }
  for number in 0..if is_large { @rng.between(20, 400) } else { @rng.between(2, 10) } {
    var path = copy home.folders[home.any_folder(edit @rng)]
    if path.count("/") == 2 + 6 { path = home.folders[0] }
    _ = add_name(edit path, u32(number), 2)
    home.folders.push(path)
  }

  var steps = home.folders.map(path => Step.make_folder(path))
  home.files.reserve_exact(count)
  for _ in 0..count {
    path = home.add_file(home.any_folder(edit @rng))
    steps.push(:write(path, any_size(edit @rng)))
    if @rng.below(100) == 0 and not @homes.is_empty() { steps.push(@link_elsewhere(path)) }
  }

  @homes.push(home)
  steps
}

fn District.link_elsewhere(edit self, path: Str) -> Step {
  edit other = @homes[@rng.below(@homes.size)]
  :link(path, other.add_file(other.any_folder(edit @rng)))
}

pub fn District.start_day(edit self) {
  @busy = List.filled_by(@scale.busy_homes, _ => @rng.below(@homes.size))
}

pub fn District.any_busy_home(edit self) -> Text {
  @homes[@busy[@rng.below(@busy.size)]].folders[0]
}

// Changes that come in short bursts, each in one of the day's busy homes.
pub fn District.changes(edit self, count: Int) -> List<Step> {
  var steps = List<Step>()
  while steps.size < count {
    home = @busy[@rng.below(@busy.size)]
    for _ in 0..min(@rng.between(1, 20), count - steps.size) { steps.push(@change(home)) }
  }

  steps
}

fn District.change(edit self, number: Int) -> Step {
  edit home = @homes[number]
  roll = @rng.below(100)
  if roll < 15 or home.files.is_empty() {
    return :write(home.add_file(home.any_folder(edit @rng)), any_size(edit @rng))
  }

  at = @rng.below(home.files.size)
  path = home.path_of(home.files[at])
  if roll < 85 { return :write(path, any_size(edit @rng)) }
  if roll == 99 { return @link_elsewhere(path) }

  file = home.files.swap_remove(at)
  if roll < 95 { return :remove(path) }
  :move(path, home.add_file(if roll < 97 { file.folder } else { home.any_folder(edit @rng) }))
}

// The steps that archive some homes and remove others.
pub fn District.retire_homes(edit self) -> List<Step> {
  List.filled_by(@scale.archived_daily + @scale.removed_daily, number => {
    home = @homes.swap_remove(@rng.below(@homes.size))
    path = home.folders[0]
    if number >= @scale.archived_daily { return Step.remove_all(path) }
    Step.move(path, "/archive{path.trim_prefix("/home")}")
  })
}
