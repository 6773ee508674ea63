// Runs random histories on a real volume and a plain one. Each step has to be accepted by both, or
// refused by both in the same way. Comparing all their answers is slow, so only the first test does
// that after every step. The others do it now and then or at the end, or compare counts instead.

import foldersizes { Error, Volume }
import random { Rng }
import /bench/load { District, Scale }
import /bench/steps { Step }
import ./plain { Plain }

// Usually a name of the kind that's asked for. So that steps get refused, it's sometimes any name,
// or a path that leads past one.
fn pick(edit rng: Rng, model: Plain, wanted: fn(plain.Name) -> Bool) -> Text {
  names = if rng.below(10) == 0 { model.names } else { model.names.filter(wanted) }
  path = rng.choice(names)?.path else "/"
  if rng.below(30) > 0 { return path }

  endings: List<Text> = ["/", "/.", "/../0", "/gone", "/gone/0", "/0/1"]
  path + endings[rng.below(endings.size)]
}

// Many sizes tie, some are zero, and a few fill the volume.
fn random_size(edit rng: Rng) -> Int {
  match rng.below(20) {
    0 => Int.max_value() - rng.below(20_000)
    1..=8 => rng.below(3)
    else => rng.below(1000)
  }
}

const numbers: List<Text> = List.filled_by(12, number => "{number}")

// New names are drawn from `names`.
fn random_step(edit rng: Rng, model: Plain, names: [Text] = numbers) -> Step {
  folder = pick(edit rng, model, name => name.file is none)
  file = pick(edit rng, model, name => name.file is not none)
  fresh = "{folder.trim_suffix("/")}/{names[rng.below(names.size)]}"
  match rng.below(47) {
    0 => :flush
    1..=2 => :totals(folder)
    3..=4 => :list(folder)
    5..=10 => :make_folder(fresh)
    11..=17 => :write(fresh, random_size(edit rng))
    18..=20 => :remove(file)
    21 => :remove(folder)
    22 => :remove_all(folder)
    23..=25 => :move(file, fresh)
    26..=29 => :move(pick(edit rng, model, name => name.file is none), fresh)
    30..=34 => :link(file, fresh)
    35..=36 => :biggest(folder, rng.below(4))
    37 => :paths(file)
    38 => :replace(file, fresh)
    39..=41 => :replace(file, pick(edit rng, model, name => name.file is not none))
    else => :write(file, random_size(edit rng))
  }
}

// One step in five is about a mark. There are few of those, so some are refused.
fn random_step_with_marks(edit rng: Rng, model: Plain, marks: Int) -> Step {
  mark = "{rng.below(marks)}"
  match rng.below(30) {
    0..=1 => :set_mark(mark)
    2..=3 => :drop_mark(mark)
    4 => :report(mark, pick(edit rng, model, name => name.file is none))
    5 => :handovers(mark)
    else => random_step(edit rng, model, numbers[..4])
  }
}

// These two return the refusal, if the step got one.
fn run_real(edit volume: Volume, step: Step) -> Error? {
  step.run(edit volume) catch error { return error }

  none
}

fn run_plain(edit model: Plain, step: Step) -> Error? {
  {
    match step {
      :make_folder(path) => model.make_folder(path)
      :write(path, size) => model.write(path, size)
      :link(path, new_path) => model.link(path, new_path)
      :move(path, new_path) => model.move(path, new_path)
      :replace(path, new_path) => model.replace(path, new_path)
      :remove(path) => model.remove(path)
      :remove_all(path) => model.remove_all(path)
      :totals(path) | :list(path) | :biggest(path, _) => _ = model.totals(path)
      :paths(path) => _ = model.file(path)
      :flush => {}
      :set_mark(name) => model.set_mark(name)
      :drop_mark(name) => model.drop_mark(name)
      :report(mark, path) => _ = model.report(mark, path)
      :handovers(mark) => _ = model.handovers(mark)
    }
  } catch error {
    return error
  }

  none
}

// Each question goes to a copy, or it would carry the updates that the next should find pending.
// It may carry only what's under its folder, so they all leave the same number waiting.
fn expect_same_folder(volume: Volume, model: Plain, path: Str) {
  var asked = copy volume
  expect asked.totals(path) == model.totals(path)
  waiting = asked.pending()
  expect volume.pending() - waiting <= model.count_folders_in(path)

  asked = copy volume
  expect asked.list(path) == model.list(path) and asked.pending() == waiting

  for mark in model.marks {
    asked = copy volume
    expect asked.report(mark.name, path) == model.report(mark.name, path)
    expect asked.pending() == waiting
  }

  walked = model.walk(path).sorted_by(file => -file.size)
  for count in [3, walked.size + 1] {
    asked = copy volume
    found = asked.biggest(path, count)
    expect asked.pending() == waiting
    expect found.map(file => file.size) == walked.first_items(count).map(file => file.size)
    expect found.all(file => walked.has(file)) and Set.of(found).size == found.size
  }
}

fn expect_same_files(volume: Volume, model: Plain) {
  var asked = copy volume
  for name in model.names {
    file = name.file else continue
    expect asked.file_size(name.path) == model.sizes[file]
    expect asked.paths(name.path) == model.paths(file)
  }

  for mark in model.marks {
    expect asked.handovers(mark.name) == model.handovers(mark.name)
  }

  expect asked.pending() == volume.pending()
}

fn expect_same_volume(volume: Volume, model: Plain) {
  expect_same_files(volume, model)
  expect volume.marks() == model.marks.map(mark => mark.name)
  for name in model.names {
    if name.file is none { expect_same_folder(volume, model, name.path) }
  }
}

test "every answer equals a full walk, whatever is pending" (seed: u64) {
  var rng = random.new(seed)
  batch_size = [1, 4, 1024, 1024][rng.below(4)]
  var volume = Volume.new(batch_size), model = Plain {}
  for _ in 0..120 {
    step = random_step(edit rng, model)
    (waiting, writes) = (volume.pending(), volume.traffic().writes)
    refusal = run_real(edit volume, step)
    expect refusal == run_plain(edit model, step)
    if refusal is not none {
      expect volume.pending() == waiting and volume.traffic().writes == writes
    }

    expect volume.pending() < batch_size
    expect volume.record_count() == model.names.size
    expect_same_volume(volume, model)
  }

  volume.flush()
  expect volume.pending() == 0
}

test "every report equals two full walks, whichever marks were set and dropped" (seed: u64) {
  set_time_limit(120s)
  var rng = random.new(seed), model = Plain {}
  var volume = Volume.new(batch_size: [1, 4, 1024, 1024][rng.below(4)])
  marks = [1, 3, 8][rng.below(3)]
  for turn in 0..200 {
    step = random_step_with_marks(edit rng, model, marks)
    expect run_real(edit volume, step) == run_plain(edit model, step)
    if turn % 4 == 3 { expect_same_volume(volume, model) }
  }
}

// Setting a mark or asking for a report carries what's pending, so the other volume does that too.
test "a change counts the same with marks as without" (seed: u64) {
  var rng = random.new(seed), marked = Volume.new(), unmarked = Volume.new(), model = Plain {}
  for _ in 0..200 {
    step = random_step_with_marks(edit rng, model, 3)
    (before, unmarked_before) = (marked.traffic(), unmarked.traffic())
    refusal = run_real(edit marked, step)
    expect refusal == run_plain(edit model, step)
    match step {
      :set_mark(_) => if refusal is none { unmarked.flush() }
      :report(_, path) => if refusal is none { _ = unmarked.totals(path) }
      :drop_mark(_) | :handovers(_) => {}
      else => {
        expect run_real(edit unmarked, step) == refusal
        expect marked.traffic().since(before) == unmarked.traffic().since(unmarked_before)
      }
    }

    expect marked.record_count() == unmarked.record_count()
  }
}

test "a replace counts no more than a removal and a move" (seed: u64) {
  var rng = random.new(seed), model = Plain {}
  var volume = Volume.new(batch_size: [1, 2, 3, 4, 1024][rng.below(5)])
  for _ in 0..200 {
    step = random_step(edit rng, model)
    var apart = copy volume
    refusal = run_real(edit volume, step)
    expect refusal == run_plain(edit model, step)
    if step is :replace(path, new_path) and refusal is none and path != new_path {
      apart.remove(new_path) catch Error { reason: :missing, .. } {}
      apart.move(path, new_path)
      saved = apart.traffic().since(volume.traffic())
      expect saved.reads >= 0 and saved.writes >= 0
    }
  }
}

test "a long history on a larger volume ends with the same answers" (seed: u64) {
  set_time_limit(120s)
  var rng = random.new(seed), volume = Volume.new(), model = Plain {}
  for _ in 0..1000 {
    step = random_step(edit rng, model)
    expect run_real(edit volume, step) == run_plain(edit model, step)
  }

  expect_same_volume(volume, model)
}

test "so does a history in a folder of several pages, with an index or without" {
  set_time_limit(120s)
  var rng = random.new(each(0..3)), volume = Volume.new(), model = Plain {}
  width = each(70, 400)
  for turn in 0..width + 500 {
    step = if turn >= width {
      random_step(edit rng, model)
    } else if turn % 10 == 0 {
      Step.make_folder("/folder {turn}")
    } else {
      Step.write("/file {turn}", rng.below(1000))
    }

    expect run_real(edit volume, step) == run_plain(edit model, step)
    if turn % 100 == 0 { expect volume.list("/") == model.list("/") }
  }

  expect_same_volume(volume, model)
}

// Names and paths are hashed, compared and stored in different ways, by their length. These names
// are on both sides of each such limit, and those of one length differ in a single character.
fn lookalikes(edit rng: Rng) -> List<Text> {
  sizes = [1, 7, 8, 15, 16, 32, 33, 47, 48, 63, 64, 65, 255, 256]
  var names = List<Text>()
  for _ in 0..3 {
    size = sizes[rng.below(sizes.size)]
    at = rng.below(size)
    for odd in ["x", "X", ".", "\0", "é"] { names.push("{"x".repeat(at)}{odd}".pad_end(size, 'x')) }
  }

  names
}

test "a path leads to the right name among others that look like it" (seed: u64) {
  set_time_limit(120s)
  var rng = random.new(seed), volume = Volume.new(), model = Plain {}
  names = lookalikes(edit rng)
  for _ in 0..300 {
    step = random_step(edit rng, model, names)
    expect run_real(edit volume, step) == run_plain(edit model, step)
  }

  expect_same_volume(volume, model)
}

test "a small district's month ends with the same answers" {
  set_time_limit(120s)
  scale = Scale { homes: 9, busy_homes: 3, archived_daily: 1, removed_daily: 1 }
  var district = District.new(scale, 1), volume = Volume.new(), model = Plain {}
  var steps: List<Step> = [:make_folder("/home"), :make_folder("/archive")]
  for _ in 0..scale.homes { steps.append(district.fill_home()) }
  for _ in 0..3 {
    district.start_day()
    steps.append(district.changes(300))
    steps.append(district.retire_homes())
  }

  for step in steps {
    expect run_real(edit volume, step) is none and run_plain(edit model, step) is none
  }

  expect_same_volume(volume, model)
}
