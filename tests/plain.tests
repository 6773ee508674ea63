// A plain volume, written from the spec: a list of whole paths that every question walks in full.
// It shares the package's types for answers, and none of its code.

import foldersizes { Error, Handover, Listed, Report, Row, SizedFile, Totals }

// `file` is a position in `sizes`, or none for a folder. No two folders ever get the same `serial`.
pub data Name { path: Text, file: Int?, serial: Int = 0 }

// A mark is a copy of the whole volume. `passed` has each file whose charged name has been removed
// since, with the path that the latest such removal was given.
pub data Mark { name: Text, names: List<Name>, sizes: List<Int>, passed: Map<Int, Text> = Map() }

// The names are in the order that they were made.
pub data Plain {
  names: List<Name> = [Name { path: "/", file: none }],
  sizes: List<Int> = [],
  marks: List<Mark> = [],
  folders_made: Int = 0,
}

fn is_inside(path: Str, folder: Str) -> Bool {
  path != folder and (folder == "/" or path.starts_with("{folder}/"))
}

fn parent_of(path: Str) -> Str {
  (parent, _) = path.cut_last('/')
  if parent == "" { "/" } else { parent }
}

fn is_well_spelled(path: Str) -> Bool {
  names = path.strip_prefix("/") else return false
  path == "/" or names.split('/').all(name => name is not "" | "." | "..")
}

// The name at a path, if there is one. Whatever is above it has to be a folder.
fn Plain.look_up(self, path: Str) -> Name? {
  if not is_well_spelled(path) { fail Error { reason: :bad_path, path } }
  if @names.any(name => name.file is not none and is_inside(path, name.path)) {
    fail Error { reason: :not_a_folder, path }
  }

  if not @names.any(name => name.path == parent_of(path)) { fail Error { reason: :missing, path } }
  @names.first_where(name => name.path == path)
}

fn Plain.find(self, path: Str) -> Name { @look_up(path) else fail Error { reason: :missing, path } }

pub fn Plain.file(self, path: Str) -> Int {
  @find(path).file else fail Error { reason: :not_a_file, path }
}

fn Plain.check_folder(self, path: Str) {
  if @find(path).file is not none { fail Error { reason: :not_a_folder, path } }
}

fn Plain.check_vacant(self, path: Str) {
  if @look_up(path) is not none { fail Error { reason: :exists, path } }
}

fn Plain.check_room(self, path: Str, growth: Int) {
  if @totals("/").bytes.checked_add(growth) is none { fail Error { reason: :too_large, path } }
}

// The size that's charged to a name, if it's the oldest name of a file.
fn Plain.charge(self, name: Name) -> Int? {
  file = try name.file
  if @names.first_where(other => other.file == file) == name { @sizes[file] } else { none }
}

pub fn Plain.make_folder(edit self, path: Str) {
  @check_vacant(path)
  @folders_made += 1
  @names.push(Name { path, file: none, serial: @folders_made })
}

pub fn Plain.write(edit self, path: Str, size: Int) {
  if @look_up(path) is not none {
    file = @file(path)
    @check_room(path, size - @sizes[file])
    @sizes[file] = size
  } else {
    @check_room(path, size)
    @names.push(Name { path, file: @sizes.size })
    @sizes.push(size)
  }
}

pub fn Plain.link(edit self, path: Str, new_path: Str) {
  file = @file(path)
  @check_vacant(new_path)
  @names.push(Name { path: new_path, file })
}

pub fn Plain.move(edit self, path: Str, new_path: Str) {
  if @find(path).path == "/" { fail Error { reason: :is_root, path } }
  @check_vacant(new_path)
  if is_inside(new_path, path) { fail Error { reason: :inside_itself, path: new_path } }
  for edit name in @names {
    if name.path == path or is_inside(name.path, path) {
      name.path = new_path + name.path.trim_prefix(path)
    }
  }
}

pub fn Plain.replace(edit self, path: Str, new_path: Str) {
  _ = @file(path)
  if path == new_path { return }
  if @look_up(new_path) is not none {
    _ = @file(new_path)
    @remove(new_path)
  }

  @move(path, new_path)
}

pub fn Plain.remove(edit self, path: Str) {
  if @find(path).path != "/" and @names.any(name => is_inside(name.path, path)) {
    fail Error { reason: :not_empty, path }
  }

  @remove_all(path)
}

pub fn Plain.remove_all(edit self, path: Str) {
  if @find(path).path == "/" { fail Error { reason: :is_root, path } }
  for gone in @names.filter(name => name.path == path or is_inside(name.path, path)) {
    if gone.file is some(file) and @charge(gone) is not none {
      for edit mark in @marks { mark.passed[file] = path }
    }
  }

  @names.retain(name => name.path != path and not is_inside(name.path, path))
}

pub fn Plain.paths(self, file: Int) -> List<Text> {
  @names.filter(name => name.file == file).map(name => name.path)
}

pub fn Plain.count_folders_in(self, path: Str) -> Int {
  @names.count(name => name.file is none and is_inside(name.path, path))
}

// Every file that's charged under a folder.
pub fn Plain.walk(self, path: Str) -> List<SizedFile> {
  @check_folder(path)
  inside = @names.filter(name => is_inside(name.path, path))
  inside.filter_map(name => @charge(name).map(size => SizedFile { path: name.path, size }))
}

pub fn Plain.totals(self, path: Str) -> Totals { add_up(@walk(path).map(file => file.size)) }

pub fn Plain.list(self, path: Str) -> List<Listed> {
  @check_folder(path)
  @children(path).sorted_by(child => child.path[..]).map(child => {
    name = child.path.trim_prefix(path).trim_prefix("/")
    if child.file is none {
      return Listed { name, kind: :folder, totals: @totals(child.path) }
    }

    size = @charge(child) else return Listed { name, kind: :link, totals: add_up([]) }
    Listed { name, kind: :file, totals: add_up([size]) }
  })
}

fn add_up(sizes: [Int]) -> Totals {
  Totals { bytes: sizes.sum(), files: sizes.size, largest: sizes.max() }
}

pub fn Plain.set_mark(edit self, name: Str) {
  if @marks.any(mark => mark.name == name) { fail Error { reason: :mark_in_use, path: name } }
  @marks.push(Mark { name, names: @names, sizes: @sizes })
}

fn Plain.find_mark(self, name: Str) -> Int {
  @marks.find_where(mark => mark.name == name) else fail Error { reason: :unknown_mark, path: name }
}

pub fn Plain.drop_mark(edit self, name: Str) { _ = @marks.remove(@find_mark(name)) }

// Where a folder is, if this volume has it.
fn Plain.path_of(self, folder: Name) -> Text? {
  @names.first_where(name => name.file is none and name.serial == folder.serial)?.path
}

fn Plain.children(self, path: Str) -> List<Name> {
  @names.filter(name => name.path != "/" and parent_of(name.path) == path)
}

fn Plain.own_bytes(self, path: Str) -> Int { @children(path).sum(name => @charge(name) else 0) }

fn last_name(path: Str) -> Str { path.cut_last('/').1 else "" }

pub fn Plain.report(self, mark_name: Str, path: Str) -> Report {
  mark = @marks[@find_mark(mark_name)]
  then = Plain { names: mark.names, sizes: mark.sizes }
  var report = Report {
    bytes_then: 0,
    bytes_now: @totals(path).bytes,
    own_change: @own_bytes(path),
    rows: [],
  }

  var were_here = List<Name>()
  if then.path_of(@find(path)) is some(was) {
    report.bytes_then = then.totals(was).bytes
    report.own_change -= then.own_bytes(was)
    were_here = then.children(was).filter(name => name.file is none)
  }

  are_here = @children(path).filter(name => name.file is none)
  for folder in are_here {
    var row = Row {
      name: last_name(folder.path),
      kind: :new,
      bytes_then: 0,
      bytes_now: @totals(folder.path).bytes,
    }

    if then.path_of(folder) is some(was) {
      row.kind = if were_here.any(name => name.path == was) { :stayed } else { :arrived }
      row.bytes_then = then.totals(was).bytes
    }

    report.rows.push(row)
  }

  for folder in were_here.filter(was => are_here.all(name => name.serial != was.serial)) {
    bytes_then = then.totals(folder.path).bytes
    report.rows.push(Row { name: last_name(folder.path), kind: :gone, bytes_then, bytes_now: 0 })
  }

  report.rows.retain(row => not (row.kind == :stayed and row.bytes_then == row.bytes_now))
  report.rows.retain(row => not (row.bytes_then == 0 and row.bytes_now == 0))
  report.rows.sort_by(row => (row.bytes_then - row.bytes_now, row.name.bytes, row.kind == :gone))
  report
}

pub fn Plain.handovers(self, mark_name: Str) -> List<Handover> {
  found = @marks[@find_mark(mark_name)].passed.filter_map((file, removed) => {
    Handover { path: try @paths(file).first(), size: @sizes[file], removed }
  })

  found.sorted_by(handover => (-handover.size, handover.path.bytes))
}
