// A call on a volume, as data, so that a history can be made up first and run later.

import foldersizes { Volume }

pub type Step =
  | make_folder(Text)
  | write(Text, Int)
  | link(Text, Text)
  | move(Text, Text)
  | replace(Text, Text)
  | remove(Text)
  | remove_all(Text)
  | totals(Text)
  | list(Text)
  | biggest(Text, Int)
  | paths(Text)
  | flush
  | set_mark(Text)
  | drop_mark(Text)
  | report(Text, Text)
  | handovers(Text)

// Makes the call, and drops any answer.
pub inline fn Step.run(self, edit volume: Volume) {
  match self {
    :make_folder(path) => volume.make_folder(path)
    :write(path, size) => volume.write(path, size)
    :link(path, new_path) => volume.link(path, new_path)
    :move(path, new_path) => volume.move(path, new_path)
    :replace(path, new_path) => volume.replace(path, new_path)
    :remove(path) => volume.remove(path)
    :remove_all(path) => volume.remove_all(path)
    :totals(path) => _ = volume.totals(path)
    :list(path) => _ = volume.list(path)
    :biggest(path, count) => _ = volume.biggest(path, count)
    :paths(path) => _ = volume.paths(path)
    :flush => volume.flush()
    :set_mark(name) => volume.set_mark(name)
    :drop_mark(name) => volume.drop_mark(name)
    :report(mark, path) => _ = volume.report(mark, path)
    :handovers(mark) => _ = volume.handovers(mark)
  }
}
