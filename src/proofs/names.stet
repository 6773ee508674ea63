// Follows one file through the steps of a replace.

part of names

proof fn removing_another(
  before: Model,
  records: Ledger,
  after: Model,
  left: Ledger,
  gone: Named,
  place: Place,
) {
  spec kept = place_after(before, place, gone.place)

  require records.agrees(before), left.agrees(after), left.keeps_ages(records)
  require before.has(gone),
    before.count(gone.place.folder) <= 1 << 32,
    is_removal(after, before, records, gone)
  require place != gone.place, records.file_at(before, place) is not none

  claim left.file_at(after, kept) == records.file_at(before, place)
  claim kept == if place.slot == after.count(place.folder) { gone.place } else { place }
}

proof fn carrying(before: Model, after: Model, records: Ledger) {
  require records.agrees(before), after.has_same_names(before)
  claim records.agrees(after)
  claim every folder: FolderId { after.count(folder) == before.count(folder) }
  claim every place: Place {
    after.at(place)?.name == before.at(place)?.name
      and records.file_at(after, place) == records.file_at(before, place)
  }
}

proof fn arriving(
  before: Model,
  records: Ledger,
  after: Model,
  moved: Ledger,
  name: Named,
  to: Vacancy,
) {
  require records.agrees(before), moved.agrees(after), moved.keeps_ages(records)
  require before.has(name), name.entry is not :folder(_), before.count(name.place.folder) <= 1 << 32
  require is_move(after, before, name, to)
  claim has_file(after, moved, to.folder, to.name.bytes, records.file_at(before, name.place))
}
