test "every use of a record is counted" {
  var names = Table<Text>.new()
  number = names.add("ann")
  names.write(number).add("a")
  expect names.read(number, name => name) == "anna"
  expect names.remove(number) == "anna"
  expect names.traffic == Traffic { reads: 1, writes: 3 }
}

test "a removed record's space is used again" {
  var names = Table<Text>.new()
  ann = names.add("ann")
  bo = names.add("bo")
  _ = names.remove(ann)
  expect names.count() == 1
  expect names.add("cy") == ann
  expect names.read(bo, name => name) == "bo"
}
