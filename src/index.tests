test "names are still found and removed when all their hashes are the same" {
  names = List.filled_by(100, slot => "{slot}")
  var index = Index.new(names.size)
  for slot, name in names { index.add(Name { bytes: name, hash: 7 }, u32(slot)) }
  for slot in 0..names.size by 2 {
    index.remove(Name { bytes: names[slot], hash: 7 }, u32(slot))
  }

  for slot, name in names {
    found = index.find(Name { bytes: name, hash: 7 }, at => if names[at] == name {
      some(at)
    } else {
      none
    })

    expect if slot % 2 == 0 { found is none } else { found == u32(slot) }
  }
}

test "numbered names spread over the buckets, wherever the number is" {
  (before, after) = ("x".repeat(each(0, 3, 11, 30)), "x".repeat(each(0, 4, 13, 70)))
  var index = Index.new(2000)
  for slot in 0..2000 { index.add(Name("{before}{slot}{after}"), u32(slot)) }
  expect index.overflow.size < 40
}
