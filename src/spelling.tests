test "every byte of a name is copied, compared and hashed, whatever its length" {
  for size in 0..=130 {
    name = List.filled_by(size, at => u8(at + 1))
    var other = List.filled(size, u8(0))
    copy_bytes(edit other, name)
    expect other == name and is_same(other, name) and not is_same(name + [0], name)
    for at in 0..size {
      other[at] = 0
      expect not is_same(other, name) and hash(other) != hash(name)
      other[at] = name[at]
    }
  }
}

test "the last slash is found wherever it is" {
  for size in 0..=80 {
    var path = List.filled(size, u8('a'))
    expect last_slash(path) is none
    for at in 0..size {
      path[at] = '/'
      expect last_slash(path) == at
    }
  }
}
