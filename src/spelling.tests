test "every byte of a name is copied, compared and hashed, whatever its length" {
  for size in 0..=130 {
    name = List.filled_by(size, at => u8(at + 1))
    var other = List.filled(size, u8(0))
    copy_name(edit other, name)
    expect other == name
    expect Name(name).matches(other) and not Name(name).matches(name + [0])
    expect Route(name).matches(other) and not Route(name).matches(name + [0])
    for at in 0..size {
      other[at] = 0
      expect not Name(name).matches(other) and Name(other).hash != Name(name).hash
      expect not Route(name).matches(other) and Route(other).hash != Route(name).hash
      other[at] = name[at]
    }
  }
}

test "the last slash is found wherever it is" {
  for size in 0..=80 {
    var path = List.filled(size, u8('a'))
    expect last_slash(path) is none
    for at in 0..size {
      path[at] = '/'
      expect last_slash(path) == at
    }
  }
}
