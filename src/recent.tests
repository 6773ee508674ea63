fn reached(number: Int) -> Reached { Reached { folder: FolderId(u32(number)), depth: 2 } }

test "a path isn't mistaken for another with the same hash" {
  var recent = Recent.new()
  _ = recent.remember(Route { bytes: "/home/ann", hash: 7 }, reached(1), 100)
  expect recent.get(Route { bytes: "/home/ann", hash: 7 }) == reached(1)
  expect recent.get(Route { bytes: each("/home/amy", "/home/an", "/home/anna"), hash: 7 }) is none
}

test "a forgotten path stays forgotten when its line and its folder's number are used again" {
  var recent = Recent.new()
  _ = recent.remember(Route("/home/ann"), reached(1), 100)
  recent.forget_all()
  expect recent.get(Route("/home/ann")) is none
  _ = recent.remember(Route("/home/amy"), reached(1), 100)
  expect recent.get(Route("/home/ann")) is none
}

test "the log starts again when it's full, and never gives a wrong folder" {
  var recent = Recent.new()
  paths = List.filled_by(500, number => "/home/{"x".repeat(number % 150)}{number}")
  for number, path in paths {
    _ = recent.remember(Route(path), reached(number), min_folders)
    expect recent.get(Route(path)) == reached(number) and recent.log.size < 5000
  }

  for number, path in paths {
    expect (recent.get(Route(path)) else reached(number)) == reached(number)
  }
}

test "a path that's too long or too deep is left out" {
  var recent = Recent.new()
  (path, depth) = each(("/{"x".repeat(70_000)}", 1), ("/x".repeat(256), 256))
  _ = recent.remember(Route(path), Reached { folder: FolderId(1), depth }, 100)
  expect recent.get(Route(path)) is none
}
