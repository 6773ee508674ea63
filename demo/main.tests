import system { FakeLog, FakeStdout }

test "the demo finds the film, and charges it to Bo once Ann has gone" {
  var stdout = FakeStdout.new()
  code = with Console = edit stdout, Log = FakeLog.new() { main() }
  expect code == 0
  expect stdout.out.utf8_lossy().lines() == [
    "/home: 900,014,500 bytes in 4 files",
    "ann grew by 900,000,000 bytes",
    "cy grew by 2,500 bytes",
    "big: /home/ann/film.mov, 900,000,000 bytes",
    "big: /home/cy/essay.txt, 6,500 bytes",
    "/alumni: 4,000 bytes in 1 file",
    "/home/bo: 900,004,000 bytes in 2 files",
    "bo (stayed): 4,000 bytes, and now 900,004,000",
    "ann (gone): 900,004,000 bytes, and now 0",
    "/home/bo/our-film.mov took the charge when /home/ann/film.mov was removed",
  ]
}
