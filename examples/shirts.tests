import system { FakeLog, FakeStdout }

test "the demo recovers from its crash, and frees what it predicted" {
  var stdout = FakeStdout.new()
  code = with Console = edit stdout, Log = FakeLog.new() { main() }
  expect code == 0
  expect stdout.out.utf8_lossy().lines() == [
    "100 files in 2,043,073 bytes of chunks",
    "The power failed during a save",
    "100 files in 2,043,073 bytes of chunks",
    "Deleting all but one would free 1,043,055",
    "It freed 1,043,055",
    "1 file in 1,000,018 bytes of chunks",
    "Intact: true",
  ]
}
