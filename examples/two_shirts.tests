import system { FakeLog, FakeStdout }

const readme: [u8] = embed "../README.md"
const source: [u8] = embed "two_shirts.stet"

test "README.md shows this example, and what it prints" {
  var stdout = FakeStdout.new()
  code = with Console = edit stdout, Log = FakeLog.new() { main() }
  expect code == 0 and readme.contains(concat(["```text\n", stdout.out, "```"]))
  expect source.cut_bytes("fn main").1 is some(body) and readme.contains(body)
}
