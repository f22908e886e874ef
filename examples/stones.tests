import system { FakeStdout }

test "the piles that can't be won are those that leave 0 or 2 when divided by 7" {
  var stdout = FakeStdout.new()
  code = with Console = edit stdout, Log = system.FakeLog.new() { main() }
  lines = stdout.out.utf8_lossy().lines().map(line => copy line)
  expect code == 0
  for stones in 1..=10 {
    expect (lines[stones - 1] == "{stones}: any move loses") == (stones % 7 is 0 | 2)
  }

  expect lines[4] == "5: take 3" and lines[10] == "Greed loses from 8: [8, 4, 0]"
}
