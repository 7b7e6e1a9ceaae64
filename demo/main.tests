import system { FakeLog, FakeStdout }

test "each tenant gets the first cutoff past its days of interest, and stays within the limit" {
  var stdout = FakeStdout.new()
  code = with Console = edit stdout, Log = FakeLog.new() { main() }
  expect code == 0

  output = stdout.out.utf8_lossy()
  chosen = output.lines().filter(line => line.ends_with("<- chosen"))
  expect chosen.filter_map(line => (try line.words().first()).to_int()) == [4, 14]
  expect output.count("over the limit on 0 days") == 2
}
