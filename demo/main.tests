import system { FakeLog, FakeStdout }

test "each tenant gets the first cutoff past its days of interest, and stays within the limit" {
  var stdout = FakeStdout.new()
  code = with Console = edit stdout, Log = FakeLog.new() { main() }
  expect code == 0

  output = stdout.out.utf8_lossy()
  chosen = output.lines().filter(line => line.ends_with("<- chosen"))
  expect chosen.filter_map(line => (try line.words().first()).to_int()) == [4, 14]
  expect output.count("over the limit on 0 days") == 2
}

test "the report counts the days that were over the limit" {
  var tenant = Tenant<Int>.new(Policy { ..policy, recall_limit: 0 })
  start = Moment.epoch()
  tenant.add(0, megabyte, start)
  tenant.record_move(0)
  read_file(edit tenant, 0, start)
  tenant.close_period(start + day)
  tenant.close_period(start + 2 * day)

  var stdout = FakeStdout.new()
  with Console = edit stdout { print_report("archive", tenant, start + 2 * day) }
  expect stdout.out.utf8_lossy().lines()[0] == "archive: 0 of 1 MB moved, over the limit on 1 day"
}
