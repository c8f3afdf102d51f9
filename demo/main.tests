import system { FakeLog, FakeStdout }

test "the scout gets across out of range, and the spearman finds a post" {
  var stdout = FakeStdout.new()
  code = with Console = edit stdout, Log = FakeLog.new() { main() }
  expect code == 0
  printed = stdout.out.utf8_lossy()
  expect printed.contains("The safest route to (7, 7) costs 12, with an exposure of 0\n")
  expect printed.ends_with("A spearman at (9, 3) would cut the cells in danger from 56 to 45.\n")
}
