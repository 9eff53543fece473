import system { FakeStdout }

test "the demo sorts its genome and shortens its route" {
  var stdout = FakeStdout.new()
  with Console = edit stdout { _ = main() }
  printed = stdout.out.utf8_lossy()
  expect printed.contains("+1 +2 +3 +4 +5 +6\n\na random route through 100 stops is 527.5 km\n")
  expect printed.ends_with("after pass 3 it's 89.0 km\n")
}
