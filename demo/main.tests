import system { FakeLog, FakeStdout }

test "the demo shows a split, and a trail through the hole" {
  var stdout = FakeStdout.new()
  code = with Console = edit stdout, Log = FakeLog.new() { main() }
  expect code == 0
  lines = stdout.out.utf8_lossy().lines().map(line => Text(line.trim()))
  expect lines.has(
    "split a (150 cells, 15000 air) into a (100 cells, 10344 air) and b (45 cells, 4656 air)"
  )
  expect lines.has("..###################*############..")
  expect lines.has("lost a (106 cells, 11189 air) to space")
}
