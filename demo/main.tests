import system { FakeLog, FakeStdout }

fn printed_lines() -> List<Text> {
  var stdout = FakeStdout.new()
  code = with Console = edit stdout, Log = FakeLog.new() { main() }
  expect code == 0
  stdout.out.utf8_lossy().lines().map(line => Text(line.trim()))
}

test "the demo shows a split, and a trail through the hole" {
  lines = printed_lines()
  expect lines.has(
    "split a (150 cells, 15000 air) into a (100 cells, 10344 air) and b (45 cells, 4656 air)"
  )
  expect lines.has("..###################*############..")
  expect lines.has("lost a (106 cells, 11189 air) to space")
}

test "the demo shows a slow leak, which is found and patched" {
  lines = printed_lines()
  expect lines.has("..#ddddddddd#dddddddddddd#eeeeeee=..")
  expect lines.has(
    "a step passes 50 from e to space, then 30 from d to e, and the ship has 3661 air"
  )
  expect lines.has("the duct at (33, 1, 3) leads to space")
  expect lines.has("a step passes nothing, and the ship has 3661 air")
}
