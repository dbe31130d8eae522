fn workload_lines(tags: Size, hours: Size) -> List<Text> {
  var text = ""
  generate(tags, hours, 0, steps => text.add(steps))
  text.lines().map(line => "{line}")
}

test "each tag gets a block an hour, and there's a pause each day" {
  lines = workload_lines(3, 50)
  expect lines.count(line => line.starts_with("new block")) == 150
  expect lines.count(line => line == "pause") == 2
}

test "a block expires once there are 48 newer ones" {
  expect workload_lines(1, 50).filter(line => line.starts_with("unlink"))
    == ["unlink block0.1 0", "unlink block0.2 0"]
}
