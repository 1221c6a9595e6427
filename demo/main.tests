import system { FakeLog, FakeStdout }

test "the camera is refused until the welder dies, and the morning ends with the first six" {
  var stdout = FakeStdout.new()
  code = with Console = edit stdout, Log = FakeLog.new() { main() }
  expect code == 0

  scenes = stdout.out.utf8_lossy()
  (before_fuse, after_fuse) = scenes.cut_text("A welder blows its fuse")
  expect before_fuse.contains("camera is refused") and not before_fuse.contains("camera joins")
  expect after_fuse is some(rest) and rest.contains("camera joins")
  expect scenes.lines().last_items(2)[0]
    == "  members: office, saw_a, saw_b, welder_a, welder_b, glazer"
}
