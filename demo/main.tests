import system { FakeLog, FakeStdout }

test "the demo draws all four scenes" {
  var stdout = FakeStdout.new()
  code = with Console = edit stdout, Log = FakeLog.new() { main() }
  expect code == 0
  expect stdout.out.utf8_lossy().count("<g ") == 4
}

test "the demo's jobs don't depend on a lucky seed" {
  var rng = random.new(each(0..10))
  expect not courses.lay(each(gable(), garden_wall(), floor(), roof()), edit rng).rows.is_empty()
}
