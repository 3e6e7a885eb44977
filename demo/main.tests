import system { FakeLog, FakeStdout }

test "the gateway gives up on the wind, keeps the pump's promise and refuses one for frost" {
  var stdout = FakeStdout.new()
  code = with Console = edit stdout, Log = FakeLog.new() { main() }
  expect code == 0

  output = stdout.out.utf8_lossy()
  expect last_calls(output, "wind") == "0"
  expect last_calls(output, "pump") == "4"
  expect output.contains("52 short of the 76 checks")
}

// The calls that the last plan in the output gives a sensor.
fn last_calls(output: Str, id: Str) -> Text? {
  lines = output.lines()
  line = try lines.last_where(line => line.starts_with(id))
  try line.words().get(3)
}
