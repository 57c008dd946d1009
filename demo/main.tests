import system { FakeStdout }

test "the shore reads as much as each frame allows" {
  var stdout = FakeStdout.new()
  with Console = edit stdout { main() }
  expect stdout.out.utf8_lossy().lines() == [
    "sent 0e01f70a55ddb4c0d27d588f5e9da2b5",
    "vessel 235009802, fire: search 49.957300 to 49.957325, -5.206500 to -5.206475",
    "damaged: the fine check failed",
    "vessel 235009802, fire: search 49.900000 to 50.000000, -5.300000 to -5.200000",
    "damaged: the frame was cut short after its coarse part",
    "vessel 235009802, fire: search 49.900000 to 50.000000, -5.300000 to -5.200000",
    "damaged: the coarse check failed",
  ]
}
