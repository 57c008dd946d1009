import system { FakeStdout }
import ./readme

const source: Str = embed "main.stet"

test "the shore reads as much as each frame allows" {
  var stdout = FakeStdout.new()
  with Console = edit stdout { main() }
  expect stdout.out.utf8_lossy().lines() == [
    "sent 0e01f70a55ddb4c0d27d588f5e9da2b5",
    "vessel 235009802, fire: search 49°57.438'N to 49°57.440'N, 005°12.390'W to 005°12.388'W",
    "damaged: the fine check failed",
    "vessel 235009802, fire: search 49°54.000'N to 50°00.000'N, 005°18.000'W to 005°12.000'W",
    "damaged: the frame was cut short after its coarse part",
    "vessel 235009802, fire: search 49°54.000'N to 50°00.000'N, 005°18.000'W to 005°12.000'W",
    "damaged: the coarse check failed",
  ]
}

test "README.md shows this program, and what it prints" {
  var stdout = FakeStdout.new()
  with Console = edit stdout { main() }
  expect readme.shows(source, stdout.out.utf8_lossy())
}
