import system { FakeStdout }
import ../tests/samples { flipped, pure_static, second_boat, sent, sinking }

const readme: Str = embed "../README.md"
const source: Str = embed "shore.stet"

const square = "49°57.438'N to 49°57.440'N, 005°12.390'W to 005°12.388'W"

fn printed(copies: [[u8]]) -> List<Text> {
  var stdout = FakeStdout.new()
  with Console = edit stdout { hear(copies) }
  stdout.out.utf8_lossy().lines().map(line => "{line}")
}

test "README.md shows this code" {
  code = source.cut_text("import beacon").1 else panic("the example has no import")
  expect readme.contains("import boats/beacon{code}```")
}

test "a sound copy's square is printed" { expect printed([sent]) == ["search {square} (whole)"] }

test "static prints no area" {
  expect printed([pure_static]) == ["the coarse part couldn't be read from the copies"]
}
