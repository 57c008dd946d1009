import beacon { Emergency, Position, Report }
import random
import system { FakeStdout }
import ./readme
import ../tests/samples {
  flipped, flipped_run, north_of_edge, northward, pure_static, second_boat, sent, sinking,
  south_of_edge,
}

const source: Str = embed "shore.stet"

const square = "49°57.438'N to 49°57.440'N, 005°12.390'W to 005°12.388'W"
const fire = "vessel 235009802, fire: search {square}"

const second_call =
  "vessel 235092299, sinking: search 50°06.000'N to 50°06.002'N, 005°30.000'W to 005°29.998'W"

fn printed(copies: [List<u8>]) -> List<Text> {
  var stdout = FakeStdout.new()
  with Console = edit stdout { hear(copies.map(bytes => bytes[..])) }
  stdout.out.utf8_lossy().lines().map(line => "{line}")
}

// Three copies that give their report only by a vote.
fn noisy(frame: [u8]) -> List<List<u8>> { [120, 100, 80].map(bit => flipped(frame, [bit])) }

test "README.md shows this program, and what it prints" {
  var stdout = FakeStdout.new()
  with Console = edit stdout { main() }
  expect stdout.out.utf8_lossy().lines() == ["{second_call} (whole)", "{fire} (voted)"]
  expect readme.shows(source, stdout.out.utf8_lossy())
}

test "a sound copy's call is printed" { expect printed([sent]) == ["{fire} (whole)"] }

test "a second boat is heard behind a sound copy" {
  expect printed([sent] + noisy(second_boat)) == ["{fire} (whole)", "{second_call} (voted)"]
}

test "each of two different calls is read from its own copies" {
  copies = noisy(sent) + [copy sent[..11]] + noisy(second_boat) + [copy second_boat[..11]]
  expect beacon.unpack_copies(copies.map(bytes => bytes[..])) fails :different_calls
  expect printed(copies) == ["{fire} (joined)", "{second_call} (joined)"]
}

test "different calls are printed in the order of their first sound coarse parts" {
  expect printed([flipped(second_boat, [120]), sent, second_boat])
    == ["{fire} (whole)", "{second_call} (whole)"]
}

test "a boat that crosses a cell's edge is printed once for each cell" {
  longitudes = "005°12.390'W to 005°12.388'W"
  expect printed([south_of_edge, north_of_edge]) == [
    "vessel 235009802, fire: search 49°59.998'N to 50°00.000'N, {longitudes} (whole)",
    "vessel 235009802, fire: search 50°00.000'N to 50°00.002'N, {longitudes} (whole)",
  ]
}

test "a change of emergency is heard" {
  expect printed([sent] + noisy(sinking))
    == ["{fire} (whole)", "vessel 235009802, sinking: search {square} (voted)"]
}

test "a call with no square is printed with its cell, and hides no other" {
  expect printed([copy sent[..11]] + noisy(second_boat)) == [
    "the fine part couldn't be read from the copies",
    "vessel 235009802, fire: search 49°54.000'N to 50°00.000'N, 005°18.000'W to 005°12.000'W",
    "{second_call} (voted)",
  ]
}

test "it ends even if no copy is close to the call that's found" {
  copies = [127, 117, 107].map(highest => flipped_run(sent, highest, highest - 5))
  expect printed(copies) == ["{fire} (voted)"]
}

test "a call's badly damaged copies can print it again, with an older square" {
  older = [127, 117, 107].map(highest => flipped_run(sent, highest, highest - 5))
  newer_square = "49°58.938'N to 49°58.940'N, 005°12.390'W to 005°12.388'W"
  expect printed(older + [northward])
    == ["vessel 235009802, fire: search {newer_square} (whole)", "{fire} (voted)"]
}

test "no copies print nothing" { expect printed([]).is_empty() }

test "static prints no area" {
  expect printed([pure_static]) == ["the coarse part couldn't be read from the copies"]
}

// All but one of the calls have a sound coarse part, since two that need a vote spoil each other's.
test "every call in a mix is printed once, with its own square" (seed: u64) {
  var rng = random.new(seed), copies = List<List<u8>>(), expected = List<Text>()
  var emergencies = copy Emergency.all[..]
  rng.shuffle(edit emergencies)
  position = Position { latitude: rng.below(90_000_000), longitude: rng.below(180_000_000) }
  for at, emergency in emergencies[..1 + rng.below(5)] {
    report = Report.at(u32(235_009_802 + rng.below(3)), emergency, position)
    frame = beacon.pack(report).be_bytes()
    first_flip = 40 + rng.below(86)
    for bit in first_flip..first_flip + 3 { copies.push(flipped(frame, [bit])) }
    size = if at == 0 { 0 } else { 11 + rng.below(6) }
    copies.push(copy frame[..size])
    how = match size {
      0 => "voted"
      16 => "whole"
      else => "joined"
    }

    expected.push("vessel {report.vessel}, {emergency}: search {report.area_text()} ({how})")
  }

  rng.shuffle(edit copies)
  expect printed(copies).filter(line => line.contains("search")).sorted() == expected.sorted()
}
