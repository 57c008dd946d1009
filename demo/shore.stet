// README.md's example of reading copies together.
import beacon { Report }
import codec

fn main() {
  // Three copies of one boat's call, with two flipped bits each, and then another boat's call.
  arrived = [
    "0f01f70a55ddb4c0d27d588f1e9da2b5",
    "0e01f70a55ddb4c4d27d588f5e9db2b5",
    "0e01f70a51ddb4c0d27d588f5e9da2bd",
    "0e03394b35e5b44095f54f0010017611",
  ].map(hex => codec.from_hex(hex) else panic("that isn't hex"))

  hear(arrived.map(bytes => bytes[..]))
}

// The copies are oldest first, each as the bytes that arrived.
fn hear(copies: [[u8]]) {
  var unread = copy copies
  while not unread.is_empty() {
    call = print_call(one_call(unread)) else return
    others = unread.filter(bytes => not beacon.is_close(bytes, call))

    // A vote can find a call that no copy is close to. Reading on would only find it again.
    if others.size == unread.size { return }
    unread = others
  }
}

// If the copies are of different calls, keeps just those that are close to the first.
fn one_call(copies: [[u8]]) -> List<[u8]> {
  _ = beacon.unpack_copies(copies) catch loss {
    if loss is :different_calls and copies.filter_map(read_alone).first() is some(call) {
      return copies.filter(bytes => beacon.is_close(bytes, call))
    }
  }

  copy copies
}

fn print_call(copies: [[u8]]) -> Report? {
  reading = beacon.unpack_copies(copies) catch loss {
    Console.print("{loss}")
    report = try loss.coarse_report()
    Console.print(alert(report))
    return report
  }

  Console.print("{alert(reading.report)} ({reading.how})")
  reading.report
}

fn read_alone(bytes: [u8]) -> Report? {
  beacon.unpack_bytes(bytes) catch damage { return damage.coarse_report() }
}

fn alert(report: Report) -> Text {
  "vessel {report.vessel}, {report.emergency}: search {report.area_text()}"
}
