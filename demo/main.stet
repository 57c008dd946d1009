// A beacon sends one distress call, and a shore station hears it four times, in different states.
import beacon { Position, Report }

fn main() {
  // On the beacon. Angles are in millionths of a degree, with north and east positive.
  position = Position.of(49_957_310, -5_206_480) else return
  frame = beacon.pack(Report.at(235_009_802, :fire, position))
  Console.print("sent {frame.hex(32)}")

  sent = frame.be_bytes()
  receive(sent)
  receive(with_a_flipped_bit(sent, 13))
  receive(sent[..12])
  receive(with_a_flipped_bit(sent, 2))
}

// On shore. A damaged frame may still say who is in trouble, and roughly where.
fn receive(bytes: [u8]) {
  report = beacon.unpack_bytes(bytes) catch damage {
    Console.print("damaged: {damage}")
    damage.coarse_report() else return
  }

  Console.print("vessel {report.vessel}, {report.emergency}: search {report.area_text()}")
}

fn with_a_flipped_bit(bytes: [u8; 16], at: Int) -> [u8; 16] {
  var damaged = bytes
  damaged[at] ^= 1
  damaged
}
