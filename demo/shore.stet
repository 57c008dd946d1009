// README.md's example of reading copies together.
import beacon

// The copies are oldest first, each as the bytes that arrived.
fn hear(copies: [[u8]]) {
  reading = beacon.unpack_copies(copies) catch loss {
    Console.print("{loss}")
    if loss.coarse_report() is some(report) { Console.print("search {report.area_text()}") }
    if loss is :different_calls {
      for bytes in copies { hear([bytes]) }
    }

    return
  }

  Console.print("search {reading.report.area_text()} ({reading.how})")
}
