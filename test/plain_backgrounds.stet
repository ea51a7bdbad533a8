// Saves 1,000 designs of 32 MiB that are one color but for a slogan, on a disk of 128 MiB.

import artstore { Stats, Store }
import ../device { Device }
import ../simulated_disk { SimulatedDisk }
import ./support/shirts { check_file, name_of }

const mib = 1 << 20

fn main() {
  stats = save_and_read([0])
  if (stats.files, stats.chunks, stats.chunk_bytes) != (1000, 1004, 32_800_795) {
    panic("the designs weren't cut as they should be: {stats}")
  }

  _ = save_and_read([0xc0, 0x10, 0x20])
}

fn save_and_read(color: [u8]) -> Stats {
  var background = color.repeat(16 * mib / color.size + 1), design = List<u8>()
  background.truncate(16 * mib)
  with Device = SimulatedDisk(128 * mib) {
    var store = Store.create()
    for number in 0..1000 {
      make_design(background, number, edit design)
      store.save(name_of(number), design) catch e { panic("design {number} was refused: {e}") }
    }

    store = Store.open()
    for number in 0..1000 {
      make_design(background, number, edit design)
      check_file(store, name_of(number), design)
    }

    store.stats()
  }
}

fn make_design(background: [u8], number: Size, edit design: List<u8>) {
  design.clear()
  design.extend(background)
  design.extend("SLOGAN {number}")
  design.extend(background)
}
