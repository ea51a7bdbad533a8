// Saves 500 shirts of a small tile, and 500 of stripes, each of 43 MB and on a disk of 128 MiB.

import ../device { Device }
import ../simulated_disk { SimulatedDisk }
import ./support/shirts { store_of, striped, tiled }

const mib = 1 << 20

fn main() {
  with Device = SimulatedDisk(128 * mib) { _ = store_of(tiled(512)) }
  stats = with Device = SimulatedDisk(128 * mib) { store_of(striped()).stats() }
  if (stats.chunks, stats.chunk_bytes, stats.stored_bytes) != (1133, 36_809_498, 170_187) {
    panic("the stripes weren't cut and stored as they should be: {stats}")
  }
}
