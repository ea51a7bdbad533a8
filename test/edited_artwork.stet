// Saves 500 shirts of an artwork of 32 MiB whose chunks were stored at different times, on a disk
// of 128 MiB.

import artstore { Store }
import random
import ../device { Device }
import ../simulated_disk { SimulatedDisk }
import ./support/shirts { Shirts, check_file }

const mib = 1 << 20

fn main() {
  var rng = random.new(1)
  artwork = rng.bytes(32 * mib)
  for reopens_for_each in [false, true] {
    with Device = SimulatedDisk(128 * mib) { after_a_deletion(artwork, reopens_for_each) }
  }
}

fn after_a_deletion(artwork: [u8], reopens_for_each: Bool) {
  var store = Store.create(), marked = copy artwork
  store.save("original", artwork)
  for mark in 0..500 { marked[64_000 * mark] ^= 255 }
  store.save("proof", marked)
  _ = store.delete(["original"])

  var shirts = Shirts { picture: artwork, slogan_at: 16 * mib }
  shirts.save_and_check_all(edit store, reopens_for_each)
  check_file(store, "proof", marked)
}
