// Saves a draft of 32 MiB after each of 500 edits, and then 500 shirts of it, on a disk of 128 MiB.

import artstore { Store }
import random
import ../device { Device }
import ../simulated_disk { SimulatedDisk }
import ./support/shirts { Shirts, check_file }

const mib = 1 << 20

fn main() {
  var rng = random.new(1)
  artwork = rng.bytes(32 * mib)
  with Device = SimulatedDisk(128 * mib) { after_many_drafts(artwork) }
}

fn after_many_drafts(artwork: [u8]) {
  var store = Store.create(), draft = copy artwork
  store.save("draft", draft)
  for mark in 0..500 {
    draft[64_000 * mark] ^= 255
    store.save("draft", draft)
  }

  var shirts = Shirts { picture: draft, slogan_at: 16 * mib }
  shirts.save_and_check_all(edit store)
  check_file(store, "draft", draft)
}
