// Saves 1,000 designs of a new artwork each season, and weeds out half, on a disk of 128 MiB.

import artstore { Store }
import random
import ../device { Device }
import ../simulated_disk { SimulatedDisk }
import ./support/shirts { check_file, delete_as_predicted }

const mib = 1 << 20

fn main() {
  with Device = SimulatedDisk(128 * mib) { four_seasons() }
  with Device = SimulatedDisk(128 * mib) { one_mural() }
}

fn four_seasons() {
  var store = Store.create(), rng = random.new(1)
  artworks = List.filled_by(4, _ => rng.bytes(8 * mib))
  for season, artwork in artworks {
    for number in 0..1000 {
      name = name_of(season, number)
      store.save(name, design(artwork, number)) catch e { panic("{name} was refused: {e}") }
    }

    delete_as_predicted(edit store, List.filled_by(500, n => name_of(season, 2 * n + 1)))
  }

  store = Store.open()
  if store.stats().files != 2000 { panic("the wrong files are left") }
  for season, artwork in artworks {
    for number in 0..1000 by 2 {
      check_file(store, name_of(season, number), design(artwork, number))
    }
  }
}

fn name_of(season: Int, number: Int) -> Text { "season {season}, shirt {number}" }

fn design(artwork: [u8], number: Int) -> List<u8> {
  concat([artwork[..artwork.size / 2], "SLOGAN {number}", artwork[artwork.size / 2..]])
}

// The seasons mustn't fit at the cost of the room for artwork.
fn one_mural() {
  var store = Store.create(), rng = random.new(2)
  mural = rng.bytes(118 * mib)
  store.save("mural", mural)
  if Store.open().read("mural") != mural { panic("the mural came back wrong") }
  stats = store.stats()
  sizes = [stats.chunk_bytes, stats.stored_bytes, store.freed_by_deleting(["mural"])]
  if sizes != [123_731_968; 3] { panic("the mural wasn't stored as it is: {sizes}") }
}
