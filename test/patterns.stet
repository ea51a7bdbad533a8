// Saves 500 shirts of each of three all-over prints of 43 MB, on a disk of 128 MiB.

import artstore { Error, Store }
import random
import ../device { Device }
import ../simulated_disk { SimulatedDisk }
import ./support/shirts { Shirts, name_of, shirt_count }

const mib = 1 << 20
const rows = 3600
const row_size = 4 * 3000
const slogan_at = 21_600_000

fn main() {
  fill_and_empty(tiled(1000))
  with Device = SimulatedDisk(128 * mib) { _ = store_of(tiled(512)) }
  stats = with Device = SimulatedDisk(128 * mib) { store_of(striped()).stats() }
  if (stats.chunks, stats.chunk_bytes, stats.stored_bytes) != (1133, 36_809_498, 170_187) {
    panic("the stripes weren't cut and stored as they should be: {stats}")
  }
}

fn tiled(side: Size) -> Shirts {
  var rng = random.new(1), tile = rng.bytes(4 * side * side), picture = List<u8>()
  for at in 3..tile.size by 4 { tile[at] = 255 }
  for y in 0..rows {
    picture.extend(tile.chunk(y % side, 4 * side).repeat(row_size.ceil_div(4 * side))[..row_size])
  }

  Shirts { picture, slogan_at }
}

fn striped() -> Shirts {
  colors = [[u8(0xc0), 0x10, 0x20, 0xff], [0xff, 0xff, 0xff, 0xff]]
  var picture = List<u8>()
  for y in 0..rows { picture.extend(colors[y / 20 % 2].repeat(row_size / 4)) }
  Shirts { picture, slogan_at }
}

fn store_of(take shirts: Shirts) -> Store {
  var store = Store.create()
  shirts.save_and_check_all(edit store)
  store
}

// The first shirt goes first, since it's the one that the others might depend on.
fn fill_and_empty(take shirts: Shirts) {
  var disk = SimulatedDisk(128 * mib), left = List.filled_by(shirt_count, number => number)
  var store = with Device = edit disk { store_of(shirts) }
  with Device = edit disk {
    loop {
      store.save("empty {store.stats().files}", []) catch Error.journal_full { break }
    }
  }

  for doomed in [left.filter(number => number == 0), left.filter(number => number % 2 == 1)] {
    with Device = edit disk { delete_as_predicted(edit store, doomed.map(name_of)) }
    left.retain(number => not doomed.has(number))
    disk.cut_power(:loses_all)
    with Device = edit disk {
      store = Store.open()
      for number in left { shirts.check(store, number) }
    }
  }

  with Device = edit disk {
    for number in left { delete_as_predicted(edit store, [name_of(number)]) }
    if Store.open().stats().chunks != 0 { panic("a chunk leaked") }
  }
}

fn delete_as_predicted(edit store: Store, names: [Text]) {
  before = store.stats().stored_bytes
  predicted = store.freed_by_deleting(names)
  if store.delete(names) != predicted or store.stats().stored_bytes != before - predicted {
    panic("the prediction was wrong")
  }
}
