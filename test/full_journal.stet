// Saves 500 shirts of an all-over print, fills the rest of the journal, and deletes them. The first
// shirt goes first, since it's the one that the others might depend on.

import artstore { Error, Store }
import ../device { Device }
import ../simulated_disk { SimulatedDisk }
import ./support/shirts { delete_as_predicted, name_of, shirt_count, store_of, tiled }

const mib = 1 << 20

fn main() {
  var shirts = tiled(1000)
  var disk = SimulatedDisk(128 * mib), left = List.filled_by(shirt_count, number => number)
  var store = with Device = edit disk { store_of(shirts) }
  with Device = edit disk {
    loop {
      store.save("empty {store.stats().files}", []) catch Error.journal_full { break }
    }
  }

  for doomed in [left.filter(number => number == 0), left.filter(number => number % 2 == 1)] {
    with Device = edit disk { delete_as_predicted(edit store, doomed.map(name_of)) }
    left.retain(number => not doomed.has(number))
    disk.cut_power(:loses_all)
    with Device = edit disk {
      store = Store.open()
      for number in left { shirts.check(store, number) }
    }
  }

  with Device = edit disk {
    for number in left { delete_as_predicted(edit store, [name_of(number)]) }
    if Store.open().stats().chunks != 0 { panic("a chunk leaked") }
  }
}
