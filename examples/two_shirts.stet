// The example in README.md.

import artstore { Store }
import random
import ../device { Device }
import ../simulated_disk { SimulatedDisk }

fn main() {
  var rng = random.new(1), disk = SimulatedDisk(64 << 20)
  artwork = rng.bytes(1_000_000)
  with Device = edit disk {
    var store = Store.create()
    store.save("home", concat([artwork, "GO TEAM"]))
    store.save("away", concat([artwork, "ON TOUR"]))
  }

  disk.cut_power(:loses_all)
  with Device = edit disk {
    var store = Store.open()
    Console.print("One shirt has {store.read("away").size} bytes.")
    Console.print("Both are stored in {store.stats().stored_bytes}.")
    Console.print("Deleting one would free {store.freed_by_deleting(["home"])}.")
    Console.print("Deleting it freed {store.delete(["home"])}.")
  }
}
