// A designer saves a hundred shirts, loses power in the middle of the next, and then tidies up.

import artstore { Store }
import random
import ../device { Device, DeviceFailed, sector_size }
import ../simulated_disk { SimulatedDisk }

fn shirt(artwork: [u8], slogan: Str) -> List<u8> {
  concat([artwork[..artwork.size / 2], slogan, artwork[artwork.size / 2..]])
}

fn describe(store: Store) {
  stats = store.stats()
  Console.print(
    "{stats.files.with_noun("file", "files")} in {stats.chunk_bytes.with_commas()} bytes of chunks"
  )
}

// Passes calls on to the disk, and fails in the first write of artwork. A store's other writes
// before that are single sectors.
data FailingPower {}

FailingPower is Device {
  forward size, read, sync

  fn write(self, at: Size, bytes: [u8]) {
    Device.write(at, bytes)
    if bytes.size > sector_size { fail DeviceFailed {} }
  }
}

fn main() {
  var rng = random.new(1), disk = SimulatedDisk(16 << 20)
  fox = rng.bytes(1_000_000)
  owl = rng.bytes(1_000_000)

  var store = with Device = edit disk { Store.create() }
  with Device = edit disk {
    for number in 0..100 {
      store.save("fox {number}", shirt(fox, "TEAM FOX, PLAYER {number}"))
    }
  }

  describe(store)

  with Device = edit disk {
    with Device = FailingPower {} {
      store.save("owl", shirt(owl, "NIGHT OWL")) catch DeviceFailed(_) {
        Console.print("The power failed during a save")
      }
    }
  }

  disk.cut_power(:scrambles(1))
  with Device = edit disk {
    store = Store.open()
    describe(store)

    others = store.names().filter(name => name != "fox 7")
    Console.print("Deleting all but one would free {store.freed_by_deleting(others).with_commas()}")
    Console.print("It freed {store.delete(others).with_commas()}")
    describe(store)
    Console.print("Intact: {store.read("fox 7") == shirt(fox, "TEAM FOX, PLAYER 7")}")
  }
}
