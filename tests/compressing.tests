import artstore { Error, Store }
import ../device { Device }
import ../simulated_disk { SimulatedDisk }
import ./support/samples {
  containers_start_on_4_mib, disk_with, drawing, files_in, noise, small, zeros,
}
import ./support/saves { Way, save_by }

with Device = SimulatedDisk(4 << 20)

test "artwork that doesn't compress is stored as it is" {
  contents = each(copy "x".bytes, noise(1, 1 << 20))
  var store = Store.create()
  store.save("shirt", contents)
  expect store.stats().chunk_bytes == contents.size and store.stats().stored_bytes == contents.size
  expect store.freed_by_deleting(["shirt"]) == contents.size and store.read("shirt") == contents
}

test "every kind of save compresses alike" {
  contents = drawing()
  stats = Way.all.map(way => {
    with Device = SimulatedDisk(4 << 20) {
      var store = Store.create()
      save_by(way, edit store, Map.of_pairs([("shirt", contents)]))
      expect Store.open().read("shirt") == contents and store.size_of("shirt") == 1_882_964
      store.stats()
    }
  })

  expect stats[0] == stats[1] and stats[0] == stats[2]
  expect stats[0].chunks == 225 and stats[0].chunk_bytes == 1_882_964
  expect stats[0].stored_bytes <= 480_000
}

test "a file that's the very bytes of a compressed chunk isn't taken for that chunk" {
  var store = Store.create()
  store.save("a", zeros(1 << 20))
  var stored = zeros(store.stats().stored_bytes)
  Device.read(containers_start_on_4_mib, edit stored)
  expect stored != zeros(stored.size)
  store.save("b", stored)
  expect store.stats().chunks == 2
  expect files_in(Store.open()) == Map.of_pairs([("a", zeros(1 << 20)), ("b", stored)])
}

test "a disk is full when a chunk's stored size doesn't fit" {
  with Device = disk_with(2) {
    var store = Store.create(small)
    store.save("most", noise(1, 4096 - 512))
    expect store.save("rest", noise(2, 513)) fails Error.disk_full
    store.save("rest", zeros(1024))
    expect Store.open().read("rest") == zeros(1024)
  }
}

test "a container is mostly dead by the stored sizes of its chunks" {
  colors = List.filled_by(8, color => List.filled(1024, u8(color))).flatten()
  with Device = disk_with(2) {
    var store = Store.create(small)
    store.save("colors", colors)
    store.save("dead", noise(1, 2500))
    if each(false, true) { store = Store.open() }
    _ = store.delete(["dead"])
    store.save("new", noise(2, 3500))
    expect store.read("colors") == colors
  }
}

// A snapshot has 6144 bytes, and this one has 52 besides the name.
test "a compressed chunk takes four more bytes of the journal" {
  with Device = disk_with(2) {
    var store = Store.create(small)
    expect store.save("x".repeat(6093), zeros(100)) fails Error.journal_full
    store.save("x".repeat(6092), zeros(100))
    expect Store.open().read("x".repeat(6092)) == zeros(100)
  }
}
