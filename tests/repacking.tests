import artstore { Error, Store }
import ../device { Device, DeviceFailed }
import ./support/samples { disk_with, files_in, noise, small, small_containers_start }

with Device = disk_with(8)

// Fills the seven containers that saves may use, each with eight files of one sector.
fn full_store() -> Store {
  var store = Store.create(small)
  for number in 0..56 { store.save("{number}", noise(number, 512)) }
  expect store.save("more", "x") fails Error.disk_full
  store
}

fn delete_from_each_container(edit store: Store, count: Size) {
  _ = store.delete(store.names().filter(name => number_of(name) % 8 < count))
}

fn number_of(name: Str) -> Int { name.to_int() else panic("the names are numbers") }

fn are_intact(store: Store) -> Bool {
  files_in(store).all((name, contents) => contents == noise(number_of(name), 512))
}

test "mostly dead containers are repacked, even on a full disk" {
  var store = full_store()
  delete_from_each_container(edit store, 6)
  if each(false, true) { store = Store.open() }
  expect store.stats().containers == 2 and store.stats().files == 14 and are_intact(store)
  store.save("large", noise(99, 17_000))
}

test "a container that's half alive is only repacked on request" {
  var store = full_store()
  delete_from_each_container(edit store, 4)
  expect store.stats().containers == 7
  store.compact()
  expect store.stats().containers == 4 and are_intact(store) and are_intact(Store.open())
}

test "a chunk that has moved is still shared" {
  var store = full_store()
  delete_from_each_container(edit store, 7)
  store.save("copy", noise(7, 512))
  expect store.stats().chunk_bytes == 7 * 512 and store.stats().containers == 1
}

test "tiny files don't each keep a sector" {
  var store = Store.create(small)
  for number in 0..120 { store.save("{number}", noise(number, 8)) }
  expect store.stats().containers == 1 and store.read("0") == noise(0, 8)
}

test "repacking doesn't hide damage, or stop at it" {
  var disk = disk_with(8)
  with Device = edit disk { _ = full_store() }
  disk.flip_bit(small_containers_start + 7 * 512)
  with Device = edit disk {
    var store = Store.open()
    delete_from_each_container(edit store, 7)
    expect store.stats().containers == 1
    expect store.read("7") fails Error.damaged
    expect store.read("15") == noise(15, 512)
  }
}

test "the next save finishes a repacking that a crash interrupted" {
  var disk = disk_with(8), calls = 0
  var store = with Device = edit disk { full_store() }

  // This finds the first crash that lets the deletion commit.
  while store.stats().files == 56 {
    disk.fail_after(calls)
    with Device = edit disk {
      delete_from_each_container(edit store, 6) catch DeviceFailed(_) {}
    }

    disk.restart()
    store = with Device = edit disk { Store.open() }
    calls += 1
  }

  expect store.stats().containers == 7
  with Device = edit disk { store.save("large", noise(99, 17_000)) }
}

test "the container that's being filled isn't repacked into itself" {
  var store = Store.create(small)
  store.save("dead", noise(1, 2500))
  store.save("0", noise(0, 512))
  writes = Device.write.calls.size
  _ = store.delete(["dead"])
  copies = Device.write.calls[writes..].count(call => call.args.bytes == noise(0, 512))
  expect copies == 1 and are_intact(store)
}
