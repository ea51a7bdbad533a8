import artstore { Error, Store }
import ../device { Device }
import ./samples { disk_with, noise, small }

with Device = disk_with(8)

// Enough saves take the journal into its other half, and back again.
test "once one Store has changed a disk, another that was already open can't" {
  var first = Store.create(small)
  for _ in 0..each(0..5) { first.save("old", "art") }
  var second = Store.open()
  for number in 0..each(1..12) { first.save("new", noise(number, 100)) }
  expect second.save("other", noise(99, 100)) fails Error.stale
  expect second.delete([]) fails Error.stale
  expect second.compact() fails Error.stale
  expect Store.open().read("new") == first.read("new")
}

test "a Store that's out of date never returns another file's bytes" {
  var first = Store.create(small)
  first.save("shirt", noise(1, 100))
  second = Store.open()
  _ = first.delete(["shirt"])
  first.save("mug", noise(2, 100))
  expect second.read("shirt") fails Error.stale
}

test "a Store doesn't write to the wrong disk, even if their last batches are the same" {
  var store = Store.create(small)
  store.save("shirt", "one")
  _ = store.delete([])
  with Device = disk_with(8) {
    var other = Store.create(small)
    other.save("shirt", "two")
    _ = other.delete([])
    expect store.save("mug", "art") fails Error.stale
  }

  store.save("mug", "art")
}
