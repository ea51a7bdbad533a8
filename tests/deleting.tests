import artstore { Error, Store }
import ../device { Device }
import ../simulated_disk { SimulatedDisk }
import ./support/samples { design, disk_with, noise, small }

with Device = disk_with(8)

test "shared artwork is only freed with the last file that has it" {
  var store = Store.create(small)
  store.save("hello", design(1, "HELLO"))
  store.save("bye", design(1, "BYE"))
  store.save("other", noise(2, 1000))
  both = store.freed_by_deleting(["hello", "bye"])
  one = store.freed_by_deleting(["hello"])
  expect 0 < one < 1000 and both == one + 6003

  expect store.delete(["hello"]) == one
  if each(false, true) { store = Store.open() }
  expect store.read("bye") == design(1, "BYE")
  expect store.freed_by_deleting(["bye"]) == 6003 and store.delete(["bye"]) == 6003
  expect store.names() == ["other"] and store.stats().chunk_bytes == 1000
}

test "a chunk or a name that's repeated counts once" {
  var store = Store.create(small)
  store.save("blank", List.filled(10 * 1024, u8(255)))
  expect store.stats().chunk_bytes == 1024 and store.stats().stored_bytes == 14
  expect store.freed_by_deleting(["blank", "blank"]) == 14
  expect store.delete(["blank", "blank"]) == 14
  expect store.freed_by_deleting([]) == 0 and store.delete([]) == 0
}

test "a chunk that two files repeat is only freed with the second of them" {
  with Device = SimulatedDisk(4 << 20) {
    var store = Store.create()
    store.save("a", List.filled(1 << 20, u8(0)))
    store.save("b", List.filled(2 << 20, u8(0)))
    expect store.stats().chunks == 1 and store.stats().chunk_bytes == 32_768
    expect store.freed_by_deleting(["a"]) == 0 and store.freed_by_deleting(["b"]) == 0
    expect store.freed_by_deleting(["a", "b"]) == 139 and store.stats().stored_bytes == 139
    expect store.delete(["b"]) == 0

    store = Store.open()
    expect store.read("a") == List.filled(1 << 20, u8(0))
    expect store.delete(["a"]) == 139 and store.stats().chunks == 0
  }
}

test "a selection with an unknown name is refused as a whole" {
  var store = Store.create(small)
  store.save("shirt", "art")
  expect store.freed_by_deleting(["shirt", "typo"]) fails Error.no_such_file("typo")
  expect store.delete(["shirt", "typo"]) fails Error.no_such_file("typo")
  expect store.read("shirt") == "art".bytes
}

test "files can be deleted when the disk or the journal is full, and their room is used again" {
  (size, name_size, refusal) = each((1500, 1, Error.disk_full), (10, 400, Error.journal_full))
  var store = Store.create(small)
  for round in 0..3 {
    for number in 0..100 {
      store.save("{number}".pad_end(name_size), noise(100 * round + number, size)) catch Error(e) {
        expect e == refusal
        break
      }
    }

    expect 10 < store.names().size < 100
    for name in store.names() { expect store.delete([name]) == size }
    expect Store.open().stats().containers == 0
  }
}
