import artstore { Error, Store }
import ../device { Device }
import ./support/model { Model, colliding_chunks }
import ./support/samples { colliding_slogans, design, disk_with, files_in, noise, small }
import ./support/saves { SourceFailed, Way, save_by, save_from_failing_source, save_in_pieces }

with Device = disk_with(8)

test "a file of any size reads back, before and after reopening" {
  contents = noise(1, each(0, 1, 64, 65, 1024, 4096, 20_000))
  var store = Store.create(small)
  store.save("shirt", contents)
  if each(false, true) { store = Store.open() }
  expect store.read("shirt") == contents and store.size_of("shirt") == contents.size
  expect store.stats().chunk_bytes == contents.size
}

test "any text is a name" {
  var store = Store.create(small)
  for name in ["é/../b", "", "a\n"] { store.save(name, name) }
  expect Store.open().names() == ["", "a\n", "é/../b"]
  expect store.read("a") fails Error.no_such_file("a")
}

test "a copy takes no room, and a new slogan takes little" {
  var store = Store.create(small)
  store.save("first", design(1, "HELLO"))
  if each(false, true) { store = Store.open() }
  store.save("copy", design(1, "HELLO"))
  expect store.stats().chunk_bytes == 6005
  store.save("second", design(1, "GOODBYE"))
  expect 6005 < store.stats().chunk_bytes < 7000
  expect store.read("second") == design(1, "GOODBYE") and store.read("copy") == design(1, "HELLO")
}

test "a file shares chunks with itself" {
  var store = Store.create(small)
  blank = List.filled(100 * 1024, u8(255))
  store.save("blank", blank)
  expect store.stats().chunks == 1 and store.read("blank") == blank
}

test "saving under the same name replaces the file, and frees what only the old one used" {
  var store = Store.create(small)
  for version in 0..40 {
    store.save("shirt", design(version / 10, "V{version % 10}", 3000))
  }

  expect store.read("shirt") == design(3, "V9", 3000) and store.stats().chunk_bytes == 3002
}

test "chunks with the same fingerprint but different bytes aren't shared" {
  (first, second) = colliding_slogans(each(true, false))
  var store = Store.create(small)
  for name in ["1", "2", "3", "4"] {
    store.save(name, if name is "1" | "3" { first } else { second })
  }

  expect store.read("3") == first.bytes and store.read("4") == second.bytes
  expect store.stats().chunks == 2
}

// After a chunk that they share, a save expects the one that came next in the earlier file.
test "a chunk that's where one with its fingerprint was expected isn't shared, whatever its size" {
  largest = List.filled(1024, u8(255))
  chunks = Model {}.cut(noise(1, 3000))
  (first, second) = colliding_chunks(each(copy largest, copy chunks[0]))
  files: Map<Text, List<u8>> = Map.of_pairs([
    ("first", concat([chunks[1], first, chunks[2]])),
    ("second", concat([chunks[1], second, chunks[2]])),
  ])

  var store = Store.create(small)
  save_by(each(Way.all), edit store, files)
  Model { files }.expect_matches(store)
}

test "a save that doesn't fit changes nothing, and gives back its room" {
  var store = Store.create(small)
  store.save("kept", noise(1, 2000))
  before = store.stats()
  expect store.save(each("kept", "new"), noise(2, 30_000)) fails Error.disk_full
  expect store.stats() == before and Store.open().stats() == before
  store.save("fits", noise(2, 23_000))
  expect files_in(Store.open())
    == Map.of_pairs([("kept", noise(1, 2000)), ("fits", noise(2, 23_000))])
}

test "a save is refused when the journal couldn't hold a snapshot with it" {
  var store = Store.create(small)

  // A snapshot can have 8192 - 2048 bytes, and this one has 48 besides the name.
  expect store.save("x".repeat(6097), "art") fails Error.journal_full
  expect store.stats().chunks == 0
  store.save("x".repeat(6096), "art")
  expect Store.open().read("x".repeat(6096)) == "art".bytes
}

// A snapshot has 6144 bytes, and each chunk takes 20 of them.
test "a store that has as many chunks as its journal can list opens again" {
  chunks = Model {}.cut(noise(1, 100_000))
  with Device = disk_with(30) {
    var store = Store.create(small)
    expect store.save("", chunks[..306].join([])) fails Error.journal_full
    store.save("", chunks[..305].join([]))
    expect Store.open().read("") == chunks[..305].join([])
  }
}

test "a store that's made where one was wiped has none of its files" {
  var store = Store.create(small)
  for number in 0..each(1..12) { store.save("{number}", "art") }
  Device.write(0, [u8(0); 8192])
  _ = Store.create(small)
  expect Store.open().names().is_empty()
}

test "files that are saved together have to fit in the journal together" {
  var store = Store.create(small)
  store.save("kept", "art")

  // That leaves 6144 - 52 bytes, and each of these files takes 16 besides its name.
  sizes = each([2000, 2000, 2044], [6042, 1, 1], [1, 1, 6042])
  expect store.save_all(copies_named(sizes, "!")) fails Error.journal_full
  expect store.names() == ["kept"]
  store.save_all(copies_named(sizes, ""))
  expect Store.open().stats().files == 4
  for name in store.names() { _ = store.delete([name]) }
  expect Store.open().stats().chunks == 0
}

// Returns files whose names have these sizes, apart from an ending on the first.
fn copies_named(sizes: [Int], ending: Str) -> Map<Text, List<u8>> {
  var files = Map<Text, List<u8>>()
  for index, size in sizes {
    files["{index}".repeat(size) + if index == 0 { ending } else { "" }] = "art".bytes
  }

  files
}

test "a store isn't made over another, or found where there's none" {
  expect Store.open() fails Error.not_a_store
  expect Store.create() fails Error.disk_too_small
  _ = Store.create(small)
  expect Store.create(small) fails Error.already_a_store
}

test "files that are saved together share chunks, and fail together" {
  var store = Store.create(small)
  files: Map<Text, List<u8>> = Map.of_pairs([("a", design(1, "A")), ("b", design(1, "B"))])
  store.save_all(files)
  expect store.stats().chunk_bytes < 7000
  expect store.save_all(Map.of_pairs([
    ("a", noise(2, 9)),
    ("c", noise(3, 30_000)),
  ])) fails :disk_full
  expect files_in(store) == files and files_in(Store.open()) == files
}

test "a file is cut in the same places whatever pieces it comes in" {
  contents = concat([noise(1, 4000), List.filled(3000, u8(255)), noise(2, 1500)])
  var store = Store.create(small)
  save_in_pieces(edit store, "streamed", contents, each(1, 100, 1023, 1024, 1025, 9000))
  store.save("whole", contents)
  expect store.read("streamed") == contents
  expect store.freed_by_deleting(["streamed"]) == 0 and store.freed_by_deleting(["whole"]) == 0
}

test "a source that fails leaves nothing behind, not even dead bytes" {
  var store = Store.create(small)
  store.save("shirt", "art")
  before = store.stats()
  pieces = List.filled_by(5, n => noise(1 + n, 2000))
  expect save_from_failing_source(edit store, "shirt", pieces) fails SourceFailed {}
  expect store.stats() == before and store.read("shirt") == "art".bytes
  store.save("next", noise(1, 3500))
  expect store.stats().containers == 1
}

data ConsumerFailed {}

test "a read stops when its consumer fails" {
  var store = Store.create(small)
  store.save("shirt", noise(1, 5000))
  expect store.read_with("shirt", _ => fail ConsumerFailed {}) fails ConsumerFailed {}
}

test "a file that goes on past the end of a saved one is cut as it would be alone" {
  var store = Store.create(small)
  store.save("short", noise(1, 3000))
  store.save("long", concat([noise(1, 3000), noise(2, 2000)]))
  _ = store.delete(["short"])
  Model { files: files_in(store) }.expect_matches(store)
}
