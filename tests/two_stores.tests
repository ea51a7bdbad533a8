// A Store whose disk another Store has changed, or that's given the wrong disk.

import artstore { Error, Options, Store }
import ../device { Device }
import ../simulated_disk { SimulatedDisk }
import ./support/interrupting { Cable }
import ./support/model { colliding_chunks }
import ./support/samples { colliding_slogans, disk_with, files_in, noise, small }
import ./support/saves { save_from_failing_source }

with Device = disk_with(8)

// Enough saves take the journal into its other half, and back again.
test "once one Store has changed a disk, another that was already open can't" {
  var first = Store.create(small)
  for _ in 0..each(0..5) { first.save("old", "art") }
  var second = Store.open()
  for number in 0..each(1..12) { first.save("new", noise(number, 100)) }
  expect second.save("other", noise(99, 100)) fails Error.stale
  expect second.delete([]) fails Error.stale
  expect second.rename("old", "other") fails Error.stale
  expect second.compact() fails Error.stale
  expect Store.open().read("new") == first.read("new")
}

test "a Store that's out of date never returns another file's bytes" {
  var first = Store.create(small)
  first.save("shirt", noise(1, 100))
  second = Store.open()
  _ = first.delete(["shirt"])
  first.save("mug", noise(2, 100))
  expect second.read("shirt") fails Error.stale
}

test "a Store that's out of date doesn't return another file that has the same fingerprint" {
  (mine, theirs) = colliding_slogans(true)
  var first = Store.create(small)
  first.save("shirt", mine)
  second = Store.open()
  _ = first.delete(["shirt"])
  first.save("mug", theirs)
  expect second.read("shirt") fails Error.stale
}

// The claim on `read_with` says nothing of the pieces that it passes on before it fails.
test "whenever another Store reuses a file's room, a reader is only given that file's bytes" {
  (mine, theirs) = colliding_chunks(List.filled(1024, u8(255)))
  interruption = each(0..12)
  var writer = Store.create(small), seen = List<u8>(), count = 0
  writer.save("shirt", mine.repeat(12))
  reader = Store.open()
  if interruption == 0 { reuse_room(edit writer, theirs) }
  reader.read_with("shirt", piece => {
    seen.extend(piece)
    count += 1
    if count == interruption { reuse_room(edit writer, theirs) }
  }) catch Error(e) {
    expect e == :stale and count >= interruption and mine.repeat(12).starts_with(seen)
    return
  }

  expect seen == mine.repeat(12)
}

fn reuse_room(edit store: Store, contents: [u8]) {
  {
    freed = store.delete(["shirt"])
    store.save("mug", contents)
    expect store.stats().stored_bytes == freed  // Otherwise it couldn't pass for the old chunk.
  } catch e {
    panic("{e}")
  }
}

test "a Store doesn't read past the end of the wrong disk" {
  var store = Store.create(small)
  store.save("shirt", "art")
  with Device = SimulatedDisk(2048) { expect store.read("shirt") fails Error.stale }
}

test "a Store that's out of date lists the files that it knew, and has to be opened again to read" {
  var first = Store.create(small)
  first.save("shirt", noise(1, 100))
  second = Store.open()
  first.save("mug", noise(2, 100))
  expect second.names() == ["shirt"] and second.size_of("shirt") == 100
  expect second.read("shirt") fails Error.stale
  expect Store.open().read("shirt") == noise(1, 100)
}

test "a Store that's out of date predicts from the files that it knew, but can't delete" {
  with Device = SimulatedDisk(4 << 20) {
    var first = Store.create()
    first.save("shirt", "SLOGAN 0")
    var second = Store.open()
    second.save("twin", "SLOGAN 0")
    expect first.freed_by_deleting(["shirt"]) == 8 and first.stats().files == 1
    expect first.delete(["shirt"]) fails Error.stale
    expect Store.open().freed_by_deleting(["shirt"]) == 0
  }
}

test "a save of no files changes none, but still puts another Store out of date" {
  with Device = SimulatedDisk(4 << 20) {
    var first = Store.create()
    first.save("a", "art")
    (second, before) = (Store.open(), first.stats())
    first.save_all(Map())
    expect first.stats() == before
    expect second.read("a") fails Error.stale
    expect files_in(Store.open()) == Map.of_pairs([("a", "art".bytes)])
  }
}

test "a Store doesn't write to a disk that has the same journal but another layout" {
  var store = Store.create(small)
  with Device = disk_with(8) {
    _ = Store.create(Options { ..small, container_size: 8192 })
    expect store.save("mug", "art") fails Error.stale
  }
}

test "a Store doesn't write to the wrong disk, even if their last batches are the same" {
  var store = Store.create(small)
  store.save("shirt", "one")
  _ = store.delete([])
  with Device = disk_with(8) {
    var other = Store.create(small)
    other.save("shirt", "two")
    _ = other.delete([])
    expect store.save("mug", "art") fails Error.stale
  }

  store.save("mug", "art")
}

// The source of a save is the caller's code, so another Store can get in while it runs.
test "a Store that saves in pieces doesn't overwrite what another has saved meanwhile" {
  var first = Store.create(small), second = Store.open(), count = 0
  interruption = each(1..=6)
  expect first.save_from("slow", () => {
    count += 1
    if count == interruption { second.save("quick", noise(99, 5000)) }
    if count < 6 { noise(count, 2000) } else { none }
  }) fails Error.stale

  expect files_in(Store.open()) == Map.of_pairs([("quick", noise(99, 5000))])
  expect first.save("slow", "art") fails Error.stale
}

test "a Store that saves in pieces doesn't commit what another's refused save has overwritten" {
  var first = Store.create(small), count = 0
  first.save("shirt", "art")
  var second = Store.open()
  expect first.save_from("shirt", () => {
    count += 1
    if count == 5 {
      expect second.save("huge", noise(99, 50_000)) fails Error.disk_full
    }

    if count < 6 { noise(count, 2000) } else { none }
  }) fails Error.stale

  expect Store.open().read("shirt") == "art".bytes
}

type Attempt = save | save_too_much | save_from_a_source_that_fails | delete | rename | compact

// However it ends, this leaves the file "kept" alone.
fn attempt(edit store: Store, kind: Attempt) {
  match kind {
    :save => store.save("other", noise(99, 9000))
    :save_too_much => store.save("other", noise(99, 50_000))
    :save_from_a_source_that_fails =>
      save_from_failing_source(edit store, "other", List.filled_by(5, n => noise(-1 - n, 2000)))
    :delete => _ = store.delete(store.names().filter(name => name == "spare"))
    :rename => store.rename("spare", "renamed")
    :compact => store.compact()
  }
}

fn attempt_in_another_store(kind: Attempt, calls: Size?) {
  var store = Store.open() catch e { panic("{e}") }
  with Device = Cable { calls_left: calls } {
    attempt(edit store, kind) catch _ {}
  }
}

type Attempts = List<(Attempt, Calls?)> where it.size <= 3
type Calls = Int where 0 <= it < 70
type PieceNumber = Int where 1 <= it <= 6

// The other Store's attempts may succeed, be refused, or lose the device at any call.
test "whatever another Store tries meanwhile, a save in pieces is whole or changes nothing" (
  attempts: Attempts,
  interruption: PieceNumber,
) {
  var first = Store.create(small), count = 0, contents = List<u8>()

  // This leaves a container that's worth compacting, and a full one as the head.
  for name, size in Map.of_pairs([("kept", 2048), ("gone", 1536), ("spare", 512), ("slow", 3900)]) {
    first.save(name, noise(size, size))
  }

  _ = first.delete(["gone"])
  first.save_from("slow", () => {
    count += 1
    if count == interruption {
      for (kind, calls) in attempts { attempt_in_another_store(kind, calls) }
    }

    if count == 6 { return none }
    contents.extend(noise(count, 2000))
    noise(count, 2000)
  }) catch Error(e) {
    expect e == :stale and not attempts.is_empty()
    contents = noise(3900, 3900)
  }

  files = files_in(Store.open())
  expect files["slow"] == contents and files["kept"] == noise(2048, 2048)
}
