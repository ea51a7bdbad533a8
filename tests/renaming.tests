import artstore { Error, Store }
import ../device { Device }
import ../simulated_disk { SimulatedDisk }
import ./support/interrupting { at_each_call, device_fails, power_cut }
import ./support/samples {
  containers_start_on_4_mib, disk_with, drawing, files_in, noise, small, zeros,
}
import ./support/spoiling { Harm, change_bytes }
import ./support/story { story }
import ./support/world { Change, World, crash_at_each_call }

with Device = SimulatedDisk(4 << 20)

test "a renamed file has only its new name, and the old one can be used again" {
  var disk = SimulatedDisk(4 << 20)
  var store = with Device = edit disk { Store.create() }
  before = with Device = edit disk {
    store.save("draft", drawing())
    store.save("plain", zeros(1 << 20))
    store.stats()
  }

  with Device = edit disk { store.rename("draft", "spring final") }
  loses_power = each(false, true)
  if loses_power { disk.cut_power(:loses_all) }
  with Device = edit disk {
    if loses_power { store = Store.open() }
    expect store.names() == ["plain", "spring final"]
    expect store.read("plain") == zeros(1 << 20) and store.read("spring final") == drawing()
    expect store.size_of("spring final") == 1_882_964
    expect store.read("draft") fails Error.no_such_file("draft")
    expect store.stats() == before
    expect (before.files, before.chunks, before.chunk_bytes) == (2, 226, 1_915_732)

    store.save("draft", "x")
    expect store.stats().files == 3 and store.read("spring final") == drawing()
  }
}

test "a renamed file keeps its share of the chunks" {
  var store = Store.create()
  store.save("a", drawing())
  store.save("b", drawing())
  store.rename("a", "c")
  expect store.freed_by_deleting(["b"]) == 0 and store.delete(["b"]) == 0
  expect store.read("c") == drawing()
  stored_bytes = store.stats().stored_bytes
  expect store.freed_by_deleting(["c"]) == stored_bytes and store.delete(["c"]) == stored_bytes
  expect store.stats().chunks == 0
}

fn expect_two_ones(store: Store) {
  expect store.names() == ["a", "b"]
  expect store.read("a") == "one".bytes and store.read("b") == "one".bytes
}

test "a rename that's refused, or is to the same name, changes no file" {
  var store = Store.create()
  store.save("a", "one")
  store.save("b", "one")
  other = Store.open()
  for new_name in ["y", "x", "b"] {
    expect store.rename("x", new_name) fails Error.no_such_file("x")
    expect_two_ones(store)
  }

  expect store.rename("a", "b") fails Error.name_taken("b")
  expect_two_ones(store)
  store.rename("a", "a")
  expect_two_ones(store)
  expect_two_ones(other)
}

test "a file may be given any name, any number of times" {
  set_time_limit(120s)
  var store = Store.create()
  store.save("a", "one")
  store.save("b", [])
  store.rename("a", "")
  store.rename("b", "A")
  store.rename("", "é")
  files: Map<Text, List<u8>> = Map.of_pairs([("A", []), ("é", copy "one".bytes)])
  expect store.names() == ["A", "é"] and files_in(store) == files
  for _ in 0..10_000 {
    store.rename("A", "B")
    store.rename("B", "A")
  }

  expect files_in(Store.open()) == files
}

test "a file can be renamed on a full disk" {
  var store = Store.create(), files = Map<Text, List<u8>>()
  loop {
    contents = noise(files.size, 100_000)
    store.save("{files.size}", contents) catch Error.disk_full { break }
    files["{files.size}"] = contents
  }

  store.rename("0", "z")
  files.swap_remove("0")
  files["z"] = noise(0, 100_000)
  expect files_in(Store.open()) == files
}

test "a damaged file can be renamed, and is just as damaged" {
  var store = Store.create()
  store.save("a", noise(1, 1000))
  expect store.stats().chunks == 1
  change_bytes(containers_start_on_4_mib, 1000, (edit bytes) => { bytes[500] ^= 1 })
  store.rename("a", "b")
  expect store.read("b") fails Error.damaged
  expect store.delete(["b"]) == 1000
}

test "a rename that's interrupted at any call leaves the file with exactly one of its names" {
  set_time_limit(120s)
  contents = drawing()
  var saved = SimulatedDisk(4 << 20), seen = Set<Text>()
  with Device = edit saved {
    var store = Store.create()
    store.save("draft", contents)
  }

  for seed in 0..10 {
    at_each_call(calls => {
      var disk = copy saved
      var store = with Device = edit disk { Store.open() }
      disk.fail_after(calls)
      is_interrupted = with Device = edit disk {
        device_fails(() => store.rename("draft", "final"))
      }

      disk.cut_power(power_cut(seed, calls))
      with Device = edit disk {
        store = Store.open()
        names = store.names()
        expect names == ["final"] or (is_interrupted and names == ["draft"])
        expect store.read(names[0]) == contents and store.stats().chunks == 225
        _ = store.delete(names)
        expect store.stats().chunks == 0
        if is_interrupted { seen.add(names[0]) }
      }

      is_interrupted
    })
  }

  expect seen.size == 2
}

// The earlier renames take the journal round, so that some of these are committed by a snapshot.
test "a crash at any call in a rename leaves one of the names, and a bad block doesn't swap it" {
  set_time_limit(120s)
  renames = [Change.rename(:b, :c), :rename(:c, :b)].repeat(4)
  earlier = story()[..2] + renames[..each(0..8)]
  crash_at_each_call(() => World.after(earlier), :rename(:a, :d), :reopens, (edit world, calls) => {
    world.spoil_each_block(Harm.all[calls % 3])
  })
}

test "a stale Store refuses a rename before it looks at the names" {
  var first = Store.create()
  first.save("a", "one")
  var second = Store.open()
  second.rename("a", "b")
  expect first.read("a") fails Error.stale
  expect first.rename("a", "c") fails Error.stale
  expect first.rename("a", "a") fails Error.stale
  expect first.rename("x", "y") fails Error.stale
  expect Store.open().names() == ["b"]
}

// A snapshot has 6144 bytes, and this one has 57 besides the long name.
test "a name can grow by just the room that the journal has, and the file can still be deleted" {
  room = each(0, 1, 600)
  long_name = "x".repeat(6144 - 57 - room)
  longest = "b".repeat(1 + room)
  with Device = disk_with(2) {
    var store = Store.create(small)
    store.save("a", "one")
    store.save(long_name, [])
    expect store.rename("a", longest + "b") fails Error.journal_full
    expect store.rename("a", long_name) fails Error.name_taken(long_name)
    expect store.rename("c", long_name) fails Error.no_such_file("c")
    expect Store.open().names() == ["a", long_name]

    store.rename("a", longest)
    store.rename(long_name, "y".repeat(long_name.size))
    expect store.save("", []) fails Error.journal_full
    store = Store.open()
    store.rename(longest, "")
    expect store.read("") == "one".bytes and store.delete([""]) == 3
  }
}
