// Stores that version 2 wrote: using them as they are, upgrading them and compressing their chunks.

import artstore { Error, Store }
import ../device { Device, DeviceFailed }
import ../simulated_disk { SimulatedDisk }
import ./support/interrupting { at_each_call, device_fails }
import ./support/model { mosaic }
import ./support/old_store { OldStore, hash_of_disk, the_old_store, version_on_disk }
import ./support/samples {
  bands, containers_start_on_4_mib, disk_with, drawing, files_in, noise, small,
  small_containers_start, zeros,
}
import ./support/spoiling { Harm, ScratchCopy, each_spoiled_copy, expect_create_to_refuse, spoil }
import ./support/world {
  Change, Design, Designs, Recovery, Shape, Steps, World, crash_at_each_call, save,
}

fn old_files() -> Map<Text, List<u8>> { Map.of_pairs([("a", zeros(1 << 20)), ("b", drawing())]) }

// The hashes are of disks that the real package wrote.
test "the old stores are byte for byte what version 2 wrote" {
  with Device = the_old_store() { expect hash_of_disk() == 0x73b6_106a_a3a8_9dd1 }
  with Device = the_old_store(is_journal_full: true) {
    expect hash_of_disk() == 0x2737_b1e2_9426_7f10
  }
}

test "an old store opens with its files, and no byte of it changes" {
  with Device = the_old_store() {
    before = hash_of_disk()
    expect files_in(Store.open()) == old_files()
    expect hash_of_disk() == before
  }
}

test "an old store keeps its version and its sizes until it gets a new chunk" {
  with Device = the_old_store() {
    var store = Store.open()
    store.save("c", drawing())
    expect store.save("d", drawing(10) + noise(1, 1 << 20)) fails Error.disk_full
    expect store.delete(["a", "b"]) == 32_768
    expect version_on_disk() == '2' and store.stats().stored_bytes == 1_882_964

    store.save("a", zeros(1 << 20))
    expect version_on_disk() == '3' and Store.open().stats().stored_bytes == 1_882_964 + 139
  }
}

test "a file in an old store can be renamed, however full its journal, and the version stays" {
  with Device = the_old_store(is_journal_full: each(false, true)) {
    var store = Store.open()
    before = store.stats()
    store.rename("b", "c")
    store = Store.open()
    expect store.read("c") == drawing() and not store.names().has("b")
    expect version_on_disk() == '2' and store.stats() == before
  }
}

fn totals(store: Store) -> (Int, Int, Int) {
  stats = store.stats()
  (stats.chunks, stats.chunk_bytes, stats.stored_bytes)
}

test "compacting an old store compresses its chunks, and gives back their room" {
  with Device = the_old_store() {
    var store = Store.open(), files = old_files()
    files["c"] = drawing()
    files["d"] = noise(1, 1 << 20)
    expect totals(store) == (226, 1_915_732, 1_915_732)
    store.save("c", files["c"])
    expect totals(store) == (226, 1_915_732, 1_915_732)
    expect store.save("d", files["d"]) fails Error.disk_full

    store.compact()
    expect totals(store) is (226, 1_915_732, stored_bytes) and stored_bytes <= 500_000
    store.save("d", files["d"])
    expect files_in(Store.open()) == files
    for harm in Harm.all {
      each_spoiled_copy(harm, spoiled => {
        with Device = take spoiled { expect version_on_disk() == '3' }
      })
    }
  }
}

test "the next compaction finishes a conversion that was interrupted, and hides no damage" {
  set_time_limit(120s)
  (is_damaged, scrambles) = (each(false, true), each(false, true))
  var old = the_old_store()
  if is_damaged { old.flip_bit(containers_start_on_4_mib + 1000) }
  files = old_files()
  at_each_call(calls => {
    var disk = copy old
    var store = with Device = edit disk { Store.open() }
    disk.fail_after(calls)
    is_interrupted = with Device = edit disk { device_fails(() => store.compact()) }

    disk.cut_power(if scrambles { :scrambles(calls) } else { :loses_all })
    with Device = edit disk {
      expect_create_to_refuse()
      store = Store.open()
      expect_old_files(store, files, is_damaged)
      store.compact()
      expect store.stats().stored_bytes <= 500_000
      expect_old_files(Store.open(), files, is_damaged)
    }

    is_interrupted
  })
}

fn expect_old_files(store: Store, files: Map<Text, List<u8>>, is_damaged: Bool) {
  expect store.stats().chunks == 226 and store.read("b") == files["b"]
  if is_damaged {
    expect store.read("a") fails Error.damaged
  } else {
    expect store.read("a") == files["a"]
  }
}

test "an old store whose journal is full can be compacted and emptied" {
  set_time_limit(120s)
  with Device = the_old_store(is_journal_full: true) {
    var store = Store.open()
    if each(false, true) { store.compact() }
    expect Store.open().stats().files == 5004
    expect_old_files(store, old_files(), false)
    for name in List.filled_by(5002, number => "{number}") + ["a", "b"] {
      before = store.stats().stored_bytes
      predicted = store.freed_by_deleting([name])
      expect store.delete([name]) == predicted and store.stats().stored_bytes == before - predicted
    }

    expect totals(Store.open()) == (0, 0, 0)
  }
}

// A snapshot has 6144 bytes, and this one has 122 besides the long name. Each color is one chunk,
// which compresses to 14 bytes.
test "old chunks are compressed as far as the journal has room, and the rest once it has more" {
  room = each(0..=17)
  colors = List.filled_by(4, color => List.filled(1024, u8(color))).flatten()
  with Device = disk_with(2) {
    var old = OldStore.create(small)
    old.save("colors", colors)
    long_name = "x".repeat(6144 - 122 - room)
    old.save(long_name, [])

    var store = Store.open()
    store.compact()
    expect Store.open().stats().stored_bytes == 4096 - min(room / 4, 4) * (1024 - 14)
    _ = store.delete([long_name])
    store.compact()
    expect store.stats().stored_bytes == 4 * 14 and Store.open().read("colors") == colors
  }
}

test "old chunks that don't compress aren't moved, and are only tried once" {
  with Device = disk_with(4) {
    var old = OldStore.create(small)
    old.save("old", noise(1, 6000))
    var store = Store.open()
    store.save("new", noise(2, 3000))
    writes = Device.write.calls.size
    store.compact()
    expect version_on_disk() == '3'
    store = Store.open()
    reads = Device.read.calls.size
    store.compact()
    expect Device.write.calls[writes..].all(call => call.args.at < small_containers_start)
    expect Device.read.calls[reads..].all(call => call.args.at < small_containers_start)
  }
}

test "the repacking after a deletion leaves old chunks as they are" {
  with Device = disk_with(2) {
    var old = OldStore.create(small)
    old.save("dead", noise(1, 3000))
    old.save("blank", zeros(1024))
    var store = Store.open()
    expect store.delete(["dead"]) == 3000 and version_on_disk() == '2'
    store.save("new", noise(2, 3000))
    expect Store.open().stats().stored_bytes == 1024 + 3000
  }
}

test "a store of version 2 is upgraded by a file with sections, even one that has no new chunk" {
  with Device = disk_with(4) {
    var old = OldStore.create(small)
    old.save("old", mosaic("SLOGAN"))
    var store = Store.open()
    store.save("copy", mosaic("SLOGAN"))
    expect version_on_disk() == '4' and store.delete(["old"]) == 0
    expect Store.open().read("copy") == mosaic("SLOGAN")
  }
}

test "a file of 31 runs leaves a store at version 2, and one of 32 makes it version 4" {
  with Device = SimulatedDisk(4 << 20) {
    var old = OldStore.create()
    old.save("up", bands(32))
    var store = Store.open(), files = copy old.model.files
    for (name, count, version) in [("most", 31, u8('2')), ("down", 32, '4')] {
      files[name] = bands(count).reversed()
      store.save(name, files[name])
      expect version_on_disk() == version
      store = Store.open()
      expect files_in(store) == files
      expect store.stats().chunks == 32 and store.stats().stored_bytes == 1_048_576
    }
  }
}

test "an old store agrees with the model and outlasts a bad block, after any history" (
  shape: Shape,
  designs: Designs,
  steps: Steps,
  harm: Harm,
) {
  set_time_limit(120s)
  var world = World.of_version_2(shape, designs)
  for step in steps {
    world.take_step(step)
    world.check()
  }

  world.spoil_each_block(harm)
  world.make(:compact)
  world.delete_one_by_one()
}

// These take all the containers that they can, and some of their chunks don't compress.
fn full_old_world() -> World {
  world = World.of_version_2(:usual, [
    (:a, Design { artwork: 8, slogan: 1 }),
    (:b, Design { artwork: 5, slogan: 1 }),
    (:c, Design { artwork: 6, slogan: 1 }),
  ])

  expect world.store.stats().files == 3 and world.store.stats().containers == 4
  world
}

test "a crash at any call while an old store is converted loses no chunk and leaks none" {
  set_time_limit(120s)
  change = each(Change.compact, save(:d, 8, 2), save(:d, 0, 1))
  recovery = each(Recovery.reopens, Recovery.carries_on)
  crash_at_each_call(full_old_world, change, recovery, (edit world, calls) => {
    world.spoil_each_block(Harm.all[calls % 3])
    world.make(:compact)
    expect world.model.old_chunks.is_empty()
  })
}

// The upgrade is in the first hundred calls, and nothing has mended what its crash tore.
test "a block that goes bad between a crash in a conversion and the next opening leaves a store" {
  set_time_limit(120s)
  calls = each(0..100)
  var world = full_old_world()
  world.disk.fail_after(calls)
  expect world.send(:compact) fails DeviceFailed {}
  for seed in 0..20 {
    var disk = copy world.disk
    disk.cut_power(:scrambles(seed))
    with Device = edit disk {
      expect calls < 99 or version_on_disk() == '3'
      for block in 0..2 {
        with Device = ScratchCopy {} {
          spoil(block, Harm.all[seed % 3])
          expect_create_to_refuse()
          expect files_in(Store.open()) == world.model.files
        }
      }
    }
  }
}
