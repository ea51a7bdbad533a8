// A flipped bit, a bad block or an unreadable sector is harmless or reported.

import artstore { Error, Store }
import ../device { Device, DeviceFailed }
import ../simulated_disk { SimulatedDisk }
import ./support/samples {
  batch_copies, design, disk_with, files_in, noise, save_the_ten, shirts, small,
  small_containers_start,
}
import ./support/spoiling {
  Harm, ScratchCopy, each_spoiled_copy, expect_create_to_refuse, expect_files_or_damage, spoil,
}
import ./support/world { Shape, Steps, World }

with Device = SimulatedDisk(4 << 20)

test "a flipped bit in any sector is harmless or reported, and never loses a file silently" {
  var disk = disk_with(4), files = Map<Text, List<u8>>()
  with Device = edit disk {
    var store = Store.create(small)
    for number in 0..7 {
      files["{number % 4}"] = design(number % 2, "NO. {number}", 2000)
      store.save("{number % 4}", files["{number % 4}"])
    }

    // These are a chunk of the largest size, and one that's smaller than any cut would make.
    for name, size in Map.of_pairs([("solid", 1024), ("tiny", 10)]) {
      files[name] = List.filled(size, u8(255))
      store.save(name, files[name])
    }
  }

  var reported = 0
  for at in 9..small_containers_start + 4 * 4096 by 512 {
    var decayed = copy disk
    decayed.flip_bit(at)
    found = with Device = edit decayed {
      files_in(Store.open()) catch Error(e) {
        expect e == :damaged
        reported += 1
        copy files
      }
    }

    expect found == files
  }

  expect reported > 0
}

test "a bad block doesn't silently hide a saved file, or bring back a deleted one" {
  var store = save_the_ten(), files = shirts(10)
  if each(false, true) {
    _ = store.delete(["shirt 3"])
    files.swap_remove("shirt 3")
  }

  each_spoiled_copy(each(Harm.all), spoiled => {
    with Device = take spoiled { expect_files_or_damage(files) }
  })
}

test "a bad block doesn't let a store be made over another" {
  _ = save_the_ten()
  each_spoiled_copy(each(Harm.all), spoiled => {
    with Device = take spoiled { expect_create_to_refuse() }
  })
}

test "a Store that's open when a block goes bad can still delete and save, and that stays done" {
  _ = save_the_ten()
  harm = each(Harm.all)
  var files = shirts(11)
  files.swap_remove("shirt 3")
  for block in 0..1024 {
    with Device = ScratchCopy {} {
      var store = Store.open()
      spoil(block, harm)
      expect store.delete(["shirt 3"]) == 8
      store.save("shirt 10", "SLOGAN 10")
      expect_files_or_damage(files)
    }
  }
}

test "after any history, one bad block is harmless or reported, and leaves a store" (
  shape: Shape,
  steps: Steps,
  harm: Harm,
) {
  set_time_limit(120s)
  var world = World(shape)
  for step in steps {
    world.take_step(step)
    world.spoil_each_block(harm)
  }
}

// That takes two bad blocks, and README.md gives this limit.
test "if both copies of a batch's header are destroyed, the store opens as it was before it" {
  with Device = disk_with(4) {
    var store = Store.create(small)
    for name in ["first", "second", "third"] { store.save(name, name) }
    for at in [batch_copies[0] + 1024, batch_copies[1] - 512] { Device.write(at, noise(1, 512)) }
    expect files_in(Store.open()) == Map.of_pairs([("first", "first".bytes)])
  }
}

// Passes calls on to the disk, but fails every read of sector 0.
data UnreadableSector {}

UnreadableSector is Device {
  forward size, write, sync

  fn read(self, at: Size, edit into: [u8]) {
    if at < 512 { fail DeviceFailed {} }
    Device.read(at, edit into)
  }
}

test "a sector that can't be read fails the call, even though it has a second copy" {
  var store = Store.create()
  store.save("a", "art")
  writes = Device.write.calls.size
  with Device = UnreadableSector {} {
    expect Store.open() fails DeviceFailed {}
    expect Store.create() fails DeviceFailed {}
  }

  expect Device.write.calls.size == writes
  expect Store.open().read("a") == "art".bytes
}
