import artstore { Error, Options, Store }
import ../device { Device }
import ../simulated_disk { SimulatedDisk }
import ./support/interrupting { at_each_call, device_fails }
import ./support/samples {
  design, disk_with, files_in, noise, overhead, small, small_containers_start,
}
import ./support/spoiling { have_a_change_refused }

// Where the two copies of each header are, in a small store that has one batch.
const layout_copies = [0, 4096]
const snapshot_copies = [8192, 19_968]
const batch_copies = [9216, 19_456]

test "a flipped bit in any sector is harmless or reported, and never loses a file silently" {
  var disk = disk_with(4), files = Map<Text, List<u8>>()
  with Device = edit disk {
    var store = Store.create(small)
    for number in 0..7 {
      files["{number % 4}"] = design(number % 2, "NO. {number}", 2000)
      store.save("{number % 4}", files["{number % 4}"])
    }

    // These are a chunk of the largest size, and one that's smaller than any cut would make.
    for name, size in Map.of_pairs([("solid", 1024), ("tiny", 10)]) {
      files[name] = List.filled(size, u8(255))
      store.save(name, files[name])
    }
  }

  var reported = 0
  for at in 9..small_containers_start + 4 * 4096 by 512 {
    var decayed = copy disk
    decayed.flip_bit(at)
    found = with Device = edit decayed {
      files_in(Store.open()) catch Error(e) {
        expect e == :damaged
        reported += 1
        copy files
      }
    }

    expect found == files
  }

  expect reported > 0
}

test "a flipped bit doesn't lose the saves since a power cut that left one copy of a header" {
  var disk = disk_with(4)
  with Device = edit disk {
    var store = Store.create(small)
    store.save("interrupted", "art")
    Device.write(batch_copies[1], [u8(0); 512])

    store = Store.open()
    store.save("later", "more art")
  }

  disk.flip_bit(batch_copies[0] + 9)
  with Device = edit disk { expect Store.open().names() == ["interrupted", "later"] }
}

// With the smallest journal, every second save is a snapshot. So these write every kind of header:
// the layout, a batch, a snapshot over a blank, and a snapshot over an older one.
fn create_and_save(edit returned: Map<Text, List<u8>>?) {
  var store = Store.create(Options { ..small, journal_size: 8192 })
  var files = Map<Text, List<u8>>()
  returned = copy files
  for number in 0..5 {
    files["{number}"] = "art {number}".into_bytes()
    store.save("{number}", "art {number}")
    returned = copy files
  }
}

// Returns none if there's no store.
fn files_on(edit disk: SimulatedDisk) -> Map<Text, List<u8>>? {
  with Device = edit disk {
    files_in(Store.open()) catch Error.not_a_store { return none }
  }
}

// Whichever sector decays, the disk has one of these, or is reported as damaged.
fn expect_after_a_flipped_bit(disk: SimulatedDisk, allowed: [Map<Text, List<u8>>?]) {
  for at in 9..overhead + 8192 by 512 {
    var decayed = copy disk
    decayed.cut_power(:loses_all)
    decayed.flip_bit(at)
    found = files_on(edit decayed) catch Error.damaged { continue }
    expect allowed.has(found)
  }
}

test "after a crash, a flipped bit can only take back what was interrupted, until the next change" {
  set_time_limit(120s)
  seed = each(0..24)
  at_each_call(calls => {
    var disk = SimulatedDisk(overhead + 8192 + 2 * 4096), returned: Map<Text, List<u8>>? = none
    disk.fail_after(calls)
    is_interrupted = with Device = edit disk { device_fails(() => create_and_save(edit returned)) }

    disk.cut_power(:scrambles(1000 * seed + calls))
    seen = files_on(edit disk) else return is_interrupted
    disk.cut_power(:loses_all)
    expect files_on(edit disk) == seen
    expect_after_a_flipped_bit(disk, [returned, seen])
    with Device = edit disk { have_a_change_refused() }
    expect_after_a_flipped_bit(disk, [seen])
    is_interrupted
  })
}

test "opening a store writes nothing, and a crash while a change mends a header loses nothing" {
  var disk = disk_with(4)
  with Device = edit disk {
    var store = Store.create(small)
    store.save("shirt", "art")
  }

  disk.flip_bit(each(layout_copies, snapshot_copies, batch_copies)[each(0, 1)] + 9)
  with Device = edit disk {
    writes = Device.write.calls.size
    _ = Store.open()
    expect Device.write.calls.size == writes
  }

  for seed in 0..100 {
    at_each_call(calls => {
      var crashed = copy disk
      crashed.fail_after(calls)
      is_interrupted = with Device = edit crashed { device_fails(() => have_a_change_refused()) }

      crashed.cut_power(:scrambles(seed))
      expect files_on(edit crashed) == Map.of_pairs([("shirt", "art".bytes)])
      is_interrupted
    })
  }
}

// That takes two bad blocks, and README.md gives this limit.
test "if both copies of a batch's header are destroyed, the store opens as it was before it" {
  with Device = disk_with(4) {
    var store = Store.create(small)
    for name in ["first", "second", "third"] { store.save(name, name) }
    for at in [batch_copies[0] + 1024, batch_copies[1] - 512] { Device.write(at, noise(1, 512)) }
    expect files_in(Store.open()) == Map.of_pairs([("first", "first".bytes)])
  }
}
