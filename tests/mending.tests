// A crash or decay can leave a header with one of its two copies. A change mends it, and opening
// doesn't.

import artstore { Error, Options, Store }
import ../device { Device }
import ../simulated_disk { SimulatedDisk }
import ./support/interrupting { at_each_call, device_fails, power_cut }
import ./support/samples {
  batch_copies, disk_with, files_in, layout_copies, overhead, save_the_ten, shirts, small,
  snapshot_copies,
}
import ./support/spoiling {
  Harm, ScratchCopy, each_spoiled_copy, expect_files_or_damage, has_files_or_damage,
  have_a_change_refused, spoil,
}

with Device = SimulatedDisk(4 << 20)

fn read_without_writing() -> Map<Text, List<u8>> {
  var scratch = ScratchCopy {}
  files = with Device = edit scratch { files_in(Store.open()) }
  expect scratch.sectors.is_empty()
  files
}

// Returns none if there's no store.
fn files_on(edit disk: SimulatedDisk) -> Map<Text, List<u8>>? {
  with Device = edit disk {
    files_in(Store.open()) catch Error.not_a_store { return none }
  }
}

test "a layout that has lost a copy is mended by the next change, and not by opening" {
  var writer = save_the_ten(), files = shirts(10)
  spoil(0, :zeros)
  expect read_without_writing() == files

  if each(false, true) { writer = Store.open() }
  files["next"] = "NEXT".bytes
  writer.save("next", "NEXT")
  spoil(1, :zeros)
  expect files_in(Store.open()) == files
}

// Blocks 17 and 18 have the second copies of the eleven headers, and each record takes 1 KiB.
test "a record's header that has lost a copy is mended by the next change" {
  var writer = save_the_ten()
  spoil(each(17, 18), :zeros)
  if each(false, true) { writer = Store.open() }
  writer.save("shirt 10", "SLOGAN 10")
  for record in 0..11 { Device.flip_bit(8192 + 1024 * record) }
  expect files_in(Store.open()) == shirts(11)
}

// These saves reach the journal's third generation, which reuses the first one's half. Losing a
// copy of its newest or its oldest header makes the Store go through all the places that it has
// listed.
test "mending only touches the headers of the current generation" {
  var store = Store.create(), files = shirts(120)
  for name, slogan in files { store.save(name, slogan) }
  spoil(each(14, 18), :zeros)
  files["next"] = "NEXT".bytes
  store.save("next", "NEXT")
  expect files_in(Store.open()) == files
}

test "a flipped bit doesn't lose the saves since a power cut that left one copy of a header" {
  var disk = disk_with(4)
  with Device = edit disk {
    var store = Store.create(small)
    store.save("interrupted", "art")
    Device.write(batch_copies[1], [u8(0); 512])

    store = Store.open()
    store.save("later", "more art")
  }

  disk.flip_bit(batch_copies[0] + 9)
  with Device = edit disk { expect Store.open().names() == ["interrupted", "later"] }
}

test "opening a store writes nothing, and a crash while a change mends a header loses nothing" {
  var disk = disk_with(4)
  with Device = edit disk {
    var store = Store.create(small)
    store.save("shirt", "art")
  }

  disk.flip_bit(each(layout_copies, snapshot_copies, batch_copies)[each(0, 1)] + 9)
  with Device = edit disk {
    writes = Device.write.calls.size
    _ = Store.open()
    expect Device.write.calls.size == writes
  }

  for seed in 0..100 {
    at_each_call(calls => {
      var crashed = copy disk
      crashed.fail_after(calls)
      is_interrupted = with Device = edit crashed { device_fails(() => have_a_change_refused()) }

      crashed.cut_power(:scrambles(seed))
      expect files_on(edit crashed) == Map.of_pairs([("shirt", "art".bytes)])
      is_interrupted
    })
  }
}

// With the smallest journal, every second save is a snapshot. So these write every kind of header:
// the layout, a batch, a snapshot over a blank, and a snapshot over an older one.
fn create_and_save(edit returned: Map<Text, List<u8>>?) {
  var store = Store.create(Options { ..small, journal_size: 8192 })
  var files = Map<Text, List<u8>>()
  returned = copy files
  for number in 0..5 {
    files["{number}"] = "art {number}".into_bytes()
    store.save("{number}", "art {number}")
    returned = copy files
  }
}

// Whichever sector decays, the disk has one of these, or is reported as damaged.
fn expect_after_a_flipped_bit(disk: SimulatedDisk, allowed: [Map<Text, List<u8>>?]) {
  for at in 9..overhead + 8192 by 512 {
    var decayed = copy disk
    decayed.cut_power(:loses_all)
    decayed.flip_bit(at)
    found = files_on(edit decayed) catch Error.damaged { continue }
    expect allowed.has(found)
  }
}

test "after a crash, a flipped bit can only take back what was interrupted, until the next change" {
  set_time_limit(120s)
  seed = each(0..24)
  at_each_call(calls => {
    var disk = SimulatedDisk(overhead + 8192 + 2 * 4096), returned: Map<Text, List<u8>>? = none
    disk.fail_after(calls)
    is_interrupted = with Device = edit disk { device_fails(() => create_and_save(edit returned)) }

    disk.cut_power(:scrambles(1000 * seed + calls))
    seen = files_on(edit disk) else return is_interrupted
    disk.cut_power(:loses_all)
    expect files_on(edit disk) == seen
    expect_after_a_flipped_bit(disk, [returned, seen])
    with Device = edit disk { have_a_change_refused() }
    expect_after_a_flipped_bit(disk, [seen])
    is_interrupted
  })
}

test "a bad block can only take back an interrupted save, and only until the next change" {
  set_time_limit(120s)
  var ten = SimulatedDisk(4 << 20)
  with Device = edit ten { _ = save_the_ten() }
  seed = each(0..4)
  at_each_call(calls => {
    var disk = copy ten
    var store = with Device = edit disk { Store.open() }
    disk.fail_after(calls)
    is_interrupted = with Device = edit disk {
      device_fails(() => store.save("shirt 10", "SLOGAN 10"))
    }

    disk.cut_power(power_cut(seed, calls))
    with Device = edit disk {
      var shown = read_without_writing()
      expect shown == shirts(11) or (is_interrupted and shown == shirts(10))
      harm = Harm.all[(seed + calls) % 3]
      each_spoiled_copy(harm, spoiled => {
        with Device = take spoiled {
          expect has_files_or_damage(shown) or (is_interrupted and has_files_or_damage(shirts(10)))
        }
      })

      shown["next"] = "NEXT".bytes
      store = Store.open()
      store.save("next", "NEXT")
      each_spoiled_copy(harm, spoiled => {
        with Device = take spoiled { expect_files_or_damage(shown) }
      })
    }

    is_interrupted
  })
}
