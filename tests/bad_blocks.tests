import artstore { Store }
import ../device { Device }
import ../simulated_disk { SimulatedDisk }
import ./support/interrupting { at_each_call, device_fails, power_cut }
import ./support/samples { files_in, save_the_ten, shirts }
import ./support/spoiling {
  Harm, ScratchCopy, each_spoiled_copy, expect_create_to_refuse, expect_files_or_damage,
  has_files_or_damage, spoil,
}

with Device = SimulatedDisk(4 << 20)

fn read_without_writing() -> Map<Text, List<u8>> {
  var scratch = ScratchCopy {}
  files = with Device = edit scratch { files_in(Store.open()) }
  expect scratch.sectors.is_empty()
  files
}

test "a bad block doesn't silently hide a saved file, or bring back a deleted one" {
  var store = save_the_ten(), files = shirts(10)
  if each(false, true) {
    _ = store.delete(["shirt 3"])
    files.swap_remove("shirt 3")
  }

  each_spoiled_copy(each(Harm.all), spoiled => {
    with Device = take spoiled { expect_files_or_damage(files) }
  })
}

test "a bad block doesn't let a store be made over another" {
  _ = save_the_ten()
  each_spoiled_copy(each(Harm.all), spoiled => {
    with Device = take spoiled { expect_create_to_refuse() }
  })
}

test "a bad block can only take back an interrupted save, and only until the next change" {
  set_time_limit(120s)
  var ten = SimulatedDisk(4 << 20)
  with Device = edit ten { _ = save_the_ten() }
  seed = each(0..4)
  at_each_call(calls => {
    var disk = copy ten
    var store = with Device = edit disk { Store.open() }
    disk.fail_after(calls)
    is_interrupted = with Device = edit disk {
      device_fails(() => store.save("shirt 10", "SLOGAN 10"))
    }

    disk.cut_power(power_cut(seed, calls))
    with Device = edit disk {
      var shown = read_without_writing()
      expect shown == shirts(11) or (is_interrupted and shown == shirts(10))
      harm = Harm.all[(seed + calls) % 3]
      each_spoiled_copy(harm, spoiled => {
        with Device = take spoiled {
          expect has_files_or_damage(shown) or (is_interrupted and has_files_or_damage(shirts(10)))
        }
      })

      shown["next"] = "NEXT".bytes
      store = Store.open()
      store.save("next", "NEXT")
      each_spoiled_copy(harm, spoiled => {
        with Device = take spoiled { expect_files_or_damage(shown) }
      })
    }

    is_interrupted
  })
}

test "a Store that's open when a block goes bad can still delete and save, and that stays done" {
  _ = save_the_ten()
  harm = each(Harm.all)
  var files = shirts(11)
  files.swap_remove("shirt 3")
  for block in 0..1024 {
    with Device = ScratchCopy {} {
      var store = Store.open()
      spoil(block, harm)
      expect store.delete(["shirt 3"]) == 8
      store.save("shirt 10", "SLOGAN 10")
      expect_files_or_damage(files)
    }
  }
}

test "a layout that has lost a copy is mended by the next change, and not by opening" {
  var writer = save_the_ten(), files = shirts(10)
  spoil(0, :zeros)
  expect read_without_writing() == files

  if each(false, true) { writer = Store.open() }
  files["next"] = "NEXT".bytes
  writer.save("next", "NEXT")
  spoil(1, :zeros)
  expect files_in(Store.open()) == files
}

// Blocks 17 and 18 have the second copies of the eleven headers, and each record takes 1 KiB.
test "a record's header that has lost a copy is mended by the next change" {
  var writer = save_the_ten()
  spoil(each(17, 18), :zeros)
  if each(false, true) { writer = Store.open() }
  writer.save("shirt 10", "SLOGAN 10")
  for record in 0..11 { Device.flip_bit(8192 + 1024 * record) }
  expect files_in(Store.open()) == shirts(11)
}

// These saves reach the journal's third generation, which reuses the first one's half. Losing a
// copy of its newest or its oldest header makes the Store go through all the places that it has
// listed.
test "mending only touches the headers of the current generation" {
  var store = Store.create(), files = shirts(120)
  for name, slogan in files { store.save(name, slogan) }
  spoil(each(14, 18), :zeros)
  files["next"] = "NEXT".bytes
  store.save("next", "NEXT")
  expect files_in(Store.open()) == files
}
