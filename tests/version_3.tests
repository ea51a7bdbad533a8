// Stores that version 3 wrote, whose recipes have no sections.

import artstore { Error, Store }
import ../device { Device }
import ../simulated_disk { SimulatedDisk }
import ./support/interrupting { at_each_call, device_fails, power_cut }
import ./support/model { Model, mosaic, mosaics }
import ./support/old_store { version_on_disk }
import ./support/samples { files_in, small, zeros }
import ./support/spoiling { Harm, each_spoiled_copy, expect_create_to_refuse }

// The package of version 3 wrote this disk. It saved `old_files`, and then refused the next shirt,
// and even an empty file, with :journal_full.
const version_3_image: [u8] = embed "golden/version_3.bin"

fn full_store_of_version_3() -> SimulatedDisk {
  var disk = SimulatedDisk(version_3_image.size)
  with Device = edit disk {
    Device.write(0, version_3_image)
    Device.sync()
  }

  disk
}

fn old_files() -> Map<Text, List<u8>> {
  var files = mosaics(7)
  files["blank"] = zeros(5000)
  files
}

test "every call works on a full store of version 3, which keeps its version until it has sections" {
  with Device = full_store_of_version_3() {
    var store = Store.open()
    Model { files: old_files() }.expect_matches(store)
    expect store.save("shirt 7", mosaic("SLOGAN 7")) fails Error.journal_full
    store.rename("shirt 0", "first")
    store.compact()
    _ = store.delete(["blank"])
    store.save("b", "art")
    expect Store.open().read("first") == mosaic("SLOGAN 0")
    stored_bytes = store.stats().stored_bytes
    expect store.freed_by_deleting(store.names()) == stored_bytes
    expect store.delete(store.names()) == stored_bytes and version_on_disk() == '3'

    store.save_all(mosaics(8))
    expect version_on_disk() == '4' and files_in(Store.open()) == mosaics(8)
  }
}

test "neither a crash in an upgrade nor a bad block leaves sections in a store of version 3" {
  set_time_limit(120s)
  seed = each(0..4)
  var before = old_files()
  for name in ["shirt 0", "shirt 1"] { before.swap_remove(name) }
  var after = copy before
  after["new"] = mosaic("NEW")
  at_each_call(calls => {
    var disk = full_store_of_version_3()
    var store = with Device = edit disk { Store.open() }
    with Device = edit disk { _ = store.delete(["shirt 0", "shirt 1"]) }
    disk.fail_after(calls)
    is_interrupted = with Device = edit disk { device_fails(() => store.save("new", after["new"])) }

    disk.cut_power(power_cut(seed, calls))
    with Device = edit disk {
      store = Store.open()
      is_saved = not is_interrupted or store.names().has("new")
      Model { files: if is_saved { after } else { before } }.expect_matches(store)
      each_spoiled_copy(Harm.all[calls % 3], spoiled => {
        with Device = take spoiled {
          expect_create_to_refuse(small)
          expect not is_saved or version_on_disk() == '4'
        }
      })
    }

    is_interrupted
  })
}
