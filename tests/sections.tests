// Files that have enough runs of chunks to share sections of their recipes.

import artstore { Error, Store }
import ../device { Device }
import ../simulated_disk { SimulatedDisk }
import ./support/interrupting { at_each_call, device_fails, power_cut }
import ./support/model { Model, mosaics }
import ./support/samples { bands, disk_with, files_in, noise, small }
import ./support/saves { Way, save_by }
import ./support/world { Change, World, crash_at_each_call, save }

// Only seven of these fit in the journal without sharing.
test "every kind of save shares sections, and the files can be deleted from either end" {
  way = each(Way.all)
  var model = Model { files: mosaics(8) }
  with Device = disk_with(4) {
    var store = Store.create(small)
    save_by(way, edit store, model.files)
    for name in each(store.names(), store.names().reversed()) {
      model.expect_saving([name], store.delete([name]))
      model.files.swap_remove(name)
      model.expect_matches(Store.open())
    }
  }
}

test "on a journal that's full to the byte, a file with sections can be renamed and deleted" {
  var files = mosaics(5), longest = 6144
  name = each(files.keys())
  with Device = disk_with(4) {
    var store = Store.create(small)
    store.save_all(files)
    loop {
      store.save("x".repeat(longest), []) catch Error.journal_full {
        longest -= 1
        continue
      }

      break
    }

    files["x".repeat(longest)] = []
    expect store.rename(name, "{name}!") fails Error.journal_full
    store.rename(name, "renamed")
    expect Store.open().read("renamed") == files.swap_remove(name)
    _ = store.delete(["renamed"])
    Model { files }.expect_matches(Store.open())
  }
}

test "a crash at any call in a change to files that share sections loses no chunk and leaks none" {
  set_time_limit(120s)
  change = each(save(:c, 9, 3), save(:a, 9, 3), Change.delete([:a]), Change.rename(:a, :c))
  earlier = [save(:a, 9, 1), save(:b, 9, 2)]
  crash_at_each_call(() => World.after(earlier), change, :reopens, (_, _) => {})
}

// Deleting "gone" leaves enough gaps in the ids for the next save to renumber the chunks.
test "a crash at any call in a save that renumbers shared sections loses no chunk and leaks none" {
  set_time_limit(120s)
  (up, down) = (bands(32), bands(32).reversed())
  files: Map<Text, List<u8>> = Map.of_pairs([("up", up), ("down", down), ("twin", down)])
  seed = each(0..4)
  at_each_call(calls => {
    var disk = SimulatedDisk(4 << 20)
    var store = with Device = edit disk { Store.create() }
    with Device = edit disk {
      store.save("gone", noise(1, 1 << 20))
      save_by(:save, edit store, files)
      expect store.delete(["gone"]) == 1_048_576
    }

    disk.fail_after(calls)
    is_interrupted = with Device = edit disk { device_fails(() => store.save("next", "NEXT")) }
    disk.cut_power(power_cut(seed, calls))
    with Device = edit disk {
      store = Store.open()
      var expected = copy files
      if not is_interrupted or store.names().has("next") { expected["next"] = "NEXT".bytes }
      expect files_in(store) == expected
      expect store.stats().chunks == if expected.has("next") { 33 } else { 32 }
      expect store.delete(["up", "down"]) == 0 and store.delete(["twin"]) == 4448
    }

    is_interrupted
  })
}
