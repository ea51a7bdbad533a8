// A chunk whose bytes have decayed is reported, isn't shared, and can be deleted.

import artstore { Error, Store }
import ../device { Device }
import ../simulated_disk { SimulatedDisk }
import ./support/model { Model }
import ./support/samples {
  containers_start_on_4_mib, disk_with, drawing, noise, small, small_containers_start, zeros,
}
import ./support/spoiling { ScratchCopy, change_bytes }

test "a decayed chunk is reported, and isn't shared with a new file" {
  var disk = disk_with(8)
  with Device = edit disk {
    var store = Store.create(small)
    store.save("old", noise(1, 3000))
  }

  disk.flip_bit(small_containers_start + 1500)
  with Device = edit disk {
    var store = Store.open()
    store.save("new", noise(1, 3000))
    expect store.read("old") fails Error.damaged
    expect store.read("new") == noise(1, 3000)
  }
}

test "saving a damaged file again mends that file, and not another that shared the chunk" {
  contents = noise(1, 1000)
  with Device = SimulatedDisk(4 << 20) {
    var store = Store.create()
    for name in ["a", "b"] { store.save(name, contents) }
    expect store.stats().chunks == 1
    Device.flip_bit(containers_start_on_4_mib + 500)
    for name in ["a", "c"] { store.save(name, contents) }

    store = Store.open()
    expect store.read("a") == contents and store.read("c") == contents
    expect store.read("b") fails Error.damaged
    expect store.stats().chunks == 2
    expect store.delete(["a"]) == 0 and store.delete(["b"]) == 1000 and store.stats().chunks == 1
  }
}

// The file "a" is one chunk, which may be damaged, and is all that the store has.
fn expect_to_cope(edit store: Store, contents: [u8]) {
  stored_bytes = store.stats().stored_bytes
  was_whole = is_whole(store, contents)
  store.compact()
  expect is_whole(store, contents) == was_whole and store.stats().stored_bytes == stored_bytes

  store.save("b", contents)
  expect store.read("b") == contents and store.stats().chunks == if was_whole { 1 } else { 2 }
  predicted = store.freed_by_deleting(["a", "b"])
  expect predicted == store.stats().stored_bytes and store.delete(["a", "b"]) == predicted
  expect store.stats().chunks == 0 and store.stats().stored_bytes == 0
}

fn is_whole(store: Store, contents: [u8]) -> Bool {
  found = store.read("a") catch Error.damaged { return false }
  expect found == contents
  true
}

// With dead bytes beside the chunk, `compact` has to move it.
test "a compressed chunk may have any bit flipped, or be filled with anything" {
  set_time_limit(120s)
  has_dead_bytes = each(false, true)
  with Device = SimulatedDisk(4 << 20) {
    var store = Store.create()
    contents = zeros(1 << 20)
    store.save("a", contents)
    size = store.stats().stored_bytes
    if has_dead_bytes {
      store.save("dead", noise(1, 40_000))
      _ = store.delete(["dead"])
    }

    fills = [zeros(size), List.filled(size, u8(0xff)), noise(2, size)]
    for harm in 0..8 * size + fills.size {
      with Device = ScratchCopy {} {
        change_bytes(containers_start_on_4_mib, size, (edit bytes) => {
          if harm < 8 * size {
            bytes[harm / 8] ^= 1 << (harm % 8)
          } else {
            bytes.copy_from(fills[harm - 8 * size])
          }
        })

        store = Store.open()
        expect_to_cope(edit store, contents)
      }
    }
  }
}

test "a compressed chunk of a drawing may have any of its bytes changed" (
  changes: List<(u16, u8)>,
) {
  contents = Model {}.cut(drawing(100)).sorted_by(chunk => -chunk.size)[0]
  with Device = disk_with(3) {
    var store = Store.create(small)
    store.save("a", contents)
    size = store.stats().stored_bytes
    expect store.stats().chunks == 1 and size < contents.size
    store.save("dead", noise(1, 1000))
    _ = store.delete(["dead"])
    change_bytes(small_containers_start, size, (edit bytes) => {
      for (at, byte) in changes { bytes[Int(at) % size] = byte }
    })

    expect_to_cope(edit store, contents)
  }
}
