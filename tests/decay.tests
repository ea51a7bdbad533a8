import artstore { Error, Store }
import ../device { Device }
import ./samples { design, disk_with, files_in, small }

test "a flipped bit in any sector is harmless or reported, and never loses a file silently" {
  var disk = disk_with(4), files = Map<Text, List<u8>>()
  with Device = edit disk {
    var store = Store.create(small)
    for number in 0..7 {
      files["{number % 4}"] = design(number % 2, "NO. {number}", 2000)
      store.save("{number % 4}", files["{number % 4}"])
    }

    // These are a chunk of the largest size, and one that's smaller than any cut would make.
    for name, size in Map.of_pairs([("solid", 1024), ("tiny", 10)]) {
      files[name] = List.filled(size, u8(255))
      store.save(name, files[name])
    }
  }

  var reported = 0
  for at in 9..1024 + 16_384 + 4 * 4096 by 512 {
    disk.flip_bit(at)
    found = with Device = edit disk {
      files_in(Store.open()) catch Error(e) {
        expect e == :damaged
        reported += 1
        copy files
      }
    }

    expect found == files
    disk.flip_bit(at)
  }

  expect reported > 0
}

test "a flipped bit doesn't lose the saves since a power cut that left one copy of a header" {
  var disk = disk_with(4)
  header_at = 1024 + 1024 + 512
  with Device = edit disk {
    var store = Store.create(small)
    store.save("interrupted", "art")
    Device.write(header_at + 512, [u8(0); 512])

    store = Store.open()
    store.save("later", "more art")
  }

  disk.flip_bit(header_at + 9)
  with Device = edit disk { expect Store.open().names() == ["interrupted", "later"] }
}
