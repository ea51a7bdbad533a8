import ./device { DeviceFailed }
import ./simulated_disk { SimulatedDisk }

const small = Options { average_chunk_size: 256, container_size: 4096 }

test "the regions fit on the disk, start at sectors and don't overlap" (disk_size: u32) {
  layout = Layout.plan(disk_size, small) catch e {
    expect e == :disk_too_small and disk_size < 16_384 + 8192 + 2 * 4096
    return
  }

  expect layout.half_start(0) == 8192
  expect layout.half_start(1) == layout.half_start(0) + layout.half_size()
  expect layout.container_start(0) == layout.half_start(1) + layout.half_size()
  expect layout.half_size() % sector_size == 0
  expect 0 <= Int(disk_size) - layout.container_start(layout.container_count) < 4096
}

test "a layout reads back, even if one copy of it has decayed" {
  var disk = SimulatedDisk(45_000)
  layout = Layout.plan(45_000, small)
  with Device = edit disk { layout.write() }
  disk.flip_bit(each(9, 4096 + 9))
  with Device = edit disk { expect Layout.read() == layout }
}

test "a blank disk has no layout" {
  with Device = SimulatedDisk(each(0, 1024, 8192)) { expect Layout.read() is none }
}

test "a layout that's larger than its disk, or impossible, is damage" {
  with Device = SimulatedDisk(45_000) {
    header.write(place, each([magic, 256, 4096, 8192, 99], [magic, 256, 4097, 8192, 2]))
    expect Layout.read() fails Error.damaged
  }
}

test "a layout that's too large to add up is damage" {
  with Device = SimulatedDisk(45_000) {
    header.write(place, [magic, 256, 1 << 31, 1 << 31, 0xffff_ffff])
    expect Layout.read() fails Error.damaged
  }
}

const edges: List<u64> = [0, 2, 256, 8192, 1 << 27, 1 << 31, 0xffff_ffff, 1 << 32, u64.max_value()]

test "whatever numbers a layout has, it's damage or it fits on the disk" {
  (average, container_size) = (each(edges), each(edges))
  with Device = SimulatedDisk(45_000) {
    for journal_size in edges {
      for count in edges {
        header.write(place, [magic, average, container_size, journal_size, count])
        layout = Layout.read() catch Error.damaged { continue }
        expect layout is not none and 16_384 + journal_size + count * container_size <= 45_000
      }
    }
  }
}

fn disk_of_version_2(layout: Layout) -> SimulatedDisk {
  var disk = SimulatedDisk(45_000)
  with Device = edit disk {
    header.write(place, layout.numbers(magic_of(2)))
    Device.sync()
  }

  disk
}

fn wipe_block(edit disk: SimulatedDisk, block: Size) {
  with Device = edit disk {
    Device.write(block * block_size, [u8(0); block_size])
    Device.sync()
  }
}

test "an upgrade only raises the version, and no bad block takes it back" {
  layout = Layout.plan(45_000, small)
  var disk = disk_of_version_2(layout)
  with Device = edit disk {
    expect Layout.read() == layout and header.read(place, 1) == [magic_of(2)]
    for version in each([4, 3], [3, 4]) { layout.upgrade(version) }
  }

  wipe_block(edit disk, each(0, 1))
  with Device = edit disk {
    expect Layout.read() == layout and header.read(place, 1) == [magic]
  }
}

test "a layout outlasts two crashes in its upgrade, and a block that goes bad at any time" {
  layout = Layout.plan(45_000, small)
  (block, goes_bad_after) = (each(0, 1), each(0..=2))
  calls = [each(0..=12), each(0..=14)]
  for seed in 0..40 {
    var disk = disk_of_version_2(layout)
    for crashes in 0..=2 {
      if crashes == goes_bad_after { wipe_block(edit disk, block) }
      disk.fail_after(calls.get(crashes) else break)
      with Device = edit disk {
        layout.upgrade(3 + crashes) catch DeviceFailed(_) {}
      }

      disk.cut_power(:scrambles(seed))
    }

    with Device = edit disk {
      expect Layout.read() == layout
      Layout.mend()
    }

    // Once it's mended, it can lose the other block too.
    wipe_block(edit disk, 1 - block)
    with Device = edit disk { expect Layout.read() == layout }
  }
}
