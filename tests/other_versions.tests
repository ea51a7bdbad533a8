// Stores of the versions that this package can't read.

import artstore { Error, Store }
import xxh
import ../device { Device }
import ../simulated_disk { SimulatedDisk }
import ./support/samples { disk_with, small }
import ./support/spoiling { Harm, ScratchCopy, each_spoiled_copy, expect_create_to_refuse }

// Changes the format's version in each copy of the layout, and keeps its checksum right.
fn set_version(version: u8) {
  var sector = [u8(0); 512]
  for at in 0..8192 by 512 {
    Device.read(at, edit sector)
    if not sector.starts_with("artstor") { continue }
    sector[7] = version
    sector.store_le64(504, xxh.xxh64(sector[..504]))
    Device.write(at, sector)
  }
}

fn expect_other_version() {
  var scratch = ScratchCopy {}
  with Device = edit scratch { expect Store.open() fails Error.other_version }
  expect scratch.sectors.is_empty()
  expect_create_to_refuse()
}

test "a store of an earlier or a later version is neither opened nor written over" {
  with Device = SimulatedDisk(4 << 20) {
    var store = Store.create()
    store.save("shirt", "art")
    set_version(each('0', '5'))
    expect_other_version()
    expect store.save("mug", "art") fails Error.stale
    expect store.read("shirt") fails Error.stale
  }
}

test "a store of any other version is left alone, whichever block is bad" {
  harm = each(Harm.all)
  with Device = disk_with(2) {
    _ = Store.create(small)
    for version in u8(0)..=255 {
      if version is '2'..='4' { continue }
      set_version(version)
      each_spoiled_copy(harm, spoiled => {
        with Device = take spoiled { expect_other_version() }
      })
    }
  }
}

// Version 1 kept the two copies of its layout side by side.
test "a store of version 1 is left alone, even if a copy of its layout has decayed" {
  var disk = SimulatedDisk(4 << 20), sector = copy "artstor1".bytes
  for number in [u64(8192), 1 << 20, 128 << 10, 3] { sector.put_le64(number) }
  sector.grow_to(504, 0)
  sector.put_le64(xxh.xxh64(sector))
  with Device = edit disk { Device.write(0, sector.repeat(2)) }
  if each(false, true) { disk.flip_bit(each(9, 512 + 9)) }
  with Device = edit disk { expect_other_version() }
}
