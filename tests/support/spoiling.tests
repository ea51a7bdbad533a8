// Spoils each 4 KiB block of a disk in turn, as a real disk fails.

import artstore { Error, Options, Store }
import ../../device { Device }
import ./samples { noise }

pub type Harm = flipped_bits | zeros | noise

// Calls `check` once for each block, with a fresh copy of the disk on which that block is spoiled.
pub fn each_spoiled_copy<E>(harm: Harm, check: fn(take ScratchCopy) fails E) {
  for block in 0..Device.size().ceil_div(4096) {
    var spoiled = ScratchCopy {}
    with Device = edit spoiled { spoil(block, harm) }
    check(spoiled)
  }
}

pub fn spoil(block: Size, harm: Harm) {
  at = block * 4096
  var bytes = List.filled(min(4096, (Device.size() - at) / 512 * 512), u8(0))
  match harm {
    :flipped_bits => {
      Device.read(at, edit bytes)
      for sector in 0..bytes.size by 512 { bytes[sector + 3] ^= 1 }
    }
    :zeros => {}
    :noise => bytes = noise(block, bytes.size)
  }

  Device.write(at, bytes)
  Device.sync()
}

// Changes some bytes of the disk, from the start of a sector on.
pub fn change_bytes(at: Size, size: Size, change: fn(edit [u8])) {
  var sectors = List.filled(size.round_up(512), u8(0))
  Device.read(at, edit sectors)
  change(edit sectors[..size])
  Device.write(at, sectors)
  Device.sync()
}

// The store has just these files, apart from any damage that it reports.
pub fn expect_files_or_damage(files: Map<Text, List<u8>>) { expect has_files_or_damage(files) }

pub fn has_files_or_damage(files: Map<Text, List<u8>>) -> Bool {
  store = Store.open() catch Error.damaged { return true }
  store.names() == files.keys().sorted() and files.all((name, contents) => {
    found = store.read(name) catch Error.damaged { return true }
    found == contents
  })
}

// Begins a change, which mends the headers, but commits nothing.
pub fn have_a_change_refused() {
  var store = Store.open()
  _ = store.delete(["missing"]) catch Error.no_such_file(_) { return }
  panic("no file has that name")
}

pub fn expect_create_to_refuse(options: Options = Options {}) {
  var scratch = ScratchCopy {}
  with Device = edit scratch { expect Store.create(options) fails Error.already_a_store }
  expect scratch.sectors.is_empty()
}

// Acts as a copy of the disk around it, but only holds the sectors that have been written since.
pub data ScratchCopy { sectors: Map<Int, List<u8>> = Map() }

pub ScratchCopy is Device {
  fn size(self) -> Size { Device.size() }

  fn read(self, at: Size, edit into: [u8]) {
    Device.read(at, edit into)
    for start in at / 512 * 512..at + into.size by 512 {
      sector = @sectors.get(start) else continue
      (from, to) = (max(at, start), min(at + into.size, start + 512))
      into[from - at..to - at].copy_from(sector[from - start..to - start])
    }
  }

  fn write(edit self, at: Size, bytes: [u8]) {
    for offset in 0..bytes.size by 512 { @sectors[at + offset] = bytes[offset..offset + 512] }
  }

  fn sync(self) {}
}
