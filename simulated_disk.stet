// A disk in memory, which can be told to fail and to lose power.

pub module

import random
import ./device { Device, DeviceFailed, sector_size }

pub type SimulatedDisk {
  bytes: List<u8>,

  // The sectors that were written since the last sync, oldest first, and what each held before.
  unsynced: List<Size> = [],
  overwritten: List<u8> = [],

  calls_before_failure: Size? = none,
}

// What a power cut does to the sectors that were written since the last sync.
pub type PowerCut =
  | loses_all
  // Each one is kept, lost, torn or filled with noise, as this seed decides.
  | scrambles(Int)

// Returns a disk of zeros.
pub fn SimulatedDisk.new(size: Size) -> SimulatedDisk {
  SimulatedDisk { bytes: List.filled(size, u8(0)) }
}

// Lets this many more reads, writes and syncs succeed, and fails the rest until a restart. A write
// that fails has still reached the disk's cache, so its caller can't tell what was stored.
pub fn SimulatedDisk.fail_after(edit self, calls: Size) { @calls_before_failure = calls }

// Makes the disk work again with its cache intact, as when only the program has crashed.
pub fn SimulatedDisk.restart(edit self) { @calls_before_failure = none }

// Damages what wasn't synced, and restarts the disk.
pub fn SimulatedDisk.cut_power(edit self, cut: PowerCut) {
  match cut {
    :loses_all => for index in reverse 0..@unsynced.size { @undo_write(index, 0) }
    :scrambles(seed) => @scramble_unsynced(seed)
  }

  @forget_unsynced()
  @restart()
}

// Flips one bit, as a decaying disk would.
pub fn SimulatedDisk.flip_bit(edit self, at: Size) {
  require at < @bytes.size

  @bytes[at] ^= 1
}

pub SimulatedDisk is Device {
  fn size(self) -> Size { @bytes.size }

  fn read(edit self, at: Size, edit into: [u8]) {
    @count_call()
    into.copy_from(@bytes[at..at + into.size])
  }

  fn write(edit self, at: Size, bytes: [u8]) {
    end = at + bytes.size
    @overwritten.extend(@bytes[at..end])
    for sector in at..end by sector_size { @unsynced.push(sector) }
    @bytes[at..end].copy_from(bytes)
    @count_call()
  }

  fn sync(edit self) {
    @count_call()
    @forget_unsynced()
  }
}

fn SimulatedDisk.count_call(edit self) {
  calls = @calls_before_failure else return
  if calls == 0 { fail DeviceFailed {} }
  @calls_before_failure = calls - 1
}

fn SimulatedDisk.scramble_unsynced(edit self, seed: Int) {
  var rng = random.new(seed)

  // Some cuts have to spare nearly everything, or a long write would never survive but for a hole.
  harm = rng.float().powi(2)
  for index in reverse 0..@unsynced.size {
    if not rng.chance(harm) { continue }
    at = @unsynced[index]
    match rng.below(4) {
      0 => @bytes[at..at + sector_size].copy_from(rng.bytes(sector_size))
      1 => @undo_write(index, rng.below(sector_size))
      else => @undo_write(index, 0)
    }
  }
}

// Puts back what an unsynced sector held, apart from its first few bytes.
fn SimulatedDisk.undo_write(edit self, index: Size, bytes_kept: Size) {
  at = @unsynced[index]
  before = @overwritten[index * sector_size..(index + 1) * sector_size]
  @bytes[at + bytes_kept..at + sector_size].copy_from(before[bytes_kept..])
}

fn SimulatedDisk.forget_unsynced(edit self) {
  @unsynced.clear()
  @overwritten.clear()
}
