// A few numbers that reach the disk all together or not at all.
//
// They're written to one sector, with a checksum that shows whether the write was torn. There's a
// copy in another block, so that a header that has decayed isn't taken for one that was never
// written.

import xxh
import ./device { Device, block_size, has_never_failed, sector_size }

// Where a header's two copies are. One bad block can't take both.
pub data Place { first: Size, second: Size } where first / block_size < second / block_size

type Sector = [u8; sector_size]

const checksum_at = sector_size - 8

pub fn write(place: Place, numbers: [u64]) { write_both(place, sector_of(numbers)) }

// Durably replaces a header. It writes one copy at a time, so that a crash can't tear both.
pub fn rewrite(place: Place, numbers: [u64]) {
  claim if succeeds { has_never_failed() }

  for at in [place.first, place.second] {
    Device.write(at, sector_of(numbers))
    Device.sync()
  }
}

fn sector_of(numbers: [u64]) -> Sector {
  var sector = [u8(0); sector_size]
  for index, number in numbers { sector.store_le64(8 * index, number) }
  sector.store_le64(checksum_at, xxh.xxh64(sector[..checksum_at]))
  sector
}

// Returns none if neither copy is whole, as when both are zeros.
pub fn read(place: Place, count: Size) -> List<u64>? {
  read_copy(place.first, count) else read_copy(place.second, count)
}

fn read_copy(at: Size, count: Size) -> List<u64>? {
  sector = read_sector(at)
  if is_whole(sector) { sector[..8 * count].load_le64s(number => number) } else { none }
}

pub fn has_equal_copies(place: Place) -> Bool {
  read_sector(place.first) == read_sector(place.second)
}

// Makes both copies durably hold what `read` returns, which a power cut or decay may have left in
// only one. That one isn't written, so a crash here can't lose it.
pub fn mend(place: Place) {
  claim if succeeds { has_never_failed() }

  first = read_sector(place.first)
  second = read_sector(place.second)
  if first == second { return }
  if is_whole(first) {
    Device.write(place.second, first)
  } else if is_whole(second) {
    Device.write(place.first, second)
  }

  Device.sync()
}

// Leaves a blank in both copies. A blank is zeros, but for one number at the start of its first
// copy. It has no checksum, so it's never taken for a header.
pub fn erase(place: Place, number: u64 = 0) {
  set_blank_number(place, number)
  write_blank(place.second, 0)
}

// Changes the number in a place that's already blank.
pub fn set_blank_number(place: Place, number: u64) { write_blank(place.first, number) }

// Returns the number that a blank or a header starts with, without checking which it is.
pub fn first_number(place: Place) -> u64 {
  var bytes = [u8(0); 8]
  Device.read(place.first, edit bytes)
  bytes.load_le64(0)
}

fn write_blank(at: Size, number: u64) {
  var sector = [u8(0); sector_size]
  sector.store_le64(0, number)
  Device.write(at, sector)
}

fn write_both(place: Place, sector: Sector) {
  Device.write(place.first, sector)
  Device.write(place.second, sector)
}

fn read_sector(at: Size) -> Sector {
  var sector = [u8(0); sector_size]
  Device.read(at, edit sector)
  sector
}

fn is_whole(sector: [u8]) -> Bool {
  sector.load_le64(checksum_at) == xxh.xxh64(sector[..checksum_at])
}
