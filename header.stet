// A few numbers that reach the disk all together or not at all.
//
// They're written to one sector, with a checksum that shows whether the write was torn. The next
// sector is a copy, so that a header that has decayed isn't taken for one that was never written.

import xxh
import ./device { Device, has_never_failed, sector_size }

pub const disk_size = 2 * sector_size

const checksum_at = sector_size - 8

pub fn write(at: Size, numbers: [u64]) {
  var sector = [u8(0); sector_size]
  for index, number in numbers { sector.store_le64(8 * index, number) }
  sector.store_le64(checksum_at, xxh.xxh64(sector[..checksum_at]))
  Device.write(at, sector.repeat(2))
}

// Returns none if neither copy is whole, as when both are zeros.
pub fn read(at: Size, count: Size) -> List<u64>? {
  var copies = [u8(0); disk_size]
  Device.read(at, edit copies)
  sector = try copies.chunks(sector_size).first_where(is_whole)
  sector[..8 * count].load_le64s(number => number)
}

// Makes both copies durably hold what `read` returns, which a power cut or decay may have left in
// only one. That one isn't written, so a crash here can't lose it.
pub fn mend(at: Size) {
  claim if succeeds { has_never_failed() }

  var copies = [u8(0); disk_size]
  Device.read(at, edit copies)
  first = copies[..sector_size]
  second = copies[sector_size..]
  if first == second { return }
  if is_whole(first) {
    Device.write(at + sector_size, first)
  } else if is_whole(second) {
    Device.write(at, second)
  }

  Device.sync()
}

pub fn erase(at: Size) { Device.write(at, [u8(0); disk_size]) }

// A place that has no header can hold one number, which isn't a header since it has no checksum.
pub fn write_mark(at: Size, mark: u64) {
  var sector = [u8(0); sector_size]
  sector.store_le64(0, mark)
  Device.write(at, sector)
}

pub fn read_mark(at: Size) -> u64 {
  var bytes = [u8(0); 8]
  Device.read(at, edit bytes)
  bytes.load_le64(0)
}

fn is_whole(sector: [u8]) -> Bool {
  sector.load_le64(checksum_at) == xxh.xxh64(sector[..checksum_at])
}
