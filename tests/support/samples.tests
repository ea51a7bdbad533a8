// What the tests of a whole store share. Their chunks and containers are tiny, so that a few
// kilobytes reach every boundary.

import artstore { Options, Store }
import random
import xxh
import ../../simulated_disk { SimulatedDisk }

pub const small = Options { average_chunk_size: 256, container_size: 4096, journal_size: 16_384 }

// The layout takes two blocks, and each half of the journal has one more than its share.
pub const overhead = 4 * 4096
pub const small_containers_start = overhead + 16_384
pub const containers_start_on_4_mib = overhead + (128 << 10)

// Where the two copies of each header are, in a small store that has one batch.
pub const layout_copies = [0, 4096]
pub const snapshot_copies = [8192, 19_968]
pub const batch_copies = [9216, 19_456]

pub fn disk_with(containers: Size) -> SimulatedDisk {
  SimulatedDisk(small_containers_start + containers * 4096)
}

// These bytes don't compress.
pub fn noise(seed: Int, size: Size) -> List<u8> {
  var rng = random.new(seed)
  rng.bytes(size)
}

// The designs that have the same artwork differ only in their slogan.
pub fn design(artwork: Int, slogan: Str, size: Size = 6000) -> List<u8> {
  bytes = noise(artwork, size)
  concat([bytes[..size / 2], slogan, bytes[size / 2..]])
}

pub fn zeros(size: Size) -> List<u8> { List.filled(size, u8(0)) }

// Each band is 32 KiB of one byte, from 0 up, and is one chunk with the default options. So the
// same bands in reverse have a run for each.
pub fn bands(count: Size) -> List<u8> {
  List.filled_by(count, n => List.filled(32 << 10, u8(n))).flatten()
}

// A vector drawing, which compresses to about a quarter.
pub fn drawing(lines: Size = 50_000, first: Size = 0) -> List<u8> {
  var text = ""
  for i in first..first + lines {
    text.add("<path fill=\"#c01020\" d=\"M{i} {i * i % 997}\"/>\n")
  }

  text.into_bytes()
}

pub fn shirts(count: Size) -> Map<Text, List<u8>> {
  Map.of_pairs(List.filled_by(count, n => ("shirt {n}", "SLOGAN {n}".into_bytes())))
}

pub fn save_the_ten() -> Store {
  var store = Store.create()
  for name, slogan in shirts(10) { store.save(name, slogan) }
  store
}

// Returns two texts whose hashes have the same low 32 bits.
pub fn colliding_slogans(is_same_size: Bool) -> (Text, Text) {
  var seen = Map<u32, Text>(), number = 0
  loop {
    slogan = "SLOGAN {number.zero_pad(if is_same_size { 9 } else { 9 + number % 20 })}"
    number += 1
    other = seen.put(u32.wrap(xxh.xxh64(slogan)), slogan) else continue
    if (other.size == slogan.size) == is_same_size { return (other, slogan) }
  }
}

pub fn files_in(store: Store) -> Map<Text, List<u8>> {
  Map.of(store.names(), name => (name, store.read(name)))
}
