// A plain version of the store, from the spec's words: it keeps whole files, and works out which
// chunks there should be by cutting them all up again.

import artstore { Store }
import splitmix
import ./samples { files_in, small }

pub data Model { files: Map<Text, List<u8>> = Map() }

const gear: List<u64> = List.filled_by(256, n => splitmix.mix(u64(n + 1) *% splitmix.increment))

// This is for an average size of 256.
fn first_chunk_size(bytes: [u8]) -> Size {
  var checksum: u64 = 0
  for size, byte in bytes {
    if size == 1024 or (size >= 64 and checksum < u64.max_value() / 192) { return size }
    checksum = (checksum *% 2) +% gear[byte]
  }

  bytes.size
}

// The distinct chunks of some of the files.
fn Model.chunks(self, names: [Text]) -> Set<List<u8>> {
  var chunks = Set<List<u8>>()
  for name in names {
    var rest = @files[name][..]
    while not rest.is_empty() {
      size = first_chunk_size(rest)
      chunks.add(rest[..size])
      rest = rest[size..]
    }
  }

  chunks
}

pub fn Model.bytes_only_used_by(self, names: [Text]) -> Int {
  others = @files.keys().filter(name => not names.has(name))
  @chunks(names).difference(@chunks(others)).keys().sum(chunk => chunk.size)
}

// Every file is intact, and the store has each of their chunks once and nothing else.
pub fn Model.expect_matches(self, store: Store) {
  expect files_in(store) == @files
  expect store.stats().chunks == @chunks(@files.keys()).size
  expect store.stats().chunk_bytes == @bytes_only_used_by(@files.keys())
}

// Each container in use is at least half alive, apart from the one that's being filled.
pub fn expect_packed(store: Store) {
  stats = store.stats()
  expect (stats.containers - 1) * small.container_size <= 2 * stats.chunk_bytes
}
