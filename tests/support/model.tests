// A plain version of the store, from the spec's words: it keeps whole files, and works out which
// chunks there should be by cutting them all up again.

import artstore { Options, Store, stored_size }
import random
import splitmix
import xxh
import ./samples { files_in, noise, small }

pub data Model {
  options: Options = small,
  files: Map<Text, List<u8>> = Map(),

  // The chunks that version 2 stored. Any of them may have been compressed, once a compaction has
  // been interrupted or has found the journal nearly full.
  old_chunks: Set<List<u8>> = Set(),
  is_partly_converted: Bool = false,
}

const gear: List<u64> = List.filled_by(256, n => splitmix.mix(u64(n + 1) *% splitmix.increment))

fn first_chunk_size(bytes: [u8], average: Size) -> Size {
  threshold = u64.max_value() / u64(average - average / 4)
  var checksum: u64 = 0
  for size, byte in bytes {
    if size == 4 * average or (size >= average / 4 and checksum < threshold) { return size }
    checksum = (checksum *% 2) +% gear[byte]
  }

  bytes.size
}

pub fn Model.cut(self, contents: [u8]) -> List<List<u8>> {
  var chunks = List<List<u8>>(), rest = contents
  while not rest.is_empty() {
    size = first_chunk_size(rest, @options.average_chunk_size)
    chunks.push(rest[..size])
    rest = rest[size..]
  }

  chunks
}

// The distinct chunks of some of the files.
pub fn Model.chunks(self, names: [Text]) -> Set<List<u8>> {
  Set.of(names.flat_map(name => @cut(@files[name])))
}

// That's the stored size of the chunks that only these files use.
pub fn Model.expect_saving(self, names: [Text], saving: Int) {
  others = @files.keys().filter(name => not names.has(name))
  chunks = @chunks(names).difference(@chunks(others)).keys()
  unconverted =
    chunks.sum(chunk => if @old_chunks.has(chunk) { chunk.size } else { stored_size(chunk) })
  if @is_partly_converted {
    expect chunks.sum(stored_size) <= saving <= unconverted
  } else {
    expect saving == unconverted
  }
}

// Every file is intact, and the store has each of their chunks once and nothing else.
pub fn Model.expect_matches(self, store: Store) {
  expect files_in(store) == @files
  chunks = @chunks(@files.keys()).keys()
  expect store.stats().chunks == chunks.size
  expect store.stats().chunk_bytes == chunks.sum(chunk => chunk.size)
  @expect_saving(@files.keys(), store.stats().stored_bytes)
}

// Each container in use is at least half alive, apart from the one that's being filled.
pub fn Model.expect_packed(self, store: Store) {
  stats = store.stats()
  expect (stats.containers - 1) * @options.container_size <= 2 * stats.stored_bytes
}

// The most that a list of the files and their chunks can take, which is if no two chunks are a run.
pub fn Model.largest_list_size(self) -> Int {
  files = @files.map((name, contents) => name.size + 8 + 8 * @cut(contents).size)
  entries =
    @chunks(@files.keys()).map(chunk => if stored_size(chunk) < chunk.size { 24 } else { 20 })
  12 + entries.sum() + files.sum()
}

// Returns two chunks that have the same fingerprint, and that are like this one but for its start.
pub fn colliding_chunks(chunk: [u8]) -> (List<u8>, List<u8>) {
  // Otherwise the search may never end. The start mustn't be in the window that decides the cut.
  require chunk.size >= 9 + 64 and Model {}.cut(concat([chunk, "."]))[0] == chunk

  var seen = Map<u32, Text>(), number = 0
  loop {
    start = number.zero_pad(9)
    number += 1
    second = concat([start, chunk[9..]])
    first = concat([seen.put(u32.wrap(xxh.xxh64(second)), start) else continue, chunk[9..]])
    if Model {}.cut(concat([first, second, "."])) == [first, second, ".".bytes] {
      return (first, second)
    }
  }
}

// Six small chunks in a random order, which makes about a hundred runs in 10 KB.
pub fn mosaic(slogan: Str) -> List<u8> {
  var rng = random.new(2)
  tiles = Model {}.cut(noise(1, 8000)).filter(chunk => chunk.size < 128)
  picture = List.filled_by(120, _ => copy tiles[rng.below(6)]).flatten()
  concat([picture[..picture.size / 2], slogan, picture[picture.size / 2..]])
}

pub fn mosaics(count: Size) -> Map<Text, List<u8>> {
  Map.of_pairs(List.filled_by(count, n => ("shirt {n}", mosaic("SLOGAN {n}"))))
}
