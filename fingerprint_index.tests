import splitmix
import ./chunk_table { Chunk }

fn add_chunk(edit index: FingerprintIndex, edit chunks: ChunkTable, fingerprint: u32) -> ChunkId {
  id = chunks.add(Chunk { container: 0, offset: 0, size: 1, fingerprint })
  index.add(id, chunks)
  id
}

// With so few fingerprints and ids, they often collide and are often used again.
type Fingerprint = u32 where it < 40
type SmallId = u32 where it < 8
type Step = add(Fingerprint) | free(SmallId)

test "finds what a search of the whole table finds" (steps: List<Step>) {
  var chunks = ChunkTable()
  var index = FingerprintIndex.of(chunks)
  for step in steps {
    match step {
      :add(fingerprint) => _ = add_chunk(edit index, edit chunks, fingerprint)
      :free(id) => _ = chunks.remove(id)
    }

    for fingerprint in u32(0)..40 {
      expected = chunks.entries_where(chunk => chunk.fingerprint == fingerprint)
      expect index.find(fingerprint, chunks).sorted() == expected.map(entry => entry.id)
    }
  }
}

fn scattered(n: Size) -> u32 { u32.wrap(splitmix.mix(u64(n))) }

test "a growing index takes at most 11 bytes for each chunk, and loses none" {
  var chunks = ChunkTable()
  var index = FingerprintIndex.of(chunks)
  for n in 0..5000 {
    _ = add_chunk(edit index, edit chunks, scattered(n))
    expect 4 * index.slots.size <= max(64, 11 * chunks.count)
  }

  for n in 0..5000 { expect index.find(scattered(n), chunks) == [u32(n)] }
}

test "a steady turnover of chunks doesn't grow the index" {
  var chunks = ChunkTable()
  var index = FingerprintIndex.of(chunks)
  for n in 0..5000 {
    _ = chunks.remove(add_chunk(edit index, edit chunks, scattered(n)))
  }

  expect index.slots.size == 16
}
