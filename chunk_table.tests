fn chunk_of_size(size: u32) -> Chunk { Chunk { container: 0, offset: 0, size, fingerprint: 0 } }

test "a new chunk comes after the last one, and not in a gap" {
  var chunks = ChunkTable()
  for _ in 0..6 { _ = chunks.add(chunk_of_size(10)) }
  for id in [u32(1), 2, 4, 5] { _ = chunks.remove(id) }
  expect [4, 5, 6].all(id => chunks.add(chunk_of_size(1)) == u32(id))
  expect chunks.count == 5 and chunks.total_size == 23 and chunks.gaps() == 2
}

test "the ids below one that was put are gaps, until they're closed" {
  var chunks = ChunkTable()
  chunks.put(2, chunk_of_size(7))
  expect chunks.entries() == [Entry { id: 2, chunk: chunk_of_size(7) }] and chunks.gaps() == 2
  expect chunks.close_gaps()[2] == 0
  expect chunks.entries() == [Entry { id: 0, chunk: chunk_of_size(7) }] and chunks.gaps() == 0
}

test "a chunk is counted at the size that it's now stored in" {
  var chunks = ChunkTable()
  for _ in 0..2 { _ = chunks.add(chunk_of_size(100)) }
  chunks.put(0, Chunk { ..chunk_of_size(100), form: :compressed(7) })
  expect (chunks.total_size, chunks.stored_size, chunks.compressed_count) == (200, 107, 1)
  _ = chunks.remove(0)
  expect (chunks.total_size, chunks.stored_size, chunks.compressed_count) == (100, 100, 0)
}
