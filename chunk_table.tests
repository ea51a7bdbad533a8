fn chunk_of_size(size: u32) -> Chunk { Chunk { container: 0, offset: 0, size, fingerprint: 0 } }

test "a new chunk comes after the last one, and not in a gap" {
  var chunks = ChunkTable()
  for _ in 0..6 { _ = chunks.add(chunk_of_size(10)) }
  for id in [u32(1), 2, 4, 5] { _ = chunks.remove(id) }
  expect [4, 5, 6].all(id => chunks.add(chunk_of_size(1)) == u32(id))
  expect chunks.count == 5 and chunks.total_size == 23 and chunks.gaps() == 2
}

test "the ids below one that was put are gaps, until they're closed" {
  var chunks = ChunkTable()
  chunks.put(2, chunk_of_size(7))
  expect chunks.entries() == [Entry { id: 2, chunk: chunk_of_size(7) }] and chunks.gaps() == 2
  expect chunks.close_gaps()[2] == 0
  expect chunks.entries() == [Entry { id: 0, chunk: chunk_of_size(7) }] and chunks.gaps() == 0
}
