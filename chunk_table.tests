fn chunk_of_size(size: u32) -> Chunk { Chunk { container: 0, offset: 0, size, fingerprint: 0 } }

test "the lowest free id is used first" {
  var chunks = ChunkTable()
  for _ in 0..4 { _ = chunks.add(chunk_of_size(10)) }
  _ = chunks.remove(1)
  _ = chunks.remove(2)
  expect [1, 2, 4].all(id => chunks.add(chunk_of_size(1)) == u32(id))
  expect chunks.count == 5 and chunks.total_size == 23
}

test "the ids below one that was put are still free" {
  var chunks = ChunkTable()
  chunks.put(2, chunk_of_size(7))
  expect chunks.entries() == [Entry { id: 2, chunk: chunk_of_size(7) }]
  expect [0, 1, 3].all(id => chunks.add(chunk_of_size(1)) == u32(id))
}
