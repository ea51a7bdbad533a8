test "a batch reads back as it was written" (batch: Batch) {
  expect Batch.decode(batch.encode()) == batch
}

test "a snapshot's size is known without encoding it" (
  placed: List<Entry>,
  name: Text,
  recipe: Recipe,
) {
  snapshot = Batch { placed, saved: Map.of_pairs([(name, recipe)]) }
  expect snapshot.encode().size == empty_size + placed.size * entry_size + file_size(name, recipe)
}

test "a batch that's cut short or has bytes left over is refused" (batch: Batch) {
  bytes = batch.encode()
  expect Batch.decode(bytes[..bytes.size - 1]) is none
  expect Batch.decode(concat([bytes, [0]])) is none
}

test "the format is the one that saved stores have" {
  bytes = concat([
    [1, 0, 0, 0, 7, 0, 0, 0, 1, 0, 0, 0, 0, 2, 0, 0, 99, 0, 0, 0, 4, 3, 2, 1],
    [1, 0, 0, 0, 1, 0, 0, 0, 'a'],
    [1, 0, 0, 0, 1, 0, 0, 0, 'b', 1, 0, 0, 0, 7, 0, 0, 0, 8, 0, 0, 0],
  ])

  chunk = Chunk { container: 1, offset: 512, size: 99, fingerprint: 0x0102_0304 }
  expect Batch.decode(bytes) == Batch {
    placed: [Entry { id: 7, chunk }],
    deleted: Set.of(["a"]),
    saved: Map.of_pairs([("b", Recipe { runs: [Run { first: 7, end: 8 }] })]),
  }
}

// Decodes a batch of one file, whose recipe is these pairs.
fn runs_from(pairs: [u32]) -> List<Run>? {
  var bytes = List<u8>()
  for n in [0, 0, 1, 0, u32(pairs.size / 2)] { bytes.put_le32(n) }
  for n in pairs { bytes.put_le32(n) }
  batch = try Batch.decode(bytes)
  batch.saved[""].runs
}

test runs_from {
  [7, 9, 5, 2]       => [Run { first: 7, end: 9, repeat: Repeat { period: 2, length: 5 } }]
  [5, 2]             => none
  [7, 9, 2, 2]       => none
  [7, 9, 5, 0]       => none
  [7, 9, 5, 2, 5, 2] => none
}
