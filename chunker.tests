import ./tests/support/samples { noise }

fn Chunker.split(self, bytes: [u8]) -> List<List<u8>> {
  var chunks = List<List<u8>>(), at = 0
  while at < bytes.size {
    size = @first_chunk_size(bytes[at..])
    chunks.push(copy bytes[at..at + size])
    at += size
  }

  chunks
}

// The plain version, for an average of 256, works out each window's checksum from nothing.
fn plain_first_chunk_size(bytes: [u8]) -> Size {
  for end in 64..min(1024, bytes.size) {
    var checksum: u64 = 0
    for age in 0..64 { checksum = checksum +% (gear[bytes[end - 1 - age]] <<% age) }
    if checksum < u64.max_value() / 192 { return end }
  }

  min(1024, bytes.size)
}

type SampleSize = Int where 0 <= it <= 1500

test "cuts where the plain version does" (seed: Int, size: SampleSize) {
  bytes = noise(seed, size)
  expect Chunker(256).first_chunk_size(bytes) == plain_first_chunk_size(bytes)
}

test "cuts a solid color where the plain version does" (color: u8, size: SampleSize) {
  bytes = List.filled(size, color)
  expect Chunker(256).first_chunk_size(bytes) == plain_first_chunk_size(bytes)
}

test "a chunk ends at the first place where it can be cut" (
  seed: Int,
  size: SampleSize,
  is_solid: Bool,
) {
  bytes = if is_solid { List.filled(size, u8.wrap(seed)) } else { noise(seed, size) }
  chunker = Chunker(256)
  cuts = List.filled_by(2000, end => end).filter(end => chunker.can_cut_at(bytes, end))
  expect (cuts.first() else bytes.size) == plain_first_chunk_size(bytes)
}

test "chunks have about the average size" {
  count = Chunker(1024).split(noise(1, 1 << 20)).size
  expect 950 <= count <= 1100
}

test "a longer slogan only changes the chunks near it" {
  original = noise(each(1, 2, 3), 100_000)
  edited = concat([original[..40_000], "NOW WITH A SLOGAN", original[40_000..]])
  known = Set.of(Chunker(1024).split(original))
  expect 1 <= Chunker(1024).split(edited).count(chunk => not known.has(chunk)) <= 3
}

test "the cuts stay where stores that are already saved have them" {
  expect gear[0] == 0xe220_a839_7b1d_cdaf
  expect Chunker(256).split(noise(1, 1500)).map(chunk => chunk.size) == [242, 124, 591, 187, 356]
}
