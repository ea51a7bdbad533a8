// Compresses a chunk on its own, as one LZ4 block. LZ4 passes quickly over bytes that don't
// compress, so every new chunk can be tried.

import lz4

// Returns none unless compressing makes the bytes smaller.
pub fn compress(bytes: [u8]) -> List<u8>? {
  claim if result is some(compressed) { 0 < compressed.size < bytes.size }

  compressed = lz4.compress_block(bytes)
  if compressed.size < bytes.size { compressed } else { none }
}

// Returns false unless the bytes expand to exactly the size of `into`.
pub fn expand(compressed: [u8], edit into: [u8]) -> Bool {
  // These hold however the bytes have decayed.
  claim never panics
  claim terminates
  claim never allocates

  size = lz4.decompress_block_into(compressed, edit into) catch lz4.Error(_) { return false }
  size == into.size
}
