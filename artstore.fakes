// For tests that have to know how much room a chunk takes.

import ./compression

// The size that a new chunk of these bytes is stored in.
pub fn stored_size(chunk: [u8]) -> Size { compression.compress(chunk)?.size else chunk.size }
