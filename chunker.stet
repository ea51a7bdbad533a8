// Chooses where to cut a file, from a rolling checksum of its content (a gear hash). An edit only
// moves the cuts near it, so the chunks before and after it stay as they were.

import splitmix

// A byte has been shifted out of the checksum after this many more.
const window_size = 64

// Changing this table would move every cut, so that new files shared nothing with saved ones.
const gear: [u64; 256] = gear_table()

// The smallest chunk has to fill the checksum's window, and the largest has to fit in a u32.
pub type AverageSize = Int where 4 * window_size <= it < 1 << 30

pub type Chunker { pub readonly min_size: Size, pub readonly max_size: Size, threshold: u64 }
  where window_size <= min_size <= max_size < 1 << 32

pub fn Chunker.new(average_size: AverageSize) -> Chunker {
  min_size = average_size / 4
  threshold = u64.max_value() / u64(average_size - min_size)
  Chunker { min_size, max_size: 4 * average_size, threshold }
}

// Returns the size of the first chunk. The bytes have to be the rest of a file, or at least
// max_size of it.
pub fn Chunker.first_chunk_size(self, bytes: [u8]) -> Size {
  claim min(@min_size, bytes.size) <= result <= min(@max_size, bytes.size)

  if bytes.size <= @min_size { return bytes.size }
  candidates = bytes[..min(@max_size, bytes.size)]
  var checksum = checksum_of(candidates[@min_size - window_size..@min_size])
  for end in @min_size..candidates.size {
    if checksum < @threshold { return end }
    checksum = roll(checksum, candidates[end])
  }

  candidates.size
}

// Returns whether the first chunk has this size, supposing that it isn't cut sooner. It isn't if
// those bytes have been a chunk before, so a good guess only needs one window's checksum.
pub fn Chunker.can_cut_at(self, bytes: [u8], size: Size) -> Bool {
  if size < @min_size or size > min(@max_size, bytes.size) { return false }
  size == @max_size or checksum_of(bytes[size - window_size..size]) < @threshold
}

fn checksum_of(window: [u8]) -> u64 {
  var checksum: u64 = 0
  for byte in window { checksum = roll(checksum, byte) }
  checksum
}

fn roll(checksum: u64, byte: u8) -> u64 { (checksum <<% 1) +% gear[byte] }

fn gear_table() -> [u64; 256] {
  var table = [u64(0); 256], state: u64 = 0
  for edit entry in table { entry = splitmix.next(edit state) }
  table
}
