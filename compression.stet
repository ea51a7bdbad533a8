// Compresses a chunk on its own, in the format of an LZ4 block.
//
// A block is a series of sequences. Each has a token, some literal bytes, and then a match, which
// repeats bytes from some distance back. The token's two halves give the two lengths, and further
// bytes add to one that doesn't fit there. The last sequence has no match.

import cursor { Cursor }

const min_match = 4
const max_distance = 0xffff
const max_in_token = 15

// The format has no match start or end any closer than this to the end of the bytes.
const start_margin = 12
const end_margin = 5

const max_hash_bits = 12

// Returns none unless compressing makes the bytes smaller.
pub fn compress(bytes: [u8]) -> List<u8>? {
  claim if result is some(compressed) { 0 < compressed.size < bytes.size }

  compressed = encode(bytes)
  if compressed.size >= bytes.size { return none }

  // The encoder isn't proved right, and this may become the only copy of someone's artwork.
  var expanded = List.filled(bytes.size, u8(0))
  if not expand(compressed, edit expanded) or expanded != bytes {
    panic("compressed bytes expand to the original")
  }

  compressed
}

fn encode(bytes: [u8]) -> List<u8> {
  // A small chunk gets a small table, since clearing it would otherwise take most of the time.
  hash_bits = min(u64(bytes.size).bit_width(), max_hash_bits)
  var out = List<u8>(), last_seen = List.filled(1 << hash_bits, u32(0))
  var done = 0, at = 1, misses = 0
  while at + start_margin <= bytes.size {
    var from = Int(replace(edit last_seen[hash_at(bytes, at) & (last_seen.size - 1)], u32(at)))
    if at - from > max_distance or bytes.load_le32(from) != bytes.load_le32(at) {
      // The steps grow, so that bytes that don't compress are passed over quickly.
      at += 1 + misses / 32
      misses += 1
      continue
    }

    while from > 0 and at > done and bytes[from - 1] == bytes[at - 1] {
      from -= 1
      at -= 1
    }

    length = bytes[at..bytes.size - end_margin].common_prefix(bytes[from..]).size
    put_literals(edit out, bytes[done..at], length - min_match)
    out.put_le16(u16(at - from))
    put_rest_of_length(edit out, length - min_match)
    at += length
    done = at
    misses = 0
  }

  put_literals(edit out, bytes[done..], 0)
  out
}

// Hashes the next five bytes.
fn hash_at(bytes: [u8], at: Int) -> Int {
  Int(((bytes.load_le64(at) <<% 24) *% 0x9e37_79b9_7f4a_7c15) >> (64 - max_hash_bits))
}

// Begins a sequence, with its token.
fn put_literals(edit out: List<u8>, literals: [u8], match_length: Size) {
  out.push(u8(16 * min(literals.size, max_in_token) + min(match_length, max_in_token)))
  put_rest_of_length(edit out, literals.size)
  out.extend(literals)
}

fn put_rest_of_length(edit out: List<u8>, length: Size) {
  if length < max_in_token { return }
  out.grow_by((length - max_in_token) / 255, 255)
  out.push(u8((length - max_in_token) % 255))
}

data Malformed {}

// Returns false unless the bytes expand to exactly the size of `into`.
pub fn expand(compressed: [u8], edit into: [u8]) -> Bool {
  // These hold however the bytes have decayed.
  claim never panics
  claim terminates
  claim never allocates

  size = decode(compressed, edit into) catch _ { return false }
  size == into.size
}

// Returns how many bytes it wrote.
fn decode(compressed: [u8], edit into: [u8]) -> Size {
  var input = cursor.new(compressed), done = 0
  loop {
    decreases input.remaining()

    token = input.u8()
    count = read_length(edit input, token / 16, into.size - done)
    into[done..done + count].copy_from(input.bytes(count))
    done += count
    if input.is_at_end() { return done }

    distance = Int(input.le16())
    if not 0 < distance <= done { fail Malformed {} }
    length = min_match + read_length(edit input, token % 16, into.size - done - min_match)
    repeat_start(edit into[done - distance..done + length], distance)
    done += length
  }
}

fn read_length(edit input: Cursor, in_token: u8, limit: Int) -> Size {
  require limit <= 1 << 56
  claim if succeeds {
    result <= limit and input.remaining() <= (old input).remaining()
  }

  var length = Int(in_token), has_more = in_token == max_in_token
  while has_more and length <= limit {
    decreases input.remaining()

    byte = input.u8()
    length += byte
    has_more = byte == 255
  }

  if length > limit { fail Malformed {} }
  length
}

// Fills the bytes by repeating their first few. Each copy doubles what the next one can take.
fn repeat_start(edit bytes: [u8], period: Size) {
  require period > 0

  var filled = period
  while filled < bytes.size {
    decreases bytes.size - filled

    count = min(filled, bytes.size - filled)
    bytes.copy_items(0, filled, count)
    filled += count
  }
}
