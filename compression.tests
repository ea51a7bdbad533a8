import random

test "what's compressed expands to its own size, and to no other" (pixel: List<u8>) {
  bytes = pixel.repeat(50)
  compressed = compress(bytes) else {
    expect bytes.is_empty()
    return
  }

  var into = List.filled(bytes.size + 1, u8(0))
  expect not expand(compressed, edit into) and not expand(compressed, edit into[2..])
  expect expand(compressed, edit into[1..]) and into[1..] == bytes
}

expect compress("x") is none

test "the format is the one that saved stores have" {
  var into = [u8(0); 20]
  expect expand(concat([[0x29], "ab", [2, 0, 0x50], "shirt"]), edit into)
  expect into[..] == "abababababababashirt".bytes
}

fn expanded(compressed: [u8], size: Size) -> List<u8>? {
  var into = List.filled(size, u8(0))
  if expand(compressed, edit into) { into } else { none }
}

test "a block is refused if it's cut short, or if a match reaches outside its bytes" {
  expect expanded([0x10, 7, 1, 0, 0], 5) == [7, 7, 7, 7, 7]
  expect expanded([u8(0x10), 7, 1, 0, 0][..each(0..5)], 5) is none
  expect expanded([0x10, 7, each(0, 2), 0, 0], 5) is none
  expect expanded([0x11, 7, 1, 0, 0], 5) is none
}

// Some noise, and then a repeat of what came some way before.
data Stretch { noise: u8, distance: u16, length: u16 }

test "any mix of noise and repeats comes back" (stretches: List<Stretch>) {
  var rng = random.new(1), bytes = List<u8>()
  for stretch in stretches {
    bytes.extend(rng.bytes(stretch.noise))
    if bytes.is_empty() { continue }
    distance = 1 + Int(stretch.distance) % bytes.size
    for _ in 0..stretch.length % 1000 { bytes.push(bytes[bytes.size - distance]) }
  }

  expect expanded(encode(bytes), bytes.size) == bytes
}

test "literals and matches of every length come back" {
  var rng = random.new(1)
  for length in 0..600 {
    bytes = concat([rng.bytes(length), List.filled(length, u8(7)), rng.bytes(length)])
    expect expanded(encode(bytes), bytes.size) == bytes
    expect length < 16 or compress(bytes) is not none
  }
}

test "a match is found as far back as the format can say, and no further" {
  var rng = random.new(1)
  (motif, distance) = (rng.bytes(1000), each(65_535, 65_536))
  bytes = concat([motif, List.filled(distance - 1000, u8(0)), motif])
  expect expanded(encode(bytes), bytes.size) == bytes
  expect (encode(bytes).size < 2000) == (distance == 65_535)
}
