test "what's compressed expands to its own size, and to no other" (pixel: List<u8>) {
  bytes = pixel.repeat(50)
  compressed = compress(bytes) else {
    expect bytes.is_empty()
    return
  }

  var into = List.filled(bytes.size + 1, u8(0))
  expect not expand(compressed, edit into) and not expand(compressed, edit into[2..])
  expect expand(compressed, edit into[1..]) and into[1..] == bytes
}

expect compress("x") is none

test "the format is the one that saved stores have" {
  var into = [u8(0); 20]
  expect expand(concat([[0x29], "ab", [2, 0, 0x50], "shirt"]), edit into)
  expect into[..] == "abababababababashirt".bytes
}
