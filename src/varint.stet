// Writes unsigned LEB128 numbers into a fixed buffer.

internal fn varint_size(number: u64) -> Size { ((number | 1).bit_width() + 6) / 7 }

// Writes at `at`, and moves it on. std's version needs a List, which could allocate.
internal fn put_varint(edit out: [u8], edit at: Size, number: u64) {
  var rest = number
  while rest >= 0x80 {
    out[at] = u8.wrap(rest) | 0x80
    at += 1
    rest >>= 7
  }

  out[at] = u8(rest)
  at += 1
}
