// Writes unsigned LEB128 numbers into a fixed buffer.

import leb128

internal fn varint_size(number: u64) -> Size {
  claim 1 <= result <= leb128.max_size
  claim result == leb128.encoding(number).size by { unfold leb128.encoding(number) 10 }

  ((number | 1).bit_width() + 6) / 7
}

// Writes at `at`, and moves it on. std's version needs a List, which could allocate.
internal fn put_varint(edit out: [u8], edit at: Size, number: u64) {
  var rest = number
  while rest >= 0x80 {
    put_byte(edit out, edit at, u8.wrap(rest) | 0x80)
    rest >>= 7
  }

  put_byte(edit out, edit at, u8(rest))
}

internal fn put_byte(edit out: [u8], edit at: Size, byte: u8) {
  out[at] = byte
  at += 1
}
