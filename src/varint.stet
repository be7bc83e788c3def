// Writes unsigned LEB128 numbers into a fixed buffer.

import leb128

internal fn varint_size(number: u64) -> Size {
  claim 1 <= result <= leb128.max_size
  claim result == leb128.encoding(number).size

  ((number | 1).bit_width() + 6) / 7
}

// Writes at `at`, and moves it on. std's version needs a List, which could allocate.
internal fn put_varint(edit out: [u8], edit at: Size, number: u64) {
  proved require at + leb128.encoding(number).size <= out.size
  claim at == old at + leb128.encoding(number).size
  claim out[..at] == (old out)[..old at] + leb128.encoding(number)

  var rest = number
  while rest >= 0x80 {
    invariant at + leb128.encoding(rest).size == old at + leb128.encoding(number).size
    invariant out[..at] + leb128.encoding(rest) == (old out)[..old at] + leb128.encoding(number)

    put_byte(edit out, edit at, u8.wrap(rest) | 0x80)
    rest >>= 7
  }

  put_byte(edit out, edit at, u8(rest))
}

internal fn put_byte(edit out: [u8], edit at: Size, byte: u8) {
  proved require at < out.size
  claim at == old at + 1 and out[..at] == (old out)[..old at] + [byte]

  out[at] = byte
  at += 1
}
