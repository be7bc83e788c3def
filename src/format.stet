// The layout of a dump. A varint is an unsigned LEB128 number.
//
//   2 bytes    0xcd, and the version, which is 1
//   1 byte     flags
//   varint     the number of registers
//   words      the registers, each as the machine would store it
//   4 bytes    the CRC-32 of all that came before, lowest byte first

internal const magic: [u8] = [0xcd, 1]
internal const flags_at = 2
internal const header_size = 3
internal const checksum_size = 4

internal const flag_64_bit: u8 = 1
internal const flag_big_endian: u8 = 2
internal const known_flags: u8 = flag_64_bit | flag_big_endian

internal fn varint_size(number: u64) -> Size { ((number | 1).bit_width() + 6) / 7 }

// Writes at `at`, and moves it on. std's version needs a List, which could allocate.
internal fn put_varint(edit out: [u8], edit at: Size, number: u64) {
  var rest = number
  while rest >= 0x80 {
    out[at] = u8.wrap(rest) | 0x80
    at += 1
    rest >>= 7
  }

  out[at] = u8(rest)
  at += 1
}
