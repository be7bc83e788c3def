// The layout of a dump. A varint is an unsigned LEB128 number.
//
//   2 bytes    0xcd, and the version, which is 1
//   1 byte     flags
//   varint     the number of registers
//   words      the registers, each as the machine would store it
//   map        what kind of memory each address is, from 0 up to where it ran out of room, as:
//     1 byte     1 for open, 2 for private, 3 for in the image or 4 for unmapped
//     varint     how many addresses in a row are of that kind, minus 1
//   1 byte     0, which ends the map
//   ranges     in order of address, with no two touching, each as:
//     varint     its first address, minus the last address of the range before it if there is one
//     varint     its size, minus 1
//     bytes      what the machine had there
//   4 bytes    the CRC-32 of all that came before, lowest byte first

import leb128
import ./span { Span }

internal const magic: [u8] = [0xcd, 1]
internal const flags_at = 2
internal const header_size = 3
internal const map_end_size = 1
internal const checksum_size = 4

internal const flag_64_bit: u8 = 1
internal const flag_big_endian: u8 = 2
internal const flag_scratch_ran_out: u8 = 4
internal const known_flags: u8 = flag_64_bit | flag_big_endian | flag_scratch_ran_out

internal const map_end: u8 = 0
internal const map_open: u8 = 1
internal const map_private: u8 = 2
internal const map_in_image: u8 = 3
internal const map_unmapped: u8 = 4

// ## The layout, for proofs

// Whether the ranges are in order, and no two touch.
internal spec fn are_apart(ranges: [Span]) -> Bool {
  every j in 0..ranges.size {
    every i in 0..j { ranges[i].last + 1 < ranges[j].first }
  }
}

internal spec fn covers(ranges: [Span], address: Int) -> Bool {
  any range in ranges { range.first <= address <= range.last }
}

// `base` is the last address of the range before this one, or 0 if there's none.
internal spec fn range_header(base: u64, range: Span) -> List<u8> {
  leb128.encoding(max(range.first - base, 0)) + leb128.encoding(range.last - range.first)
}

// How many bytes these ranges take in a dump.
internal spec fn ranges_size(base: u64, ranges: [Span]) -> Int {
  claim result >= ranges.sum(range => range.size())

  range = ranges.first() else return 0
  range_header(base, range).size + range.size() + ranges_size(range.last, ranges[1..])
}
