// The layout of a dump. A varint is an unsigned LEB128 number.
//
//   2 bytes    0xcd, and the version, which is 2
//   1 byte     flags
//   varint     the number of registers
//   words      the registers, each as the machine would store it
//   map        what kind of memory each address is, from 0 up to where it ran out of room, as:
//     1 byte     1 for open, 2 for private, 3 for in the image or 4 for unmapped
//     varint     how many addresses in a row are of that kind, minus 1
//   1 byte     0, which ends the map
//   entries    only if the flags say so, one for each item that's listed, as:
//     1 byte     1 for a block, 2 for a log or 3 for a task
//     varint     its tag
//     varint     its first address
//     varint     its size, minus 1
//     varint     a log's count or a task's pointer. A block has neither.
//   1 byte     0, which ends the entries, if there are any
//   ranges     in order of address, with no two touching, each as:
//     varint     its first address, minus the last address of the range before it if there is one
//     varint     its size, minus 1
//     bytes      what the machine had there
//   4 bytes    the checksum of all that came before, lowest byte first. It's zlib's
//              crc32(start, bytes), where start is the number of those bytes and not the usual 0.

import crc
import leb128
import ./item { Entry, ItemKind }
import ./span { Span, largest_slice }
import ./words { Words }

internal const magic: [u8] = [0xcd, 2]
internal const flags_at = 2
internal const header_size = 3
internal const map_end_size = 1
internal const entries_end_size = 1
internal const checksum_size = 4

internal const flag_64_bit: u8 = 1
internal const flag_big_endian: u8 = 2
internal const flag_scratch_ran_out: u8 = 4
internal const flag_has_entries: u8 = 8
internal const flag_item_was_dropped: u8 = 16

internal const known_flags: u8 =
  flag_64_bit | flag_big_endian | flag_scratch_ran_out | flag_has_entries | flag_item_was_dropped

internal const map_end: u8 = 0
internal const map_open: u8 = 1
internal const map_private: u8 = 2
internal const map_in_image: u8 = 3
internal const map_unmapped: u8 = 4

internal const entries_end: u8 = 0
internal const entry_block: u8 = 1
internal const entry_log: u8 = 2
internal const entry_task: u8 = 3

internal table kind_code(kind: ItemKind) -> u8 {
  :block   => entry_block
  :log(_)  => entry_log
  :task(_) => entry_task
}

// Starting from the size keeps this from being a plain CRC-32. Otherwise one that a transport had
// left on the end of a dump would pass for it, and the real checksum would be read as memory.
internal fn checksum(bytes: [u8]) -> u32 {
  claim result == checksum_of(bytes)

  crc.crc32(u32.wrap(bytes.size), bytes)
}

// ## The layout, for proofs
// The writer claims to write the `encoding` of some Contents, and the reader to get those back.

// What a dump says.
internal spec data Contents {
  words: Words,
  scratch_ran_out: Bool,
  item_was_dropped: Bool,
  registers: List<u64>,
  map: List<Stretch>,
  entries: List<Entry>,
  ranges: List<Range>,
}

// One entry of the map.
internal spec data Stretch { span: Span, code: u8 }

internal spec data Range { span: Span, bytes: List<u8> }

internal spec fn Contents.encoding(self) -> List<u8> { with_checksum(magic + [@flags()] + @body()) }

internal spec fn Contents.flags(self) -> u8 {
  flags_for(@words, @scratch_ran_out, @entries.size > 0, @item_was_dropped)
}

internal spec fn with_checksum(bytes: [u8]) -> List<u8> {
  bytes + Words { width: :bits32 }.bytes_of(checksum_of(bytes))
}

internal spec fn checksum_of(bytes: [u8]) -> u32 { crc.crc32_of(u32.wrap(bytes.size), bytes) }

internal spec fn Contents.body(self) -> List<u8> {
  registers_bytes(@words, @registers)
    + map_bytes(@map)
    + entries_bytes(@entries)
    + ranges_bytes(0, @ranges)
}

// Whether the format can say this.
internal spec fn Contents.is_well_formed(self) -> Bool {
  largest = @words.width.largest
  max(@registers.size, max(@map.size, @ranges.size)) <= largest_slice
    and @entries.size <= largest_slice
    and @words.can_hold(@registers)
    and is_map_from(0, @map, largest)
    and (every entry in @entries { entry.fits(@words.width) })
    and are_ranges(@ranges, largest)
}

internal spec fn flags_for(
  words: Words,
  scratch_ran_out: Bool,
  has_entries: Bool,
  item_was_dropped: Bool,
) -> u8 {
  (if words.width == :bits64 { flag_64_bit } else { 0 })
    | (if words.order == :big { flag_big_endian } else { 0 })
    | (if scratch_ran_out { flag_scratch_ran_out } else { 0 })
    | (if has_entries { flag_has_entries } else { 0 })
    | (if item_was_dropped { flag_item_was_dropped } else { 0 })
}

internal spec fn registers_bytes(words: Words, registers: [u64]) -> List<u8> {
  leb128.encoding(registers.size) + registers.flat_map(value => words.bytes_of(value))
}

internal spec fn map_bytes(map: [Stretch]) -> List<u8> {
  stretch = map.first() else return [map_end]
  [stretch.code] + leb128.encoding(stretch.span.size() - 1) + map_bytes(map[1..])
}

// Whether the stretches are of known kinds, and follow one another from `start` on.
internal spec fn is_map_from(start: Int, map: [Stretch], largest: u64) -> Bool {
  stretch = map.first() else return true
  stretch.span.first == start
    and stretch.span.last <= largest
    and map_open <= stretch.code <= map_unmapped
    and is_map_from(stretch.span.last + 1, map[1..], largest)
}

internal spec fn entries_bytes(entries: [Entry]) -> List<u8> {
  if entries.size == 0 { [] } else { ended_entries(entries) }
}

internal spec fn ended_entries(entries: [Entry]) -> List<u8> {
  claim result == entries.flat_map(entry => entry_bytes(entry)) + [entries_end]

  entry = entries.first() else return [entries_end]
  entry_bytes(entry) + ended_entries(entries[1..])
}

internal spec fn entry_bytes(entry: Entry) -> List<u8> {
  opaque

  claim result.size >= 1

  [kind_code(entry.kind)]
    + leb128.encoding(entry.tag)
    + leb128.encoding(entry.span.first)
    + leb128.encoding(entry.span.size() - 1)
    + if entry.kind.word() is some(word) { leb128.encoding(word) } else { [] }
}

internal spec fn ranges_bytes(base: u64, ranges: [Range]) -> List<u8> {
  range = ranges.first() else return []
  range_header(base, range.span) + range.bytes + ranges_bytes(range.span.last, ranges[1..])
}

internal spec fn are_ranges(ranges: [Range], largest: u64) -> Bool {
  are_apart(ranges.map(range => range.span)) and every range in ranges {
    range.span.last <= largest and range.bytes.size == range.span.size()
  }
}

// Whether the ranges are in order, and no two touch.
internal spec fn are_apart(ranges: [Span]) -> Bool {
  every j in 0..ranges.size {
    every i in 0..j { ranges[i].last + 1 < ranges[j].first }
  }
}

internal spec fn covers(ranges: [Span], address: Int) -> Bool {
  any range in ranges { range.first <= address <= range.last }
}

// `base` is the last address of the range before this one, or 0 if there's none.
internal spec fn range_header(base: u64, range: Span) -> List<u8> {
  leb128.encoding(max(range.first - base, 0)) + leb128.encoding(range.last - range.first)
}

// How many bytes these ranges take in a dump.
internal spec fn ranges_size(base: u64, ranges: [Span]) -> Int {
  claim result >= ranges.sum(range => range.size())

  range = ranges.first() else return 0
  range_header(base, range).size + range.size() + ranges_size(range.last, ranges[1..])
}
