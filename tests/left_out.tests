import crashdump { Gap, Machine, Memory, Missing, Options, Reason, Region, Span }
import ./helpers { cpu32, dumped, with_checksum, written }

const code: [u8] = [1, 2, 3, 4]
const ram: [u8] = [0xa0, 0xa1, 0xa2, 0xa3, 0xa4, 0xa5, 0xa6, 0xa7]

const regions = [
  Region { start: 0, bytes: code, is_in_image: true },
  Region { start: 0x10, bytes: ram[..2] },
  Region { start: 0x20, bytes: ram },
]

// These overlap, and are out of order.
const private = [Span(0x23, 2), Span(0x22, 2)]

fn device() -> Machine {
  Machine { cpu: cpu32, registers: [0x20], stack: Span(0x20, 8), memory: Memory(regions, private) }
}

fn gap(first: u64, last: u64, reason: Reason) -> Gap { Gap { span: Span { first, last }, reason } }

test "a dump with a map and ranges, worked by hand" {
  header: [u8] = [0xcd, 2, 0, 1, 0x20, 0, 0, 0]
  low_map: [u8] = [3, 3, 4, 11, 1, 1, 4, 13]
  high_map: [u8] = [1, 1, 2, 1, 2, 0, 1, 2, 4, 0xd7, 0xff, 0xff, 0xff, 0x0f, 0]
  ranges: [u8] = [0x20, 1, 0xa0, 0xa1, 4, 2, 0xa5, 0xa6, 0xa7]
  expect written(device(), 100) == with_checksum(concat([header, low_map, high_map, ranges]))
}

test "everything that's left out is listed, with its reason" {
  expect dumped(device(), 100).left_out() == [
    gap(0, 3, :in_image),
    gap(4, 0x0f, :unmapped),
    gap(0x10, 0x11, :not_chosen),
    gap(0x12, 0x1f, :unmapped),
    gap(0x22, 0x24, :private),
    gap(0x28, 0xffff_ffff, :unmapped),
  ]
}

test "past the end of a short map, the addresses are still listed" {
  expect dumped(device(), 100, Options { map_bytes: 5 }).left_out() == [
    gap(0, 3, :in_image),
    gap(4, 0x0f, :unmapped),
    gap(0x10, 0x1f, :unknown),
    gap(0x22, 0x24, :unknown),
    gap(0x28, 0xffff_ffff, :unknown),
  ]
}

test "RAM that's given a page at a time doesn't use up the map" {
  page = [u8(0); 4096]
  var pages = List<Region>()
  for i in 0..256 { pages.push(Region { start: u64(4096 * i), bytes: page }) }
  key = [Span(0x8_0000, 16)]
  stack = Span(0xf_f000, 4096)
  machine = Machine {
    cpu: cpu32,
    registers: [stack.first, 0x1000],
    stack,
    memory: Memory(pages, key),
  }

  dump = dumped(machine, 768)
  expect dump.byte_at(0x8_0000) fails Missing { reason: :private, .. }
  expect dump.bytes_at(0x1000, 32) succeeds
}

test "a read that fails says why" {
  dump = dumped(device(), 100)
  expect dump.word_at(0x20) fails Missing { address: 0x22, reason: :private }
  expect dump.byte_at(0x10) fails Missing { address: 0x10, reason: :not_chosen }
  expect dump.byte_at(0xffff_ffff) fails Missing { address: 0xffff_ffff, reason: :unmapped }
  expect dump.word_at(0xffff_fffe) fails Missing { address: 0xffff_fffe, reason: :out_of_range }
  expect "{Missing { address: 0x22, reason: :private }}"
    == "memory at 00000022 is missing (private)"
}
