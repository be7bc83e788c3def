// Dumps that devices in the field have already written.

import crashdump { Damaged, Gap, Span }

test "a dump of version 2 reads" {
  dump = crashdump.read([0xcd, 2, 0, 1, 0, 0xff, 0, 0x20, 0, 0x61, 0xb0, 0xda, 0xc1])
  expect dump.registers == [0x2000_ff00]
  expect dump.left_out() == [Gap { span: Span { first: 0, last: 0xffff_ffff }, reason: :unknown }]
}

test "a dump of version 1 is refused" {
  bytes: [u8] = [0xcd, 1, 0, 1, 0, 0xff, 0, 0x20, 0, 0x82, 0xb7, 0x55, 0x4f]
  expect crashdump.read(bytes) fails :not_a_dump
  expect "{Damaged.not_a_dump}" == "this isn't a crash dump, or is one of another version"
}
