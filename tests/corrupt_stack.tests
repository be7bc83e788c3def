// The stack's span comes from the crashed task's control block, so it can be anything.

import crashdump { Span }
import ./helpers { Crash, saved_spans }

test "a stack that goes past the last address still gives a dump" {
  stack = each(
    Span(0xffff_f800, 0x1000),
    Span { first: 0x2000_f000, last: 0x1_2000_ffff },
    Span(1 << 32, 0x1000),
  )
  dump = Crash { stack }.dump(1024)
  expect dump.registers == [0x2000_ff00]
  expect saved_spans(dump) == [Span { first: 0x2000_fc24, last: 0x2000_ffff }]
}

test "a register or a private span that doesn't fit is still refused" {
  stack = each(Span(0x2000_f000, 0x1000), Span(0xffff_f800, 0x1000))
  expect Crash { stack, other_registers: [1 << 32] }.written(1024) fails :register_too_wide(1)
  expect Crash { stack, private: [Span(0xffff_f800, 0x1000)] }.written(1024) fails :address_too_wide
}

test "a stack that goes past the last address isn't cut down, so its oldest frames are unmapped" {
  crash = Crash { pointer: 0x10, stack: Span { first: 0x2000_f000, last: 0x1_2000_ffff } }
  expect saved_spans(crash.dump(1024)) == [Span { first: 0x2000_ef90, last: 0x2000_f36b }]
}
