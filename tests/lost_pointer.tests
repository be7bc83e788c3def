// The stack pointer is outside the stack, so the dump keeps the stack's oldest frames too.

import crashdump { Options, Span }
import ./helpers { Crash, has, has_all, ram_start, saved_spans }

const in_heap: u64 = 0x2000_1000
const wild: u64 = 0xdead_beef

test "a stack pointer in the heap keeps both what it points to and the oldest frames" {
  dump = Crash { pointer: in_heap }.dump(4096)
  expect has_all(dump, 0x2000_1000, 0x2000_11ff) and has_all(dump, 0x2000_fe00, 0x2000_ffff)
}

test "a stack pointer in unmapped memory above the stack leaves the budget to the oldest frames" {
  bytes = Crash { pointer: wild }.written(4096)
  spans = saved_spans(crashdump.read(bytes))
  expect spans.size == 1 and spans[0].first < 0x2000_fe00 and spans[0].last == 0x2000_ffff
  expect bytes.size >= 4096 - 11
}

test "a short budget keeps the highest bytes of the stack" {
  dump = Crash { pointer: wild }.dump(119, Options { map_bytes: 0 })
  expect saved_spans(dump) == [Span(0x2000_ff9c, 100)]
}

test "a full stack's pointer isn't lost, but one that's a byte lower is" {
  expect not has(Crash { pointer: 0x2000_f000 }.dump(1024), 0x2000_ffff)
  expect has(Crash { pointer: 0x2000_efff }.dump(1024), 0x2000_ffff)
}

test "an empty stack's pointer isn't lost, but one that's a byte higher is" {
  expect Crash { pointer: 0x2001_0000 }.dump(1024).saved.is_empty()
  expect has(Crash { pointer: 0x2001_0001 }.dump(1024), 0x2000_ffff)
}

test "a huge stack that's mostly unmapped is no slower for it" {
  crash = Crash { pointer: wild, stack: Span(0, 0xd000_0000) }
  expect saved_spans(crash.dump(100_000, Options { stack_bytes: 1 << 56 }))
    == [Span(ram_start, 0x10000)]
}

test "a stack pointer in unmapped memory below the stack keeps both of the stack's ends" {
  expect saved_spans(Crash { pointer: 0x10 }.dump(1024)) == [
    Span { first: 0x2000_f000, last: 0x2000_f1ff },
    Span { first: 0x2000_fe28, last: 0x2000_ffff },
  ]
}
