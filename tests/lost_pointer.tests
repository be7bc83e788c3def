// The stack pointer is outside the stack, so the dump keeps the stack's oldest frames too.

import crashdump { Missing, Options, Span }
import ./helpers { Crash, has, has_all, ram_start, saved_spans }

const in_heap: u64 = 0x2000_1000
const wild: u64 = 0xdead_beef

test "a stack pointer in the heap keeps both what it points to and the oldest frames" {
  dump = Crash { pointer: in_heap }.dump(4096)
  expect has_all(dump, 0x2000_1000, 0x2000_11ff) and has_all(dump, 0x2000_fe00, 0x2000_ffff)
}

test "a stack pointer in unmapped memory above the stack leaves the budget to the oldest frames" {
  bytes = Crash { pointer: wild }.written(4096)
  spans = saved_spans(crashdump.read(bytes))
  expect spans.size == 1 and spans[0].first < 0x2000_fe00 and spans[0].last == 0x2000_ffff
  expect bytes.size >= 4096 - 11
}

test "a short budget keeps the highest bytes of the stack" {
  dump = Crash { pointer: wild }.dump(119, Options { map_bytes: 0 })
  expect saved_spans(dump) == [Span(0x2000_ff9c, 100)]
}

test "pointers in the oldest frames are followed, unless they're private" {
  var crash = Crash { pointer: wild, private: [Span(0x2000_ff00, 16)] }
  crash.store(0x2000_fff0, 0x2000_4000)
  crash.store(0x2000_ff00, 0x2000_2000)
  dump = crash.dump(1024)
  expect has_all(dump, 0x2000_fe00, 0x2000_feff) and has_all(dump, 0x2000_ff10, 0x2000_ffff)
  expect has_all(dump, 0x2000_4000, 0x2000_400f)
  expect dump.byte_at(0x2000_ff00) fails Missing { reason: :private, .. }
  expect dump.byte_at(0x2000_2000) fails Missing { reason: :not_chosen, .. }
}

test "a full stack's pointer isn't lost, but one that's a byte lower is" {
  expect not has(Crash { pointer: 0x2000_f000 }.dump(1024), 0x2000_ffff)
  expect has(Crash { pointer: 0x2000_efff }.dump(1024), 0x2000_ffff)
}

test "an empty stack's pointer isn't lost, but one that's a byte higher is" {
  expect Crash { pointer: 0x2001_0000 }.dump(1024).saved.is_empty()
  expect has(Crash { pointer: 0x2001_0001 }.dump(1024), 0x2000_ffff)
}

test "private bytes count toward the stack's last addresses" {
  var crash = Crash { pointer: wild, private: [Span(0x2000_fff0, 8)] }
  crash.store(0x2000_fff8, 0x2000_4000)

  // That's the register, the 24 bytes that are left of the last 32, and 16 that they point to.
  budget = 13 + (4 + 16) + (2 + 8) + (6 + 16)
  expect saved_spans(crash.dump(budget, Options { stack_bytes: 32, map_bytes: 0 }))
    == [Span(0x2000_4000, 16), Span(0x2000_ffe0, 16), Span(0x2000_fff8, 8)]
}

test "a huge stack that's mostly unmapped is no slower for it" {
  crash = Crash { pointer: wild, stack: Span(0, 0xd000_0000) }
  expect saved_spans(crash.dump(100_000, Options { stack_bytes: 1 << 56 }))
    == [Span(ram_start, 0x10000)]
}
