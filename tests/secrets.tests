// A crash handler marks a session key as private, whatever its size.

import crashdump { BadSpan, Missing, Span }
import ./helpers { Crash, has, short_top, top }

const key: u64 = 0x2000_4000

fn private_for(key_size: u64) -> List<Span> {
  if Span.unless_empty(key, key_size) is some(span) { [span] } else { [] }
}

test "a key of size 0 hides nothing, and doesn't lose the dump" {
  dump =
    Crash { pointer: top, other_registers: [key], private: private_for(0) }.dump(200, short_top)
  expect has(dump, top) and has(dump, key)
}

test "any other key is left out" {
  dump = Crash { pointer: top, other_registers: [key, key + 16], private: private_for(16) }.dump(
    200,
    short_top,
  )
  expect dump.byte_at(key + 15) fails Missing { .. }
  expect not has(dump, key) and has(dump, key + 16)
}

test "size 0 gives no span, and another size gives that many addresses" {
  expect Span.unless_empty(0x2000_0400, 0) is none
  expect Span.unless_empty(0x2000_0400, 16) == Span { first: 0x2000_0400, last: 0x2000_040f }
}

test "a span can reach the last address, but a size that's any larger fails" {
  last = u64.max_value()
  expect Span.unless_empty(last, 0) is none
  expect Span.unless_empty(last, 1) == Span { first: last, last }
  expect Span.unless_empty(last, 2) fails BadSpan { start: last, size: 2 }
  expect Span.unless_empty(1, last) == Span { first: 1, last }
  expect Span.unless_empty(key, last) fails BadSpan { start: key, size: last }
}

test "a negative size fails" {
  size: Int = each(-1, Int.min_value())
  expect Span.unless_empty(key, size) fails BadSpan { start: key, size }
}
