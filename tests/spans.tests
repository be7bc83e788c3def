// Making a span of a size that's only known at the crash, and may be corrupt.

import crashdump { BadSpan, Span }

const start: u64 = 0x2000_4000

test "size 0 gives no span, and another size gives that many addresses" {
  expect Span.unless_empty(0x2000_0400, 0) is none
  expect Span.unless_empty(0x2000_0400, 16) == Span { first: 0x2000_0400, last: 0x2000_040f }
}

test "a span can reach the last address, but a size that's any larger fails" {
  last = u64.max_value()
  expect Span.unless_empty(last, 0) is none
  expect Span.unless_empty(last, 1) == Span { first: last, last }
  expect Span.unless_empty(last, 2) fails BadSpan { start: last, size: 2 }
  expect Span.unless_empty(1, last) == Span { first: 1, last }
  expect Span.unless_empty(start, last) fails BadSpan { start, size: last }
}

test "a negative size fails" {
  size: Int = each(-1, Int.min_value())
  expect Span.unless_empty(start, size) fails BadSpan { start, size }
}
