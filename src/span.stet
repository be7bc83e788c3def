// No buffer, region or list is larger than this, so sums of their sizes can't overflow.
internal const largest_slice = Size.max_items()

// The addresses from `first` to `last`. Both ends are included, so that a span can reach the very
// top of a 64-bit address space.
pub data Span { first: u64, last: u64 } where first <= last

// The span of `size` bytes that begins at `start`.
pub fn Span.new(start: u64, size: Size) -> Span {
  require size >= 1, u64(size - 1) <= u64.max_value() - start

  Span { first: start, last: start + u64(size - 1) }
}

// The same, or none if the size is 0. It never panics, so it suits a crash handler. The size is an
// i128 so that a caller needn't convert an Int or a u64, which could panic if it's corrupt.
pub fn Span.unless_empty(start: u64, size: i128) -> Span? fails BadSpan {
  claim never allocates

  if size == 0 { return none }
  if size < 0 or size - 1 > i128(u64.max_value() - start) { fail BadSpan { start, size } }
  Span { first: start, last: start + u64(size - 1) }
}

// The size is negative, or the span would run past the last 64-bit address.
pub data BadSpan { start: u64, size: i128 }

BadSpan is Shown {
  fn text(self) -> Text {
    "a span that starts at {@start.hex(8)} can't have {@size} bytes"
  }
}

pub fn Span.has(self, address: u64) -> Bool {
  // Other claims are written in terms of this.
  claim result == not (address < @first or address > @last)

  @first <= address <= @last
}

// Whether it has all of `inner`, and more on each side.
internal fn Span.surrounds(self, inner: Span) -> Bool {
  @first < inner.first and inner.last < @last
}

internal spec fn Span.size(self) -> Int { @last - @first + 1 }

// The end of a span that matters most, and that's kept if only part of it can be.
internal type End = first | last

internal fn Span.overlap(self, other: Span) -> Span {
  require @first <= other.last, other.first <= @last

  Span { first: max(@first, other.first), last: min(@last, other.last) }
}

// Returns the smallest span that has both.
internal fn Span.join(self, other: Span) -> Span {
  Span { first: min(@first, other.first), last: max(@last, other.last) }
}

internal fn Span.end(self, end: End) -> u64 {
  if end == :first { @first } else { @last }
}

internal fn Span.other_end(self, end: End) -> u64 {
  if end == :first { @last } else { @first }
}

// Returns the `count` addresses at one end, or all of them if there are fewer.
internal fn Span.keep(self, count: Size, from: End) -> Span {
  require count >= 1

  reach = min(u64(count - 1), @last - @first)
  match from {
    :first => Span { first: @first, last: @first + reach }
    :last => Span { first: @last - reach, last: @last }
  }
}

// Returns what's left after `count` addresses are taken off one end.
internal fn Span.skip(self, count: u64, from: End) -> Span? {
  if count > @last - @first { return none }
  match from {
    :first => Span { first: @first + count, last: @last }
    :last => Span { first: @first, last: @last - count }
  }
}

Span is Shown {
  fn text(self) -> Text { "{@first.hex(8)}-{@last.hex(8)}" }
}
