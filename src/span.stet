// The addresses from `first` to `last`. Both ends are included, so that a span can reach the very
// top of a 64-bit address space.
pub data Span { first: u64, last: u64 } where first <= last

// The span of `size` bytes that begins at `start`.
pub fn Span.new(start: u64, size: Size) -> Span {
  require size >= 1, u64(size - 1) <= u64.max_value() - start

  Span { first: start, last: start + u64(size - 1) }
}

pub fn Span.has(self, address: u64) -> Bool {
  // Other claims are written in terms of this.
  claim result == not (address < @first or address > @last)

  @first <= address <= @last
}

internal spec fn Span.size(self) -> Int { @last - @first + 1 }

Span is Shown {
  fn text(self) -> Text { "{@first.hex(8)}-{@last.hex(8)}" }
}
