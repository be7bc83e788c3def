// What adding a piece does to a list of ranges.

part of plan

// Whether the span lies between the range at `index` and the one before it.
spec fn is_gap(ranges: [Span], index: Int, span: Span) -> Bool {
  0 <= index <= ranges.size
    and (index == 0 or ranges[index - 1].last < span.first)
    and (index == ranges.size or span.last < ranges[index].first)
}

// Whether the piece lies there, and is right about which of them it touches.
spec fn has_place(ranges: [Span], index: Int, piece: Piece) -> Bool {
  is_gap(ranges, index, piece.span)
    and piece.joins_previous == (index > 0 and ranges[index - 1].last + 1 == piece.span.first)
    and piece.joins_next == (index < ranges.size and piece.span.last + 1 == ranges[index].first)
}

spec fn merged(ranges: [Span], index: Int, piece: Piece) -> Span {
  require has_place(ranges, index, piece)

  Span {
    first: if piece.joins_previous { ranges[index - 1].first } else { piece.span.first },
    last: if piece.joins_next { ranges[index].last } else { piece.span.last },
  }
}

spec fn with_piece(ranges: [Span], index: Int, piece: Piece) -> [Span] {
  require has_place(ranges, index, piece)

  ranges[..index - Int(piece.joins_previous)]
    + [merged(ranges, index, piece)]
    + ranges[index + Int(piece.joins_next)..]
}

proof fn piece_is_added(ranges: [Span], index: Int, piece: Piece) {
  require are_apart(ranges), has_place(ranges, index, piece)

  spec grown = with_piece(ranges, index, piece)
  claim are_apart(grown)
  claim grown.sum(range => range.size()) == ranges.sum(range => range.size()) + piece.span.size()
  claim every at: u64 {
    covers(grown, at) == (covers(ranges, at) or piece.span.has(at))
  }
}

// A piece changes only its own header, and those of the ranges on either side of it.
proof fn growth(ranges: [Span], index: Int, piece: Piece) {
  require has_place(ranges, index, piece)

  spec span = piece.span
  spec base = base_after(0, ranges[..index])
  spec range = merged(ranges, index, piece)
  spec on_left = if piece.joins_previous {
    -varint_bytes(ranges[index - 1].size() - 1)
  } else {
    varint_bytes(span.first - base)
  }

  spec on_right = if index == ranges.size {
    0
  } else if piece.joins_next {
    -varint_bytes(ranges[index].size() - 1) - varint_bytes(ranges[index].first - base)
  } else {
    varint_bytes(ranges[index].first - span.last) - varint_bytes(ranges[index].first - base)
  }

  claim ranges_size(0, with_piece(ranges, index, piece)) - ranges_size(0, ranges)
    == span.size() + varint_bytes(range.size() - 1) + on_left + on_right

  low = index - Int(piece.joins_previous)
  high = index + Int(piece.joins_next)
  sizes_add_up(0, ranges[..low], [range] + ranges[high..])
  sizes_add_up(0, ranges[..low], ranges[low..])
  start = base_after(0, ranges[..low])
  prove ranges_size(start, [range] + ranges[high..])
    == range_header(start, range).size + range.size() + ranges_size(range.last, ranges[high..])
  if piece.joins_previous { first_range_size(start, ranges, low) }
  if index < ranges.size {
    first_range_size(base, ranges, index)
    first_range_size(span.last, ranges, index)
  }
}

proof fn first_range_size(base: u64, ranges: [Span], at: Int) {
  require 0 <= at < ranges.size

  spec range = ranges[at]
  claim ranges_size(base, ranges[at..])
    == varint_bytes(range.first - base)
      + varint_bytes(range.size() - 1)
      + range.size()
      + ranges_size(range.last, ranges[at + 1..])
}

spec fn varint_bytes(number: Int) -> Int { leb128.encoding(max(number, 0)).size }

spec fn base_after(base: u64, ranges: [Span]) -> u64 { ranges.last()?.last else base }

proof fn sizes_add_up(base: u64, front: [Span], back: [Span]) {
  claim ranges_size(base, front + back)
    == ranges_size(base, front) + ranges_size(base_after(base, front), back)

  if front.size > 0 { sizes_add_up(front[0].last, front[1..], back) }
}
