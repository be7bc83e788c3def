// The ranges of memory that a dump is going to hold, and exactly how much of the budget they take.

part proofs/plan

import leb128
import ./format { are_apart, covers, range_header, ranges_size }
import ./memory { Memory }
import ./span { End, Span, largest_slice }
import ./varint { varint_size }

// A range's header takes at least this much, so it's better to save a gap of this size than to
// start a new range after it.
const smallest_header = 2
internal const largest_header = 20

// A piece can be a little larger than what was wanted, since it may fill a gap on each side.
internal const largest_piece = 2 * largest_slice

// The first `count` ranges are in use.
internal type Plan<n> {
  ranges: [Span; n] = [Span { first: 0, last: 0 }; n],
  count: Size = 0,
  internal readonly room: Size = 0,

  // Something has been cut short or left out for lack of room.
  internal readonly is_full: Bool = false,

  // Something has been left out because there were already n ranges.
  internal readonly has_overflowed: Bool = false,
} where n >= 1, count <= n
  claim are_apart(@chosen())
  claim @budget() <= largest_slice

// The bytes that were new to a plan, and whether they touch a range that was already there.
internal data Piece { span: Span, joins_previous: Bool, joins_next: Bool }

internal fn Plan.new<n>() -> Plan<n> {
  require n >= 1

  Plan {}
}

internal fn Plan.start<n>(edit self, room: Size) {
  require room <= largest_slice

  claim @is_fresh() and @room == room

  (@count, @room, @is_full, @has_overflowed) = (0, room, false, false)
}

// Gives some of the room to another part of the dump.
internal fn Plan.give_up<n>(edit self, size: Size) {
  require size <= @room

  claim @chosen() == (old self).chosen() and @room == old @room - size

  @room -= size
}

internal fn Plan.chosen<n>(self) -> [Span] { @ranges[..@count] }

internal fn Plan.range_at<n>(self, address: u64) -> Span? {
  claim if result is some(range) { range.has(address) } else { not @has(address) }

  range = try @chosen().get(@position_of(address))
  if range.has(address) { range } else { none }
}

// Adds the bytes of `wanted`, starting at one end, until it comes to one that it already has or
// runs out of room. It may also fill a small gap on either side, but stays inside `allowed`.
internal fn Plan.add<n>(edit self, wanted: Span, from: End, allowed: Span) -> Piece? {
  require allowed.has(wanted.first), allowed.has(wanted.last)
  require wanted.last - wanted.first < largest_slice

  // The room goes down by exactly what the dump grows by.
  claim @budget() == (old self).budget()

  // Nothing is lost, and nothing is added but the piece.
  claim if result is some(piece) {
    allowed.has(piece.span.first)
      and allowed.has(piece.span.last)
      and @held() == (old self).held() + piece.span.size()
      and every at: u64 { @has(at) == ((old self).has(at) or piece.span.has(at)) }
  } else {
    @chosen() == (old self).chosen()
  }

  // The first span gets all the room that its header leaves.
  spec is_first = (old self).is_fresh() and from == :first
  spec sure_size = min(wanted.size(), old @room - largest_header)
  claim if is_first and sure_size > 0 {
    result is some(piece) and piece.span.first == wanted.first and piece.span.size() >= sure_size
  }

  start = if from == :first { wanted.first } else { wanted.last }
  index = @position_of(start)
  var span = wanted
  if index < @count {
    next = @ranges[index]
    if next.has(start) { return none }
    if should_join(span.last, next.first) and allowed.has(next.first - 1) {
      span.last = next.first - 1
    }
  }

  if index > 0 {
    previous = @ranges[index - 1]
    if should_join(previous.last, span.first) and allowed.has(previous.last + 1) {
      span.first = previous.last + 1
    }
  }

  var is_cut = false
  loop {
    // However it's cut, the span stays between its neighbors and inside what's allowed.
    invariant is_gap(@chosen(), index, span) and allowed.has(span.first) and allowed.has(span.last)
    decreases span.last - span.first

    piece = @piece_in_gap(index, span)
    if @count == n and not piece.joins_previous and not piece.joins_next {
      // The plan isn't full on this account, since the ranges that it has can still use the room.
      @has_overflowed = true
      return none
    }

    cost = @cost(index, piece)
    if cost <= @room {
      proof piece_is_added(@chosen(), index, piece)
      @insert(index, piece, cost)
      if is_cut { @is_full = true }
      return piece
    }

    // Cutting a span can shrink its header too, so the last few bytes come off one at a time.
    excess = u64(max(cost - @room - largest_header, 1))
    if excess > span.last - span.first {
      @is_full = true
      return none
    }

    is_cut = true
    if from == :first { span.last -= excess } else { span.first += excess }
  }
}

// Whether a span that ends at `last` runs into one that starts at `first`, or nearly does.
fn should_join(last: u64, first: u64) -> Bool {
  first <= last or first - last - 1 <= smallest_header
}

// Returns the position of the first range that doesn't end before this address.
fn Plan.position_of<n>(self, address: u64) -> Size {
  claim result <= @count
  claim every i, range in @chosen() { (i < result) == (range.last < address) }

  @chosen().partition_point(range => range.last < address)
}

// Returns the piece that a span would be, in the gap before the range at `index`.
fn Plan.piece_in_gap<n>(self, index: Size, span: Span) -> Piece {
  proved require is_gap(@chosen(), index, span)
  claim result.span == span and has_place(@chosen(), index, result)

  Piece {
    span,
    joins_previous: index > 0 and span.first - @ranges[index - 1].last == 1,
    joins_next: index < @count and @ranges[index].first - span.last == 1,
  }
}

// Returns how much a piece would make the dump grow, which is negative if it saves more in headers
// than it holds. A header has a distance from the range before, so the next one's changes too.
fn Plan.cost<n>(self, index: Size, piece: Piece) -> Int {
  proved require has_place(@chosen(), index, piece) and piece.span.size() <= largest_piece
  claim result == ranges_size(0, with_piece(@chosen(), index, piece)) - ranges_size(0, @chosen())
  claim -2 * largest_header <= result <= piece.span.size() + 2 * largest_header
  claim if @count == 0 { result <= piece.span.size() + largest_header }

  proof growth(@chosen(), index, piece)
  span = piece.span
  base = if index > 0 { @ranges[index - 1].last } else { 0 }
  var cost = Int(span.last - span.first) + 1 + length_size(@joined(index, piece))
  if piece.joins_previous {
    cost -= length_size(@ranges[index - 1])
  } else {
    cost += varint_size(span.first - base)
  }

  if index == @count { return cost }
  next = @ranges[index]
  cost -= varint_size(next.first - base)
  if piece.joins_next {
    cost - length_size(next)
  } else {
    cost + varint_size(next.first - span.last)
  }
}

fn length_size(range: Span) -> Size { varint_size(range.last - range.first) }

// Returns the range that a piece makes with the ones that it touches.
fn Plan.joined<n>(self, index: Size, piece: Piece) -> Span {
  proved require has_place(@chosen(), index, piece)

  Span {
    first: if piece.joins_previous { @ranges[index - 1].first } else { piece.span.first },
    last: if piece.joins_next { @ranges[index].last } else { piece.span.last },
  }
}

fn Plan.insert<n>(edit self, index: Size, piece: Piece, cost: Int) {
  proved require @count < n or piece.joins_previous or piece.joins_next
  proved require has_place(@chosen(), index, piece) and cost <= @room
  proved require cost
    == ranges_size(0, with_piece(@chosen(), index, piece)) - ranges_size(0, @chosen())
  claim @budget() == (old self).budget()
  claim @chosen() == with_piece((old self).chosen(), index, piece)

  // The joined range takes the place of those from `low` up to `high`.
  low = index - Int(piece.joins_previous)
  high = index + Int(piece.joins_next)
  range = @joined(index, piece)
  if high != low + 1 { @ranges.copy_items(high, low + 1, @count - high) }
  @ranges[low] = range
  @count += low + 1 - high
  @room -= cost
}

internal spec fn Plan.is_fresh<n>(self) -> Bool { @count == 0 and not @is_full }

// Whether it has every one of `size` addresses.
internal spec fn Plan.has_all<n>(self, start: Int, size: Int) -> Bool {
  every address: u64 {
    if start <= address < start + size { @has(address) }
  }
}

// What the ranges take in a dump, and the room that's left.
internal spec fn Plan.budget<n>(self) -> Int { ranges_size(0, @ranges[..@count]) + @room }

// How many bytes of memory the ranges hold.
internal spec fn Plan.held<n>(self) -> Int { @ranges[..@count].sum(range => range.size()) }

internal spec fn Plan.has<n>(self, address: Int) -> Bool { covers(@ranges[..@count], address) }

// Whether this plan has the budget of an earlier one and all of its addresses, and has added only
// open memory.
internal spec fn Plan.extends<n>(self, earlier: Plan<n>, memory: Memory) -> Bool {
  @budget() == earlier.budget() and every at: u64 {
    if earlier.has(at) { @has(at) } else { not @has(at) or memory.kind_at(at) == :open }
  }
}
