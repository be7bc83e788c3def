// The memory that a device asks for by name, and the order of its addresses. The writer saves an
// item in that order, and the reader follows it to the first address that's missing.

import ./machine { Machine, is_lost }
import ./span { End, Span }
import ./words { Width }

// The tag is the device's own name for the item, and needn't be unique. The writer goes through at
// most `limit` of the item's addresses.
pub data Item {
  tag: u16,
  kind: ItemKind,
  span: Span,
  limit: u16,

  // The kind has the address of the word that holds its count or pointer, and not the value. This
  // isn't a case of ItemKind, since receivers match on that, and would have to handle it.
  is_indirect: Bool = false,
}

// A `block` goes from its first address upward.
//
// A `log` is a ring buffer, with the count of all the bytes ever written to it. It goes from the
// newest byte to the oldest.
//
// A `task` is a stack, with its saved stack pointer. It goes from there up to the stack's end, or
// from the end downward if the pointer is lost.
pub type ItemKind = block | log(u64) | task(u64)

// What a dump says of an item.
pub data Entry { tag: u16, kind: ItemKind, span: Span }

// Returns none if the item is dropped however much room there is. There's nowhere to keep an entry
// for each item, so each step of the writer asks for it again.
internal fn Item.entry(self, machine: Machine) -> Entry? {
  // An item that has no word to read is listed just as it was given, if it fits.
  spec given = Entry { tag: @tag, kind: @kind, span: @span }
  claim if not @is_indirect or @kind == :block {
    if given.fits(machine.cpu.words.width) { result == given } else { result is none }
  }

  // Any other is never listed with a value that couldn't be read.
  claim if @is_indirect and @kind.word() is some(address) and result is not none {
    every at in Int(address)..address + machine.cpu.words.width.bytes {
      machine.memory.is_readable(at)
    }
  }

  words = machine.cpu.words
  kind: ItemKind = match @kind {
    :log(address) if @is_indirect => :log(try machine.memory.word_for_item(address, words))
    :task(address) if @is_indirect => :task(try machine.memory.word_for_item(address, words))
    else => @kind
  }

  entry = Entry { tag: @tag, kind, span: @span }
  if entry.fits(words.width) { entry } else { none }
}

// Returns a log's count or a task's pointer.
internal fn ItemKind.word(self) -> u64? {
  match self {
    :block => none
    :log(word) | :task(word) => word
  }
}

internal fn Entry.fits(self, width: Width) -> Bool {
  @span.last <= width.largest and (@kind.word() else 0) <= width.largest
}

// Whether the writer goes as far as this position in the item's order.
internal fn Item.reaches(self, position: Size, machine: Machine) -> Bool {
  position < @limit and @entry(machine) is some(entry) and entry.segment_from(position) is not none
}

// Returns the segment that starts at a position, cut off at position `end`.
internal fn Entry.segment_within(self, position: Size, end: Size) -> Span? {
  claim if result is some(segment) { segment.size() <= end - position }

  if position >= end { return none }
  (try @segment_from(position)).keep(end - position, @leading_end())
}

// Returns the end of each segment that comes first in the item's order.
internal fn Entry.leading_end(self) -> End {
  claim (result == :last) == @goes_downward()

  match @kind {
    :block => :first
    :log(_) => :last
    :task(pointer) => if is_lost(pointer, @span) { :last } else { :first }
  }
}

// Returns a segment, which is the item's addresses from a position in its order, up to where it
// ends or a log wraps. It's none if the item isn't that long.
internal fn Entry.segment_from(self, position: Size) -> Span? {
  claim (result is none) == (position >= @size())
  claim if result is some(segment) {
    @address_at(position) == if @goes_downward() { segment.last } else { segment.first }
  }

  match @kind {
    :block => @span.skip(u64(position), :first)
    :log(count) => log_segment(@span, count, u64(position))
    :task(pointer) if is_lost(pointer, @span) => @span.skip(u64(position), :last)
    :task(pointer) => (try @span.skip(pointer - @span.first, :first)).skip(u64(position), :first)
  }
}

// `age` is how many bytes were written after the segment's newest.
fn log_segment(ring: Span, count: u64, age: u64) -> Span? {
  // The ring's size is one more than this, which may not fit in a u64.
  last_offset = ring.last - ring.first
  if age >= count or age > last_offset { return none }

  number = count - 1 - age
  offset = if number <= last_offset { number } else { number % (last_offset + 1) }
  older = min(offset, last_offset - age)
  Span { first: ring.first + (offset - older), last: ring.first + offset }
}

// ## An item's order, for proofs

// How many addresses the item has.
pub spec fn Entry.size(self) -> Int {
  claim 0 <= result <= @span.size()

  match @kind {
    :log(count) => min(count, @span.size())
    :task(pointer) if not @goes_downward() => @span.last + 1 - pointer
    else => @span.size()
  }
}

pub spec fn Entry.goes_downward(self) -> Bool {
  match @kind {
    :block => false
    :log(_) => true
    :task(pointer) => not @span.first <= pointer <= @span.last + 1
  }
}

// The address at a position in the item's order.
pub spec fn Entry.address_at(self, position: Int) -> Int {
  claim if 0 <= position < @size() { @span.first <= result <= @span.last }

  match @kind {
    :block => @span.first + position
    :log(count) => @span.first + (count - 1 - position) % @span.size()
    :task(pointer) => if @goes_downward() { @span.last - position } else { pointer + position }
  }
}

// ## Items that give the same dump

// Whether two lists of items have the same entries and limits, each on its own machine.
pub spec fn are_alike(xs: [Item], a: Machine, ys: [Item], b: Machine) -> Bool {
  xs.size == ys.size and every i in 0..xs.size {
    xs[i].entry(a) == ys[i].entry(b) and xs[i].limit == ys[i].limit
  }
}

pub proof fn private_bytes_change_no_item(items: [Item], a: Machine, b: Machine) {
  require a.looks_like(b)

  claim are_alike(items, a, items, b)
}

// Whether `value` is this item with the value in place of the address, and the machine has that
// value there, in bytes that aren't private.
pub spec fn Item.stands_for(self, value: Item, machine: Machine) -> Bool {
  is_stored = match (@kind, value.kind) {
    (:log(address), :log(word)) | (:task(address), :task(word)) => {
      machine.memory.shows(address, word, machine.cpu.words)
    }
    else => false
  }

  is_stored and @is_indirect and value == Item { ..self, kind: value.kind, is_indirect: false }
}

pub proof fn values_change_no_item(items: [Item], values: [Item], machine: Machine) {
  require items.size == values.size
  require every i in 0..items.size {
    items[i] == values[i] or items[i].stands_for(values[i], machine)
  }

  claim are_alike(items, machine, values, machine)
}
