// What a dump says about the machine that it came from.

part reader, proofs/dump

import cursor { Cursor }
import leb128
import ./format {
  Contents, Range, Stretch, are_ranges, checksum_size, entries_bytes, entry_bytes, header_size,
  is_map_from, map_bytes, ranges_bytes, registers_bytes,
}
import ./item { Entry, ItemKind }
import ./span { Span }
import ./words { Width, Words }

pub type Dump {
  pub readonly words: Words,
  pub readonly registers: List<u64>,
  pub readonly saved: List<Saved>,

  // For each address from 0 on, the reason that applies if it wasn't saved.
  map: List<Gap>,

  // The writer's Scratch filled up, so it may have passed over memory that the budget had room for.
  pub readonly scratch_ran_out: Bool,

  // The items that the device asked for, in its order.
  pub readonly items: List<Entry>,

  // One that it asked for isn't listed, since it had no room, didn't fit the machine's word, or had
  // a count or a pointer that couldn't be read.
  pub readonly item_was_dropped: Bool,
}
  claim are_apart(@saved) and are_consecutive(@map)
  claim every range in @saved { range.span.last <= @words.width.largest }

pub data Saved { span: Span, bytes: List<u8> }
  where bytes.size >= 1 and span.last - span.first == u64(bytes.size - 1)

// Why an address isn't in a dump.
pub table Reason | description: Str {
  not_chosen     | "not chosen"  // It could have been saved, but other memory came first.
  private        | "private"
  in_image       | "in the firmware image"
  unmapped       | "unmapped"
  unknown        | "left out, and the dump had no room to say why"
  out_of_range   | "past the last address"  // What was asked for runs off the end of memory.
}

// Consecutive addresses that were left out for one reason.
pub data Gap { span: Span, reason: Reason }

// The first address that was asked for and isn't in the dump. If the request is `out_of_range`,
// it's the address that the request began at.
pub data Missing { address: u64, reason: Reason }

Missing is Shown {
  fn text(self) -> Text {
    "memory at {@address.hex(8)} is missing ({@reason.description})"
  }
}

// What a dump has of an item. `missing` is the first address in the item's order that wasn't saved,
// or none if the item is whole.
pub data ItemContents { bytes: List<u8>, missing: Missing? }

pub fn Dump.byte_at(self, address: u64) -> u8 fails Missing {
  claim succeeds == @has(address)
  claim if succeeds { @holds(address, result) }
  claim if fails missing and address <= @words.width.largest {
    missing.address == address and @gives(address, missing.reason)
  }

  @bytes_at(address, 1)[0]
}

// Returns all of the bytes that were asked for, or else fails.
pub fn Dump.bytes_at(self, address: u64, size: Size) -> [u8] fails Missing {
  spec is_in_range = address + size <= @words.width.largest + 1

  claim succeeds == (is_in_range and every at in Int(address)..address + size { @has(at) })
  claim if succeeds {
    result.size == size and every i, byte in result { @holds(address + i, byte) }
  }

  // A failure names the first address that's missing.
  claim if fails missing and is_in_range {
    address <= missing.address < address + size
      and not @has(missing.address)
      and @gives(missing.address, missing.reason)
      and every at in address..missing.address { @has(at) }
  }

  if i128(address) + i128(size) > i128(@words.width.largest) + 1 {
    fail Missing { address, reason: :out_of_range }
  }

  rest = @bytes_from(address)
  if size <= rest.size { return rest[..size] }
  missing = address + u64(rest.size)
  fail Missing { address: missing, reason: @map_entry(missing).reason }
}

// Returns a word of the machine's own width and byte order, such as a pointer.
pub fn Dump.word_at(self, address: u64) -> u64 fails Missing {
  spec size = @words.width.bytes

  claim succeeds == every at in Int(address)..address + size { @has(at) }
  claim if succeeds { result == @words.value_of(@bytes_at(address, size)) }

  @words.load(@bytes_at(address, @words.width.bytes))
}

// Returns the saved bytes of one of `items`, as far as they go unbroken in its order. A log's come
// oldest first, and the others' in order of address.
pub fn Dump.contents(self, entry: Entry) -> ItemContents {
  // They're the item's own bytes, from the start of its order, with none skipped.
  claim result.bytes.size <= entry.size() and every position in 0..result.bytes.size {
    index = if entry.goes_downward() { result.bytes.size - 1 - position } else { position }
    @holds(entry.address_at(position), result.bytes[index])
  }

  // They only stop short at an address that isn't saved, and that's the one that's named.
  claim (result.missing is none) == (result.bytes.size == entry.size())
  claim if result.missing is some(missing) and entry.span.last <= @words.width.largest {
    missing.address == entry.address_at(result.bytes.size)
      and not @has(missing.address)
      and @gives(missing.address, missing.reason)
  }

  claim terminates

  from = entry.leading_end()
  var bytes = List<u8>(), missing: Missing? = none
  while entry.segment_from(bytes.size) is some(segment) {
    invariant every position, byte in bytes { @holds(entry.address_at(position), byte) }
    decreases entry.size() - bytes.size

    byte = @byte_at(segment.end(from)) catch first_missing {
      missing = first_missing
      break
    }

    bytes.push(byte)
  }

  if from == :last { bytes.reverse() }
  ItemContents { bytes, missing }
}

// Lists every address that isn't in the dump, in order.
pub fn Dump.left_out(self) -> List<Gap> {
  claim every at: u64 {
    if at <= @words.width.largest { @has(at) != result.any(gap => gap.span.has(at)) }
  }

  claim every gap in result { @explains(gap) }
  claim every i in 1..result.size { result[i - 1].span.last < result[i].span.first }
  claim terminates

  var gaps = List<Gap>(), address = u64(0)
  loop {
    invariant every gap in gaps { gap.span.last < address and @explains(gap) }
    invariant every at: u64 {
      if at < address { @has(at) != gaps.any(gap => gap.span.has(at)) }
    }

    decreases @words.width.largest - address

    var last = @words.width.largest
    next = @range_from(address)
    if next is some(range) and range.span.has(address) {
      last = range.span.last
    } else {
      entry = @map_entry(address)
      last = min(last, entry.span.last)
      if next is some(range) { last = min(last, range.span.first - 1) }
      gaps.push(Gap { span: Span { first: address, last }, reason: entry.reason })
    }

    if last == @words.width.largest { return gaps }
    address = last + 1
  }
}

fn Dump.map_entry(self, address: u64) -> Gap {
  claim result.span.has(address) and @explains(result)

  @map.get(@map.partition_point(entry => entry.span.last < address))
    else Gap { span: Span { first: address, last: u64.max_value() }, reason: :unknown }
}

// Returns the first saved range that doesn't end before this address.
fn Dump.range_from(self, address: u64) -> read Saved? {
  @saved.get(@saved.partition_point(range => range.span.last < address))
}

// Returns the saved bytes from this address up to the next that's missing.
fn Dump.bytes_from(self, address: u64) -> [u8] {
  claim every i, byte in result { @holds(address + i, byte) }
  claim every at in Int(address)..address + result.size { @has(at) }
  claim not @has(address + result.size)

  range = @range_from(address) else return []
  if address < range.span.first { [] } else { range.bytes[Int(address - range.span.first)..] }
}

pub spec fn Dump.has(self, address: Int) -> Bool {
  any range in @saved { range.span.first <= address <= range.span.last }
}

pub spec fn Dump.holds(self, address: Int, byte: u8) -> Bool {
  any range in @saved {
    range.span.first <= address <= range.span.last
      and range.bytes[address - range.span.first] == byte
  }
}

// Whether the dump may give this reason for an address that it doesn't have.
pub spec fn Dump.gives(self, address: u64, reason: Reason) -> Bool {
  reason == :unknown or any entry in @map { entry.span.has(address) and entry.reason == reason }
}

spec fn Dump.explains(self, gap: Gap) -> Bool {
  every address: u64 {
    if gap.span.has(address) { @gives(address, gap.reason) }
  }
}

// Whether the ranges are in order, and no two touch.
spec fn are_apart(ranges: [Saved]) -> Bool {
  every j in 0..ranges.size {
    every i in 0..j { ranges[i].span.last + 1 < ranges[j].span.first }
  }
}
