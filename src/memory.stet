// A stopped machine's memory. The regions are hidden in this module, and `zone_at` and
// `word_for_item` are the only ways to their bytes, so the rest of the writer can neither save nor
// follow what's private.
//
// There are three ways to group addresses:
// - A zone is what one lookup finds. It's all of one Kind, and lies in one private span, in one
//   region, or between two regions.
// - A run is zones in a row that are all open, or that are all closed for any mix of reasons. The
//   search goes on through an open one, and may step over a closed one.
// - A stretch is what one entry of a dump's map covers. It's zones in a row that are of one Kind,
//   except that each private span has its own.
//
// The lookups that are `inline` run for every word or piece, and a dump takes about a tenth longer
// if they aren't.

part proofs/memory

import ./span { Span }
import ./words { Words }

// Memory that's mapped at `start`. If the receiver already has it in the firmware image, as with
// code and constants, set `is_in_image`, and no room is spent on it.
pub data Region { start: u64, bytes: [u8], is_in_image: Bool = false }

pub type Memory { regions: [Region], private: [Span] }
  claim every region in @regions { region.start + region.bytes.size <= 1 << 64 }
  claim every j in 0..@regions.size {
    every i in 0..j {
      @regions[i].start + @regions[i].bytes.size <= @regions[j].start
    }
  }

// Each case has the position of the region in its list.
pub type BadRegion = out_of_order(Size) | past_last_address(Size)

BadRegion is Shown {
  fn text(self) -> Text {
    match self {
      :out_of_order(index) => "region {index} starts before the end of the one before it"
      :past_last_address(index) => "region {index} runs past the last address"
    }
  }
}

// Only an open zone comes with its bytes.
internal data Zone { span: Span, kind: Kind, bytes: [u8] = [] }
  where kind != :open or (bytes.size >= 1 and span.last - span.first == u64(bytes.size - 1))

// Whether an address may be saved, which is what `open` means, or else why not.
pub type Kind = open | private | in_image | unmapped

// The regions have to be in order of address, and apart. The private spans can be in any order, and
// can overlap each other and any part of a region. Nothing is copied.
pub fn Memory.new(regions: [Region], private: [Span]) -> Memory fails BadRegion {
  claim never allocates
  claim succeeds == every i, region in regions {
    region.start + region.bytes.size
      <= if i + 1 < regions.size { Int(regions[i + 1].start) } else { 1 << 64 }
  }

  claim if succeeds {
    identical(result.regions, regions) and result.private == private
  }

  var end = i128(0)
  for index, region in regions {
    if i128(region.start) < end { fail :out_of_order(index) }
    end = i128(region.start) + i128(region.bytes.size)
    if end > i128(u64.max_value()) + 1 { fail :past_last_address(index) }
  }

  Memory { regions, private }
}

// Whether no region or private span goes past this address.
internal fn Memory.ends_by(self, last: u64) -> Bool {
  claim result == @lies_within(last)

  @private.all(span => span.last <= last)
    and @regions.all(region => i128(region.start) + i128(region.bytes.size) <= i128(last) + 1)
}

// ## Regions
// These take no notice of what's private.

// Returns the position of the first region that starts after an address.
inline fn Memory.next_region(self, address: u64) -> Size {
  @regions.partition_point(region => region.start <= address)
}

inline fn Memory.region_at(self, address: u64) -> read Region? {
  next = @next_region(address)
  if next == 0 { return none }
  region = @regions[next - 1]
  if address - region.start < u64(region.bytes.size) { region } else { none }
}

// Whether an address is in a region that isn't in the image. That's much quicker to find out than
// its zone, and rules out most of the words that aren't pointers.
internal fn Memory.may_be_open(self, address: u64) -> Bool {
  claim if @kind_at(address) == :open { result }

  @region_at(address) is some(region) and not region.is_in_image
}

fn Memory.mapped_byte(self, address: u64) -> u8? {
  claim (result is not none) == any region in @regions { region.has(address) }
  claim if result is some(byte) { @holds(address, byte) }

  region = try @region_at(address)
  region.bytes[Int(address - region.start)]
}

// ## Zones, runs and stretches

// Returns the zone around an address.
internal inline fn Memory.zone_at(self, address: u64) -> Zone {
  claim result.span.has(address)
  claim every at: u64 {
    if result.span.has(at) { @kind_at(at) == result.kind }
  }

  // A zone is private in every byte or in none, and a private one gives out no bytes.
  claim every at: u64 {
    if result.span.has(at) { @is_private(at) == (result.kind == :private) }
  }

  claim result.kind == :open or result.bytes.is_empty()

  // The bytes that it does give out are the machine's own, at the right addresses.
  claim every i, byte in result.bytes { @holds(result.span.first + i, byte) }

  // Any other zone has the kind of the region that it's in, or is unmapped if there's none.
  claim result.kind == :private or every at: u64 {
    if result.span.has(at) {
      every region in @regions {
        if region.has(at) {
          result.kind == if region.is_in_image { :in_image } else { :open }
        }
      }
    }
  }

  claim result.kind is :private | :unmapped or any region in @regions {
    region.has(result.span.first) and region.has(result.span.last)
  }

  // Where it starts and ends depends only on where things are, and not on what they hold.
  claim if result.kind == :private {
    @private.first_where(span => span.has(address)) == result.span
  } else {
    @is_edge(result.span.first)
      and @is_edge(result.span.last + 1)
      and every at in result.span.first + 1..result.span.last + 1 { not @is_edge(at) }
  }

  var first = u64(0), last = u64.max_value()
  for i, span in @private {
    invariant first <= address <= last

    // No span so far reaches into what's left.
    invariant every other in @private[..i] { other.last < first or last < other.first }

    if span.last < address {
      first = max(first, span.last + 1)
    } else if span.first > address {
      last = min(last, span.first - 1)
    } else {
      return Zone { span, kind: :private }
    }
  }

  next = @next_region(address)
  if next < @regions.size { last = min(last, @regions[next].start - 1) }
  if next == 0 { return Zone { span: Span { first, last }, kind: :unmapped } }

  region = @regions[next - 1]
  size = u64(region.bytes.size)
  if address - region.start >= size {
    return Zone { span: Span { first: max(first, region.start + size), last }, kind: :unmapped }
  }

  span = Span { first: max(first, region.start), last: min(last, region.start + (size - 1)) }
  if region.is_in_image { return Zone { span, kind: :in_image } }
  bytes = region.bytes[Int(span.first - region.start)..Int(span.last - region.start) + 1]
  Zone { span, kind: :open, bytes }
}

// Returns the run from a zone toward `goal`. It ends with the zone that has `goal`, if not before.
internal inline fn Memory.run_toward(self, zone: Zone, goal: u64) -> Span {
  spec is_open = zone.kind == :open
  claim result.has(zone.span.first) and result.has(zone.span.last)
  claim if is_open and @is_open(zone.span) { @is_open(result) }
  claim if not result.has(goal) {
    (@kind_at(if goal > result.last { result.last + 1 } else { result.first - 1 }) == :open)
      != is_open
  }

  var run = zone.span
  while not run.has(goal) {
    decreases max(0, max(goal - run.last, run.first - goal))

    next = @zone_at(if goal > run.last { run.last + 1 } else { run.first - 1 })
    if (next.kind == :open) != (zone.kind == :open) { break }
    run = run.join(next.span)
  }

  run
}

// Returns the last address of the stretch around an address. Private spans aren't joined, since
// they aren't sorted, and finding each would take a search.
internal fn Memory.stretch_end(self, address: u64) -> u64 {
  claim result >= address and every at: u64 {
    if address <= at <= result { @kind_at(at) == @kind_at(address) }
  }

  claim if @kind_at(address) == :private {
    result == @zone_at(address).span.last
  } else {
    result == u64.max_value() or @kind_at(result + 1) != @kind_at(address)
  }

  zone = @zone_at(address)
  if zone.kind == :private { return zone.span.last }

  // The private spans are searched once here, and not again for each region.
  limit = @last_before_private(address)
  public = Memory { regions: @regions, private: [] }
  var last = zone.span.last
  while last < limit {
    invariant address <= last and every at: u64 {
      if address <= at <= last { @kind_at(at) == zone.kind }
    }

    decreases limit - last

    next = public.zone_at(last + 1)
    if next.kind != zone.kind { break }
    last = min(next.span.last, limit)
  }

  last
}

// Returns the last address before the next private span, or of all if there's none.
fn Memory.last_before_private(self, address: u64) -> u64 {
  claim result >= address
  claim every span in @private { span.first <= address or result < span.first }
  claim result == u64.max_value() or @is_private(result + 1)

  var last = u64.max_value()
  for span in @private {
    if span.first > address { last = min(last, span.first - 1) }
  }

  last
}

// ## Bytes and words

// Fills `out` with the bytes from `start` on, which may be in several regions, and have to be open.
internal fn Memory.copy_to(self, edit out: [u8], start: u64) {
  require i128(start) + i128(out.size) <= i128(u64.max_value()) + 1

  proved require every at in Int(start)..start + out.size { @kind_at(at) == :open }
  claim out == @bytes_at(start, out.size)
  claim every i, byte in out { @holds(start + i, byte) and not @is_private(start + i) }

  if not @copy_if_open(edit out, start) { panic("only open memory is chosen for a dump") }
}

// The same, but it returns false if it comes to a byte that isn't open.
fn Memory.copy_if_open(self, edit out: [u8], start: u64) -> Bool {
  require i128(start) + i128(out.size) <= i128(u64.max_value()) + 1

  claim result == every at in Int(start)..start + out.size { @kind_at(at) == :open }
  claim if result { out == @bytes_at(start, out.size) }

  var done: Size = 0
  while done < out.size {
    invariant every at in Int(start)..start + done { @kind_at(at) == :open }
    decreases out.size - done

    address = start + u64(done)
    zone = @zone_at(address)
    if zone.kind != :open { return false }
    bytes = zone.bytes[Int(address - zone.span.first)..].first_items(out.size - done)
    out[done..done + bytes.size].copy_from(bytes)
    done += bytes.size
  }

  true
}

// Returns a word that may be a pointer or a frame's link. Only what a dump could show is followed,
// so every byte of it has to be open. It's aligned, and may be in several regions.
internal fn Memory.word_to_follow(self, address: u64, words: Words) -> u64? {
  require address % words.width.bytes == 0

  var bytes = [u8(0); 8]
  if @copy_if_open(edit bytes[..words.width.bytes], address) { words.load(bytes) } else { none }
}

// Returns an item's count or pointer, unless a byte of it is private or unmapped. The device says
// where it is, so it may be unaligned, in several regions, or in the image.
internal fn Memory.word_for_item(self, address: u64, words: Words) -> u64? {
  spec size = words.width.bytes

  claim (result is not none) == every at in Int(address)..address + size { @is_readable(at) }
  claim if result is some(word) { word == words.value_of(@bytes_at(address, size)) }

  last = try address.checked_add(u64(words.width.bytes - 1))
  if @private.first_where(span => span.first <= last and address <= span.last) is some(secret) {
    prove not @is_readable(max(address, secret.first))
    return none
  }

  var bytes = [u8(0); 8]
  for i in 0..words.width.bytes {
    invariant every at in Int(address)..address + i { @is_readable(at) }
    invariant every done in 0..i { bytes[done] == @byte_at(address + done) }

    bytes[i] = try @mapped_byte(address + u64(i))
  }

  words.load(bytes)
}

// ## For proofs

pub spec fn Memory.kind_at(self, address: Int) -> Kind {
  opaque

  if @is_private(address) { return :private }
  if any region in @regions { region.has(address) and region.is_in_image } { return :in_image }
  if any region in @regions { region.has(address) } { :open } else { :unmapped }
}

internal spec fn Memory.is_open(self, span: Span) -> Bool {
  every address: u64 {
    if span.has(address) { @kind_at(address) == :open }
  }
}

internal spec fn Memory.is_readable(self, address: Int) -> Bool {
  @kind_at(address) is :open | :in_image
}

internal spec fn Memory.lies_within(self, last: u64) -> Bool {
  (every span in @private { span.last <= last })
    and every region in @regions { region.start + region.bytes.size <= last + 1 }
}

internal spec fn Memory.is_private(self, address: Int) -> Bool {
  any span in @private { span.first <= address <= span.last }
}

// Whether the machine has this byte at this address.
pub spec fn Memory.holds(self, address: Int, byte: u8) -> Bool {
  any region in @regions {
    region.has(address) and region.bytes[address - region.start] == byte
  }
}

// Whether the machine has this word at this address, and none of its bytes is private.
internal spec fn Memory.shows(self, address: u64, word: u64, words: Words) -> Bool {
  word <= words.width.largest and every i, byte in words.bytes_of(word) {
    @holds(address + i, byte) and not @is_private(address + i)
  }
}

// What the machine has at an address, which means nothing if that's unmapped.
internal spec fn Memory.byte_at(self, address: Int) -> u8 {
  opaque

  claim every byte: u8 {
    if @holds(address, byte) { result == byte }
  }

  claim not @is_readable(address) or @holds(address, result)

  region = @regions.first_where(region => region.has(address)) else return 0
  region.bytes[address - region.start]
}

internal spec fn Memory.bytes_at(self, start: Int, size: Int) -> List<u8> {
  range_list(0, size).map(i => @byte_at(start + i))
}

// Whether a region, a private span or the address space starts at this address, or ends before it.
internal spec fn Memory.is_edge(self, address: Int) -> Bool {
  address == 0
    or address == 1 << 64
    or (any span in @private { address == span.first or address == span.last + 1 })
    or any region in @regions {
      address == region.start or address == region.start + region.bytes.size
    }
}

spec fn Region.has(self, address: Int) -> Bool { @start <= address < @start + @bytes.size }

// Whether two memories are the same in all but what their private bytes hold.
pub spec fn Memory.looks_like(self, other: Memory) -> Bool {
  opaque

  @private == other.private
    and @regions.size == other.regions.size
    and every index, region in @regions {
      twin = other.regions[index]
      region.start == twin.start
        and region.is_in_image == twin.is_in_image
        and region.bytes.size == twin.bytes.size
        and every i, byte in region.bytes { @is_private(region.start + i) or byte == twin.bytes[i] }
    }
}
