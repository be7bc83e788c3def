// Laws that take more than one call to state. They make the calls that a user would.

// The writer runs after a crash, where a panic would lose the only dump, and the reader is given
// whatever was uploaded. This line covers every module of both. It can't go in a file that users
// import, since their releases would check the generic code again, without the claims that it
// needs.
must not panic

import crc
import ./crashdump { Dump, Item, Machine, Memory, Options, Reason, Region, Scratch, Span }
import ./src/item
import ./src/round_trip
import ./src/writer

// Each address is read back with the byte that the machine had, or is missing. Only a missing one
// is listed as left out, and any reason that's given for it is true. This looks at the regions and
// the private spans as the user gave them, and not through the package's own lookups.
fn address_is_reported_truly<n>(
  crashed: Machine,
  regions: [Region],
  private: [Span],
  scratch: Scratch<n>,
  buffer: [u8],
  options: Options,
  items: [Item],
  address: u64,
) -> Bool {
  claim result

  memory = Memory(regions, private) catch _ { return true }
  bytes = written(Machine { ..crashed, memory }, scratch, buffer, options, items) else return true
  dump = crashdump.read(bytes) catch _ { return false }
  if address > dump.words.width.largest { return true }

  truth = reason_at(regions, private, address)
  original = original_byte(regions, address)
  prove truth == round_trip.true_reason(memory.kind_at(address))

  listed = listed_reason(dump, address)
  byte = dump.byte_at(address) catch missing {
    return (missing.reason == truth or missing.reason == :unknown)
      and (listed == truth or listed == :unknown)
  }

  listed is none and truth == :not_chosen and original == byte
}

// Why an address would be missing, if it were.
fn reason_at(regions: [Region], private: [Span], address: u64) -> Reason {
  if private.any(span => span.first <= address <= span.last) { return :private }
  region = regions.first_where(each => has(each, address)) else return :unmapped
  if region.is_in_image { :in_image } else { :not_chosen }
}

fn original_byte(regions: [Region], address: u64) -> u8? {
  region = try regions.first_where(each => has(each, address))
  region.bytes[Int(address - region.start)]
}

fn has(region: Region, address: u64) -> Bool {
  region.start <= address and address - region.start < u64(region.bytes.size)
}

fn listed_reason(dump: Dump, address: u64) -> Reason? {
  claim if address <= dump.words.width.largest { (result is none) == dump.has(address) }
  claim if result is some(reason) { dump.gives(address, reason) }

  dump.left_out().first_where(gap => gap.span.has(address))?.reason
}

// If any one byte of a dump is changed, it's refused.
pub fn changed_byte_is_noticed(bytes: [u8], at: Size, byte: u8) -> Bool {
  claim result

  if at >= bytes.size or bytes[at] == byte { return true }
  _ = crashdump.read(bytes) catch _ { return true }
  var changed = copy bytes
  changed[at] = byte
  end = bytes.size - 4
  proof if at < end {
    crc.crc32_shows_change(u32.wrap(end), bytes[..end], at, byte)
  }

  _ = crashdump.read(changed) catch _ { return true }
  false
}

// Whatever private memory holds, the dump is the same, and so is whether there is one.
fn private_bytes_make_no_difference<n>(
  a: Machine,
  b: Machine,
  scratch: Scratch<n>,
  buffer: [u8],
  options: Options,
  items: [Item],
) -> Bool {
  proved require a.looks_like(b)
  claim result

  first = written(a, scratch, buffer, options, items)
  second = written(b, scratch, buffer, options, items)
  proof item.private_bytes_change_no_item(items, a, b)
  proof writer.same_steps(scratch, a, b, buffer.size, options, items, items)
  first == second
}

// Any of the counts and pointers can be given by address or by value, and the dump is the same.
fn addresses_make_no_difference<n>(
  crashed: Machine,
  scratch: Scratch<n>,
  buffer: [u8],
  options: Options,
  items: [Item],
  values: [Item],
) -> Bool {
  proved require items.size == values.size and every i in 0..items.size {
    items[i] == values[i] or items[i].stands_for(values[i], crashed)
  }

  claim result

  first = written(crashed, scratch, buffer, options, items)
  second = written(crashed, scratch, buffer, options, values)
  proof item.values_change_no_item(items, values, crashed)
  proof writer.same_steps(scratch, crashed, crashed, buffer.size, options, items, values)
  first == second
}

// Marking a secret of any place and size doesn't panic. It covers just the secret's addresses, and
// is refused exactly when no secret could have that size there.
pub fn secret_is_marked_exactly(start: u64, size: i128, address: u64) -> Bool {
  claim result

  is_possible = 0 <= size <= (1 << 64) - i128(start)
  secret = Span.unless_empty(start, size) catch _ { return not is_possible }
  span = secret else return size == 0
  is_possible and span.has(address) == (0 <= i128(address) - i128(start) < size)
}

// Returns the dump, or none if it's refused.
inline fn written<n>(
  crashed: Machine,
  scratch: Scratch<n>,
  buffer: [u8],
  options: Options,
  items: [Item],
) -> List<u8>? {
  var used = copy scratch, out = copy buffer
  size = crashdump.write(crashed, edit used, edit out, options, items) catch _ { return none }
  copy out[..size]
}

// Stet proves generic code for each size that's used, and not for all sizes at once. These calls
// choose the sizes of Scratch for which the laws, and the claims of `write`, are proved.
pub fn choose_sizes(crashed: Machine) {
  use_laws(Scratch<1>(), crashed)
  use_laws(Scratch<64>(), crashed)
  use_laws(Scratch<128>(), crashed)
  use_laws(Scratch<256>(), crashed)
}

// Each law is proved for any arguments, so these ones don't matter.
fn use_laws<n>(scratch: Scratch<n>, crashed: Machine) {
  _ = address_is_reported_truly(crashed, [], [], scratch, [], Options {}, [], 0)
  _ = private_bytes_make_no_difference(crashed, crashed, scratch, [], Options {}, [])
  _ = addresses_make_no_difference(crashed, scratch, [], Options {}, [], [])
}
