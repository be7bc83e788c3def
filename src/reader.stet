// Reads a dump, which may have been damaged or forged.

part of dump

// A dump that was cut short or changed has a `bad_checksum`. One that's `malformed` has a good
// checksum, but didn't come from this package's writer.
pub type Damaged = not_a_dump | bad_checksum | malformed

Damaged is Shown {
  fn text(self) -> Text {
    match self {
      :not_a_dump => "this isn't a crash dump, or is one of another version"
      :bad_checksum => "the crash dump is incomplete, or has been changed"
      :malformed => "the crash dump has impossible contents"
    }
  }
}

pub fn read(input: [u8]) -> Dump fails Damaged {
  spec checked_size = input.size - checksum_size
  claim if succeeds {
    checked_size >= 0
      and little_endian(input[checked_size..]) == format.checksum_of(input[..checked_size])
  }

  claim every contents: Contents {
    if contents.is_well_formed() and input == contents.encoding() {
      succeeds and result.says(contents)
    }
  }

  claim never panics
  claim terminates

  if not input.starts_with(format.magic) { fail :not_a_dump }
  end = input.size - checksum_size
  if end < header_size or format.checksum(input[..end]) != input.load_le32(end) {
    fail :bad_checksum
  }

  read_body(input[format.flags_at], input[header_size..end]) catch cursor.Error(_) {
    fail Damaged.malformed
  }
}

fn read_body(flags: u8, body: [u8]) -> Dump {
  claim every contents: Contents {
    if is_written_as(contents, flags, body) { succeeds and result.says(contents) }
  }

  if (flags & ~format.known_flags) != 0 { fail Damaged.malformed }
  words = Words {
    width: if (flags & format.flag_64_bit) != 0 { :bits64 } else { :bits32 },
    order: if (flags & format.flag_big_endian) != 0 { :big } else { :little },
  }

  prove every contents: Contents {
    if is_written_as(contents, flags, body) {
      words == contents.words and body.starts_with(registers_bytes(words, contents.registers))
    }
  }

  var input = cursor.new(body)
  registers = read_registers(edit input, words)
  map = read_map(edit input, words.width.largest)
  prove every contents: Contents {
    if is_written_as(contents, flags, body) {
      ((flags & format.flag_has_entries) != 0) == (contents.entries.size > 0)
        and input.rest == entries_bytes(contents.entries) + ranges_bytes(0, contents.ranges)
    }
  }

  items = if (flags & format.flag_has_entries) != 0 {
    read_entries(edit input, words.width)
  } else {
    []
  }

  prove every contents: Contents {
    if is_written_as(contents, flags, body) {
      items == contents.entries and input.rest == ranges_bytes(0, contents.ranges)
    }
  }

  saved = read_ranges(edit input, words.width.largest)
  Dump {
    words,
    registers,
    saved,
    map,
    scratch_ran_out: (flags & format.flag_scratch_ran_out) != 0,
    items,
    item_was_dropped: (flags & format.flag_item_was_dropped) != 0,
  }
}

fn read_registers(edit input: Cursor, words: Words) -> List<u64> {
  claim every written: List<u64> {
    if words.can_hold(written) and (old input.rest).starts_with(registers_bytes(words, written)) {
      succeeds
        and result == written
        and old input.rest == registers_bytes(words, written) + input.rest
    }
  }

  count = input.varint_size()
  var registers = List<u64>()
  for i in 0..count {
    invariant every written: List<u64> {
      if words.can_hold(written) and (old input.rest).starts_with(registers_bytes(words, written)) {
        count == written.size
          and registers == written[..i]
          and old input.rest
            == leb128.encoding(count)
              + written[..i].flat_map(value => words.bytes_of(value))
              + input.rest
      }
    }

    registers.push(words.load(input.bytes(words.width.bytes)))
  }

  registers
}

fn read_map(edit input: Cursor, last_address: u64) -> List<Gap> {
  claim if succeeds { are_consecutive(result) }
  claim every written: List<Stretch> {
    if is_map_from(0, written, last_address) and (old input.rest).starts_with(map_bytes(written)) {
      succeeds and agrees(result, written) and old input.rest == map_bytes(written) + input.rest
    }
  }

  var map = List<Gap>()
  spec var done = 0
  loop {
    invariant are_consecutive(map) and done >= 0
    invariant every written: List<Stretch> {
      if is_map_from(0, written, last_address)
          and (old input.rest).starts_with(map_bytes(written)) {
        done <= written.size
          and is_map_from(end_of(map), written[done..], last_address)
          and agrees(map, written)
          and input.rest == map_bytes(written[done..]) + (old input.rest)[map_bytes(written).size..]
      }
    }

    decreases input.remaining()

    code = input.u8()
    if code == format.map_end { return map }
    reason = reason_for(code) else fail Damaged.malformed
    first = if map.last() is some(entry) { advanced(entry.span.last, 1, last_address) } else { 0 }
    last = advanced(first, input.varint(), last_address)
    if edit map.last() is some(entry) and entry.reason == reason {
      entry.span.last = last
    } else {
      map.push(Gap { span: Span { first, last }, reason })
    }

    spec done += 1
  }
}

internal table reason_for(code: u8) -> Reason? {
  format.map_open     => :not_chosen
  format.map_private  => :private
  format.map_in_image => :in_image
  format.map_unmapped => :unmapped
  else                => none
}

fn read_entries(edit input: Cursor, width: Width) -> List<Entry> {
  claim every written: List<Entry> {
    if starts_with_entries(old input.rest, written, width) {
      succeeds and result == written and old input.rest == entries_bytes(written) + input.rest
    }
  }

  var entries = List<Entry>()
  loop {
    invariant every written: List<Entry> {
      if starts_with_entries(old input.rest, written, width) {
        entries.size <= written.size
          and entries == written[..entries.size]
          and input.rest
            == format.ended_entries(written[entries.size..])
              + (old input.rest)[entries_bytes(written).size..]
      }
    }

    decreases input.remaining()

    entries.push(read_entry(edit input, width) else return entries)
  }
}

// Returns none at the end of the entries.
fn read_entry(edit input: Cursor, width: Width) -> Entry? {
  claim if succeeds { input.remaining() < old input.remaining() }
  claim if (old input.rest).starts_with([format.entries_end]) {
    succeeds and result is none and input.rest == (old input.rest)[1..]
  }

  claim every written: Entry {
    if written.fits(width) and (old input.rest).starts_with(entry_bytes(written)) {
      succeeds and result == written and old input.rest == entry_bytes(written) + input.rest
    }
  }

  code = input.u8()
  if code == format.entries_end { return none }
  tag = u16.of(input.varint()) else fail Damaged.malformed
  first = input.varint()
  span = Span { first, last: advanced(first, input.varint(), width.largest) }
  kind: ItemKind = match code {
    format.entry_block => :block
    format.entry_log => :log(input.varint())
    format.entry_task => :task(input.varint())
    else => fail Damaged.malformed
  }

  entry = Entry { tag, kind, span }
  if not entry.fits(width) { fail Damaged.malformed }
  entry
}

fn read_ranges(edit input: Cursor, last_address: u64) -> List<Saved> {
  claim if succeeds {
    are_apart(result) and every range in result { range.span.last <= last_address }
  }

  claim every written: List<Range> {
    if are_ranges(written, last_address) and old input.rest == ranges_bytes(0, written) {
      succeeds and are_same(result, written)
    }
  }

  var ranges = List<Saved>(), base = u64(0)
  while not input.is_at_end() {
    invariant base <= last_address and are_apart(ranges)
    invariant every range in ranges { range.span.last <= base }
    invariant base == (ranges.last()?.span.last else 0)
    invariant every written: List<Range> {
      if are_ranges(written, last_address) and old input.rest == ranges_bytes(0, written) {
        ranges.size <= written.size
          and are_same(ranges, written[..ranges.size])
          and input.rest == ranges_bytes(base, written[ranges.size..])
      }
    }

    decreases input.remaining()

    distance = input.varint()
    if not ranges.is_empty() and distance < 2 { fail Damaged.malformed }
    first = advanced(base, distance, last_address)
    length = input.varint_size()
    span = Span { first, last: advanced(first, u64(length), last_address) }
    ranges.push(Saved { span, bytes: copy input.bytes(length + 1) })
    base = span.last
  }

  ranges
}

fn advanced(address: u64, distance: u64, last_address: u64) -> u64 {
  sum = address.checked_add(distance) else fail Damaged.malformed
  if sum > last_address { fail Damaged.malformed }
  sum
}
